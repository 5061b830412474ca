// Handing a load back, through the calls that a trainer has.

import ../inputs { Limits, Load }
import ../limits { Limit }
import ../record { History, Margin, Report }
import ../results { broken_limits, cart_in, finish, margin, told }
import ../samples {
  basins, dry_basins, kiln_held_at, screens, sealed, sealed_kiln, tough_basins, uncrackable,
  with_limits, zone,
}
import ../tunnel { Kiln }

fn firing(history: History) -> F64 { history.latest.ware.firing_minutes }

fn firing_kiln() -> Kiln {
  var kiln = kiln_held_at(1200.0, 1)
  _ = kiln.push(tough_basins(5))
  kiln
}

test "an underfired load goes in as a new cart, and comes out sound" {
  var kiln = firing_kiln()
  first = finish(edit kiln, 2400)
  expect kiln.push_again(first) is none

  cart = cart_in(kiln)
  expect cart.load.id == 5 and cart.entered_at == 2401
  expect cart.latest.ware.surface_celsius == 20.0 and cart.latest.ware.core_celsius == 20.0
  expect firing(cart) == firing(first.history)
  expect cart.breaches.is_empty() and cart.departures.is_empty()
  expect margin(cart, :too_much_firing) == (124.3, 2401, 0)
  expect margin(cart, :too_little_firing) is none

  second = finish(edit kiln, 2400)
  expect second.verdict == :sound and firing(second.history).round_to(1) == 51.4
  expect margin(second.history, :too_little_firing) == (11.4, 4801, 0)
  expect second.history.departures.size == 1
  expect first.verdict == :underfired and firing(first.history).round_to(1) == 25.7
}

test "too much firing and its alarm go by the total of every pass" {
  var kiln = firing_kiln()
  first = finish(edit kiln, 2400)
  _ = kiln.push_again(first)
  second = finish(edit kiln, 2400)
  _ = kiln.push_again(second)
  kiln.set_alarm(:too_much_firing, 30.0)
  expect told(kiln.watch(7200)) == "4977: 5 at 0 too_much_firing warning 30.0"
  expect told(kiln.watch(7200)) == "1800: 5 at 0 too_much_firing broken -0.0"

  third = finish(edit kiln)
  expect third.verdict == :overfired and firing(third.history).round_to(2) == 150.01
  expect (firing(third.history) - firing(second.history)).round_to(1) == 98.6
  expect third.history.breaches.map(breach => (breach.limit, breach.at.second))
    == [(:too_much_firing, 11_578)]
}

test "a load that has had too much firing already breaks that limit as it enters" {
  var kiln = firing_kiln()
  first = finish(edit kiln, 10_000)
  _ = kiln.push_again(first)
  kiln.set_alarm(:too_much_firing, 30.0)
  expect told(kiln.watch(60)) == "0: 5 at 0 too_much_firing broken -2.4"

  second = finish(edit kiln)
  expect second.verdict == :overfired
  expect second.history.breaches.map(breach => breach.at.second) == [10_001]
}

test "a load gives its alarms afresh in each pass" {
  var kiln = firing_kiln()
  kiln.set_alarm(:too_hot, 50.0)
  expect told(kiln.watch(2400)) == "496: 5 at 0 too_hot warning 49.9"
  report = finish(edit kiln, 1904)
  _ = kiln.push_again(report)
  expect told(kiln.watch(2400)) == "496: 5 at 0 too_hot warning 49.9"
}

fn fired(load: Load, celsius: F64, seconds: Int) -> Report {
  var kiln = kiln_held_at(celsius, 1)
  _ = kiln.push(load)
  finish(edit kiln, seconds)
}

fn half_dried() -> Report { fired(basins(1), 80.0, 3600) }

fn kiln_in_a_cold_hall() -> Kiln { Kiln.new([sealed(zone(2))], 5.0, 0.0) }

test "a load keeps its water, and starts at the hall and the clock of the kiln that it goes into" {
  report = half_dried()
  water = report.history.latest.ware.moisture_percent
  expect report.verdict == :underfired and water.round_to(2) == 0.38

  var kiln = kiln_in_a_cold_hall()
  _ = kiln.push_again(report)
  cart = cart_in(kiln)
  ware = cart.latest.ware
  expect cart.entered_at == 0 and ware.surface_celsius == 5.0 and ware.core_celsius == 5.0
  expect ware.moisture_percent == water and margin(cart, :steam) == (195.0, 0, 0)
}

fn left_with(report: Report, moisture_percent: F64, firing_minutes: F64) -> Report {
  var changed = report
  changed.history.latest.ware.moisture_percent = moisture_percent
  changed.history.latest.ware.firing_minutes = firing_minutes
  changed
}

fn with_load(report: Report, load: Load) -> Report {
  Report { ..report, history: History { ..report.history, load } }
}

test "handing a load back moves the other carts along, unless it's refused" {
  first = half_dried()
  var kiln = kiln_in_a_cold_hall()
  _ = kiln.push_again(first)
  _ = kiln.push(basins(2))
  report = kiln.push(basins(3)) else panic("it was handed back")
  water = first.history.latest.ware.moisture_percent
  load = Load { ..basins(1), celsius: 5.0, moisture_percent: water }
  expect report.verdict == :underfired and report.history.load == load

  expect kiln.push_again(report)?.history.load.id == 2
  expect kiln.cart_at(0)?.load.id == 1 and kiln.cart_at(1)?.load.id == 3

  before = screens(kiln)
  for minutes in [-1.0, F64.nan(), F64.infinity()] {
    expect kiln.push_again(left_with(report, water, minutes)) fails :impossible_firing
  }

  for percent in [101.0, -1.0, F64.nan()] {
    expect kiln.push_again(left_with(report, percent, 0.0)) fails :out_of_range(:moisture_percent)
  }

  weightless = with_load(report, Load { ..load, dry_kg: 0.0 })
  expect kiln.push_again(weightless) fails :out_of_range(:dry_kg)
  expect screens(kiln) == before
}

test "a report is refused for a bad figure in its load, even one that would be replaced" {
  var kiln = sealed_kiln(1)
  hot = with_load(half_dried(), Load { ..basins(1), celsius: 2001.0 })
  wet = with_load(half_dried(), Load { ..basins(1), moisture_percent: 101.0 })
  expect kiln.push_again(hot) fails :out_of_range(:celsius)
  expect kiln.push_again(wet) fails :out_of_range(:moisture_percent)
}

test "any finite firing is taken, and so are the ends of the water's range" {
  (water, minutes) = (each(0.0, 100.0), each(-0.0, 0.0, 1e10, F64.max_value()))
  var kiln = kiln_held_at(2000.0, 1)
  _ = kiln.push_again(left_with(half_dried(), water, minutes))
  expect cart_in(kiln).latest.ware.moisture_percent == water
  expect firing(cart_in(kiln)) == minutes
  expect minutes <= firing(finish(edit kiln, 3600).history) < F64.infinity()
}

test "a second firing can't erase a crack risk" {
  // It's pulled out hot and underfired, and breaks no other limit.
  var kiln = kiln_held_at(1200.0, 1)
  _ = kiln.push(with_limits(dry_basins(5), Limits { ..uncrackable, exit_celsius: 200.0 }))
  cracked = finish(edit kiln, 2400)
  expect broken_limits(cracked.history) == [:hot_exit, :too_little_firing]

  _ = kiln.push(basins(6))
  before = screens(kiln)
  relabeled = Report { ..cracked, verdict: :underfired }
  unlisted = Report { ..cracked, history: History { ..cracked.history, breaches: [] } }
  expect kiln.push_again(each(cracked, relabeled, unlisted)) fails :crack_risk_on_record
  expect screens(kiln) == before
}

test "a second firing can't mend a load that has slumped" {
  slumped = fired(tough_basins(5), 1240.0, 900)
  expect slumped.verdict == :overfired
  expect slumped.history.breaches.map(breach => (breach.limit, breach.at.second))
    == [(:too_hot, 612), (:too_little_firing, 901)]

  var kiln = firing_kiln()
  before = screens(kiln)
  relabeled = Report { ..slumped, verdict: :sound }
  expect kiln.push_again(each(slumped, relabeled)) fails :too_hot_on_record
  expect screens(kiln) == before
}

test "a bad figure is the first reason given, then a crack risk, and then having been too hot" {
  (slumped, cracked) = (fired(tough_basins(5), 1240.0, 900), fired(basins(5), 1240.0, 2100))
  expect cracked.history.breaches.any(breach => breach.limit == :too_hot)

  var kiln = sealed_kiln(1)
  report = each(slumped, cracked)
  mistimed = Report { ..report, history: History { ..report.history, entered_at: -1 } }
  expect kiln.push_again(left_with(report, 0.0, -1.0)) fails :impossible_firing
  expect kiln.push_again(mistimed) fails :negative_second_or_position
  expect kiln.push_again(cracked) fails :crack_risk_on_record
}

test "a load that was only fired too long, or was exactly at its peak, is taken" {
  var kiln = firing_kiln()
  overfired = finish(edit kiln, 12_000)
  expect overfired.verdict == :overfired and firing(overfired.history).round_to(1) == 185.7
  _ = kiln.push_again(overfired)
  expect cart_in(kiln).breaches.map(breach => (breach.limit, breach.at.second))
    == [(:too_much_firing, 12_001)]

  at_its_peak = fired(Load { ..tough_basins(6), celsius: 1230.0 }, 1200.0, 0)
  expect at_its_peak.verdict == :underfired
  expect kiln.push_again(at_its_peak) succeeds
}

test "a report that's handed back twice makes two carts, and each gives its own alarms" {
  var kiln = sealed_kiln(2)
  _ = kiln.push(basins(1))
  _ = kiln.push_gap()
  report = finish(edit kiln)
  expect report.verdict == :underfired
  for _ in 0..2 { expect kiln.push_again(report) is none }

  kiln.set_alarm(:steam, 200.0)
  expect told(kiln.watch(60)) == "0: 1 at 0 steam warning 180.0, 1 at 1 steam warning 180.0"
  expect told(kiln.watch(60)) == "60:"
}

test "a report with several bad figures is refused for each in turn, until all are put right" {
  var kiln = sealed_kiln(1)
  _ = kiln.push(basins(1))
  var report = finish(edit kiln)
  report.history.load.product.wall_mm = 0.0
  report.history.load.product.limits.min_firing_minutes = 151.0
  report.history.load.dry_kg = 0.0
  report.history.latest.ware.moisture_percent = 101.0
  report.history.latest.ware.firing_minutes = -1.0
  report.history.entered_at = -1

  expect kiln.push_again(report) fails :out_of_range(:wall_mm)
  report.history.load.product.wall_mm = 20.0
  expect kiln.push_again(report) fails :firing_limits_crossed
  report.history.load.product.limits.min_firing_minutes = 40.0
  expect kiln.push_again(report) fails :out_of_range(:dry_kg)
  report.history.load.dry_kg = 400.0
  expect kiln.push_again(report) fails :out_of_range(:moisture_percent)
  report.history.latest.ware.moisture_percent = 1.0
  expect kiln.push_again(report) fails :impossible_firing
  report.history.latest.ware.firing_minutes = 0.0
  expect kiln.push_again(report) fails :negative_second_or_position
  report.history.entered_at = 0
  expect kiln.push_again(report) succeeds
}

test "a report's margins and firing curve aren't judged again" {
  var kiln = sealed_kiln(1)
  _ = kiln.push(basins(1))
  var report = finish(edit kiln)
  report.history.departures[0].ware.surface_celsius = 1500.0
  for limit in [Limit.too_hot, Limit.steam] {
    report.history.margins[Int(limit)] = Margin { room: -5.0, at: report.history.latest }
  }

  _ = kiln.push_again(report)
  cart = cart_in(kiln)
  expect cart.breaches.is_empty()
  expect margin(cart, :too_hot) == (1210.0, 0, 0) and margin(cart, :steam) == (180.0, 0, 0)
}
