// Alarms and watched runs, through the calls that a trainer has.

import ../alarms { AlarmKind }
import ../inputs { Limits, Load, Product }
import ../limits { Limit }
import ../results { told }
import ../samples { basins, china, dry_basins, kiln_held_at, screens, sealed_kiln }
import ../tunnel { Kiln }

fn shocking_kiln() -> Kiln {
  var kiln = kiln_held_at(600.0, 1)
  _ = kiln.push(dry_basins(1))
  kiln
}

test "a watched run stops for a warning and for a breach, and changes no history" {
  var kiln = shocking_kiln(), unwatched = shocking_kiln()
  kiln.set_alarm(:heating_shock, 20.0)
  expect told(kiln.watch(3600)) == "17: 1 at 0 heating_shock warning 18.3"
  expect told(kiln.watch(3600)) == "10: 1 at 0 heating_shock broken -1.7"
  expect told(kiln.watch(3600)) == "3600:"

  unwatched.run(3627)
  expect screens(kiln) == screens(unwatched)
}

test "an alarm that falls due in a run's last second is given by that run" {
  var kiln = shocking_kiln()
  kiln.set_alarm(:heating_shock, 20.0)
  expect told(kiln.watch(16)) == "16:"
  expect told(kiln.watch(1)) == "1: 1 at 0 heating_shock warning 18.3"
  expect told(kiln.watch(Int.max_value())) == "10: 1 at 0 heating_shock broken -1.7"
}

test "carts that share an id each give their own alarms" {
  product = Product { ..china, limits: Limits { ..china.limits, max_firing_minutes: 150.01 } }
  var kiln = kiln_held_at(1200.0, 2)
  for _ in 0..2 {
    _ = kiln.push(Load { ..dry_basins(7), product, celsius: 1200.0 })
  }

  kiln.set_alarm(:too_much_firing, 30.0)
  expect told(kiln.watch(10_000))
    == "7201: 7 at 0 too_much_firing warning 30.0, 7 at 1 too_much_firing warning 30.0"

  broken = kiln.watch(10_000)
  expect broken.seconds == 1800
  expect broken.alarms.map(alarm => (alarm.position, alarm.kind)) == [(0, :broken), (1, :broken)]
  expect told(kiln.watch(10_000)) == "10000:"
}

test "an alarm that's turned on late is given at once, and only once" {
  var kiln = shocking_kiln()
  kiln.run(3600)
  expect told(kiln.watch(0)) == "0:"

  kiln.set_alarm(:heating_shock, 20.0)
  expect kiln.watch(-1) fails :negative_time
  expect told(kiln.watch(each(0, 60))) == "0: 1 at 0 heating_shock broken -99.6"

  kiln.clear_alarm(:heating_shock)
  kiln.set_alarm(:heating_shock, 50.0)
  expect told(kiln.watch(60)) == "60:"
}

test "a bad alarm is refused, and leaves the alarms as they were" {
  var kiln = shocking_kiln()
  kiln.set_alarm(:heating_shock, 20.0)
  for distance in [-1.0, F64.nan(), 1e9 + 1.0, F64.infinity()] {
    expect kiln.set_alarm(:heating_shock, distance) fails :out_of_range(:warning_distance)
  }

  for limit in [Limit.hot_exit, Limit.too_little_firing] {
    expect kiln.set_alarm(limit, 20.0) fails :no_such_alarm
    expect kiln.clear_alarm(limit) fails :no_such_alarm
  }

  expect told(kiln.watch(3600)) == "17: 1 at 0 heating_shock warning 18.3"
}

test "a margin that's exactly the distance gives no warning, and one of zero gives no breach" {
  product = Product { ..china, limits: Limits { ..china.limits, peak_celsius: 20.0 } }
  var kiln = sealed_kiln(1)
  _ = kiln.push(Load { ..basins(1), product })
  kiln.set_alarm(:too_hot, 0.0)
  kiln.set_alarm(:steam, 180.0)
  kiln.set_alarm(:quartz_shock, 1e9)  // It has no margin for this.
  expect told(kiln.watch(0)) == "0:"

  kiln.set_alarm(:too_hot, 1e-9)
  kiln.set_alarm(:steam, 180.1)
  expect told(kiln.watch(0)) == "0: 1 at 0 steam warning 180.0, 1 at 0 too_hot warning 0.0"
}

test "an alarm waits through runs and pushes, until its cart leaves" {
  var kiln = sealed_kiln(2)
  kiln.set_alarm(:steam, 200.0)
  _ = kiln.push(basins(1))
  kiln.run(10)
  _ = kiln.push(basins(2))
  kiln.run(10)
  _ = kiln.push_gap()

  watch = kiln.watch(60)
  expect told(watch) == "0: 2 at 1 steam warning 180.0"
  expect watch.alarms[0].margin.at.position == 0 and watch.alarms[0].margin.at.second == 10
}

test "an alarm that's off stops nothing, and uses nothing up" {
  var kiln = shocking_kiln()
  kiln.set_alarm(:heating_shock, 20.0)
  kiln.clear_alarm(:heating_shock)
  expect told(kiln.watch(17)) == "17:"
  kiln.set_alarm(:heating_shock, 20.0)
  expect told(kiln.watch(17)) == "0: 1 at 0 heating_shock warning 18.3"
}

expect AlarmKind.all.map(kind => "{kind.label()}") == ["warning", "broken"]
