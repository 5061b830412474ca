// Margins, through the calls that a trainer has.

import ../inputs { Limits, Load, Product }
import ../limits { Limit }
import ../record { History }
import ../results { broken_limits, cart_in, finish, margin }
import ../samples { basins, china, dry_basins, kiln_held_at, sealed_kiln }

test "a load has margins as it enters, and gets the exit's two as it leaves" {
  var kiln = sealed_kiln(2)
  _ = kiln.push(basins(1))
  entered = cart_in(kiln)
  _ = kiln.push_gap()
  report = finish(edit kiln)

  for history in [entered, report.history] {
    expect margin(history, :steam) == (180.0, 0, 0)
    expect margin(history, :heating_shock) == (60.0, 0, 0)
    expect margin(history, :cooling_shock) == (70.0, 0, 0)
    expect margin(history, :quartz_shock) is none
    expect margin(history, :too_hot) == (1210.0, 0, 0)
    expect margin(history, :too_much_firing) == (150.0, 0, 0)
  }

  expect margin(entered, :hot_exit) is none and margin(entered, :too_little_firing) is none
  expect margin(report.history, :hot_exit) == (180.0, 0, 1)
  expect margin(report.history, :too_little_firing) == (-40.0, 0, 1)
  expect report.verdict == :underfired
}

fn entering_at_its_peak(moisture_percent: F64) -> History {
  product = Product { ..china, limits: Limits { ..china.limits, peak_celsius: 573.0 } }
  var kiln = sealed_kiln(2)
  _ = kiln.push(Load { ..basins(1), product, celsius: 573.0, moisture_percent })
  cart_in(kiln)
}

test "no margin is different from a margin of zero, and neither is a breach" {
  dry = entering_at_its_peak(0.2)
  expect margin(dry, :steam) is none
  expect margin(dry, :quartz_shock) == (30.0, 0, 0)
  expect dry.margins[Int(Limit.too_hot)]?.room == 0.0
  expect dry.breaches.is_empty()

  wet = entering_at_its_peak(0.3)
  expect margin(wet, :steam) == (-373.0, 0, 0)
  expect broken_limits(wet) == [:steam]
}

test "a margin keeps falling after its breach, and never recovers" {
  var kiln = kiln_held_at(600.0, 1)
  _ = kiln.push(dry_basins(1))
  for _ in 0..2 {
    kiln.run(3600)
    cart = cart_in(kiln)
    expect cart.breaches[0].limit == :heating_shock and cart.breaches[0].at.second == 28
    expect margin(cart, :heating_shock) == (-99.6, 179, 0)
    expect margin(cart, :quartz_shock) == (-15.9, 771, 0)
    expect margin(cart, :cooling_shock) == (70.0, 1, 0)
    expect margin(cart, :steam) is none
  }
}
