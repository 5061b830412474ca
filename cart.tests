import ./limits { Verdict }
import ./results { broken_limits }
import ./samples { basins, dry_basins }

// Heats or cools the 400 kg of a sample load at a steady rate, in degrees per minute.
fn Cart.ramp(edit self, rate: F64, minutes: Int) {
  var ware = copy @history.latest.ware
  for _ in 0..minutes * 60 {
    ware.spend_second(@history.load, _ => 400_000.0 * rate / 60.0)
    @record_second(ware)
  }
}

fn dry_cart() -> Cart { Cart.enter(dry_basins(1), Ware.unfired(dry_basins(1)), 100) }

fn Cart.fire_gently(edit self, hold_minutes: Int) {
  while @history.latest.ware.core_celsius < 1195.0 { @ramp(2.0, 1) }
  @ramp(0.0, hold_minutes)
  @ramp(-2.0, 550)
}

test "a gentle firing is sound, unless it's too short or too long" {
  (hold, verdict) = each((0, Verdict.underfired), (60, Verdict.sound), (200, Verdict.overfired))
  var cart = dry_cart()
  cart.fire_gently(hold)
  expect cart.leave().verdict == verdict
}

test "a crack risk outlasts a good firing, and keeps its first place" {
  var cart = dry_cart()
  cart.move_on()
  cart.ramp(60.0, 2)
  first = cart.history.breaches[0]
  expect first.limit == :heating_shock and first.at.position == 1 and 100 < first.at.second < 220

  cart.move_on()
  cart.ramp(60.0, 1)
  cart.ramp(0.0, 30)
  cart.fire_gently(60)
  report = cart.leave()
  expect report.verdict == :crack_risk and report.history.breaches == [first]
}

test "a crack risk outranks overfiring that came before it" {
  var cart = dry_cart()
  while cart.history.breaches.is_empty() { cart.ramp(2.0, 1) }
  report = cart.leave()
  expect broken_limits(report.history) == [:too_hot, :hot_exit, :too_little_firing]
  expect report.verdict == :crack_risk
}

test "a load is judged as it enters, even if no time passes" {
  hot = Load { ..basins(1), celsius: 300.0 }
  report = Cart.enter(hot, Ware.unfired(hot), 0).leave()
  expect broken_limits(report.history) == [:steam, :hot_exit, :too_little_firing]
}

test "the firing curve has the load as it left each position" {
  var cart = dry_cart()
  cart.ramp(1.0, 1)
  ware = cart.history.latest.ware
  cart.move_on()
  cart.ramp(1.0, 2)
  curve = cart.leave().history.departures
  expect curve.map(point => (point.position, point.second)) == [(0, 160), (1, 280)]
  expect curve[0].ware == ware
}
