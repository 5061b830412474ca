// With steady settings and no push, the air follows its balance of heat without swinging.

import ../inputs { Load, Zone }
import ../limits { Limit }
import ../samples { basins, tough_basins, zone }
import ../tunnel { Kiln }

fn sealed_zone(lining_kj_per_degree: F64, setpoint_celsius: F64, max_kw: F64) -> Zone {
  Zone { ..zone(1, setpoint_celsius, max_kw), lining_kj_per_degree, loss_watts_per_degree: 0.0 }
}

// Returns the air after each of 0 to 70 seconds, which has to rise with the burners flat out.
fn rising_air(heated: Zone, load: Load) -> List<F64> {
  var kiln = Kiln.new([heated], 20.0, 0.0), air: List<F64> = [20.0]
  _ = kiln.push(load)
  for second in 0..70 {
    kiln.run(1)
    reading = kiln.reading_at(0)
    expect reading.air_celsius >= air[second] and reading.burner_kw == heated.burner.max_kw
    air.push(reading.air_celsius)
  }

  air
}

test "the air rises smoothly over a load that takes up more heat than the lining" {
  huge = Load { ..basins(1), dry_kg: 200_000.0, area_m2: 10_000.0 }
  (heated, load, right) = each(
    (sealed_zone(0.001, 1200.0, 1000.0), basins(1), [795.0, 796.0, 797.0, 797.0]),
    (sealed_zone(1.0, 2000.0, 5000.0), basins(1), [1431.0, 1433.0, 1436.0, 1439.0]),
    (sealed_zone(300.0, 2000.0, 1e6), huge, [1041.0, 1042.0, 1043.0, 1044.0]),
  )

  air = rising_air(heated, load)
  for at, celsius in right { expect (air[19 + at] / celsius).is_near(1.0, 0.01) }
}

test "a thin load downwind of a light lining isn't blamed for a shock" {
  var thin = Load { ..tough_basins(2), dry_kg: 4.0, area_m2: 2.0 }
  thin.product.wall_mm = 2.0
  thin.product.limits.heating_spread = 20.0
  thin.product.limits.min_firing_minutes = 0.0

  zones = [sealed_zone(0.001, 20.0, 0.0), sealed_zone(0.001, 2000.0, 1500.0)]
  var kiln = Kiln.new(zones, 20.0, 0.1)
  _ = kiln.push(tough_basins(1))
  _ = kiln.push(thin)
  kiln.run(100)
  _ = kiln.push_gap()
  report = kiln.push_gap() else panic("it was pushed in")
  margin = report.history.margins[Int(Limit.heating_shock)] else panic("it always applies")
  expect report.verdict == :sound and (20.0 - margin.room).is_near(17.0, 1.0)
}
