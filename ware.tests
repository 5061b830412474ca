import ./inputs { Product }
import ./samples { basins, china }

fn Ware.hold_in_air(edit self, load: Load, air_celsius: F64, seconds: Int) {
  for _ in 0..seconds {
    @conduct(load, @felt_by_air(load, air_celsius).joules_to_reach(air_celsius))
  }
}

test "the surface leads the core, in heating and in cooling" {
  load = basins(1)
  var ware = Ware.unfired(load)
  ware.hold_in_air(load, 500.0, 600)
  expect 20.0 < ware.core_celsius < ware.surface_celsius < 500.0

  ware.hold_in_air(load, 500.0, 20_000)
  expect ware.core_celsius.is_near(500.0, 0.01)

  ware.hold_in_air(load, 20.0, 600)
  expect 20.0 < ware.surface_celsius < ware.core_celsius < 500.0
}

test "on a steady ramp the core lags by the textbook amount for a slab" {
  // 20 m2 of a 20 mm wall, heated from both sides, is 0.2 m3, so the density is 2,000 kg/m3.
  load = basins(1)
  diffusivity = 0.6 / (2000.0 * 1000.0)
  degrees_per_second = 0.05

  var ware = Ware.unfired(load)
  for _ in 0..3000 { ware.conduct(load, 400.0 * 1000.0 * degrees_per_second) }
  lag = degrees_per_second * 0.01 * 0.01 / (2.0 * diffusivity)
  expect (ware.surface_celsius - ware.core_celsius).is_near(lag, 1e-6)
  expect ((ware.surface_celsius + ware.core_celsius) / 2.0).is_near(170.0, 1e-6)
}

test "a load as light as foil follows the air, and doesn't overshoot" {
  foil = Load { ..basins(1), dry_kg: 0.001, product: Product { ..china, wall_mm: 0.1 } }
  var ware = Ware.unfired(foil)
  ware.hold_in_air(foil, 1200.0, 1)
  expect 1190.0 < ware.core_celsius <= ware.surface_celsius <= 1200.0
}
