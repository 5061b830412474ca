import ./samples { basins, china }

fn Ware.hold_in_air(edit self, load: Load, air_celsius: F64, seconds: Int) {
  for _ in 0..seconds {
    @spend_second(load, @felt_by_air(load, air_celsius).joules_to_reach(air_celsius))
  }
}

test "the surface leads the core, in heating and in cooling" {
  load = basins(1)
  var ware = Ware.unfired(load)
  ware.hold_in_air(load, 500.0, 600)
  expect 20.0 < ware.core_celsius < ware.surface_celsius < 500.0

  ware.hold_in_air(load, 500.0, 20_000)
  expect ware.core_celsius.is_near(500.0, 0.01)

  ware.hold_in_air(load, 20.0, 600)
  expect 20.0 < ware.surface_celsius < ware.core_celsius < 500.0
}

test "on a steady ramp the core lags by the textbook amount for a slab" {
  // 20 m2 of a 20 mm wall, heated from both sides, is 0.2 m3, so the density is 2,000 kg/m3.
  load = basins(1)
  diffusivity = 0.6 / (2000.0 * 1000.0)
  degrees_per_second = 0.05

  var ware = Ware.unfired(load)
  for _ in 0..3000 { ware.conduct(load, 400.0 * 1000.0 * degrees_per_second) }
  lag = degrees_per_second * 0.01 * 0.01 / (2.0 * diffusivity)
  expect (ware.surface_celsius - ware.core_celsius).is_near(lag, 1e-6)
  expect ((ware.surface_celsius + ware.core_celsius) / 2.0).is_near(170.0, 1e-6)
}

test "a load as light as foil follows the air, and doesn't overshoot" {
  foil = Load {
    ..basins(1),
    dry_kg: 0.001,
    moisture_percent: 0.0,
    product: Product { ..china, wall_mm: 0.1 },
  }

  var ware = Ware.unfired(foil)
  ware.hold_in_air(foil, 1200.0, 1)
  expect 1190.0 < ware.core_celsius <= ware.surface_celsius <= 1200.0
}

fn firing_after_an_hour(celsius: F64) -> F64 {
  load = Load { ..basins(1), celsius, moisture_percent: 0.0 }
  var ware = Ware.unfired(load)
  ware.hold_in_air(load, celsius, 3600)
  ware.firing_minutes
}

test "firing counts minutes at the maturing temperature, and doubles with each step above it" {
  expect firing_after_an_hour(1200.0).is_near(60.0, 1e-6)
  expect firing_after_an_hour(1225.0).is_near(120.0, 1e-6)
  expect firing_after_an_hour(1150.0).is_near(15.0, 1e-6)
  expect firing_after_an_hour(600.0) < 1e-5
}

test "at 100 C a load loses 63% of its water in its drying time" {
  // There's too little water to cool it.
  load = Load { ..basins(1), celsius: 100.0, moisture_percent: 1e-6 }
  var ware = Ware.unfired(load)
  ware.hold_in_air(load, 100.0, 15 * 60)
  expect (ware.moisture_percent / 1e-6).is_near(0.368, 0.001)
}

test "drying takes its heat from the load" {
  load = Load { ..basins(1), celsius: 400.0 }
  var ware = Ware.unfired(load)
  for _ in 0..5000 { ware.spend_second(load, 0.0) }

  // 4 kg of water takes 9,040 kJ, from 400 kJ for each degree.
  expect ware.moisture_percent < 1e-9 and ware.core_celsius.is_near(400.0 - 22.6, 1e-6)
}

test "drying stops at the dew point, however wet the load" {
  load = Load { ..basins(1), celsius: 600.0, moisture_percent: 100.0 }
  var ware = Ware.unfired(load)
  for _ in 0..20_000 { ware.spend_second(load, 0.0) }
  expect ware.core_celsius.is_near(30.0, 1e-6) and ware.moisture_percent.is_near(74.779, 0.001)
}
