import ./samples { basins, china, dry_basins }

fn Ware.hold_in_air(edit self, load: Load, air_celsius: F64, seconds: Int) {
  for _ in 0..seconds {
    @spend_second(load, surface => surface.felt_by_air(air_celsius).joules_to_reach(air_celsius))
  }
}

test "the surface leads the core, in heating and in cooling" {
  load = basins(1)
  var ware = Ware.unfired(load)
  ware.hold_in_air(load, 500.0, 600)
  expect 20.0 < ware.core_celsius < ware.surface_celsius < 500.0

  ware.hold_in_air(load, 500.0, 20_000)
  expect ware.core_celsius.is_near(500.0, 0.01)

  ware.hold_in_air(load, 20.0, 600)
  expect 20.0 < ware.surface_celsius < ware.core_celsius < 500.0
}

test "on a steady ramp the core lags by the textbook amount for a slab" {
  // 20 m2 of a 20 mm wall, heated from both sides, is 0.2 m3, so the density is 2,000 kg/m3.
  load = basins(1)
  diffusivity = 0.6 / (2000.0 * 1000.0)
  degrees_per_second = 0.05

  var ware = Ware.unfired(load)
  for _ in 0..3000 { ware.conduct(load, 400.0 * 1000.0 * degrees_per_second) }
  lag = degrees_per_second * 0.01 * 0.01 / (2.0 * diffusivity)
  expect (ware.surface_celsius - ware.core_celsius).is_near(lag, 1e-6)
  expect ((ware.surface_celsius + ware.core_celsius) / 2.0).is_near(170.0, 1e-6)
}

test "a load as light as foil follows the air, and doesn't overshoot" {
  foil = Load { ..dry_basins(1), dry_kg: 0.001, product: Product { ..china, wall_mm: 0.1 } }
  var ware = Ware.unfired(foil)
  ware.hold_in_air(foil, 1200.0, 1)
  expect 1190.0 < ware.core_celsius <= ware.surface_celsius <= 1200.0
}

fn firing_after_an_hour(celsius: F64) -> F64 {
  load = Load { ..dry_basins(1), celsius }
  var ware = Ware.unfired(load)
  ware.hold_in_air(load, celsius, 3600)
  ware.firing_minutes
}

test "firing counts minutes at the maturing temperature, and doubles with each step above it" {
  expect firing_after_an_hour(1200.0).is_near(60.0, 1e-6)
  expect firing_after_an_hour(1225.0).is_near(120.0, 1e-6)
  expect firing_after_an_hour(1150.0).is_near(15.0, 1e-6)
  expect firing_after_an_hour(600.0) < 1e-5
}

test "at 100 C a load loses 63% of its water in its drying time" {
  // There's too little water to cool it.
  load = Load { ..basins(1), celsius: 100.0, moisture_percent: 1e-6 }
  var ware = Ware.unfired(load)
  ware.hold_in_air(load, 100.0, 15 * 60)
  expect (ware.moisture_percent / 1e-6).is_near(0.368, 0.001)
}

test "drying takes its heat from the load" {
  load = Load { ..basins(1), celsius: 400.0 }
  var ware = Ware.unfired(load)
  for _ in 0..5000 { ware.spend_second(load, _ => 0.0) }

  // 4 kg of water takes 9,040 kJ, from 400 kJ for each degree.
  expect ware.moisture_percent < 1e-9 and ware.core_celsius.is_near(400.0 - 22.6, 1e-6)
}

test "drying stops at the dew point, however wet the load" {
  load = Load { ..basins(1), celsius: 600.0, moisture_percent: 100.0 }
  var ware = Ware.unfired(load)
  for _ in 0..20_000 { ware.spend_second(load, _ => 0.0) }
  expect ware.core_celsius.is_near(30.0, 1e-6) and ware.moisture_percent.is_near(74.779, 0.001)
}

// A load that shares no figure with the samples', so a slip that uses one of theirs is noticed.
const sinks = Load {
  id: 2,
  product: Product {
    wall_mm: 32.0,
    conductivity: 1.1,
    specific_heat: 800.0,
    drying_minutes: 40.0,
    maturing_celsius: 1120.0,
    doubling_degrees: 40.0,
    limits: china.limits,
  },
  dry_kg: 250.0,
  area_m2: 9.0,
  celsius: 35.0,
  moisture_percent: 3.0,
}

fn ware_at(surface_celsius: F64, core_celsius: F64) -> Ware {
  Ware { surface_celsius, core_celsius, moisture_percent: 3.0, firing_minutes: 0.0 }
}

test "a load warms and lags by its own mass, wall and product" {
  var ware = Ware.unfired(sinks)
  for _ in 0..5000 { ware.conduct(sinks, 10_000.0) }

  // 50 MJ into 200 kJ for each degree. Half of the 10 kW crosses 16 mm of 9 m2 to reach the core.
  expect ((ware.surface_celsius + ware.core_celsius) / 2.0).is_near(35.0 + 250.0, 1e-6)
  expect (ware.surface_celsius - ware.core_celsius).is_near(5000.0 * 0.016 / (1.1 * 9.0), 1e-6)
}

test "the surface takes up heat by convection and radiation" {
  // It's too heavy to warm in a second.
  load = Load { ..sinks, dry_kg: 1e6 }
  (surface, air) = each((20.0, 60.0), (300.0, 1100.0), (900.0, 400.0))
  radiated = 0.5 * 5.67e-8 * ((air + 273.15).powi(4) - (surface + 273.15).powi(4))
  watts = 9.0 * (20.0 * (air - surface) + radiated)
  joules = ware_at(surface, surface - 15.0).surface(load).felt_by_air(air).joules_to_reach(air)
  expect (joules / watts).is_near(1.0, 1e-4)
}

// The next two take a whole second, but in a load that's too heavy for heat to cross in that time.
const massive = Load { ..sinks, dry_kg: 1e6, area_m2: 0.001 }

test "firing goes by the core, and by the product's own temperature and doubling" {
  (core, speed) = each((1040.0, 0.25), (1120.0, 1.0), (1160.0, 2.0), (1240.0, 8.0), (1440.0, 256.0))
  var ware = Ware { ..ware_at(each(20.0, 1300.0), core), moisture_percent: 0.0 }
  ware.spend_second(massive, _ => 0.0)
  expect (ware.firing_minutes * 60.0).is_near(speed, 1e-5)
}

// Returns the rate of drying, as a multiple of the product's rate at 100 C.
fn drying_speed(surface: F64, core: F64) -> F64 {
  var ware = ware_at(surface, core)
  ware.spend_second(massive, _ => 0.0)
  (1.0 - ware.moisture_percent / 3.0) * 40.0 * 60.0
}

test "drying goes by the core, and by the product's own drying time" {
  surface = each(20.0, 100.0, 300.0)
  expect drying_speed(surface, 100.0).is_near(1.0, 1e-6)
  expect drying_speed(surface, 29.9) == 0.0 and drying_speed(surface, 30.1) > 0.0
}

test "drying keeps pace with water's vapor pressure" {
  // From the steam tables, in kPa, where 100 C has 101.42. One exponential fits them to 6%.
  (core, kpa) =
    each((60.0, 19.946), (80.0, 47.414), (120.0, 198.67), (150.0, 476.16), (200.0, 1554.9))
  expect (drying_speed(core, core) / (kpa / 101.42)).is_near(1.0, 0.06)
}

test "drying has the speeds that NOTES.md gives" {
  expect drying_speed(60.0, 60.0).is_near(0.207, 0.001)
  expect drying_speed(150.0, 150.0).is_near(4.72, 0.01)
}

test "the core gives up the heat of evaporation, by its own specific heat" {
  var ware = ware_at(150.0, 150.0)
  ware.dry(sinks)
  kg = 250.0 * (3.0 - ware.moisture_percent) / 100.0
  expect kg > 0.0 and ware.surface_celsius == 150.0
  expect ware.core_celsius.is_near(150.0 - kg * 2.26e6 / (125.0 * 800.0), 1e-9)
}

test "drying never leaves a hotter core the colder" {
  product = Product {
    ..china,
    drying_minutes: each(0.1, 15.0, 1e4),
    specific_heat: each(1.0, 1000.0),
  }

  load = Load { ..basins(1), product, moisture_percent: each(1.0, 20.0, 100.0) }
  var colder = 0.0
  for celsius in 0..=2000 {
    var ware = Ware.unfired(Load { ..load, celsius: F64(celsius) })
    ware.dry(load)
    expect ware.core_celsius >= colder - 1e-9
    colder = ware.core_celsius
  }
}
