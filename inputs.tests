import ./samples { basins, china, zone }

test "a setting takes the ends of its range, and nothing beyond them" {
  setting = each(Setting.all)
  expect setting.check(each(setting.low, setting.high)) succeeds

  below = setting.low.nextafter(-F64.infinity())
  above = setting.high.nextafter(F64.infinity())
  expect setting.check(each(below, above, F64.nan(), F64.infinity())) fails :out_of_range(_)
}

test "a refusal names the number that's wrong" {
  bad = F64.nan()
  expect zone(0).check() fails :out_of_range(:positions)
  expect zone(1, bad).check() fails :out_of_range(:setpoint_celsius)
  expect zone(1, max_kw: bad).check() fails :out_of_range(:max_kw)
  expect Zone { ..zone(1), lining_kj_per_degree: bad }.check() fails :out_of_range(
    :lining_kj_per_degree
  )
  expect Zone { ..zone(1), loss_watts_per_degree: bad }.check() fails :out_of_range(
    :loss_watts_per_degree
  )

  load = basins(1)
  expect Load { ..load, dry_kg: bad }.check() fails :out_of_range(:dry_kg)
  expect Load { ..load, area_m2: bad }.check() fails :out_of_range(:area_m2)
  expect Load { ..load, celsius: bad }.check() fails :out_of_range(:celsius)
  expect Load { ..load, moisture_percent: bad }.check() fails :out_of_range(:moisture_percent)

  expect Product { ..china, wall_mm: bad }.check() fails :out_of_range(:wall_mm)
  expect Product { ..china, conductivity: bad }.check() fails :out_of_range(:conductivity)
  expect Product { ..china, specific_heat: bad }.check() fails :out_of_range(:specific_heat)
  expect Product { ..china, drying_minutes: bad }.check() fails :out_of_range(:drying_minutes)
  expect Product { ..china, maturing_celsius: bad }.check() fails :out_of_range(:maturing_celsius)
  expect Product { ..china, doubling_degrees: bad }.check() fails :out_of_range(:doubling_degrees)
}

test "a refusal names the limit that's wrong" {
  bad = F64.nan()
  limits = china.limits
  expect Limits { ..limits, dry_by_celsius: bad }.check() fails :out_of_range(:dry_by_celsius)
  expect Limits { ..limits, dry_percent: bad }.check() fails :out_of_range(:dry_percent)
  expect Limits { ..limits, heating_spread: bad }.check() fails :out_of_range(:heating_spread)
  expect Limits { ..limits, cooling_spread: bad }.check() fails :out_of_range(:cooling_spread)
  expect Limits { ..limits, quartz_spread: bad }.check() fails :out_of_range(:quartz_spread)
  expect Limits { ..limits, peak_celsius: bad }.check() fails :out_of_range(:peak_celsius)
  expect Limits { ..limits, min_firing_minutes: bad }.check() fails :out_of_range(
    :min_firing_minutes
  )
  expect Limits { ..limits, max_firing_minutes: bad }.check() fails :out_of_range(
    :max_firing_minutes
  )
  expect Limits { ..limits, exit_celsius: bad }.check() fails :out_of_range(:exit_celsius)

  crossed = Product { ..china, limits: Limits { ..limits, min_firing_minutes: 151.0 } }
  expect Load { ..basins(1), product: crossed }.check() fails :firing_limits_crossed
}

expect Refusal.out_of_range(:dry_kg).message() == "dry_kg must be from 0.001 to 1000000"

expect Refusal.out_of_range(:warning_distance).message()
  == "warning_distance must be from 0 to 1000000000"

test Refusal.message {
  :firing_limits_crossed       => "min_firing_minutes must not be above max_firing_minutes"
  :no_such_position            => "the kiln has no such position"
  :no_such_zone                => "the kiln has no such zone"
  :negative_time               => "time can't run backward"
  :no_such_alarm               => "a limit that's judged at the exit has no alarm"
  :impossible_firing           => "firing_minutes must be a finite number, and not negative"
  :crack_risk_on_record        => "a load with a crack risk can't be sent through again"
  :too_hot_on_record           => "a load that has been too hot can't be sent through again"
  :negative_second_or_position => "a report's seconds and positions must not be negative"
}

// The claims take the ranges from the table, so this says what the ranges are for.
test "a range takes a real works' figure, and refuses a slipped sign or extra digits" {
  setting = each(Setting.all)
  (real, typo) = match setting {
    :positions => (120.0, 1200.0)
    :hall_celsius => (-10.0, 200.0)
    :air_kg_per_second => (8.0, 2500.0)
    :setpoint_celsius | :peak_celsius | :maturing_celsius => (1400.0, 12_000.0)
    :dry_by_celsius | :exit_celsius | :celsius => (250.0, 2500.0)
    :dry_percent | :moisture_percent => (18.0, 180.0)
    :heating_spread | :cooling_spread | :quartz_spread => (150.0, 6000.0)
    :min_firing_minutes | :max_firing_minutes => (600.0, 1e10)
    :max_kw | :lining_kj_per_degree | :loss_watts_per_degree => (3000.0, 1e7)
    :drying_minutes | :dry_kg | :area_m2 => (2000.0, 1e7)
    :wall_mm | :conductivity | :doubling_degrees => (20.0, 2000.0)
    :warning_distance => (40.0, 1e10)
    :specific_heat => (850.0, 1e6)
  }

  expect setting.check(real) succeeds
  expect setting.check(each(typo, -100.0)) fails :out_of_range(_)
}

test "only a temperature may be negative" {
  setting = each(Setting.all)
  if not setting.name.ends_with("celsius") { expect setting.check(-1e-9) fails :out_of_range(_) }
}
