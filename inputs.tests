import ./samples { basins, china, zone }

test "a setting takes the ends of its range, and nothing beyond them" {
  setting = each(Setting.all)
  expect setting.check(each(setting.low, setting.high)) succeeds

  below = setting.low.nextafter(-F64.infinity())
  above = setting.high.nextafter(F64.infinity())
  expect setting.check(each(below, above, F64.nan(), F64.infinity())) fails :out_of_range(_)
}

test "a refusal names the number that's wrong" {
  bad = F64.nan()
  expect zone(0).check() fails :out_of_range(:positions)
  expect zone(1, bad).check() fails :out_of_range(:setpoint_celsius)
  expect zone(1, max_kw: bad).check() fails :out_of_range(:max_kw)
  expect Zone { ..zone(1), lining_kj_per_degree: bad }.check() fails :out_of_range(
    :lining_kj_per_degree
  )
  expect Zone { ..zone(1), loss_watts_per_degree: bad }.check() fails :out_of_range(
    :loss_watts_per_degree
  )

  load = basins(1)
  expect Load { ..load, dry_kg: bad }.check() fails :out_of_range(:dry_kg)
  expect Load { ..load, area_m2: bad }.check() fails :out_of_range(:area_m2)
  expect Load { ..load, celsius: bad }.check() fails :out_of_range(:celsius)
  expect Load { ..load, moisture_percent: bad }.check() fails :out_of_range(:moisture_percent)

  expect Product { ..china, wall_mm: bad }.check() fails :out_of_range(:wall_mm)
  expect Product { ..china, conductivity: bad }.check() fails :out_of_range(:conductivity)
  expect Product { ..china, specific_heat: bad }.check() fails :out_of_range(:specific_heat)
  expect Product { ..china, drying_minutes: bad }.check() fails :out_of_range(:drying_minutes)
  expect Product { ..china, maturing_celsius: bad }.check() fails :out_of_range(:maturing_celsius)
  expect Product { ..china, doubling_degrees: bad }.check() fails :out_of_range(:doubling_degrees)
}

test "a refusal names the limit that's wrong" {
  bad = F64.nan()
  limits = china.limits
  expect Limits { ..limits, dry_by_celsius: bad }.check() fails :out_of_range(:dry_by_celsius)
  expect Limits { ..limits, dry_percent: bad }.check() fails :out_of_range(:dry_percent)
  expect Limits { ..limits, heating_spread: bad }.check() fails :out_of_range(:heating_spread)
  expect Limits { ..limits, cooling_spread: bad }.check() fails :out_of_range(:cooling_spread)
  expect Limits { ..limits, quartz_spread: bad }.check() fails :out_of_range(:quartz_spread)
  expect Limits { ..limits, peak_celsius: bad }.check() fails :out_of_range(:peak_celsius)
  expect Limits { ..limits, min_firing_minutes: bad }.check() fails :out_of_range(
    :min_firing_minutes
  )
  expect Limits { ..limits, max_firing_minutes: bad }.check() fails :out_of_range(
    :max_firing_minutes
  )
  expect Limits { ..limits, exit_celsius: bad }.check() fails :out_of_range(:exit_celsius)

  crossed = Product { ..china, limits: Limits { ..limits, min_firing_minutes: 151.0 } }
  expect Load { ..basins(1), product: crossed }.check() fails :firing_limits_crossed
}

expect Refusal.out_of_range(:dry_kg).message() == "dry_kg must be from 0.001 to 1000000"
