// With steady settings and no push, the air follows its balance of heat without swinging.

import random
import ../inputs { Load, Product, Setting, Zone }
import ../limits { Limit }
import ../results { finish }
import ../samples { basins, china, sealed, tough_basins, zone }
import ../tunnel { Kiln }

// Returns the air after each of 0 to 70 seconds, which has to rise with the burners flat out.
fn rising_air(heated: Zone, load: Load) -> List<F64> {
  var kiln = Kiln.new([heated], 20.0, 0.0), air: List<F64> = [20.0]
  _ = kiln.push(load)
  for second in 0..70 {
    kiln.run(1)
    reading = kiln.reading_at(0)
    expect reading.air_celsius >= air[second] and reading.burner_kw == heated.burner.max_kw
    air.push(reading.air_celsius)
  }

  air
}

test "the air rises smoothly over a load that takes up more heat than the lining" {
  huge = Load { ..basins(1), dry_kg: 200_000.0, area_m2: 10_000.0 }
  (heated, load, right) = each(
    (sealed(zone(1, 1200.0, 1000.0, lining: 0.001)), basins(1), [795.0, 796.0, 797.0, 797.0]),
    (sealed(zone(1, 2000.0, 5000.0, lining: 1.0)), basins(1), [1431.0, 1433.0, 1436.0, 1439.0]),
    (sealed(zone(1, 2000.0, 1e6, lining: 300.0)), huge, [1041.0, 1042.0, 1043.0, 1044.0]),
  )

  air = rising_air(heated, load)
  for at, celsius in right { expect (air[19 + at] / celsius).is_near(1.0, 0.01) }
}

test "the air rises smoothly over thin, wet ware that dries fast" {
  product = Product { ..china, wall_mm: 2.0 }
  load = Load { ..basins(1), product, dry_kg: 10.0, moisture_percent: 50.0 }
  _ = rising_air(zone(1, 2000.0, 3000.0, lining: 0.001, loss: 2000.0), load)
}

test "the air rises smoothly over a surface that heats fast" {
  product = Product { ..china, wall_mm: 1.0, conductivity: 2.3, specific_heat: 1700.0 }
  load = Load { ..tough_basins(1), product, dry_kg: 290.0, area_m2: 14.0 }
  _ = rising_air(zone(1, 2000.0, 9000.0, lining: 0.001, loss: 400.0), load)
}

test "a thin load downwind of a light lining isn't blamed for a shock" {
  var thin = Load { ..tough_basins(2), dry_kg: 4.0, area_m2: 2.0 }
  thin.product.wall_mm = 2.0
  thin.product.limits.heating_spread = 20.0
  thin.product.limits.min_firing_minutes = 0.0

  zones = [
    sealed(zone(1, 20.0, 0.0, lining: 0.001)),
    sealed(zone(1, 2000.0, 1500.0, lining: 0.001)),
  ]
  var kiln = Kiln.new(zones, 20.0, 0.1)
  _ = kiln.push(tough_basins(1))
  _ = kiln.push(thin)
  kiln.run(100)
  _ = kiln.push_gap()
  report = finish(edit kiln)
  margin = report.history.margins[Int(Limit.heating_shock)] else panic("it always applies")
  expect report.verdict == :sound and (20.0 - margin.room).is_near(17.0, 1.0)
}

// Runs a kiln for a minute. The air may turn as its balance does, as when a hot, wet load warms it,
// chills it and dries out. To turn in four seconds running is to swing.
fn expect_no_swing(edit kiln: Kiln) {
  var last_rises = List.filled(kiln.length(), 0.0), turns = List.filled(kiln.length(), 0)
  for _ in 0..60 {
    before = List.filled_by(kiln.length(), at => kiln.reading_at(at).air_celsius)
    kiln.run(1)
    for at, edit last_rise in last_rises {
      rise = kiln.reading_at(at).air_celsius - before[at]
      is_turn = rise * last_rise < 0.0 and min(rise.abs(), last_rise.abs()) > 1e-6
      turns[at] = if is_turn { turns[at] + 1 } else { 0 }
      expect turns[at] < 4
      last_rise = rise
    }
  }
}

// Draws figures that are up to `decades` powers of ten from a usual one, within their ranges. A
// swing goes by the ratios of the figures, so every scale has to be as likely as any other.
type Figures { rng: random.Rng, decades: F64 }

fn Figures.near(edit self, usual: F64, setting: Setting) -> F64 {
  factor = F64(10.0).pow(@decades * (2.0 * @rng.float() - 1.0))
  (usual * factor).clamp(setting.low, setting.high)
}

fn Figures.near_or_least(edit self, usual: F64, setting: Setting) -> F64 {
  if @rng.below(3) == 0 { setting.low } else { @near(usual, setting) }
}

fn Figures.zone(edit self) -> Zone {
  Zone {
    ..zone(1, @near(2000.0, :setpoint_celsius), @near_or_least(1000.0, :max_kw)),
    lining_kj_per_degree: @near_or_least(10.0, :lining_kj_per_degree),
    loss_watts_per_degree: @near_or_least(8.0, :loss_watts_per_degree),
  }
}

fn Figures.load(edit self) -> Load {
  product = Product {
    ..china,
    wall_mm: @near(4.0, :wall_mm),
    conductivity: @near(1.0, :conductivity),
    specific_heat: @near(1000.0, :specific_heat),
    drying_minutes: @near(5.0, :drying_minutes),
  }

  Load {
    id: 1,
    product,
    dry_kg: @near(50.0, :dry_kg),
    area_m2: @near(20.0, :area_m2),
    celsius: @near_or_least(100.0, :celsius),
    moisture_percent: @near_or_least(20.0, :moisture_percent),
  }
}

fn Figures.loaded_kiln(edit self) -> Kiln {
  zones = [@zone(), @zone(), @zone()]
  (hall, fan) = (@near_or_least(20.0, :hall_celsius), @near_or_least(0.25, :air_kg_per_second))
  var kiln = Kiln.new(zones, hall, fan)
  for _ in zones {
    kiln.run(@rng.below(3))
    _ = kiln.push(@load())
  }

  kiln
}

test "the air doesn't swing, whatever the kiln and its loads" (seed: u32) {
  for decades in [0.5, 1.0, 2.0, 4.0, 8.0] {
    var figures = Figures { rng: random.new(seed), decades }
    var kiln = figures.loaded_kiln()
    expect_no_swing(edit kiln)
  }
}
