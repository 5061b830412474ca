// Thin ware changes a great deal in one of the kiln's one-second steps. So each load here is also
// fired in slow motion, where the same thing takes 100 steps, and has to break the same limits.

import ../inputs { Limits, Load, Product, Zone }
import ../limits { Limit }
import ../results { broken_limits, finish }
import ../samples { basins, china, zone }
import ../tunnel { Kiln }

// Figures that no load here can break.
const lenient = Limits {
  dry_by_celsius: 200.0,
  dry_percent: 100.0,
  heating_spread: 3000.0,
  cooling_spread: 3000.0,
  quartz_spread: 3000.0,
  peak_celsius: 2000.0,
  min_firing_minutes: 0.0,
  max_firing_minutes: 1e9,
  exit_celsius: 2000.0,
}

// The sample load, with a thinner wall of the same density.
fn thin(wall_mm: F64, moisture_percent: F64, drying_minutes: F64, limits: Limits) -> Load {
  product = Product { ..china, wall_mm, drying_minutes, limits }
  Load { ..basins(1), product, dry_kg: 20.0 * wall_mm, moisture_percent }
}

// Returns the limits that a load breaks in five minutes of air at this temperature.
fn broken(load: Load, air_celsius: F64, slowness: Int) -> List<Limit> {
  held = Zone { ..zone(1, air_celsius, 1e6), lining_kj_per_degree: 1.0 }
  var kiln = Kiln.new([held], 20.0, 0.0)
  kiln.run(2)

  product = Product { ..load.product, drying_minutes: load.product.drying_minutes * F64(slowness) }
  _ = kiln.push(Load { ..load, product, dry_kg: load.dry_kg * F64(slowness) })
  kiln.run(300 * slowness)
  broken_limits(finish(edit kiln).history)
}

test "drying isn't blamed for a spread that the wall never had" {
  // The surface leads the core by 15.4 degrees at most.
  slowness = each(100, 1)
  kept = thin(4.0, 15.0, 15.0, Limits { ..lenient, heating_spread: 16.0 })
  exceeded = thin(4.0, 15.0, 15.0, Limits { ..lenient, heating_spread: 15.0 })
  expect broken(kept, 300.0, slowness) == []
  expect broken(exceeded, 300.0, slowness) == [:heating_shock]
}

test "a load that crosses the whole quartz band within a second is still judged there" {
  load = thin(1.0, 0.0, 15.0, Limits { ..lenient, quartz_spread: 10.0 })
  expect broken(load, 1105.0, each(100, 1)) == [:quartz_shock]
}

test "a load that gets hot and then dries within a second is still judged for steam" {
  // It has 0.9% of water as it passes 200 C.
  load = thin(1.0, 1.0, 0.1, Limits { ..lenient, dry_percent: 0.7 })
  expect broken(load, 1200.0, each(100, 1)) == [:steam]
}
