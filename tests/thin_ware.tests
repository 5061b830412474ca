// Thin ware changes a great deal in one of the kiln's one-second steps. So each load here is also
// fired in slow motion, where the same thing takes 100 steps, and has to break the same limits.

import ../inputs { Limits, Load }
import ../limits { Limit }
import ../results { broken_limits, fired_in_steps }
import ../samples { basins, dry_basins, uncrackable, with_limits, with_wall, zone }

// Slow motion overstates firing, so that isn't judged here.
const any_firing = Limits { ..uncrackable, min_firing_minutes: 0.0, max_firing_minutes: 1e9 }

// Returns the limits that a load breaks in five minutes of air at this temperature.
fn broken(load: Load, air_celsius: F64, steps_per_second: Int) -> List<Limit> {
  broken_limits(fired_in_steps(zone(1, air_celsius, 1e6, lining: 1.0), load, 300, steps_per_second))
}

test "drying isn't blamed for a spread that the wall never had" {
  // The surface leads the core by 15.4 degrees at most.
  steps = each(100, 1)
  wet = with_wall(Load { ..basins(1), moisture_percent: 15.0 }, 4.0)
  kept = with_limits(wet, Limits { ..any_firing, heating_spread: 16.0 })
  exceeded = with_limits(wet, Limits { ..any_firing, heating_spread: 15.0 })
  expect broken(kept, 300.0, steps) == []
  expect broken(exceeded, 300.0, steps) == [:heating_shock]
}

test "a load that crosses the whole quartz band within a second is still judged there" {
  load = with_limits(with_wall(dry_basins(1), 1.0), Limits { ..any_firing, quartz_spread: 10.0 })
  expect broken(load, 1105.0, each(100, 1)) == [:quartz_shock]
}

test "a load that gets hot and then dries within a second is still judged for steam" {
  // It has 0.9% of water as it passes 200 C.
  var load = with_limits(with_wall(basins(1), 1.0), Limits { ..any_firing, dry_percent: 0.7 })
  load.product.drying_minutes = 0.1
  expect broken(load, 1200.0, each(100, 1)) == [:steam]
}
