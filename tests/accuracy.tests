// The errors of the model, as README.md gives them.

import ../inputs { Load, Zone }
import ../limits { Limit, Verdict }
import ../results { finish, fired_in_steps }
import ../samples { kiln_held_at, tough_basins, with_wall, zone }

// Returns the tough basin's widest spread in 100 seconds, to the nearest degree.
fn widest_spread(place: Zone, load: Load, limit: Limit, steps_per_second: Int) -> F64 {
  cart = fired_in_steps(place, load, 100, steps_per_second)
  margin = cart.margins[Int(limit)] else panic("it always applies")
  (3000.0 - margin.room).round()
}

const hot_basins = Load { ..tough_basins(1), celsius: 1200.0 }

test "the one-second step reads a sudden heating's spread low" {
  (wall_mm, reads, truly) = each((20.0, 650.0, 655.0), (4.0, 216.0, 227.0), (1.0, 54.0, 63.0))
  (blast, load) = (zone(1, 1200.0, 1e6), with_wall(tough_basins(1), wall_mm))
  expect widest_spread(blast, load, :heating_shock, 1) == reads
  expect widest_spread(blast, load, :heating_shock, 1000) == truly
}

test "the one-second step reads a sudden cooling's spread low" {
  (wall_mm, reads, truly) = each((4.0, 47.0, 57.0), (1.0, 31.0, 47.0))
  (cold, load) = (zone(1, lining: 3.0), with_wall(hot_basins, wall_mm))
  expect widest_spread(cold, load, :cooling_shock, 1) == reads
  expect widest_spread(cold, load, :cooling_shock, 5000) == truly
}

test "in that heating, the sample wall in 40 layers has a wider spread than its two halves" {
  // This is a square meter of it, from the face to the middle, 10 mm in. The temperatures are at
  // the layers' edges, so the first and the last each have half a layer's mass.
  (joules_per_degree, watts_per_degree) = (20.0 * 1000.0 / 40.0, 0.6 / (0.01 / 40.0))
  var edges = List.filled(41, 20.0), widest = 0.0
  for _ in 0..100 * 100 {
    radiated = 0.5 * 5.67e-8 * (F64(1473.15).powi(4) - (edges[0] + 273.15).powi(4))
    var watts_in = 20.0 * (1200.0 - edges[0]) + radiated
    for at in 0..=40 {
      watts_on = if at < 40 { watts_per_degree * (edges[at] - edges[at + 1]) } else { 0.0 }
      layers = if at is 0 | 40 { 0.5 } else { 1.0 }
      edges[at] += 0.01 * (watts_in - watts_on) / (layers * joules_per_degree)
      watts_in = watts_on
    }

    widest = max(widest, edges[0] - edges[40])
  }

  expect widest.round() == 755.0
}

test "rounding can leave exactly the least firing short, and tip exactly the most over" {
  (minutes, verdict) = each((40, Verdict.underfired), (150, Verdict.overfired))
  var kiln = kiln_held_at(1200.0, 1)
  _ = kiln.push(hot_basins)
  kiln.run(minutes * 60)
  report = finish(edit kiln)
  expect report.verdict == verdict
  expect report.history.latest.ware.firing_minutes.is_near(F64(minutes), 2e-11)
}
