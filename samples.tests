// A works' kiln and loads, for the tests to share.

import ./air { Reading }
import ./inputs { Burner, Limits, Load, Product, Zone }
import ./record { History }
import ./tunnel { Kiln }

pub fn zone(
  positions: Int,
  setpoint_celsius: F64 = 20.0,
  max_kw: F64 = 0.0,
  lining: F64 = 300.0,
  loss: F64 = 8.0,
) -> Zone {
  Zone {
    positions,
    burner: Burner { setpoint_celsius, max_kw },
    lining_kj_per_degree: lining,
    loss_watts_per_degree: loss,
  }
}

// The same zone, with walls that lose no heat.
pub fn sealed(leaky: Zone) -> Zone { Zone { ..leaky, loss_watts_per_degree: 0.0 } }

pub const china = Product {
  wall_mm: 20.0,
  conductivity: 0.6,
  specific_heat: 1000.0,
  drying_minutes: 15.0,
  maturing_celsius: 1200.0,
  doubling_degrees: 25.0,
  limits: Limits {
    dry_by_celsius: 200.0,
    dry_percent: 0.2,
    heating_spread: 60.0,
    cooling_spread: 70.0,
    quartz_spread: 30.0,
    peak_celsius: 1230.0,
    min_firing_minutes: 40.0,
    max_firing_minutes: 150.0,
    exit_celsius: 200.0,
  },
}

pub fn basins(id: Int) -> Load {
  Load { id, product: china, dry_kg: 400.0, area_m2: 20.0, celsius: 20.0, moisture_percent: 1.0 }
}

pub fn dry_basins(id: Int) -> Load { Load { ..basins(id), moisture_percent: 0.0 } }

pub const uncrackable = Limits {
  ..china.limits,
  dry_percent: 100.0,
  heating_spread: 3000.0,
  cooling_spread: 3000.0,
  quartz_spread: 3000.0,
  exit_celsius: 2000.0,
}

pub fn with_limits(load: Load, limits: Limits) -> Load {
  Load { ..load, product: Product { ..load.product, limits } }
}

pub fn tough_basins(id: Int) -> Load { with_limits(dry_basins(id), uncrackable) }

// The same load, with another wall, and the mass that gives it the sample's density.
pub fn with_wall(load: Load, wall_mm: F64) -> Load {
  Load { ..load, product: Product { ..load.product, wall_mm }, dry_kg: load.area_m2 * wall_mm }
}

// A kiln of one zone that loses no heat, with its fan and its burners off.
pub fn sealed_kiln(positions: Int) -> Kiln { Kiln.new([sealed(zone(positions))], 20.0, 0.0) }

// The same kiln, with burners that have taken one second to bring its air to a temperature.
pub fn kiln_held_at(setpoint_celsius: F64, positions: Int) -> Kiln {
  var kiln = sealed_kiln(positions)
  kiln.set_burner(0, Burner { setpoint_celsius, max_kw: 1e6 })
  kiln.run(1)
  kiln
}

// All that a trainer can see of a kiln, for comparing two of them.
pub fn screens(kiln: Kiln) -> (Int, List<(Reading, History?)>) {
  (kiln.now(), List.filled_by(kiln.length(), at => (kiln.reading_at(at), kiln.cart_at(at))))
}
