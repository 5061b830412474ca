// What heat does to one load. Half of its mass is the surface, and the other half is the core.

import ./inputs { Load }
import ./pool { Pool }

// The state of a load at one moment.
pub data Ware { surface_celsius: F64, core_celsius: F64 }

const zero_celsius_in_kelvin = 273.15

// In watts per square meter and degree.
const convection = 20.0

// The Stefan-Boltzmann constant, times an emissivity for ware that partly shades itself.
const radiation = 5.670e-8 * 0.5

pub fn Ware.unfired(load: Load) -> Ware {
  Ware { surface_celsius: load.celsius, core_celsius: load.celsius }
}

// Returns the load as the air around it feels it, for the next second.
pub fn Ware.felt_by_air(self, load: Load, air_celsius: F64) -> Pool {
  air = air_celsius + zero_celsius_in_kelvin
  surface = @surface_celsius + zero_celsius_in_kelvin
  per_m2 = convection + radiation * (air * air + surface * surface) * (air + surface)
  @felt_at_surface(load).behind(per_m2 * load.area_m2)
}

// Passes one second, in which the surface takes in `joules`, or gives them up if they're negative.
pub fn Ware.conduct(edit self, load: Load, joules: F64) {
  @surface_celsius = @felt_at_surface(load).celsius_after(joules)
  core = half_of(load, @core_celsius)
  inward = core.behind(wall_watts_per_degree(load)).joules_to_reach(@surface_celsius)
  @core_celsius = core.celsius_after(inward)
}

fn Ware.felt_at_surface(self, load: Load) -> Pool {
  core = half_of(load, @core_celsius).behind(wall_watts_per_degree(load))
  half_of(load, @surface_celsius).join(core)
}

fn half_of(load: Load, celsius: F64) -> Pool {
  Pool { joules_per_degree: load.dry_kg * load.product.specific_heat / 2.0, celsius }
}

// Conduction over half of the wall. On a steady ramp this makes the core lag as a slab's does.
fn wall_watts_per_degree(load: Load) -> F64 {
  load.product.conductivity * load.area_m2 / (load.product.wall_mm / 2000.0)
}
