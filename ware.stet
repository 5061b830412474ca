// What heat does to one load. Half of its mass is the surface, and the other half is the core.

import ./inputs { Load, Product }
import ./pool { Pool }
import ./search

// The state of a load at one moment.
pub data Ware {
  surface_celsius: F64,
  core_celsius: F64,
  // The water that's left, as a percentage of the dry mass.
  moisture_percent: F64,
  // The firing so far, as minutes at the product's maturing temperature.
  firing_minutes: F64,
}

const zero_celsius_in_kelvin = 273.15

// In watts per square meter and degree.
const convection = 20.0

// The Stefan-Boltzmann constant, times an emissivity for ware that partly shades itself.
const radiation = 5.670e-8 * 0.5

const joules_per_kg_evaporated = 2.26e6

// Water's vapor pressure, and so the rate of drying, goes as exp(-this / kelvin).
const evaporation_kelvin = 4900.0

// A kiln's air is damp, so ware doesn't dry below this, and drying can't cool it below this.
const dew_point_celsius = 30.0

// A second's drying goes by a temperature that's at most this far above where it leaves the core.
// Beyond 18 degrees, a hotter core could dry so much faster that it ended up colder, and swing.
const drying_lag_degrees = 5.0

pub fn Ware.unfired(load: Load) -> Ware {
  Ware {
    surface_celsius: load.celsius,
    core_celsius: load.celsius,
    moisture_percent: load.moisture_percent,
    firing_minutes: 0.0,
  }
}

// Returns how far the surface is above the core.
pub fn Ware.lead(self) -> F64 { @surface_celsius - @core_celsius }

pub fn Ware.hottest(self) -> F64 { max(@surface_celsius, @core_celsius) }

pub fn Ware.coldest(self) -> F64 { min(@surface_celsius, @core_celsius) }

// What the air meets of a load, in the next second.
pub data Surface {
  area_m2: F64,
  // As the second begins.
  celsius: F64,
  // Both halves of the wall, as they're felt at the surface.
  wall: Pool,
}

// Returns the load as air of this temperature feels it.
pub fn Surface.felt_by_air(self, air_celsius: F64) -> Pool {
  air = air_celsius + zero_celsius_in_kelvin
  surface = @celsius + zero_celsius_in_kelvin
  per_m2 = convection + radiation * (air * air + surface * surface) * (air + surface)
  @wall.behind(per_m2 * @area_m2)
}

// The same, but with the surface radiating as it will once it has taken in `joules`.
pub fn Surface.felt_after(self, air_celsius: F64, joules: F64) -> Pool {
  Surface { ..self, celsius: @wall.celsius_after(joules) }.felt_by_air(air_celsius)
}

// Passes one second. `heat_for` is shown the surface, and returns the joules that it takes in.
// They're negative if it gives heat up.
pub fn Ware.spend_second(edit self, load: Load, heat_for: fn(Surface) -> F64) {
  // Drying comes first, so that the wall can make up the heat that it takes. Otherwise the core
  // would end each second too cool, and a thin wall would be judged on a spread that it never had.
  @dry(load)
  @conduct(load, heat_for(@surface(load)))
  @mature(load.product)
}

fn Ware.surface(self, load: Load) -> Surface {
  Surface { area_m2: load.area_m2, celsius: @surface_celsius, wall: @felt_at_surface(load) }
}

fn Ware.conduct(edit self, load: Load, joules: F64) {
  @surface_celsius = @felt_at_surface(load).celsius_after(joules)
  core = half_of(load, @core_celsius)
  inward = core.behind(wall_watts_per_degree(load)).joules_to_reach(@surface_celsius)
  @core_celsius = core.celsius_after(inward)
}

// The core dries last, so it sets the rate, and gives up the heat that evaporation takes.
fn Ware.dry(edit self, load: Load) {
  if @moisture_percent == 0.0 or @core_celsius <= dew_point_celsius { return }

  // The rate goes by how cool the core ends up, and that goes by the rate.
  self = search.solve(@core_celsius, dew_point_celsius, @core_celsius, celsius => {
    dried = @dried_as_at(load, celsius)
    (min(@core_celsius, dried.core_celsius + drying_lag_degrees), dried)
  })
}

// Returns it after a second's drying, at the rate for this temperature.
fn Ware.dried_as_at(self, load: Load, celsius: F64) -> Ware {
  boiling = 100.0 + zero_celsius_in_kelvin
  kelvin = celsius + zero_celsius_in_kelvin
  speed = (evaporation_kelvin * (1.0 / boiling - 1.0 / kelvin)).exp()
  share = min(speed / (load.product.drying_minutes * 60.0), 1.0)

  core = half_of(load, @core_celsius)
  joules_per_percent = load.dry_kg / 100.0 * joules_per_kg_evaporated
  spare_joules = -core.joules_to_reach(dew_point_celsius)
  lost_percent = min(share * @moisture_percent, spare_joules / joules_per_percent)
  Ware {
    ..self,
    moisture_percent: @moisture_percent - lost_percent,
    core_celsius: core.celsius_after(-lost_percent * joules_per_percent),
  }
}

fn Ware.mature(edit self, product: Product) {
  doublings = (@core_celsius - product.maturing_celsius) / product.doubling_degrees
  @firing_minutes += doublings.exp2() / 60.0
}

fn Ware.felt_at_surface(self, load: Load) -> Pool {
  core = half_of(load, @core_celsius).behind(wall_watts_per_degree(load))
  half_of(load, @surface_celsius).join(core)
}

fn half_of(load: Load, celsius: F64) -> Pool {
  Pool { joules_per_degree: load.dry_kg * load.product.specific_heat / 2.0, celsius }
}

// Conduction over half of the wall. On a steady ramp this makes the core lag as a slab's does.
fn wall_watts_per_degree(load: Load) -> F64 {
  load.product.conductivity * load.area_m2 / (load.product.wall_mm / 2000.0)
}
