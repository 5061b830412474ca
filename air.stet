// The air's balance of heat at one position. The air there is well mixed, and is as hot as the face
// of the lining.

import ./inputs { Zone }
import ./pool { Pool }
import ./search
import ./ware { Surface }

// What a control screen shows for one position.
pub data Reading {
  // The index of the zone that the position is in.
  zone: Size,
  air_celsius: F64,
  // What its burners gave in the last second.
  burner_kw: F64,
}

// In joules per kilogram and degree, averaged over a kiln's temperatures.
const air_specific_heat = 1100.0

// Air that moves by no more than this in a second is being held still, apart from rounding.
const held_still_degrees = 1e-9

// The heat that a load takes may be out by this share of the heat that moved the air. So small an
// error can't turn the air back.
const harmless_share = 0.01

// Returns a stream of air as the position that it flows into feels it.
pub fn stream(kg_per_second: F64, celsius: F64) -> Pool {
  Pool { joules_per_degree: kg_per_second * air_specific_heat, celsius }
}

// Passes one second at a gap.
pub fn Reading.mix(edit self, zone: Zone, hall_celsius: F64, arriving: Pool) {
  self = @after_second(zone, hall_celsius, arriving, none)
}

// Passes one second with a load standing here, and returns the joules that the load takes in.
//
// A load's uptake is the joules that it takes for each degree that the air is above it. That sets
// where the air ends the second, and through radiation it also depends on that. So it's searched
// for, beginning with the uptake at the second's start.
pub fn Reading.mix_with_load(
  edit self,
  zone: Zone,
  hall_celsius: F64,
  arriving: Pool,
  surface: Surface,
) -> F64 {
  at_start = surface.felt_by_air(@air_celsius)
  starting_uptake = at_start.joules_per_degree
  found = search.solve(starting_uptake, 0.0, surface.wall.joules_per_degree, uptake => {
    felt = Pool { ..at_start, joules_per_degree: uptake }
    trial = Trial { felt, before: self, after: @after_second(zone, hall_celsius, arriving, felt) }
    (trial.uptake_called_for(zone, surface, starting_uptake), trial)
  })

  self = found.after
  found.joules()
}

// Returns the reading a second later. `felt` is how the air feels the load, or none for a gap.
fn Reading.after_second(
  self,
  zone: Zone,
  hall_celsius: F64,
  arriving: Pool,
  felt: Pool?,
) -> Reading {
  lining = Pool { joules_per_degree: zone.lining_kj_per_degree * 1000.0, celsius: @air_celsius }
  walls = Pool { joules_per_degree: zone.loss_watts_per_degree, celsius: hall_celsius }
  var all = lining.join(walls)
  if felt is some(pool) { all = all.join(pool) }
  all = all.join(arriving)

  wanted_kw = all.joules_to_reach(zone.burner.setpoint_celsius) / 1000.0
  burner_kw = wanted_kw.clamp(0.0, zone.burner.max_kw)
  Reading { ..self, burner_kw, air_celsius: all.celsius_after(burner_kw * 1000.0) }
}

// One second, worked out from a guess at how the air feels the load.
type Trial { felt: Pool, before: Reading, after: Reading }

// Returns what the load takes in.
fn Trial.joules(self) -> F64 { @felt.joules_to_reach(@after.air_celsius) }

fn Trial.moved_degrees(self) -> F64 { (@after.air_celsius - @before.air_celsius).abs() }

// Returns the uptake that the load should have had, in a second that ended as this trial did.
//
// It's the starting uptake wherever that can't make the air swing: in air that's held still, and in
// the usual kiln, whose lining is heavy. Elsewhere it's brought to within a harmless error of the
// uptake at the second's end. Without that, hot air would radiate too much and end up cold, and
// cold air too little and end up hot, by turns.
fn Trial.uptake_called_for(self, zone: Zone, surface: Surface, starting_uptake: F64) -> F64 {
  guess = @felt.joules_per_degree
  if guess == starting_uptake and @moved_degrees() <= held_still_degrees { return guess }

  // If no heat passes, one uptake is as good as another.
  if @joules() == 0.0 { return guess }

  harmless_joules = harmless_share * zone.lining_kj_per_degree * 1000.0 * @moved_degrees()
  slack = harmless_joules / (@after.air_celsius - @felt.celsius).abs()
  ending_uptake = surface.felt_after(@after.air_celsius, @joules()).joules_per_degree
  starting_uptake.clamp(ending_uptake - slack, ending_uptake + slack)
}
