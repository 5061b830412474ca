// The air's balance of heat at one position. The air there is well mixed, and is as hot as the face
// of the lining.

import ./inputs { Zone }
import ./pool { Pool }
import ./search { Search }

// What a control screen shows for one position.
pub data Reading {
  // The index of the zone that the position is in.
  zone: Size,
  air_celsius: F64,
  // What its burners gave in the last second.
  burner_kw: F64,
}

// In joules per kilogram and degree, averaged over a kiln's temperatures.
const air_specific_heat = 1100.0

// Returns a stream of air as the position that it flows into feels it.
pub fn stream(kg_per_second: F64, celsius: F64) -> Pool {
  Pool { joules_per_degree: kg_per_second * air_specific_heat, celsius }
}

// Passes one second. `ware` is the load that stands here, or none for a gap.
pub fn Reading.mix(edit self, zone: Zone, hall_celsius: F64, arriving: Pool, ware: Pool?) {
  lining = Pool { joules_per_degree: zone.lining_kj_per_degree * 1000.0, celsius: @air_celsius }
  walls = Pool { joules_per_degree: zone.loss_watts_per_degree, celsius: hall_celsius }
  var all = lining.join(walls)
  if ware is some(load) { all = all.join(load) }
  all = all.join(arriving)

  wanted_kw = all.joules_to_reach(zone.burner.setpoint_celsius) / 1000.0
  @burner_kw = wanted_kw.clamp(0.0, zone.burner.max_kw)
  @air_celsius = all.celsius_after(@burner_kw * 1000.0)
}

// Passes one second with a load standing here, and returns the joules that the load takes in.
// `felt_at` gives the load as air of some temperature feels it. That has to be the air that ends
// the second. Going by the air that began it, hot air would radiate too much and end up cold, and
// cold air too little and end up hot, by turns.
pub fn Reading.mix_with_load(
  edit self,
  zone: Zone,
  hall_celsius: F64,
  arriving: Pool,
  felt_at: fn(F64) -> Pool,
) -> F64 {
  var search = Search.new(@air_celsius)
  loop {
    ware = felt_at(search.guess)
    var mixed = self
    mixed.mix(zone, hall_celsius, arriving, ware)
    if (mixed.air_celsius - search.guess).abs() <= near_enough(zone, ware) {
      self = mixed
      return ware.joules_to_reach(@air_celsius)
    }

    search.improve(mixed.air_celsius)
  }
}

// Returns by how many degrees a guess at the air may be out. Each one changes the load's heat by
// about three times its `joules_per_degree` at most, so a lining that takes ten times as much damps
// the error out. That's the usual kiln, and it seldom needs a second guess.
fn near_enough(zone: Zone, ware: Pool) -> F64 {
  if zone.lining_kj_per_degree * 1000.0 >= 10.0 * ware.joules_per_degree { 1.0 } else { 1e-9 }
}
