// The air's balance of heat at one position. The air there is well mixed, and is as hot as the face
// of the lining.

import ./inputs { Zone }
import ./pool { Pool }

// What a control screen shows for one position.
pub data Reading {
  // The index of the zone that the position is in.
  zone: Size,
  air_celsius: F64,
  // What its burners gave in the last second.
  burner_kw: F64,
}

// In joules per kilogram and degree, averaged over a kiln's temperatures.
const air_specific_heat = 1100.0

// Returns a stream of air as the position that it flows into feels it.
pub fn stream(kg_per_second: F64, celsius: F64) -> Pool {
  Pool { joules_per_degree: kg_per_second * air_specific_heat, celsius }
}

// Passes one second. `ware` is the load that stands here, or none for a gap.
pub fn Reading.mix(edit self, zone: Zone, hall_celsius: F64, arriving: Pool, ware: Pool?) {
  lining = Pool { joules_per_degree: zone.lining_kj_per_degree * 1000.0, celsius: @air_celsius }
  walls = Pool { joules_per_degree: zone.loss_watts_per_degree, celsius: hall_celsius }
  var all = lining.join(walls)
  if ware is some(load) { all = all.join(load) }
  all = all.join(arriving)

  wanted_kw = all.joules_to_reach(zone.burner.setpoint_celsius) / 1000.0
  @burner_kw = wanted_kw.clamp(0.0, zone.burner.max_kw)
  @air_celsius = all.celsius_after(@burner_kw * 1000.0)
}
