// The air's balance of heat at one position. The air there is well mixed, and is as hot as the face
// of the lining.

import ./inputs { Zone }
import ./pool { Pool }
import ./search { Search }
import ./ware { Surface }

// What a control screen shows for one position.
pub data Reading {
  // The index of the zone that the position is in.
  zone: Size,
  air_celsius: F64,
  // What its burners gave in the last second.
  burner_kw: F64,
}

// In joules per kilogram and degree, averaged over a kiln's temperatures.
const air_specific_heat = 1100.0

// Returns a stream of air as the position that it flows into feels it.
pub fn stream(kg_per_second: F64, celsius: F64) -> Pool {
  Pool { joules_per_degree: kg_per_second * air_specific_heat, celsius }
}

// Passes one second. `ware` is the load that stands here, or none for a gap.
pub fn Reading.mix(edit self, zone: Zone, hall_celsius: F64, arriving: Pool, ware: Pool?) {
  lining = Pool { joules_per_degree: zone.lining_kj_per_degree * 1000.0, celsius: @air_celsius }
  walls = Pool { joules_per_degree: zone.loss_watts_per_degree, celsius: hall_celsius }
  var all = lining.join(walls)
  if ware is some(load) { all = all.join(load) }
  all = all.join(arriving)

  wanted_kw = all.joules_to_reach(zone.burner.setpoint_celsius) / 1000.0
  @burner_kw = wanted_kw.clamp(0.0, zone.burner.max_kw)
  @air_celsius = all.celsius_after(@burner_kw * 1000.0)
}

// Passes one second with a load standing here, and returns the joules that the load takes in.
// How readily it does so goes by the air and its surface as the second ends, so that has to be
// searched for. Going by how they began it, hot air would radiate too much and end up cold, and
// cold air too little and end up hot, by turns.
pub fn Reading.mix_with_load(
  edit self,
  zone: Zone,
  hall_celsius: F64,
  arriving: Pool,
  surface: Surface,
) -> F64 {
  began_at = @air_celsius
  at_start = surface.felt_by_air(began_at)
  var search = Search.new(at_start.joules_per_degree, 0.0, surface.load.joules_per_degree)
  loop {
    ware = Pool { ..at_start, joules_per_degree: search.guess }
    @air_celsius = began_at
    @mix(zone, hall_celsius, arriving, ware)
    joules = ware.joules_to_reach(@air_celsius)

    // Air that's held still can't swing.
    moved_degrees = (@air_celsius - began_at).abs()
    if joules == 0.0 or (ware == at_start and moved_degrees <= 1e-9) { return joules }

    // Nor can it be turned by an error of a hundredth of the heat that moved it. Allowing that much
    // lets the first guess stand in the usual kiln, whose lining is heavy.
    slack_joules = 0.01 * zone.lining_kj_per_degree * 1000.0 * moved_degrees
    slack = slack_joules / (@air_celsius - ware.celsius).abs()
    at_end = surface.felt_after(@air_celsius, joules).joules_per_degree
    answer = at_start.joules_per_degree.clamp(at_end - slack, at_end + slack)
    if search.is_done(answer) { return joules }
    search.improve(answer)
  }
}
