// When a limit is broken, and what that means for the load.

import ./inputs { Limits }
import ./proof_terms/judging { applies_through, keeps_through, room_at }
import ./ware { Ware }

// What a load is fit for, from best to worst. A load gets the worst verdict that it has earned.
pub type Verdict = sound | underfired | overfired | crack_risk

pub type Stage = inside | at_exit

// The ways to spoil a load. `Limits` has the figures for each. The last two are judged as the cart
// leaves, and the others through every second.
pub table Limit     | verdict: Verdict | stage: Stage {
  steam             | :crack_risk      | :inside
  heating_shock     | :crack_risk      | :inside
  cooling_shock     | :crack_risk      | :inside
  quartz_shock      | :crack_risk      | :inside
  too_hot           | :overfired       | :inside
  too_much_firing   | :overfired       | :inside
  hot_exit          | :crack_risk      | :at_exit
  too_little_firing | :underfired      | :at_exit
}

pub const limit_count = Limit.all.size

// Quartz changes its size at 573 C, and a real body goes through that change over a band.
const quartz_from_celsius = 553.0
const quartz_to_celsius = 593.0

// Returns the name of the case, such as "quartz_shock".
export fn Limit.label(self) -> Str { @name }

// Returns the name of the case, such as "crack_risk".
export fn Verdict.label(self) -> Str { @name }

// Whether a load keeps the limit on its way from `before` to `after`. One that's exactly at a limit
// keeps it.
pub fn Limit.is_kept(self, limits: Limits, before: Ware, after: Ware) -> Bool {
  claim result == keeps_through(before, after, self, limits)

  room = @room(limits, before, after) else return true
  room >= 0.0
}

// Returns the room that a load has on its way from `before` to `after`, which are the same for a
// single moment, or none if the limit doesn't apply. Nothing says what order its figures changed
// in, so each is taken at its worst.
pub fn Limit.room(self, limits: Limits, before: Ware, after: Ware) -> F64? {
  claim (result is not none) == applies_through(before, after, self, limits)
  claim (result is some(room) and room < 0.0) == not keeps_through(before, after, self, limits)

  spec least = min(room_at(before, self, limits), room_at(after, self, limits))
  claim if result is some(room) { not room.is_nan() and (room == least or least.is_nan()) }
  claim if result is some(room) { not room > room_at(after, self, limits) }

  lead = max(before.lead(), after.lead())
  lag = max(-before.lead(), -after.lead())
  hottest = max(before.hottest(), after.hottest())
  coldest = min(before.coldest(), after.coldest())
  wettest = max(before.moisture_percent, after.moisture_percent)
  match self {
    :steam if wettest <= limits.dry_percent => none
    :steam => room_between(hottest, limits.dry_by_celsius)
    :heating_shock => room_between(lead, limits.heating_spread)
    :cooling_shock => room_between(lag, limits.cooling_spread)
    :quartz_shock if hottest < quartz_from_celsius or coldest > quartz_to_celsius => none
    :quartz_shock => room_between(max(lead, lag), limits.quartz_spread)
    :too_hot => room_between(hottest, limits.peak_celsius)
    :too_much_firing =>
      room_between(max(before.firing_minutes, after.firing_minutes), limits.max_firing_minutes)
    :hot_exit => room_between(hottest, limits.exit_celsius)
    :too_little_firing =>
      room_between(limits.min_firing_minutes, min(before.firing_minutes, after.firing_minutes))
  }
}

// Returns how far `low` is below `high`. It's never -0, which a screen would show as negative. A
// NaN keeps no limit, so it gets the least room of all, and rooms can always be compared.
fn room_between(low: F64, high: F64) -> F64 {
  if low == high { return 0.0 }
  room = high - low
  if room.is_nan() { -F64.infinity() } else { room }
}
