// What it means for a load to be judged fairly. These are the terms of the claims in limits.stet,
// record.stet, cart.stet and tunnel.stet, and none of this runs.

import ../cart { Cart }
import ../inputs { Limits }
import ../limits { Limit, Stage, Verdict }
import ../record { Breach, History, Margin, Margins, Report, Snapshot }
import ../ware { Ware }

// README.md's table of limits, said again without the code's helpers, constants or columns. A
// number that's NaN keeps no limit that depends on it.
pub spec fn keeps(ware: Ware, limit: Limit, limits: Limits) -> Bool {
  surface = ware.surface_celsius
  core = ware.core_celsius
  match limit {
    :steam => (surface <= limits.dry_by_celsius and core <= limits.dry_by_celsius)
      or ware.moisture_percent <= limits.dry_percent
    :heating_shock => surface - core <= limits.heating_spread
    :cooling_shock => -(surface - core) <= limits.cooling_spread
    :quartz_shock => (surface < 553.0 and core < 553.0)
      or (surface > 593.0 and core > 593.0)
      or (surface - core).abs() <= limits.quartz_spread
    :too_hot => surface <= limits.peak_celsius and core <= limits.peak_celsius
    :too_much_firing => ware.firing_minutes <= limits.max_firing_minutes
    :hot_exit => surface <= limits.exit_celsius and core <= limits.exit_celsius
    :too_little_firing => ware.firing_minutes >= limits.min_firing_minutes
  }
}

// README.md's rule for a second that begins as `before` and ends as `after`. Two of the limits can
// be kept in more than one way, and have to be kept in the same way at both ends.
pub spec fn keeps_through(before: Ware, after: Ware, limit: Limit, limits: Limits) -> Bool {
  keeps(before, limit, limits) and keeps(after, limit, limits) and match limit {
    :steam => (is_at_most(before, limits.dry_by_celsius)
        and is_at_most(after, limits.dry_by_celsius))
      or (before.moisture_percent <= limits.dry_percent
        and after.moisture_percent <= limits.dry_percent)
    :quartz_shock => (is_below(before, 553.0) and is_below(after, 553.0))
      or (is_above(before, 593.0) and is_above(after, 593.0))
      or (lead_of(before).abs() <= limits.quartz_spread
        and lead_of(after).abs() <= limits.quartz_spread)
    else => true
  }
}

spec fn is_at_most(ware: Ware, celsius: F64) -> Bool {
  ware.surface_celsius <= celsius and ware.core_celsius <= celsius
}

spec fn is_below(ware: Ware, celsius: F64) -> Bool {
  ware.surface_celsius < celsius and ware.core_celsius < celsius
}

spec fn is_above(ware: Ware, celsius: F64) -> Bool {
  ware.surface_celsius > celsius and ware.core_celsius > celsius
}

// A state that a load may have passed through on its way from `before` to `after`: each of its
// figures, and its spread, is between the two.
pub spec fn lies_between(passing: Ware, before: Ware, after: Ware) -> Bool {
  is_between(passing.surface_celsius, before.surface_celsius, after.surface_celsius)
    and is_between(passing.core_celsius, before.core_celsius, after.core_celsius)
    and is_between(passing.moisture_percent, before.moisture_percent, after.moisture_percent)
    and is_between(passing.firing_minutes, before.firing_minutes, after.firing_minutes)
    and is_between(lead_of(passing), lead_of(before), lead_of(after))
}

spec fn is_between(value: F64, one: F64, other: F64) -> Bool {
  one <= value <= other or other <= value <= one
}

spec fn lead_of(ware: Ware) -> F64 { ware.surface_celsius - ware.core_celsius }

pub spec fn stage_of(limit: Limit) -> Stage {
  if limit is :hot_exit | :too_little_firing { :at_exit } else { :inside }
}

// The load a second before this age, or at age 0, as it entered.
pub spec fn ware_before(past: [Snapshot], age: Int) -> Ware { past[max(age - 1, 0)].ware }

// Whichever of a stage's limits the load breaks on its way from `before` to this moment is on
// record, from then or earlier.
pub spec fn is_on_record(
  breaches: [Breach],
  limits: Limits,
  stage: Stage,
  before: Ware,
  moment: Snapshot,
) -> Bool {
  every limit: Limit {
    if stage_of(limit) == stage and not keeps_through(before, moment.ware, limit, limits) {
      any breach in breaches { breach.limit == limit and breach.at.second <= moment.second }
    }
  }
}

// The breach is of a limit that the load did break, on its way to a moment in its past.
pub spec fn is_true_of(breach: Breach, limits: Limits, past: [Snapshot]) -> Bool {
  any age, moment in past {
    identical(moment, breach.at)
      and not keeps_through(ware_before(past, age), moment.ware, breach.limit, limits)
  }
}

// Each limit is listed once, and the earliest comes first.
pub spec fn is_in_order(breaches: [Breach]) -> Bool {
  every later in 0..breaches.size {
    every earlier in 0..later {
      breaches[earlier].limit != breaches[later].limit
        and breaches[earlier].at.second <= breaches[later].at.second
    }
  }
}

// The later list begins with the whole of the earlier one.
pub spec fn extends<T: Exact>(later: [T], earlier: [T]) -> Bool {
  earlier.size <= later.size and every i in 0..earlier.size { identical(later[i], earlier[i]) }
}

// Whether a limit gives a margin in a second that begins as `before` and ends as `after`.
pub spec fn applies_through(before: Ware, after: Ware, limit: Limit, limits: Limits) -> Bool {
  match limit {
    :steam => not (before.moisture_percent <= limits.dry_percent
      and after.moisture_percent <= limits.dry_percent)
    :quartz_shock => not (is_below(before, 553.0) and is_below(after, 553.0))
      and not (is_above(before, 593.0) and is_above(after, 593.0))
    else => true
  }
}

// The room under a limit's figure at one moment.
pub spec fn room_at(ware: Ware, limit: Limit, limits: Limits) -> F64 {
  hottest = max(ware.surface_celsius, ware.core_celsius)
  match limit {
    :steam => limits.dry_by_celsius - hottest
    :heating_shock => limits.heating_spread - lead_of(ware)
    :cooling_shock => limits.cooling_spread - -lead_of(ware)
    :quartz_shock => limits.quartz_spread - lead_of(ware).abs()
    :too_hot => limits.peak_celsius - hottest
    :too_much_firing => limits.max_firing_minutes - ware.firing_minutes
    :hot_exit => limits.exit_celsius - hottest
    :too_little_firing => ware.firing_minutes - limits.min_firing_minutes
  }
}

// Whichever of a stage's limits applies on the way from `before` to this moment has a margin, which
// is less than the room then, or is the same and no later.
pub spec fn is_within_margins(
  margins: Margins,
  limits: Limits,
  stage: Stage,
  before: Ware,
  moment: Snapshot,
) -> Bool {
  every limit: Limit {
    if stage_of(limit) == stage and limit.room(limits, before, moment.ware) is some(room) {
      margins[Int(limit)] is some(margin)
        and (margin.room < room or (margin.room == room and margin.at.second <= moment.second))
    }
  }
}

// The margin is the room that the load did have, on its way to a moment in its past.
pub spec fn was_reached(margin: Margin, limit: Limit, limits: Limits, past: [Snapshot]) -> Bool {
  any age, moment in past {
    identical(moment, margin.at)
      and limit.room(limits, ware_before(past, age), moment.ware) == margin.room
  }
}

// A margin is negative exactly when its limit is on record as broken.
pub spec fn agree(margins: Margins, breaches: [Breach]) -> Bool {
  every limit: Limit {
    (margins[Int(limit)] is some(margin) and margin.room < 0.0)
      == any breach in breaches { breach.limit == limit }
  }
}

// The margin after a second with this room. Of equal margins, the earlier stands.
pub spec fn lower_of(margin: Margin?, room: F64?, at: Snapshot) -> Margin? {
  if room is some(now) and not (margin is some(least) and least.room <= now) {
    Margin { room: now, at }
  } else {
    margin
  }
}

// Each margin that there was is the same, or has fallen.
pub spec fn is_no_better(later: Margins, earlier: Margins) -> Bool {
  every limit: Limit {
    if earlier[Int(limit)] is some(was) {
      later[Int(limit)] is some(now) and (identical(now, was) or now.room < was.room)
    }
  }
}

// It's the same cart, it has lost nothing of its past, its firing curve, its record or the alarms
// that it has given, and none of its margins has got better.
pub spec fn continues(later: Cart, earlier: Cart) -> Bool {
  identical(later.history.load, earlier.history.load)
    and later.history.entered_at == earlier.history.entered_at
    and extends(later.history.breaches, earlier.history.breaches)
    and extends(later.history.departures, earlier.history.departures)
    and extends(later.past, earlier.past)
    and extends(later.given, earlier.given)
    and is_no_better(later.history.margins, earlier.history.margins)
}

pub spec fn is_verdict(verdict: Verdict, breaches: [Breach]) -> Bool {
  cracked = any breach in breaches {
    breach.limit is :steam | :heating_shock | :cooling_shock | :quartz_shock | :hot_exit
  }

  overfired = any breach in breaches { breach.limit is :too_hot | :too_much_firing }
  match verdict {
    :crack_risk => cracked
    :overfired => overfired and not cracked
    :underfired => breaches.size > 0 and not overfired and not cracked
    :sound => breaches.size == 0
  }
}

// The report is of this cart, and has every limit that it broke, inside or at the exit, and no
// other.
pub spec fn is_fair(report: Report, cart: Cart) -> Bool {
  breaches = report.history.breaches
  limits = cart.history.load.product.limits
  exit = cart.history.latest
  identical(report.history.load, cart.history.load)
    and report.history.entered_at == cart.history.entered_at
    and identical(report.history.latest, exit)
    and identical(report.history.departures, cart.history.departures + [exit])
    and extends(breaches, cart.history.breaches)
    and (every age, moment in cart.past {
      is_on_record(breaches, limits, :inside, ware_before(cart.past, age), moment)
    })
    and is_on_record(breaches, limits, :at_exit, exit.ware, exit)
    and (every breach in breaches {
      if stage_of(breach.limit) == :inside {
        is_true_of(breach, limits, cart.past)
      } else {
        is_true_of(breach, limits, [exit])
      }
    })
    and is_in_order(breaches)
    and is_verdict(report.verdict, breaches)
    and has_fair_margins(report.history, cart)
}

// The margins inside the kiln are the cart's own, and the other two are its room as it leaves.
spec fn has_fair_margins(history: History, cart: Cart) -> Bool {
  exit = cart.history.latest
  agree(history.margins, history.breaches) and every limit: Limit {
    if stage_of(limit) == :inside {
      identical(history.margins[Int(limit)], cart.history.margins[Int(limit)])
    } else {
      history.margins[Int(limit)] is some(margin)
        and identical(margin.at, exit)
        and limit.room(cart.history.load.product.limits, exit.ware, exit.ware) == margin.room
    }
  }
}
