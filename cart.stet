// One cart's passage through the kiln. Only this module can change a Cart, so nothing can heat its
// load without that being judged.

import ./alarms { Alarm, AlarmKind, Distances }
import ./inputs { Load }
import ./limits { Limit }
import ./proof_terms/alarms_due { is_due }
import ./proof_terms/judging {
  agree, continues, is_fair, is_in_order, is_on_record, is_true_of, is_within_margins, keeps,
  lies_between, stage_of, ware_before, was_reached,
}
import ./record { History, Report, Snapshot, verdict_of }
import ./ware { Ware }

pub type Cart {
  pub readonly history: History,
  // The alarms that it has given. They're kept out of the history, which watching mustn't change.
  pub readonly given: List<(Limit, AlarmKind)> = [],
  // The load as it entered, and after each second since. Only proofs see this.
  pub readonly past: ProofOnly<List<Snapshot>>,
}
  // The past has every second, up to the load as it is now.
  claim @past.size == @history.latest.second - @history.entered_at + 1 and @past.size >= 1
  claim every age, moment in @past { moment.second == @history.entered_at + age }
  claim identical(@past[@past.size - 1].ware, @history.latest.ware)

  // **Whole history.** No limit was broken in any of those seconds without going on record.
  claim every age, moment in @past {
    is_on_record(
      @history.breaches,
      @history.load.product.limits,
      :inside,
      ware_before(@past, age),
      moment,
    )
  }

  // **True places.** Nothing else is on record.
  claim every breach in @history.breaches {
    stage_of(breach.limit) == :inside and is_true_of(breach, @history.load.product.limits, @past)
  }
  claim every breach in @history.breaches { breach.at.second <= @history.latest.second }
  claim is_in_order(@history.breaches)

  // **Least room.** In none of those seconds did it have less room than its margin, or as little
  // any earlier.
  claim every age, moment in @past {
    is_within_margins(
      @history.margins,
      @history.load.product.limits,
      :inside,
      ware_before(@past, age),
      moment,
    )
  }

  // Each margin is a room that it really had, and is negative exactly when the limit is on record.
  claim every limit: Limit {
    if @history.margins[Int(limit)] is some(margin) {
      stage_of(limit) == :inside and was_reached(margin, limit, @history.load.product.limits, @past)
    }
  }
  claim agree(@history.margins, @history.breaches)

  // The firing curve has each position that the cart has left.
  claim @history.departures.size == @history.latest.position
  claim every position, point in @history.departures { point.position == position }

  // Each point on it is the load as it really was in that second.
  claim every point in @history.departures {
    @history.entered_at <= point.second <= @history.latest.second
      and identical(point.ware, @past[point.second - @history.entered_at].ware)
  }

  // **Never erased.**
  claim every method { continues(self, old self) }

// `ware` is the state that the load is in as it enters.
pub fn Cart.enter(load: Load, ware: Ware, second: Size) -> Cart {
  claim identical(result.history.load, load) and result.history.entered_at == second
  claim result.history.latest.second == second and result.history.latest.position == 0
  claim identical(result.past, [result.history.latest]) and result.given.is_empty()
  claim identical(result.history.latest.ware, ware)

  latest = Snapshot { second, position: 0, ware }
  var history = History { load, entered_at: second, latest }
  history.judge(:inside, ware)
  Cart { history, past: proof_only([latest]) }
}

// Records and judges one more second, which left the load as `ware`.
pub fn Cart.record_second(edit self, ware: Ware) {
  claim @history.latest.second == old @history.latest.second + 1
  claim @history.latest.position == old @history.latest.position
  claim identical(@history.latest.ware, ware)
  claim identical(@past, old @past + [@history.latest])

  before = @history.latest.ware
  @history.latest.second += 1
  @history.latest.ware = ware
  @history.judge(:inside, before)
  @past = proof_only(@past + [@history.latest])
}

pub fn Cart.move_on(edit self) {
  claim @history.latest.second == old @history.latest.second
  claim @history.latest.position == old @history.latest.position + 1
  claim identical(@past, old @past)
  claim identical(@history.departures, old @history.departures + [old @history.latest])

  @history.departures.push(@history.latest)
  @history.latest.position += 1
}

// Returns the alarm that the cart is due for a limit, if there is one.
pub fn Cart.alarm_due(self, limit: Limit, distances: Distances) -> Alarm? {
  claim every kind: AlarmKind {
    is_due(self, limit, kind, distances) == (result?.kind == kind)
  }

  claim if result is some(alarm) {
    alarm.id == @history.load.id
      and alarm.position == @history.latest.position
      and alarm.limit == limit
      and @history.margins[Int(limit)] is some(margin)
      and identical(alarm.margin, margin)
  }

  distance = try distances[Int(limit)]
  margin = try @history.margins[Int(limit)]
  kind = try alarms.kind_for(margin, distance)
  if @given.has((limit, kind)) { return none }
  Alarm { id: @history.load.id, position: @history.latest.position, limit, kind, margin }
}

pub fn Cart.mark_given(edit self, alarm: Alarm) { @given.push((alarm.limit, alarm.kind)) }

pub fn Cart.leave(take self) -> Report {
  claim is_fair(result, self)

  // The harm: a load that's passed as sound though it was heated too fast, or fired too much or too
  // little.
  spec figures = (old @history).load.product.limits
  claim if result.verdict == :sound {
    @history.latest.ware.firing_minutes >= figures.min_firing_minutes and every moment in @past {
      moment.ware.surface_celsius - moment.ware.core_celsius <= figures.heating_spread
        and moment.ware.firing_minutes <= figures.max_firing_minutes
    }
  }

  // The harm: a load that's passed as sound though some of it slumped, or was hot while it was wet.
  claim if result.verdict == :sound {
    every moment in @past {
      every celsius in [moment.ware.surface_celsius, moment.ware.core_celsius] {
        celsius <= figures.peak_celsius
          and (celsius <= figures.dry_by_celsius
            or moment.ware.moisture_percent <= figures.dry_percent)
      }
    }
  }

  // The harm: a limit that's broken on the way from one second to the next, and never reported.
  claim every age in 1..@past.size {
    every passing: Ware, limit: Limit {
      if lies_between(passing, @past[age - 1].ware, @past[age].ware)
          and stage_of(limit) == :inside
          and not keeps(passing, limit, figures) {
        result.history.breaches.any(breach => breach.limit == limit)
      }
    }
  }

  // The harm: a crack risk that was on record, and isn't the verdict.
  claim if @history.breaches.any(breach => breach.limit.verdict == :crack_risk) {
    result.verdict == :crack_risk
  }

  // The harm: a load that's passed as sound with a negative margin, or scrapped with none.
  spec margins = result.history.margins
  claim (result.verdict != :sound)
    == any limit: Limit { margins[Int(limit)] is some(margin) and margin.room < 0.0 }

  var history = @history
  history.departures.push(history.latest)
  history.judge(:at_exit, history.latest.ware)
  Report { verdict: verdict_of(history.breaches), history }
}

// The harm: a margin that tells the crew that there was more room than there was.
pub proof fn no_margin_flatters(cart: Cart, age: Int) {
  require 0 <= age < cart.past.size

  spec ware = cart.past[age].ware
  spec figures = cart.history.load.product.limits
  claim cart.history.margins[Int(Limit.heating_shock)] is some(margin)
    and not margin.room > figures.heating_spread - (ware.surface_celsius - ware.core_celsius)
  claim cart.history.margins[Int(Limit.too_hot)] is some(margin)
    and not margin.room > figures.peak_celsius - max(ware.surface_celsius, ware.core_celsius)

  spec before = ware_before(cart.past, age)
  prove Limit.heating_shock.room(figures, before, ware) is some(room)
    and not room > figures.heating_spread - (ware.surface_celsius - ware.core_celsius)
  prove Limit.too_hot.room(figures, before, ware) is some(room)
    and not room > figures.peak_celsius - max(ware.surface_celsius, ware.core_celsius)
}
