// The record of a load's pass through the kiln, and how its breaches and margins get onto it.

import ./inputs { Limits, Load }
import ./limits { Limit, Stage, Verdict, limit_count }
import ./proof_terms/judging {
  extends, is_in_order, is_on_record, is_verdict, keeps_through, lower_of, stage_of,
}
import ./ware { Ware }

// A load at one place and time. `second` is the kiln's clock. A kiln never gives a negative second
// or position. They're plain numbers so that a damaged report can be refused, and doesn't stop the
// call.
pub data Snapshot { second: Int, position: Int, ware: Ware }

// The first time that a load broke a limit. `at` is the load at the end of that second, when it may
// have dried or left the quartz band already.
pub data Breach { limit: Limit, at: Snapshot }

// The least room that a load has had under a limit, in minutes for the two firing limits and
// degrees for the rest. It's negative once the limit is broken. `at` is the load at the end of the
// first second in which it had so little.
pub data Margin { room: F64, at: Snapshot }

pub type Margins = [Margin?; limit_count]

// All that has happened to a cart so far.
pub data History {
  load: Load,
  // The kiln's clock when the cart was pushed in.
  entered_at: Int,
  // The load as it is now, or in a report, as it left.
  latest: Snapshot,
  // The firing curve: the load as it left each position, starting with position 0.
  departures: List<Snapshot> = [],
  // One for each limit that was broken, earliest first. Ties are in the order of `Limit`.
  breaches: List<Breach> = [],
  // The margin for each limit, indexed by `Limit`. It's none until the limit has applied to the
  // load.
  margins: Margins = [none; limit_count],
}

// What a cart emerges with.
pub data Report { verdict: Verdict, history: History }

// Records each limit that the load has broken since it was `before`, unless it's on record already,
// and each margin that has fallen.
pub inline fn History.judge(edit self, stage: Stage, before: Ware) {
  record_breaches(edit @breaches, @load.product.limits, stage, before, @latest)
  record_margins(edit @margins, @load.product.limits, stage, before, @latest)
}

fn record_margins(
  edit margins: Margins,
  figures: Limits,
  stage: Stage,
  before: Ware,
  now: Snapshot,
) {
  claim every limit: Limit {
    identical(
      margins[Int(limit)],
      if stage_of(limit) == stage {
        lower_of((old margins)[Int(limit)], limit.room(figures, before, now.ware), now)
      } else {
        (old margins)[Int(limit)]
      },
    )
  }

  for limit in Limit.all {
    if limit.stage != stage { continue }
    room = limit.room(figures, before, now.ware) else continue
    if margins[Int(limit)] is some(least) and least.room <= room { continue }
    margins[Int(limit)] = Margin { room, at: now }
  }
}

fn record_breaches(
  edit breaches: List<Breach>,
  figures: Limits,
  stage: Stage,
  before: Ware,
  now: Snapshot,
) {
  proved require is_in_order(breaches), every breach in breaches { breach.at.second <= now.second }
  claim extends(breaches, old breaches) and is_in_order(breaches)
  claim is_on_record(breaches, figures, stage, before, now)
  claim every i in (old breaches).size..breaches.size {
    identical(breaches[i].at, now)
      and stage_of(breaches[i].limit) == stage
      and not keeps_through(before, now.ware, breaches[i].limit, figures)
  }

  for limit in Limit.all {
    invariant every breach in breaches { breach.at.second <= now.second }

    if limit.stage == stage
        and not limit.is_kept(figures, before, now.ware)
        and not breaches.any(breach => breach.limit == limit) {
      breaches.push(Breach { limit, at: now })
    }
  }
}

pub fn verdict_of(breaches: [Breach]) -> Verdict {
  claim is_verdict(result, breaches)

  var worst = Verdict.sound
  for breach in breaches {
    if Int(breach.limit.verdict) > Int(worst) { worst = breach.limit.verdict }
  }

  worst
}
