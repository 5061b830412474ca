// One cart's passage through the kiln, and the record of the limits that it broke. Only this module
// can change a Cart, so nothing else can heat a load without judging it.

import ./inputs { Load }
import ./limits { Limit, Stage, Verdict }
import ./pool { Pool }
import ./ware { Ware }

// A load at one place and time. `second` is the kiln's clock.
pub data Snapshot { second: Size, position: Size, ware: Ware }

// The first time that a load broke a limit.
pub data Breach { limit: Limit, at: Snapshot }

// All that has happened to a cart so far.
pub data History {
  load: Load,
  // The kiln's clock when the cart was pushed in.
  entered_at: Size,
  // The load as it is now, or in a report, as it left.
  latest: Snapshot,
  // The firing curve: the load as it left each position, starting with position 0.
  departures: List<Snapshot> = [],
  // One for each limit that was broken, earliest first. Ties are in the order of `Limit`.
  breaches: List<Breach> = [],
}

// What a cart emerges with.
pub data Report { verdict: Verdict, history: History }

pub type Cart { pub readonly history: History }

pub fn Cart.enter(load: Load, second: Size) -> Cart {
  latest = Snapshot { second, position: 0, ware: Ware.unfired(load) }
  var history = History { load, entered_at: second, latest }
  history.judge(:inside)
  Cart { history }
}

pub fn Cart.felt_by_air(self, air_celsius: F64) -> Pool {
  @history.latest.ware.felt_by_air(@history.load, air_celsius)
}

// Passes one second, in which the load takes in `joules`.
pub fn Cart.spend_second(edit self, joules: F64) {
  @history.latest.second += 1
  @history.latest.ware.spend_second(@history.load, joules)
  @history.judge(:inside)
}

pub fn Cart.move_on(edit self) {
  @history.departures.push(@history.latest)
  @history.latest.position += 1
}

pub fn Cart.leave(take self) -> Report {
  var history = @history
  history.departures.push(history.latest)
  history.judge(:at_exit)
  Report { verdict: verdict_of(history.breaches), history }
}

// Records each limit that the load is breaking now, unless it has broken that one before.
fn History.judge(edit self, stage: Stage) {
  for limit in Limit.all {
    if limit.stage == stage
        and not limit.is_kept(@load.product.limits, @latest.ware)
        and not @breaches.any(breach => breach.limit == limit) {
      @breaches.push(Breach { limit, at: @latest })
    }
  }
}

fn verdict_of(breaches: [Breach]) -> Verdict {
  var worst = Verdict.sound
  for breach in breaches {
    if Int(breach.limit.verdict) > Int(worst) { worst = breach.limit.verdict }
  }

  worst
}
