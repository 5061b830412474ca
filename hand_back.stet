// Sending a load through again: which reports are taken, and what goes into the kiln for one.

import ./inputs { Load, Refusal, Setting }
import ./record { History, Report, Snapshot, verdict_of }
import ./ware { Ware }

// Refuses a report that can't be handed back.
pub fn check(report: Report) fails Refusal {
  history = report.history
  left = history.latest.ware
  history.load.check()
  Setting.moisture_percent.check(left.moisture_percent)
  if not 0.0 <= left.firing_minutes < F64.infinity() { fail :impossible_firing }
  if has_negative_second_or_position(history) { fail :negative_second_or_position }

  // A new cart's record starts afresh, so a good second firing would erase these.
  if report.verdict == :crack_risk or verdict_of(history.breaches) == :crack_risk {
    fail :crack_risk_on_record
  }

  if history.breaches.any(breach => breach.limit == :too_hot) { fail :too_hot_on_record }
}

// Returns the load and its state as it goes in again. It has come to the hall's temperature, and
// has the water and the firing that it left with.
pub fn reentering(report: Report, hall_celsius: F64) -> (Load, Ware) {
  left = report.history.latest.ware
  load = Load {
    ..report.history.load,
    celsius: hall_celsius,
    moisture_percent: left.moisture_percent,
  }

  (load, Ware { ..left, surface_celsius: hall_celsius, core_celsius: hall_celsius })
}

fn has_negative_second_or_position(history: History) -> Bool {
  history.entered_at < 0
    or is_negative(history.latest)
    or history.departures.any(is_negative)
    or history.breaches.any(breach => is_negative(breach.at))
    or history.margins.any(slot => slot is some(margin) and is_negative(margin.at))
}

fn is_negative(moment: Snapshot) -> Bool { moment.second < 0 or moment.position < 0 }
