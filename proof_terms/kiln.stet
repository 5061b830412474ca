// What a call may do to a kiln. These are the terms of the claims in tunnel.stet, and none of this
// runs. It's a part of that module because it reads a Kiln's private fields.

part of tunnel

spec fn stands_at(slot: Cart?, position: Int, second: Int) -> Bool {
  if slot is some(inside) {
    inside.history.latest.position == position and inside.history.latest.second == second
  }
}

// Both are gaps, or both are the same cart with nothing erased.
spec fn is_same(later: Cart?, earlier: Cart?) -> Bool {
  match (later, earlier) {
    (some(now), some(was)) => continues(now, was)
    (none, none) => true
    else => false
  }
}

// **Order.** Only a push moves a cart, so each export that edits a kiln claims either this or
// `is_pushed`, and test/header.sh sees that none is left out. One `claim every method` would say
// the same, but the C header lists that form as not proved, even when it is.
spec fn is_unmoved(after: [Cart?], before: [Cart?]) -> Bool {
  after.size == before.size and every position, slot in after { is_same(slot, before[position]) }
}

// Each cart has moved along by one position, and `out` is a fair report of the one that was last.
spec fn is_pushed(after: [Cart?], before: [Cart?], out: Report?) -> Bool {
  after.size == before.size >= 1
    and (every position in 1..after.size { is_same(after[position], before[position - 1]) })
    and match (out, before[before.size - 1]) {
      (some(report), some(last)) => is_fair(report, last)
      (none, none) => true
      else => false
    }
}

// The zones, the hall, the fan and the alarms are as they were, and each position is in the same
// zone.
spec fn has_same_settings(later: Kiln, earlier: Kiln) -> Bool {
  identical(later.zones, earlier.zones)
    and identical(later.hall_celsius, earlier.hall_celsius)
    and identical(later.air_kg_per_second, earlier.air_kg_per_second)
    and identical(later.distances, earlier.distances)
    and later.readings.size == earlier.readings.size
    and every position, reading in later.readings {
      reading.zone == earlier.readings[position].zone
    }
}

// The limit's alarm has this setting, and nothing else has changed.
spec fn is_set(later: Kiln, earlier: Kiln, limit: Limit, distance: F64?) -> Bool {
  identical(later, Kiln { ..earlier, distances: later.distances }) and every other: Limit {
    identical(
      later.distances[Int(other)],
      if other == limit { distance } else { earlier.distances[Int(other)] },
    )
  }
}

// Each position is in the zone that reaches it, and is as cold as the hall.
spec fn is_laid_out(readings: [Reading], zones: [Zone], hall_celsius: F64) -> Bool {
  readings.size == positions_in(zones) and every position, reading in readings {
    reading.zone < zones.size
      and positions_in(zones[..reading.zone]) <= position < positions_in(zones[..reading.zone + 1])
      and identical(reading.air_celsius, hall_celsius)
      and reading.burner_kw == 0.0
  }
}

// The kiln after this many seconds of ordinary running. To a proof it's none if a tick doesn't
// return.
spec fn after_seconds(kiln: Kiln, seconds: Int) -> Kiln? {
  if seconds <= 0 { return kiln }
  earlier = try after_seconds(kiln, seconds - 1)
  earlier.ticked()
}

// A claim can't call `tick` itself, since that edits the kiln.
fn Kiln.ticked(self) -> Kiln? {
  var next = self
  next.tick()
  next
}
