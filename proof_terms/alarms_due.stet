// When an alarm is due, and what it means to give it. These are the terms of the claims in
// cart.stet and tunnel.stet, and none of this runs.

import ../alarms { Alarm, AlarmKind, Distances }
import ../cart { Cart }
import ../limits { Limit }

// README.md's rule, said again without the code's helpers.
pub spec fn is_due(cart: Cart, limit: Limit, kind: AlarmKind, distances: Distances) -> Bool {
  distances[Int(limit)] is some(distance)
    and cart.history.margins[Int(limit)] is some(margin)
    and not cart.given.has((limit, kind))
    and match kind {
      :warning => margin.room < distance and not margin.room < 0.0
      :broken => margin.room < 0.0
    }
}

pub spec fn is_quiet(carts: [Cart?], distances: Distances) -> Bool {
  every slot in carts {
    every limit: Limit, kind: AlarmKind {
      if slot is some(cart) { not is_due(cart, limit, kind, distances) }
    }
  }
}

// The alarm has the id and the margin of the cart that's at its position, and that cart is due it.
pub spec fn is_owed(alarm: Alarm, carts: [Cart?], distances: Distances) -> Bool {
  alarm.position < carts.size
    and carts[alarm.position] is some(cart)
    and alarm.id == cart.history.load.id
    and cart.history.margins[Int(alarm.limit)] is some(margin)
    and identical(alarm.margin, margin)
    and is_due(cart, alarm.limit, alarm.kind, distances)
}

pub spec fn lists(alarms: [Alarm], position: Int, limit: Limit, kind: AlarmKind) -> Bool {
  any alarm in alarms {
    alarm.position == position and alarm.limit == limit and alarm.kind == kind
  }
}

// From the entrance, and for one cart in the order of the limits, with none listed twice.
pub spec fn is_in_listing_order(alarms: [Alarm]) -> Bool {
  every later in 0..alarms.size {
    every earlier in 0..later {
      alarms[earlier].position < alarms[later].position
        or (alarms[earlier].position == alarms[later].position
          and Int(alarms[earlier].limit) < Int(alarms[later].limit))
    }
  }
}

// These are all the alarms that the carts are due, and no others.
pub spec fn are_all_due(alarms: [Alarm], carts: [Cart?], distances: Distances) -> Bool {
  is_in_listing_order(alarms)
    and (every alarm in alarms { is_owed(alarm, carts, distances) })
    and every position, slot in carts {
      every limit: Limit, kind: AlarmKind {
        if slot is some(cart) and is_due(cart, limit, kind, distances) {
          lists(alarms, position, limit, kind)
        }
      }
    }
}

// The carts are as they were, but that each has now given its alarms from this list.
pub spec fn have_given(after: [Cart?], before: [Cart?], alarms: [Alarm]) -> Bool {
  after.size == before.size and every position, slot in after {
    match (slot, before[position]) {
      (some(now), some(was)) => identical(now.history, was.history)
        and identical(now.past, was.past)
        and every limit: Limit, kind: AlarmKind {
          now.given.has((limit, kind))
            == (was.given.has((limit, kind)) or lists(alarms, position, limit, kind))
        }
      (none, none) => true
      else => false
    }
  }
}

// No alarm has been used up, or forgotten, while the carts moved along by so many positions.
pub spec fn have_given_the_same(after: [Cart?], before: [Cart?], positions_moved: Int) -> Bool {
  every position, slot in after {
    if 0 <= position - positions_moved < before.size {
      identical(slot?.given, before[position - positions_moved]?.given)
    }
  }
}
