// Getting results out of a kiln and showing them, for the tests to share.

import ./alarms { Watch }
import ./cart { History, Report }
import ./limits { Limit }
import ./tunnel { Kiln }
import ./ware { Ware }

pub fn cart_in(kiln: Kiln, position: Int = 0) -> History {
  kiln.cart_at(position) else panic("that position is a gap")
}

pub fn ware_in(kiln: Kiln, position: Int = 0) -> Ware { cart_in(kiln, position).latest.ware }

// Runs the kiln, and then pushes its last cart out with a gap.
pub fn finish(edit kiln: Kiln, seconds: Int = 0) -> Report {
  kiln.run(seconds)
  kiln.push_gap() else panic("the last position was a gap")
}

pub fn broken_limits(history: History) -> List<Limit> {
  history.breaches.map(breach => breach.limit)
}

// Returns a margin's room to one decimal place, its second and its position.
pub fn margin(history: History, limit: Limit) -> (F64, Size, Size)? {
  least = try history.margins[Int(limit)]
  (least.room.round_to(1), least.at.second, least.at.position)
}

// Says when a watched run stopped, and what it gave.
pub fn told(watch: Watch) -> Text {
  alarms = watch.alarms.map(alarm => {
    room = alarm.margin.room.to_fixed(1)
    "{alarm.id} at {alarm.position} {alarm.limit.label()} {alarm.kind.label()} {room}"
  })

  "{watch.seconds}: {alarms.join(", ")}".trim()
}
