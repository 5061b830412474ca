// Getting results out of a kiln and showing them, for the tests to share.

import ./alarms { Watch }
import ./inputs { Load, Zone }
import ./limits { Limit }
import ./record { History, Report }
import ./tunnel { Kiln }
import ./ware { Ware }

pub fn cart_in(kiln: Kiln, position: Int = 0) -> History {
  kiln.cart_at(position) else panic("that position is a gap")
}

pub fn ware_in(kiln: Kiln, position: Int = 0) -> Ware { cart_in(kiln, position).latest.ware }

// Runs the kiln, and then pushes its last cart out with a gap.
pub fn finish(edit kiln: Kiln, seconds: Int = 0) -> Report {
  kiln.run(seconds)
  kiln.push_gap() else panic("the last position was a gap")
}

// Fires a load in a zone of one position, with the fan off, once the burners have had a second to
// heat the air. More than one step a second is slow motion: the lining and the load are that many
// times as heavy, and dry that much more slowly, which is the same as taking shorter steps. Firing
// can't be slowed, so it comes out that many times too large.
pub fn fired_in_steps(place: Zone, load: Load, seconds: Int, steps_per_second: Int) -> History {
  slowness = F64(steps_per_second)
  slow_place = Zone { ..place, lining_kj_per_degree: place.lining_kj_per_degree * slowness }
  var slow_load = Load { ..load, dry_kg: load.dry_kg * slowness }
  slow_load.product.drying_minutes *= slowness

  var kiln = Kiln.new([slow_place], 20.0, 0.0)
  kiln.run(steps_per_second)
  _ = kiln.push(slow_load)
  finish(edit kiln, seconds * steps_per_second).history
}

pub fn broken_limits(history: History) -> List<Limit> {
  history.breaches.map(breach => breach.limit)
}

// Returns a margin's room to one decimal place, its second and its position.
pub fn margin(history: History, limit: Limit) -> (F64, Size, Size)? {
  least = try history.margins[Int(limit)]
  (least.room.round_to(1), least.at.second, least.at.position)
}

// Says when a watched run stopped, and what it gave.
pub fn told(watch: Watch) -> Text {
  alarms = watch.alarms.map(alarm => {
    room = alarm.margin.room.to_fixed(1)
    "{alarm.id} at {alarm.position} {alarm.limit.label()} {alarm.kind.label()} {room}"
  })

  "{watch.seconds}: {alarms.join(", ")}".trim()
}
