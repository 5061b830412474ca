// A tunnel kiln, for a trainer in C. Carts go in at position 0 and leave from the last position,
// and the air flows the other way.

import ./inputs { Load, Refusal, Setting, Zone }

// One cart's length of the kiln.
type Bay { zone: Size }

// The kiln and all that's in it.
pub type Kiln { zones: List<Zone>, bays: List<Bay>, carts: List<Load?> }
  where 1 <= bays.size == carts.size

// Makes an empty kiln. The zones are in order from the entrance.
export fn Kiln.new(zones: [Zone]) -> Kiln fails Refusal {
  var bays = List<Bay>()
  for index, zone in zones {
    zone.check()
    for _ in 0..zone.positions { bays.push(Bay { zone: index }) }
    Setting.positions.check(F64(bays.size))
  }

  if bays.is_empty() { fail :out_of_range(:positions) }
  carts: List<Load?> = List.filled(bays.size, none)
  Kiln { zones, bays, carts }
}

// Returns how many positions the kiln has.
export fn Kiln.length(self) -> Int { @bays.size }

// Pushes a cart in, which moves every other cart along. Returns the one that this pushes out, or
// none if the last position was a gap.
export fn Kiln.push(edit self, load: Load) -> Load? fails Refusal {
  load.check()
  @shift(load)
}

// Moves every cart along as `push` does, and leaves a gap at the entrance.
export fn Kiln.push_gap(edit self) -> Load? { @shift(none) }

fn Kiln.shift(edit self, take entering: Load?) -> Load? {
  var moving = entering
  for edit cart in @carts { swap(edit cart, edit moving) }
  moving
}

// Returns the cart at a position, or none for a gap.
export fn Kiln.cart_at(self, position: Int) -> Load? fails Refusal {
  if not 0 <= position < @carts.size { fail :no_such_position }
  @carts[position]
}
