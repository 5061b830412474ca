// Getting results out of a kiln, for the tests to share.

import ./cart { History, Report }
import ./tunnel { Kiln }
import ./ware { Ware }

pub fn cart_in(kiln: Kiln, position: Int = 0) -> History {
  kiln.cart_at(position) else panic("that position is a gap")
}

pub fn ware_in(kiln: Kiln, position: Int = 0) -> Ware { cart_in(kiln, position).latest.ware }

// Runs the kiln, and then pushes its last cart out with a gap.
pub fn finish(edit kiln: Kiln, seconds: Int = 0) -> Report {
  kiln.run(seconds)
  kiln.push_gap() else panic("the last position was a gap")
}
