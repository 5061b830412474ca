// One cart's passage through the kiln.

import ./inputs { Load }
import ./ware { Ware }

// All that has happened to a cart so far.
pub data History {
  load: Load,
  // The kiln's clock when the cart was pushed in.
  entered_at: Int,
  ware: Ware,
}

pub type Cart { pub readonly history: History }

pub fn Cart.enter(load: Load, second: Int) -> Cart {
  Cart { history: History { load, entered_at: second, ware: Ware.unfired(load) } }
}

// Passes one second, in which the load takes in `joules`.
pub fn Cart.spend_second(edit self, joules: F64) {
  @history.ware.spend_second(@history.load, joules)
}
