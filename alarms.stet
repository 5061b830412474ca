// The crew's alarms: how they're set, and what a watched run gives.

import ./limits { Limit, limit_count }
import ./record { Margin }

// The warning distance of each alarm, indexed by `Limit`. It's none while the alarm is off.
pub type Distances = [F64?; limit_count]

// A warning is for a margin that's below the alarm's distance, but isn't negative.
pub type AlarmKind = warning | broken

pub data Alarm {
  // The load's id.
  id: Int,
  // Where the cart is now. The margin has the position at which it was reached.
  position: Size,
  limit: Limit,
  kind: AlarmKind,
  margin: Margin,
}

// How a watched run ended.
pub data Watch {
  // The seconds that passed.
  seconds: Int,
  // Every alarm that was due then, from the entrance, and for one cart in the order of `Limit`.
  alarms: List<Alarm>,
}

// Returns the name of the case, such as "warning".
export fn AlarmKind.label(self) -> Str { @name }

// Returns the kind of alarm that a margin calls for, or none if it has room enough.
pub fn kind_for(margin: Margin, distance: F64) -> AlarmKind? {
  if margin.room < 0.0 { :broken } else if margin.room < distance { :warning } else { none }
}
