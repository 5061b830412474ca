// What the trainer supplies, and the ranges that its numbers have to be in.
//
// The numbers are plain, and not ranged types, because the crew types them in. A C call that breaks
// a type's range is stopped and loses the kiln, while a refusal can be shown on a screen.

// The burners at one position. They give what it takes to hold the air at the setpoint, up to
// `max_kw`, and can't cool it. With a `max_kw` of 0 they're off.
pub data Burner { setpoint_celsius: F64, max_kw: F64 }

// A stretch of the kiln. Its figures are for each of its positions, and a position holds one cart.
pub data Zone {
  positions: Int,
  burner: Burner,
  // The heat that it takes to warm the hot face of the lining by a degree.
  lining_kj_per_degree: F64,
  // What escapes through the walls, for each degree that the air is above the hall's.
  loss_watts_per_degree: F64,
}

// What a product can stand. A spread is the difference between the surface and the core, in
// degrees.
pub data Limits {
  // steam: above this temperature, the ware may hold no more water than `dry_percent`.
  dry_by_celsius: F64,
  dry_percent: F64,
  // heating_shock: how far the surface may be above the core.
  heating_spread: F64,
  // cooling_shock: how far the surface may be below the core.
  cooling_spread: F64,
  // quartz_shock: the spread either way, while any of the wall is from 553 to 593 C.
  quartz_spread: F64,
  // too_hot: the ware slumps above this.
  peak_celsius: F64,
  // too_little_firing and too_much_firing, in minutes at the maturing temperature.
  min_firing_minutes: F64,
  max_firing_minutes: F64,
  // hot_exit: how hot the ware may be when it meets the hall's air.
  exit_celsius: F64,
}

// A kind of ware, and how it responds to heat.
pub data Product {
  // The thickest wall, which is heated from both sides.
  wall_mm: F64,
  // In watts per meter and degree.
  conductivity: F64,
  // In joules per kilogram and degree.
  specific_heat: F64,
  // With its core at 100 C, the ware loses 63% of its water in this time.
  drying_minutes: F64,
  // A minute with the core at this temperature counts as one minute of firing.
  maturing_celsius: F64,
  // Firing goes twice as fast for each rise of this many degrees.
  doubling_degrees: F64,
  limits: Limits,
}

// One load of ware, as it goes into the kiln.
pub data Load {
  // The trainer's own label, which comes back in the report.
  id: Int,
  product: Product,
  dry_kg: F64,
  // The surface that the air can reach.
  area_m2: F64,
  celsius: F64,
  // Water, as a percentage of the dry mass.
  moisture_percent: F64,
}

// The ranges are far wider than any real kiln needs. They keep every result finite, and the
// histories within memory.
pub table Setting       | low: F64 | high: F64 {
  positions             | 1.0      | 1000.0
  hall_celsius          | -50.0    | 100.0
  air_kg_per_second     | 0.0      | 1000.0
  setpoint_celsius      | -50.0    | 2000.0
  max_kw                | 0.0      | 1e6
  lining_kj_per_degree  | 0.001    | 1e6
  loss_watts_per_degree | 0.0      | 1e6
  dry_by_celsius        | -50.0    | 2000.0
  dry_percent           | 0.0      | 100.0
  heating_spread        | 0.0      | 3000.0
  cooling_spread        | 0.0      | 3000.0
  quartz_spread         | 0.0      | 3000.0
  peak_celsius          | -50.0    | 2000.0
  min_firing_minutes    | 0.0      | 1e9
  max_firing_minutes    | 0.0      | 1e9
  exit_celsius          | -50.0    | 2000.0
  wall_mm               | 0.1      | 1000.0
  conductivity          | 0.001    | 1000.0
  specific_heat         | 1.0      | 1e5
  drying_minutes        | 0.1      | 1e6
  maturing_celsius      | 0.0      | 2000.0
  doubling_degrees      | 5.0      | 1000.0
  dry_kg                | 0.001    | 1e6
  area_m2               | 0.001    | 1e6
  celsius               | -50.0    | 2000.0
  moisture_percent      | 0.0      | 100.0
  warning_distance      | 0.0      | 1e9
}

// Why a call did nothing.
pub type Refusal =
  | out_of_range(Setting)
  | firing_limits_crossed
  | no_such_position
  | no_such_zone
  | negative_time
  | no_such_alarm
  | impossible_firing
  | crack_risk_on_record
  | too_hot_on_record
  | negative_second_or_position

// Says what was wrong, in words for a screen.
export fn Refusal.message(self) -> Text {
  match self {
    :out_of_range(setting) => "{setting.name} must be from {setting.low} to {setting.high}"
    :firing_limits_crossed => "min_firing_minutes must not be above max_firing_minutes"
    :no_such_position => "the kiln has no such position"
    :no_such_zone => "the kiln has no such zone"
    :negative_time => "time can't run backward"
    :no_such_alarm => "a limit that's judged at the exit has no alarm"
    :impossible_firing => "firing_minutes must be a finite number, and not negative"
    :crack_risk_on_record => "a load with a crack risk can't be sent through again"
    :too_hot_on_record => "a load that has been too hot can't be sent through again"
    :negative_second_or_position => "a report's seconds and positions must not be negative"
  }
}

pub fn Setting.check(self, value: F64) fails Refusal {
  if not @low <= value <= @high { fail :out_of_range(self) }
}

pub fn Burner.check(self) fails Refusal {
  Setting.setpoint_celsius.check(@setpoint_celsius)
  Setting.max_kw.check(@max_kw)
}

pub fn Zone.check(self) fails Refusal {
  Setting.positions.check(F64(@positions))
  @burner.check()
  Setting.lining_kj_per_degree.check(@lining_kj_per_degree)
  Setting.loss_watts_per_degree.check(@loss_watts_per_degree)
}

fn Limits.check(self) fails Refusal {
  Setting.dry_by_celsius.check(@dry_by_celsius)
  Setting.dry_percent.check(@dry_percent)
  Setting.heating_spread.check(@heating_spread)
  Setting.cooling_spread.check(@cooling_spread)
  Setting.quartz_spread.check(@quartz_spread)
  Setting.peak_celsius.check(@peak_celsius)
  Setting.min_firing_minutes.check(@min_firing_minutes)
  Setting.max_firing_minutes.check(@max_firing_minutes)
  Setting.exit_celsius.check(@exit_celsius)
  if @min_firing_minutes > @max_firing_minutes { fail :firing_limits_crossed }
}

fn Product.check(self) fails Refusal {
  Setting.wall_mm.check(@wall_mm)
  Setting.conductivity.check(@conductivity)
  Setting.specific_heat.check(@specific_heat)
  Setting.drying_minutes.check(@drying_minutes)
  Setting.maturing_celsius.check(@maturing_celsius)
  Setting.doubling_degrees.check(@doubling_degrees)
  @limits.check()
}

pub fn Load.check(self) fails Refusal {
  @product.check()
  Setting.dry_kg.check(@dry_kg)
  Setting.area_m2.check(@area_m2)
  Setting.celsius.check(@celsius)
  Setting.moisture_percent.check(@moisture_percent)
}
