// A tunnel kiln, for a trainer in C. Carts go in at position 0 and leave from the last position,
// and the air flows the other way.

import ./air { Reading }
import ./cart { Cart, History, Report }
import ./inputs { Burner, Load, Refusal, Setting, Zone }

// The kiln and all that's in it.
pub type Kiln {
  zones: List<Zone>,
  hall_celsius: F64,
  air_kg_per_second: F64,
  // These two have an item for each position.
  readings: List<Reading>,
  carts: List<Cart?>,
  clock: Size = 0,
} where 1 <= readings.size == carts.size

// Makes a kiln that's empty, and as cold as the hall that it stands in. The zones are in order from
// the entrance. The fan draws the hall's air in at the exit.
export fn Kiln.new(zones: [Zone], hall_celsius: F64, air_kg_per_second: F64) -> Kiln fails Refusal {
  Setting.hall_celsius.check(hall_celsius)
  Setting.air_kg_per_second.check(air_kg_per_second)

  var readings = List<Reading>()
  for index, zone in zones {
    zone.check()
    readings.grow_by(zone.positions, Reading {
      zone: index,
      air_celsius: hall_celsius,
      burner_kw: 0.0,
    })

    Setting.positions.check(F64(readings.size))
  }

  if readings.is_empty() { fail :out_of_range(:positions) }
  carts: List<Cart?> = List.filled(readings.size, none)
  Kiln { zones, hall_celsius, air_kg_per_second, readings, carts }
}

// Pushes a cart in, which moves every other cart along and takes no time. Returns the report of
// the one that this pushes out, or none if the last position was a gap.
export fn Kiln.push(edit self, load: Load) -> Report? fails Refusal {
  load.check()
  @shift(Cart.enter(load, @clock))
}

// Moves every cart along as `push` does, and leaves a gap at the entrance.
export fn Kiln.push_gap(edit self) -> Report? { @shift(none) }

fn Kiln.shift(edit self, take entering: Cart?) -> Report? {
  last = @carts.size - 1
  for position in 0..last {
    if edit @carts[position] is some(staying) { staying.move_on() }
  }

  @carts.insert(0, entering)
  leaving = try @carts.remove(last + 1)
  leaving.leave()
}

// Lets time pass with the carts standing still. A stoppage is just a long run between two pushes.
// How the time is split between calls makes no difference.
export fn Kiln.run(edit self, seconds: Int) fails Refusal {
  if seconds < 0 { fail :negative_time }
  for _ in 0..seconds { @tick() }
}

// Passes one second, following the air from the exit to the entrance.
fn Kiln.tick(edit self) {
  @clock += 1
  var arriving = air.stream(@air_kg_per_second, @hall_celsius)
  for position in reverse 0..@carts.size {
    edit reading = @readings[position]
    zone = @zones[reading.zone]
    if edit @carts[position] is some(standing) {
      ware = standing.felt_by_air(reading.air_celsius)
      reading.mix(zone, @hall_celsius, arriving, ware)
      standing.spend_second(ware.joules_to_reach(reading.air_celsius))
    } else {
      reading.mix(zone, @hall_celsius, arriving, none)
    }

    arriving.celsius = reading.air_celsius
  }
}

// Changes the burners at each position of a zone.
export fn Kiln.set_burner(edit self, zone: Int, burner: Burner) fails Refusal {
  if not 0 <= zone < @zones.size { fail :no_such_zone }
  burner.check()
  @zones[zone].burner = burner
}

// Changes the flow of air. 0 is a fan that has stopped.
export fn Kiln.set_airflow(edit self, kg_per_second: F64) fails Refusal {
  Setting.air_kg_per_second.check(kg_per_second)
  @air_kg_per_second = kg_per_second
}

// Returns how many positions the kiln has.
export fn Kiln.length(self) -> Int { @carts.size }

// Returns the kiln's clock, which is the seconds that it has run for.
export fn Kiln.now(self) -> Int { @clock }

// Returns the state of the air and the burners at a position.
export fn Kiln.reading_at(self, position: Int) -> Reading fails Refusal {
  @readings.get(position) else fail :no_such_position
}

// Returns a copy of the history of the cart at a position, or none for a gap.
export fn Kiln.cart_at(self, position: Int) -> History? fails Refusal {
  if not 0 <= position < @carts.size { fail :no_such_position }
  @carts[position]?.history
}
