// A tunnel kiln, for a trainer in C. Carts go in at position 0 and leave from the last position,
// and the air flows the other way.
//
// Each function begins with its claims, and its code comes after them. A `claim`, an `invariant` or
// a `proved require` is only for the prover, and never runs. Nor does anything in proof_terms/.

must only panic explicitly

part proof_terms/kiln

import ./air { Reading }
import ./alarms { Alarm, AlarmKind, Distances, Watch }
import ./cart { Cart }
import ./hand_back
import ./inputs { Burner, Load, Refusal, Setting, Zone }
import ./limits { Limit, limit_count }
import ./proof_terms/accepting {
  allows, has_crack_risk, is_valid_burner, is_valid_layout, is_valid_load, is_valid_report,
  is_valid_zone, positions_in, was_too_hot,
}
import ./proof_terms/alarms_due {
  are_all_due, have_given, have_given_the_same, is_due, is_in_listing_order, is_owed, is_quiet,
  lists,
}
import ./proof_terms/judging { continues, is_fair, stage_of }
import ./record { History, Report }
import ./ware { Ware }

// The kiln and all that's in it.
pub type Kiln {
  zones: List<Zone>,
  hall_celsius: F64,
  air_kg_per_second: F64,
  // These two have an item for each position.
  readings: List<Reading>,
  carts: List<Cart?>,
  clock: Size = 0,
  distances: Distances = [none; limit_count],
} where 1 <= readings.size == carts.size
  claim every reading in @readings { reading.zone < @zones.size }

  // Each cart knows where it is, and has lived through every second since it entered.
  claim every position, slot in @carts { stands_at(slot, position, @clock) }

// Makes a kiln that's empty, and as cold as the hall that it stands in. The zones are in order from
// the entrance. The fan draws the hall's air in at the exit.
export fn Kiln.new(zones: [Zone], hall_celsius: F64, air_kg_per_second: F64) -> Kiln fails Refusal {
  claim succeeds
    == (is_valid_layout(zones)
      and allows(:hall_celsius, hall_celsius)
      and allows(:air_kg_per_second, air_kg_per_second))
  claim if succeeds {
    result.clock == 0 and every slot in result.carts { slot is none }
  }

  claim if succeeds { result.now() == 0 and result.length() == positions_in(zones) }

  claim if succeeds {
    every distance in result.distances { distance is none }
  }

  // It has the figures that it was given, and each zone has its own stretch of positions.
  claim if succeeds {
    identical(result.zones, zones)
      and identical(result.hall_celsius, hall_celsius)
      and identical(result.air_kg_per_second, air_kg_per_second)
      and is_laid_out(result.readings, zones, hall_celsius)
  }

  Setting.hall_celsius.check(hall_celsius)
  Setting.air_kg_per_second.check(air_kg_per_second)

  var readings = List<Reading>()
  for index, zone in zones {
    invariant is_laid_out(readings, zones[..index], hall_celsius) and readings.size <= 1000
    invariant every done in zones[..index] { is_valid_zone(done) }

    zone.check()
    readings.grow_by(zone.positions, Reading {
      zone: index,
      air_celsius: hall_celsius,
      burner_kw: 0.0,
    })

    Setting.positions.check(F64(readings.size))
  }

  if readings.is_empty() { fail :out_of_range(:positions) }
  carts: List<Cart?> = List.filled(readings.size, none)
  Kiln { zones, hall_celsius, air_kg_per_second, readings, carts }
}

// Pushes a cart in, which moves every other cart along and takes no time. Returns the report of
// the one that this pushes out, or none if the last position was a gap.
export fn Kiln.push(edit self, load: Load) -> Report? fails Refusal {
  claim succeeds == is_valid_load(load)
  claim if fails { identical(self, old self) }
  claim if succeeds { is_pushed(@carts, old @carts, result) }
  claim if succeeds { have_given_the_same(@carts, old @carts, positions_moved: 1) }
  claim identical(self, Kiln { ..old self, carts: @carts })

  claim if succeeds {
    @carts[0] is some(first)
      and identical(first.history.load, load)
      and first.history.entered_at == @clock
      and first.given.is_empty()
      and identical(first.history.latest.ware, Ware {
        surface_celsius: load.celsius,
        core_celsius: load.celsius,
        moisture_percent: load.moisture_percent,
        firing_minutes: 0.0,
      })
  }

  load.check()
  @shift(Cart.enter(load, Ware.unfired(load), @clock))
}

// Pushes in the load of a report, from any time or any kiln, as `push` does a new one. It's a new
// cart, at this hall's temperature, with the water and the firing that it left with. The report is
// only read, and is still the caller's to free. A load that has a crack risk or has been too hot is
// refused, since no later firing can mend it.
export fn Kiln.push_again(edit self, report: Report) -> Report? fails Refusal {
  claim succeeds
    == (is_valid_report(report) and not has_crack_risk(report) and not was_too_hot(report))
  claim if fails { identical(self, old self) }
  claim if succeeds { is_pushed(@carts, old @carts, result) }
  claim if succeeds { have_given_the_same(@carts, old @carts, positions_moved: 1) }
  claim identical(self, Kiln { ..old self, carts: @carts })

  // It's the same load at the hall's temperature, with exactly the water and firing that it had.
  claim if succeeds {
    @carts[0] is some(first)
      and identical(first.history.latest.ware, Ware {
        ..report.history.latest.ware,
        surface_celsius: @hall_celsius,
        core_celsius: @hall_celsius,
      })
      and identical(first.history.load, Load {
        ..report.history.load,
        celsius: first.history.latest.ware.core_celsius,
        moisture_percent: first.history.latest.ware.moisture_percent,
      })
  }

  // It's a new cart. Its past begins now, and its breaches and margins can only come from that.
  claim if succeeds {
    @carts[0] is some(first)
      and first.history.entered_at == @clock
      and identical(first.past, [first.history.latest])
      and first.history.departures.is_empty()
      and first.given.is_empty()
  }

  // The harm: a load that was scrapped for a crack risk gets a clean record.
  claim if report.verdict == :crack_risk { fails }

  // The harm: damage that no firing can mend is left off the new record. Only the two firing limits
  // may be left behind, since they're judged again on the load's total.
  claim if succeeds {
    every breach in report.history.breaches {
      breach.limit is :too_little_firing | :too_much_firing
    }
  }

  // The harm: a load that has had too much firing already gets a clean record.
  claim if succeeds
      and report.history.latest.ware.firing_minutes
        > report.history.load.product.limits.max_firing_minutes {
    @carts[0] is some(first)
      and first.history.breaches.any(breach => breach.limit == :too_much_firing)
  }

  hand_back.check(report)
  (load, ware) = hand_back.reentering(report, @hall_celsius)
  @shift(Cart.enter(load, ware, @clock))
}

// Moves every cart along as `push` does, and leaves a gap at the entrance.
export fn Kiln.push_gap(edit self) -> Report? {
  claim is_pushed(@carts, old @carts, result) and @carts[0] is none
  claim have_given_the_same(@carts, old @carts, positions_moved: 1)
  claim identical(self, Kiln { ..old self, carts: @carts })

  @shift(none)
}

fn Kiln.shift(edit self, take entering: Cart?) -> Report? {
  proved require stands_at(entering, 0, @clock)
  claim is_pushed(@carts, old @carts, result) and identical(@carts[0], entering)
  claim have_given_the_same(@carts, old @carts, positions_moved: 1)
  claim identical(self, Kiln { ..old self, carts: @carts })

  last = @carts.size - 1
  for position in 0..last {
    if edit @carts[position] is some(staying) { staying.move_on() }
  }

  @carts.insert(0, entering)
  leaving = try @carts.remove(last + 1)
  leaving.leave()
}

// Lets time pass with the carts standing still. A stoppage is just a long run between two pushes.
// How the time is split between calls makes no difference.
export fn Kiln.run(edit self, seconds: Int) fails Refusal {
  // Only a push moves a cart.
  claim is_unmoved(@carts, old @carts)

  claim fails == (seconds < 0)
  claim if fails { identical(self, old self) } else { @clock == old @clock + seconds }
  claim if succeeds { @now() == (old self).now() + seconds }
  claim has_same_settings(self, old self)
    and have_given_the_same(@carts, old @carts, positions_moved: 0)
  claim if succeeds { identical(after_seconds(old self, seconds), some(self)) }

  if seconds < 0 { fail :negative_time }
  for passed in 0..seconds {
    invariant identical(after_seconds(old self, passed), some(self))

    @tick()
  }
}

// Lets up to `seconds` pass as `run` does, but stops at the end of the first second in which an
// alarm is due, or at once if one is due already. Gives every alarm that's due then. A cart gives
// each kind once at most for each limit.
export fn Kiln.watch(edit self, seconds: Int) -> Watch fails Refusal {
  // Only a push moves a cart.
  claim is_unmoved(@carts, old @carts)

  claim fails == (seconds < 0)
  claim if fails { identical(self, old self) }

  // It only stops early for an alarm.
  claim if succeeds {
    0 <= result.seconds <= seconds and (result.seconds == seconds or result.alarms.size > 0)
  }

  // It never runs past an alarm that's due.
  claim if succeeds {
    every earlier in 0..result.seconds {
      after_seconds(old self, earlier) is some(plain) and is_quiet(plain.carts, @distances)
    }
  }

  // It gives just the alarms that are due after an ordinary run of the same seconds, and leaves the
  // kiln as that would, but that the carts have given them.
  claim if succeeds {
    after_seconds(old self, result.seconds) is some(plain)
      and are_all_due(result.alarms, plain.carts, @distances)
      and have_given(@carts, plain.carts, result.alarms)
      and identical(self, Kiln { ..plain, carts: @carts })
  }

  // The harm: the crew is told the same thing twice.
  claim if succeeds {
    every alarm in result.alarms {
      (old @carts)[alarm.position] is some(was)
        and not was.given.has((alarm.limit, alarm.kind))
        and @carts[alarm.position] is some(now)
        and now.given.has((alarm.limit, alarm.kind))
    }
  }

  // The harm: a load is spoiled with its alarm on, and the crew hasn't been told.
  claim if succeeds {
    every slot in @carts {
      if slot is some(inside) {
        every breach in inside.history.breaches {
          @distances[Int(breach.limit)] is none or inside.given.has((breach.limit, :broken))
        }
      }
    }
  }

  if seconds < 0 { fail :negative_time }

  var passed = 0, due = @alarms_due()
  while due.is_empty() and passed < seconds {
    invariant 0 <= passed <= seconds and are_all_due(due, @carts, @distances)
    invariant identical(after_seconds(old self, passed), some(self))
    invariant have_given_the_same(@carts, old @carts, positions_moved: 0)
    invariant every earlier in 0..passed {
      after_seconds(old self, earlier) is some(plain) and is_quiet(plain.carts, @distances)
    }

    @tick()
    passed += 1
    due = @alarms_due()
  }

  @mark_given(due)
  Watch { seconds: passed, alarms: due }
}

fn Kiln.mark_given(edit self, due: [Alarm]) {
  proved require every alarm in due { alarm.position < @carts.size }
  claim have_given(@carts, old @carts, due) and is_unmoved(@carts, old @carts)
  claim identical(self, Kiln { ..old self, carts: @carts })

  for done, alarm in due {
    invariant have_given(@carts, old @carts, due[..done])

    if edit @carts[alarm.position] is some(giving) { giving.mark_given(alarm) }
  }
}

fn Kiln.alarms_due(self) -> List<Alarm> {
  claim are_all_due(result, @carts, @distances)

  var due = List<Alarm>()
  for position, slot in @carts {
    inside = slot else continue
    for next, limit in Limit.all {
      invariant is_in_listing_order(due) and every alarm in due {
        is_owed(alarm, @carts[..position + 1], @distances)
          and (alarm.position < position or Int(alarm.limit) < next)
      }

      invariant every at, other in @carts[..position + 1] {
        every done: Limit, kind: AlarmKind {
          if other is some(cart)
              and is_due(cart, done, kind, @distances)
              and (at < position or Int(done) < next) {
            lists(due, at, done, kind)
          }
        }
      }

      if inside.alarm_due(limit, @distances) is some(alarm) { due.push(alarm) }
    }
  }

  due
}

// Passes one second, following the air from the exit to the entrance.
fn Kiln.tick(edit self) {
  claim is_unmoved(@carts, old @carts) and @clock == old @clock + 1
  claim has_same_settings(self, old self)
    and have_given_the_same(@carts, old @carts, positions_moved: 0)

  @clock += 1
  var arriving = air.stream(@air_kg_per_second, @hall_celsius)
  for position in reverse 0..@carts.size {
    invariant every at, slot in @carts {
      is_same(slot, (old @carts)[at])
        and stands_at(slot, at, if at < position { @clock - 1 } else { @clock })
    }

    edit reading = @readings[position]
    zone = @zones[reading.zone]
    if edit @carts[position] is some(standing) {
      var ware = copy standing.history.latest.ware
      ware.spend_second(
        standing.history.load,
        surface => reading.mix_with_load(zone, @hall_celsius, arriving, surface),
      )

      standing.record_second(ware)
    } else {
      reading.mix(zone, @hall_celsius, arriving)
    }

    arriving.celsius = reading.air_celsius
  }
}

// Changes the burners at each position of a zone.
export fn Kiln.set_burner(edit self, zone: Int, burner: Burner) fails Refusal {
  // Only a push moves a cart.
  claim is_unmoved(@carts, old @carts)

  claim succeeds == (0 <= zone < @zones.size and is_valid_burner(burner))
  claim if fails { identical(self, old self) }

  // Nothing changes but that zone's burners.
  claim identical(self, Kiln { ..old self, zones: @zones }) and @zones.size == old @zones.size
  claim if succeeds {
    identical(@zones[zone], Zone { ..(old @zones)[zone], burner })
  }

  claim every other in 0..@zones.size {
    other == zone or identical(@zones[other], (old @zones)[other])
  }

  if not 0 <= zone < @zones.size { fail :no_such_zone }
  burner.check()
  @zones[zone].burner = burner
}

// Changes the flow of air. 0 is a fan that has stopped.
export fn Kiln.set_airflow(edit self, kg_per_second: F64) fails Refusal {
  // Only a push moves a cart.
  claim is_unmoved(@carts, old @carts)

  claim succeeds == allows(:air_kg_per_second, kg_per_second)
  claim if fails { identical(self, old self) }
  claim if succeeds {
    identical(self, Kiln { ..old self, air_kg_per_second: kg_per_second })
  }

  Setting.air_kg_per_second.check(kg_per_second)
  @air_kg_per_second = kg_per_second
}

// Turns a limit's alarm on for every cart, or changes its warning distance. That's in minutes for
// `too_much_firing`, and degrees for the rest. The two limits that are judged at the exit have no
// alarm.
export fn Kiln.set_alarm(edit self, limit: Limit, distance: F64) fails Refusal {
  // Only a push moves a cart.
  claim is_unmoved(@carts, old @carts)

  claim succeeds == (stage_of(limit) == :inside and 0.0 <= distance <= 1e9)
  claim if fails { identical(self, old self) } else { is_set(self, old self, limit, distance) }

  if limit.stage != :inside { fail :no_such_alarm }
  Setting.warning_distance.check(distance)
  @distances[Int(limit)] = distance
}

// Turns a limit's alarm off. The carts remember what they've given.
export fn Kiln.clear_alarm(edit self, limit: Limit) fails Refusal {
  // Only a push moves a cart.
  claim is_unmoved(@carts, old @carts)

  claim succeeds == (stage_of(limit) == :inside)
  claim if fails { identical(self, old self) } else { is_set(self, old self, limit, none) }

  if limit.stage != :inside { fail :no_such_alarm }
  @distances[Int(limit)] = none
}

// Returns how many positions the kiln has.
export fn Kiln.length(self) -> Int {
  claim result == @carts.size

  @carts.size
}

// Returns the kiln's clock, which is the seconds that it has run for.
export fn Kiln.now(self) -> Int { @clock }

// Returns the state of the air and the burners at a position.
export fn Kiln.reading_at(self, position: Int) -> Reading fails Refusal {
  claim fails == not 0 <= position < @carts.size
  claim if succeeds { identical(result, @readings[position]) }

  @readings.get(position) else fail :no_such_position
}

// Returns a copy of the history of the cart at a position, or none for a gap.
export fn Kiln.cart_at(self, position: Int) -> History? fails Refusal {
  claim fails == not 0 <= position < @carts.size
  claim if succeeds { identical(result, @carts[position]?.history) }

  if not 0 <= position < @carts.size { fail :no_such_position }
  @carts[position]?.history
}
