// Generated shifts with alarms. A twin kiln that's never watched has to stay the same, and a plain
// model works out from the twin's margins, second by second, what each watched run should give.

import random
import ../alarms { Alarm, AlarmKind, Watch }
import ../inputs { Limits, Load, Product }
import ../limits { Limit }
import ../samples { basins, china, screens, zone }
import ../tunnel { Kiln }

const length = 3

// In the order of README.md's table.
const alarmed: List<Limit> = [
  :steam,
  :heating_shock,
  :cooling_shock,
  :quartz_shock,
  :too_hot,
  :too_much_firing,
]

type Shift {
  watched: Kiln,
  twin: Kiln,
  distances: Map<Limit, F64> = Map(),
  // All the loads have the same id, so the model tells carts apart by the push that brought them.
  pushes: Int = 0,
  given: Set<(Int, Limit, AlarmKind)> = Set(),
}

fn Shift.give_alarms(edit self) -> List<Alarm> {
  var alarms = List<Alarm>()
  for position in 0..length {
    cart = @twin.cart_at(position) else continue
    for limit in alarmed {
      distance = @distances.get(limit) else continue
      margin = cart.margins[Int(limit)] else continue
      for kind in AlarmKind.all {
        is_due = match kind {
          :warning => 0.0 <= margin.room < distance
          :broken => margin.room < 0.0
        }

        key = (@pushes - position, limit, kind)
        if is_due and not @given.has(key) {
          @given.add(key)
          alarms.push(Alarm { id: cart.load.id, position, limit, kind, margin })
        }
      }
    }
  }

  alarms
}

fn Shift.watch_twin(edit self, seconds: Int) -> Watch {
  for passed in 0..seconds {
    alarms = @give_alarms()
    if not alarms.is_empty() { return Watch { seconds: passed, alarms } }
    @twin.run(1)
  }

  Watch { seconds, alarms: @give_alarms() }
}

fn Shift.step(edit self, edit rng: random.Rng) {
  limit = alarmed[rng.below(alarmed.size)]
  match rng.below(12) {
    0..=1 => {
      // The loads are light and fire quickly, so that a few minutes can break any limit.
      limits = Limits { ..china.limits, quartz_spread: 600.0 * rng.float() }
      wall_mm = 2.0 + 28.0 * rng.float()
      product = Product { ..china, wall_mm, maturing_celsius: 1100.0, limits }
      load = Load { ..basins(7), product, dry_kg: 40.0 }
      expect @watched.push(load) == @twin.push(load)
      @pushes += 1
    }
    2 => {
      expect @watched.push_gap() == @twin.push_gap()
      @pushes += 1
    }
    3 => {
      seconds = rng.below(60)
      @watched.run(seconds)
      @twin.run(seconds)
    }
    4..=5 => {
      distance = [0.0, 5.0, 25.0, 100.0, 1e9][rng.below(5)]
      @watched.set_alarm(limit, distance)
      @distances[limit] = distance
    }
    6 => {
      @watched.clear_alarm(limit)
      _ = @distances.swap_remove(limit)
    }
    else => {
      seconds = [0, 1, 10, 200][rng.below(4)]
      expect @watched.watch(seconds) == @watch_twin(seconds)
    }
  }

  expect screens(@watched) == screens(@twin)
}

fn work(seed: u32, steps: Int) -> Shift {
  var kiln = Kiln.new([zone(1), zone(1, 1250.0, 20_000.0), zone(1)], 20.0, 1.0)
  kiln.run(300)
  var shift = Shift { watched: kiln, twin: kiln }, rng = random.new(seed)
  for _ in 0..steps { shift.step(edit rng) }
  shift
}

test "each watched run agrees with a model, and leaves the kiln as ordinary runs do" (seed: u32) {
  _ = work(seed, 80)
}

test "the model agrees on a long shift that gives both kinds of every alarm" {
  given = work(1, 2000).given
  for limit in alarmed {
    for kind in AlarmKind.all { expect given.any(key => key.1 == limit and key.2 == kind) }
  }
}
