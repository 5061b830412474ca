// Checks of the whole kiln's heat, through the calls that a trainer has.

import random
import ../air { Reading }
import ../inputs { Burner, Load, Product, Setting, Zone }
import ../record { History }
import ../results { cart_in, ware_in }
import ../samples { basins, china, dry_basins, screens, sealed, zone }
import ../tunnel { Kiln }

// The heat that a kiln of sample zones holds above 0 C, less what its water will take to evaporate.
fn joules_held(kiln: Kiln) -> F64 {
  var joules = 0.0
  for position in 0..kiln.length() {
    joules += 300_000.0 * kiln.reading_at(position).air_celsius
    if kiln.cart_at(position) is some(cart) {
      ware = cart.latest.ware
      mean = (ware.surface_celsius + ware.core_celsius) / 2.0
      joules += cart.load.dry_kg * (1000.0 * mean - 2.26e6 * ware.moisture_percent / 100.0)
    }
  }

  joules
}

type Pushes = List<Bool> where it.size <= 8

test "the burners' heat is held, or leaves by the walls or the flue" (pushes: Pushes, fan: u8) {
  kg_per_second = F64(fan) / 100.0
  var kiln = Kiln.new([zone(2), zone(1, 900.0, 3000.0), zone(1)], 20.0, kg_per_second)
  for is_cart in pushes {
    _ = if is_cart { kiln.push(basins(1)) } else { kiln.push_gap() }
    var joules = joules_held(kiln)
    for _ in 0..200 {
      kiln.run(1)
      joules -= 1100.0 * kg_per_second * (kiln.reading_at(0).air_celsius - 20.0)
      for position in 0..kiln.length() {
        reading = kiln.reading_at(position)
        joules += 1000.0 * reading.burner_kw - 8.0 * (reading.air_celsius - 20.0)
      }
    }

    expect joules_held(kiln).is_near(joules, 0.01)
  }
}

test "a stoppage of three days heats a load to the end, in one call or in many" {
  // The burner is too small ever to reach its setpoint, and nothing escapes.
  var whole = Kiln.new([sealed(zone(1, 2000.0, 2.0))], 20.0, 0.0)
  _ = whole.push(basins(1))
  joules = joules_held(whole) + 2000.0 * 72.0 * 3600.0

  var split = copy whole
  whole.run(72 * 3600)
  for _ in 0..72 {
    split.run(3600)
    split.run(0)
  }

  expect screens(split) == screens(whole)
  expect joules_held(whole).is_near(joules, 1.0)
  expect ware_in(whole).core_celsius.is_near(whole.reading_at(0).air_celsius, 1.0)
}

test "each of a thousand zones is held at its own setpoint" {
  var kiln = Kiln.new(List.filled_by(1000, at => zone(1, 100.0 + F64(at), 1e6)), 20.0, 0.0)
  kiln.run(1)
  for at in 0..1000 {
    expect kiln.reading_at(at).air_celsius.is_near(100.0 + F64(at), 1e-9)
  }
}

test "a dry load agrees with the equations of heat, solved in small plain steps" {
  var kiln = Kiln.new([zone(1), zone(1, 2000.0, 1000.0)], 20.0, 1.0)
  _ = kiln.push(dry_basins(1))

  var near = 20.0, far = 20.0, surface = 20.0, core = 20.0
  for _ in 0..30 {
    kiln.run(60)
    for _ in 0..60 * 20 {
      radiated = 0.5 * 5.67e-8 * ((near + 273.15).powi(4) - (surface + 273.15).powi(4))
      to_surface = 20.0 * (20.0 * (near - surface) + radiated)
      to_core = 0.6 * 20.0 / 0.01 * (surface - core)
      near += 0.05 * (1100.0 * (far - near) - 8.0 * (near - 20.0) - to_surface) / 300_000.0
      far += 0.05 * (1e6 - 1108.0 * (far - 20.0)) / 300_000.0
      surface += 0.05 * (to_surface - to_core) / 200_000.0
      core += 0.05 * to_core / 200_000.0
    }

    // The kiln's own steps are a second long, and nothing here moves by a degree in one.
    cart = cart_in(kiln)
    expect kiln.reading_at(0).air_celsius.is_near(near, 1.0)
    expect cart.latest.ware.surface_celsius.is_near(surface, 1.0)
    expect cart.latest.ware.core_celsius.is_near(core, 1.0)
  }

  expect core > 500.0
}

// Returns an end of a setting's range, or a number between them.
fn pick(edit rng: random.Rng, setting: Setting) -> F64 {
  match rng.below(3) {
    0 => setting.low
    1 => setting.high
    else => setting.low + (setting.high - setting.low) * rng.float().powi(4)
  }
}

fn wild_zone(edit rng: random.Rng) -> Zone {
  Zone {
    positions: 1,
    burner: Burner {
      setpoint_celsius: pick(edit rng, :setpoint_celsius),
      max_kw: pick(edit rng, :max_kw),
    },
    lining_kj_per_degree: pick(edit rng, :lining_kj_per_degree),
    loss_watts_per_degree: pick(edit rng, :loss_watts_per_degree),
  }
}

fn wild_load(edit rng: random.Rng) -> Load {
  product = Product {
    wall_mm: pick(edit rng, :wall_mm),
    conductivity: pick(edit rng, :conductivity),
    specific_heat: pick(edit rng, :specific_heat),
    drying_minutes: pick(edit rng, :drying_minutes),
    maturing_celsius: pick(edit rng, :maturing_celsius),
    doubling_degrees: pick(edit rng, :doubling_degrees),
    limits: china.limits,
  }

  Load {
    id: 1,
    product,
    dry_kg: pick(edit rng, :dry_kg),
    area_m2: pick(edit rng, :area_m2),
    celsius: pick(edit rng, :celsius),
    moisture_percent: pick(edit rng, :moisture_percent),
  }
}

test "at the ends of every range, nothing overshoots, gets wetter or is unfired" (seed: u32) {
  var rng = random.new(seed)
  zones = List.filled_by(3, _ => wild_zone(edit rng))
  hall = pick(edit rng, :hall_celsius)
  var kiln = Kiln.new(zones, hall, pick(edit rng, :air_kg_per_second))

  // Drying can cool a load to the dew point of 30 C. The margin is for rounding.
  var low = min(hall, 30.0), high = hall
  for each_zone in zones { high = max(high, each_zone.burner.setpoint_celsius) }
  margin = 1e-6

  for _ in 0..6 {
    load = wild_load(edit rng)
    (low, high) = (min(low, load.celsius), max(high, load.celsius))
    _ = kiln.push(load)
    for _ in 0..20 {
      before = copy kiln
      kiln.run(1)
      for position in 0..3 {
        expect low - margin <= kiln.reading_at(position).air_celsius <= high + margin
        expect 0.0 <= kiln.reading_at(position).burner_kw <= zones[position].burner.max_kw
        was = before.cart_at(position)?.latest.ware else continue
        ware = ware_in(kiln, position)
        expect low - margin <= ware.surface_celsius <= high + margin
        expect low - margin <= ware.core_celsius <= high + margin
        expect 0.0 <= ware.moisture_percent <= was.moisture_percent
        expect was.firing_minutes <= ware.firing_minutes < F64.infinity()
      }
    }
  }
}

// Works two kilns that differ only in their middle zone and its load, and returns their screens.
fn twins(seed: u32, kg_per_second: F64) -> List<List<(Reading, History?)>> {
  var rng = random.new(seed)
  (first, last) = (wild_zone(edit rng), wild_zone(edit rng))
  (ahead, behind) = (wild_load(edit rng), wild_load(edit rng))
  hall = pick(edit rng, :hall_celsius)

  var seen = List<List<(Reading, History?)>>()
  for _ in 0..2 {
    var kiln = Kiln.new([first, wild_zone(edit rng), last], hall, kg_per_second)
    for load in [ahead, wild_load(edit rng), behind] { _ = kiln.push(load) }
    kiln.run(30)
    seen.push(screens(kiln).1)
  }

  seen
}

test "nothing at a position is felt nearer the exit" (seed: u32, fan: u8) {
  seen = twins(seed, F64(fan) / 10.0)
  expect seen[0][2] == seen[1][2]
}

test "with the fan stopped, nothing at a position is felt at any other" (seed: u32) {
  seen = twins(seed, 0.0)
  expect seen[0][0] == seen[1][0] and seen[0][2] == seen[1][2]
}

test "with the burners off, nothing gets hotter than what came in" (seed: u32) {
  var rng = random.new(seed)
  off = Burner { setpoint_celsius: 2000.0, max_kw: 0.0 }
  zones = List.filled_by(3, _ => Zone { ..wild_zone(edit rng), burner: off })
  var hottest = pick(edit rng, :hall_celsius)
  var kiln = Kiln.new(zones, hottest, pick(edit rng, :air_kg_per_second))
  for _ in 0..4 {
    load = wild_load(edit rng)
    hottest = max(hottest, load.celsius)
    _ = kiln.push(load)
    kiln.run(20)
    for (reading, cart) in screens(kiln).1 {
      expect reading.burner_kw == 0.0 and reading.air_celsius <= hottest + 1e-6
      ware = cart?.latest.ware else continue
      expect max(ware.surface_celsius, ware.core_celsius) <= hottest + 1e-6
    }
  }
}
