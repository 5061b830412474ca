// Generated kilns and loads, checked against the equations of heat, drying and firing, which are
// solved here in small plain steps. Every figure is drawn, so each has to reach its own equation.

import random
import ../inputs { Burner, Load, Product, Zone }
import ../record { Report }
import ../results { finish, ware_in }
import ../samples { china, uncrackable, with_limits }
import ../tunnel { Kiln }

const steps_per_second = 10
const step_seconds = 0.1

data Body { load: Load, surface: F64, core: F64, moisture: F64, firing: F64 = 0.0 }
data Place { zone: Zone, air: F64, burner_kw: F64 = 0.0, body: Body? = none }
type Model { places: List<Place>, hall: F64, fan: F64 }

fn Body.of(load: Load) -> Body {
  Body { load, surface: load.celsius, core: load.celsius, moisture: load.moisture_percent }
}

// Takes one step in air of this temperature, and returns the watts that it took from the air.
fn Body.step(edit self, air: F64) -> F64 {
  product = @load.product
  radiated = 0.5 * 5.67e-8 * ((air + 273.15).powi(4) - (@surface + 273.15).powi(4))
  to_surface = @load.area_m2 * (20.0 * (air - @surface) + radiated)
  to_core = product.conductivity * @load.area_m2 * (@surface - @core) / (product.wall_mm / 2000.0)

  vapor = if @core > 30.0 { (4900.0 / 373.15 - 4900.0 / (@core + 273.15)).exp() } else { 0.0 }
  left = @moisture * (-vapor * step_seconds / 60.0 / product.drying_minutes).exp()
  evaporation_joules = 2.26e6 * @load.dry_kg * (@moisture - left) / 100.0
  @moisture = left

  doublings = (@core - product.maturing_celsius) / product.doubling_degrees
  @firing += F64(2.0).pow(doublings) * step_seconds / 60.0

  joules_per_degree = 0.5 * @load.dry_kg * product.specific_heat
  @surface += step_seconds * (to_surface - to_core) / joules_per_degree
  @core += (step_seconds * to_core - evaporation_joules) / joules_per_degree
  to_surface
}

fn Model.step(edit self) {
  for position in 0..@places.size {
    arriving = @places.get(position + 1)?.air else @hall
    edit place = @places[position]
    zone = place.zone
    var watts = 1100.0 * @fan * (arriving - place.air)
    watts -= zone.loss_watts_per_degree * (place.air - @hall)
    if edit place.body is some(body) { watts -= body.step(place.air) }

    watts_per_degree = 1000.0 * zone.lining_kj_per_degree / step_seconds
    short = watts_per_degree * (zone.burner.setpoint_celsius - place.air) - watts
    place.burner_kw = min(max(short / 1000.0, 0.0), zone.burner.max_kw)
    place.air += (watts + 1000.0 * place.burner_kw) / watts_per_degree
  }
}

fn Model.push(edit self, load: Load?) {
  for position in reverse 1..@places.size { @places[position].body = @places[position - 1].body }
  @places[0].body = load.map(entering => Body.of(entering))
}

fn between(edit rng: random.Rng, low: F64, high: F64) -> F64 { low + (high - low) * rng.float() }

fn some_burner(edit rng: random.Rng) -> Burner {
  Burner {
    setpoint_celsius: between(edit rng, 100.0, 1000.0),
    max_kw: between(edit rng, 0.0, 400.0),
  }
}

fn some_zone(edit rng: random.Rng, positions: Int) -> Zone {
  Zone {
    positions,
    burner: some_burner(edit rng),
    lining_kj_per_degree: between(edit rng, 200.0, 600.0),
    loss_watts_per_degree: between(edit rng, 0.0, 200.0),
  }
}

fn some_load(edit rng: random.Rng) -> Load {
  product = Product {
    wall_mm: between(edit rng, 8.0, 40.0),
    conductivity: between(edit rng, 0.3, 2.0),
    specific_heat: between(edit rng, 700.0, 1400.0),
    drying_minutes: between(edit rng, 10.0, 120.0),
    maturing_celsius: between(edit rng, 600.0, 1300.0),
    doubling_degrees: between(edit rng, 25.0, 100.0),
    limits: china.limits,
  }

  Load {
    id: 1,
    product,
    dry_kg: between(edit rng, 200.0, 600.0),
    area_m2: between(edit rng, 5.0, 25.0),
    celsius: between(edit rng, 0.0, 80.0),
    moisture_percent: between(edit rng, 0.0, 5.0),
  }
}

// The kiln's own steps are a second long, so it may be ahead or behind by about a second's change.
fn expect_agreement(kiln: Kiln, model: Model) {
  for position, place in model.places {
    expect kiln.reading_at(position).air_celsius.is_near(place.air, 1.0)

    cart = kiln.cart_at(position)
    expect cart?.load == place.body?.load
    if (cart?.latest.ware, place.body) is (some(ware), some(body)) {
      expect ware.surface_celsius.is_near(body.surface, 1.0)
      expect ware.core_celsius.is_near(body.core, 1.0)
      expect ware.moisture_percent.is_near(body.moisture, 0.03)
      expect (ware.firing_minutes / body.firing).is_near(1.0, 0.03)
    }
  }
}

// A burner drops back all at once when its air reaches the setpoint, and the two may see that in
// different seconds. So they're compared on the mean of its power.
fn run_both(edit kiln: Kiln, edit model: Model, seconds: Int) {
  var surplus_kj = List.filled(model.places.size, 0.0)
  for _ in 0..seconds {
    kiln.run(1)
    for position, edit kj in surplus_kj { kj += kiln.reading_at(position).burner_kw }
    for _ in 0..steps_per_second {
      model.step()
      for position, edit kj in surplus_kj { kj -= model.places[position].burner_kw * step_seconds }
    }
  }

  for kj in surplus_kj { expect (kj / F64(seconds)).is_near(0.0, 2.0) }
}

fn work_both(seed: u32) {
  var rng = random.new(seed)
  (long, short) = (some_zone(edit rng, 2), some_zone(edit rng, 1))
  (hall, fan) = (between(edit rng, -10.0, 40.0), between(edit rng, 0.0, 1.0))
  var kiln = Kiln.new([long, short], hall, fan)
  var model = Model {
    places: [long, long, short].map(zone => Place { zone, air: hall }),
    hall,
    fan,
  }

  for _ in 0..4 {
    load: Load? = if rng.below(4) == 0 { none } else { some_load(edit rng) }
    _ = if load is some(entering) { kiln.push(entering) } else { kiln.push_gap() }
    model.push(load)

    run_both(edit kiln, edit model, 600)
    expect_agreement(kiln, model)

    burner = some_burner(edit rng)
    kiln.set_burner(0, burner)
    for edit place in model.places[..2] { place.zone.burner = burner }
    model.fan = between(edit rng, 0.0, 1.0)
    kiln.set_airflow(model.fan)
  }
}

test "a kiln of mixed zones and wet loads agrees with the equations" (seed: u32) {
  set_time_limit(120s)
  work_both(seed)
}

test "they agree when a burner reaches its setpoint in a run's last second" {
  work_both(3266475069)
}

test "they agree when evaporation cools a core by a degree a second" { work_both(1247279779) }

// Works a kiln of one position for ten minutes, and the equations beside it.
fn fire_both(edit rng: random.Rng, load: Load, earlier: (Report, Body)?) -> (Report, Body) {
  (zone, hall) = (some_zone(edit rng, 1), between(edit rng, -10.0, 40.0))
  var kiln = Kiln.new([zone], hall, 0.0), body = Body.of(load)
  if earlier is some((report, left)) {
    // The water in a load is compared exactly, so that one figure is the kiln's own.
    water = report.history.latest.ware.moisture_percent
    again = Load { ..load, celsius: hall, moisture_percent: water }
    body = Body { ..left, load: again, surface: hall, core: hall }
    _ = kiln.push_again(report)
  } else {
    _ = kiln.push(load)
  }

  var model = Model { places: [Place { zone, air: hall, body }], hall, fan: 0.0 }
  run_both(edit kiln, edit model, 600)
  expect_agreement(kiln, model)
  (finish(edit kiln), model.places[0].body else panic("it's there"))
}

test "a load that's handed on from kiln to kiln agrees with the equations" (seed: u32) {
  var rng = random.new(seed)
  load = with_limits(some_load(edit rng), uncrackable)
  var pass = fire_both(edit rng, load, none)
  for _ in 0..2 { pass = fire_both(edit rng, load, pass) }
}

// A crack risk goes by the spread, which in thin ware is so small that a degree is a large error.
test "thin, wet ware has the spread that the equations give it" (seed: u32) {
  var rng = random.new(seed)
  drawn = some_load(edit rng)
  wall_mm = between(edit rng, 2.0, 8.0)
  load = Load {
    ..drawn,
    product: Product { ..drawn.product, wall_mm, drying_minutes: between(edit rng, 1.0, 30.0) },
    dry_kg: drawn.area_m2 * wall_mm,
    moisture_percent: between(edit rng, 0.0, 20.0),
  }

  air = between(edit rng, 150.0, 400.0)
  burner = Burner { setpoint_celsius: air, max_kw: 1e6 }
  var kiln = Kiln.new([Zone { ..some_zone(edit rng, 1), burner }], 20.0, 0.0)
  kiln.run(1)
  _ = kiln.push(load)

  var body = Body.of(load), widest = 0.0, truly_widest = 0.0
  for _ in 0..300 {
    kiln.run(1)
    ware = ware_in(kiln)
    widest = max(widest, ware.surface_celsius - ware.core_celsius)
    for _ in 0..steps_per_second {
      _ = body.step(air)
      truly_widest = max(truly_widest, body.surface - body.core)
    }
  }

  expect (widest / truly_widest).is_near(1.0, 0.05)
}
