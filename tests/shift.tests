// Generated shifts of work, checked against a plain log of where each load was in every second.

import ../inputs { Burner, Limits, Load, Product }
import ../limits { Limit, Verdict }
import ../record { Breach, History, Margin, Report, Snapshot }
import ../results { cart_in, ware_in }
import ../samples { basins, china, screens, zone }
import ../tunnel { Kiln }
import ../ware { Ware }

type Kind = thin | thick | tough
type Step = push(Kind) | again(u8) | gap | wait(u8) | stoppage | fire(Bool) | fan(Bool)
type Steps = List<Step> where it.size <= 16

// The loads are light and fire quickly, so that a few minutes can break any limit.
fn load_of(kind: Kind, id: Int) -> Load {
  quick = Product { ..china, wall_mm: 4.0, drying_minutes: 2.0, maturing_celsius: 1100.0 }
  tough = Limits {
    ..china.limits,
    heating_spread: 900.0,
    cooling_spread: 900.0,
    quartz_spread: 900.0,
    dry_percent: 5.0,
    peak_celsius: 1300.0,
    exit_celsius: 1300.0,
    min_firing_minutes: 0.0,
  }

  product = match kind {
    :thin => quick
    :thick => Product { ..quick, wall_mm: 30.0 }
    :tough => Product { ..quick, limits: tough }
  }

  Load { ..basins(id), product, dry_kg: 40.0 }
}

data Logged {
  load: Load,
  seconds: List<Snapshot> = [],
  departures: List<Snapshot> = [],
  margins: Map<Limit, Margin> = Map(),
}

// The limits as README.md words them, for a second that begins as `before` and ends as `ware`.
fn broken_inside(limits: Limits, before: Ware, ware: Ware) -> List<Limit> {
  (surface, core) = (ware.surface_celsius, ware.core_celsius)
  wall = [before.surface_celsius, before.core_celsius, surface, core]
  is_hot = wall.any(celsius => celsius > limits.dry_by_celsius)
  is_in_quartz_band =
    wall.any(celsius => celsius >= 553.0) and wall.any(celsius => celsius <= 593.0)
  spread = max((before.surface_celsius - before.core_celsius).abs(), (surface - core).abs())

  var broken = List<Limit>()
  if is_hot and before.moisture_percent > limits.dry_percent { broken.push(:steam) }
  if surface - core > limits.heating_spread { broken.push(:heating_shock) }
  if core - surface > limits.cooling_spread { broken.push(:cooling_shock) }
  if is_in_quartz_band and spread > limits.quartz_spread { broken.push(:quartz_shock) }
  if surface > limits.peak_celsius or core > limits.peak_celsius { broken.push(:too_hot) }
  if ware.firing_minutes > limits.max_firing_minutes { broken.push(:too_much_firing) }
  broken
}

// The room under each limit that applies in such a second.
fn rooms_inside(limits: Limits, before: Ware, ware: Ware) -> List<(Limit, F64)> {
  wall = [before.surface_celsius, before.core_celsius, ware.surface_celsius, ware.core_celsius]
  is_wet = [before, ware].any(end => end.moisture_percent > limits.dry_percent)
  is_in_quartz_band =
    wall.any(celsius => celsius >= 553.0) and wall.any(celsius => celsius <= 593.0)

  var rooms = List<(Limit, F64)>()
  for end in [before, ware] {
    (surface, core) = (end.surface_celsius, end.core_celsius)
    if is_wet {
      rooms.push((:steam, limits.dry_by_celsius - max(surface, core)))
    }

    rooms.push((:heating_shock, limits.heating_spread - (surface - core)))
    rooms.push((:cooling_shock, limits.cooling_spread - (core - surface)))
    if is_in_quartz_band {
      rooms.push((:quartz_shock, limits.quartz_spread - (surface - core).abs()))
    }

    rooms.push((:too_hot, limits.peak_celsius - max(surface, core)))
    rooms.push((:too_much_firing, limits.max_firing_minutes - end.firing_minutes))
  }

  rooms
}

fn Logged.add_second(edit self, at: Snapshot) {
  before = @seconds.last()?.ware else at.ware
  @seconds.push(at)
  for (limit, room) in rooms_inside(@load.product.limits, before, at.ware) {
    if room < (@margins.get(limit)?.room else F64.infinity()) {
      @margins[limit] = Margin { room, at }
    }
  }
}

fn expect_margins(history: History, margins: Map<Limit, Margin>) {
  for limit in Limit.all {
    expect history.margins[Int(limit)] == margins.get(limit)
    expect (margins.get(limit) is some(margin) and margin.room < 0.0)
      == history.breaches.any(breach => breach.limit == limit)
  }
}

fn expect_fair(report: Report, logged: Logged, exit: Snapshot) {
  limits = logged.load.product.limits
  var all = List<Breach>()
  for age, at in logged.seconds {
    before = logged.seconds[max(age - 1, 0)].ware
    for limit in broken_inside(limits, before, at.ware) { all.push(Breach { limit, at }) }
  }

  if max(exit.ware.surface_celsius, exit.ware.core_celsius) > limits.exit_celsius {
    all.push(Breach { limit: :hot_exit, at: exit })
  }

  if exit.ware.firing_minutes < limits.min_firing_minutes {
    all.push(Breach { limit: :too_little_firing, at: exit })
  }

  var seen = Set<Limit>(), firsts = List<Breach>()
  for breach in all {
    if not seen.has(breach.limit) { firsts.push(breach) }
    seen.add(breach.limit)
  }

  cracks: List<Limit> = [:steam, :heating_shock, :cooling_shock, :quartz_shock, :hot_exit]
  verdict = if cracks.any(limit => seen.has(limit)) {
    Verdict.crack_risk
  } else if seen.has(:too_hot) or seen.has(:too_much_firing) {
    Verdict.overfired
  } else if seen.has(:too_little_firing) {
    Verdict.underfired
  } else {
    Verdict.sound
  }

  expect report.history.load == logged.load and report.history.latest == exit
  expect report.history.entered_at == logged.seconds[0].second
  expect report.history.departures == logged.departures
  expect report.history.breaches == firsts and report.verdict == verdict

  var margins = logged.margins
  hottest = max(exit.ware.surface_celsius, exit.ware.core_celsius)
  margins[:hot_exit] = Margin { room: limits.exit_celsius - hottest, at: exit }
  margins[:too_little_firing] = Margin {
    room: exit.ware.firing_minutes - limits.min_firing_minutes,
    at: exit,
  }

  expect_margins(report.history, margins)
}

const length = 3
const hall_celsius = 20.0

type Shift { kiln: Kiln, log: List<Logged?>, clock: Size = 0, reports: List<Report> = [] }

// The model takes only the state of the ware from the kiln, and keeps its own time and places.
fn Shift.snapshot(self, position: Size) -> Snapshot {
  Snapshot { second: @clock, position, ware: ware_in(@kiln, position) }
}

fn Shift.wait(edit self, seconds: Size) {
  var at_once = copy @kiln
  at_once.run(seconds)
  for _ in 0..seconds {
    @kiln.run(1)
    @clock += 1
    for position in 0..length {
      if @log[position] is none { continue }
      snapshot = @snapshot(position)
      if edit @log[position] is some(logged) { logged.add_second(snapshot) }
    }
  }

  expect screens(at_once) == screens(@kiln)
}

// If there's a report to hand back, `load` is what should go in.
fn Shift.push(edit self, load: Load?, handed_back: Report? = none) {
  for position in 0..length {
    if @log[position] is none { continue }
    snapshot = @snapshot(position)
    if edit @log[position] is some(logged) { logged.departures.push(snapshot) }
  }

  exit: Snapshot? = if @log[length - 1] is none { none } else { @snapshot(length - 1) }
  leaving = @log.remove(length - 1)
  out = match (handed_back, load) {
    (some(report), _) => @kiln.push_again(report)
    (none, some(entering)) => @kiln.push(entering)
    (none, none) => @kiln.push_gap()
  }

  @log.insert(0, load.map(entering => Logged { load: entering }))
  if load is some(entering) {
    snapshot = @snapshot(0)
    expect snapshot.ware == Ware {
      surface_celsius: entering.celsius,
      core_celsius: entering.celsius,
      moisture_percent: entering.moisture_percent,
      firing_minutes: handed_back?.history.latest.ware.firing_minutes else 0.0,
    }

    if edit @log[0] is some(logged) { logged.add_second(snapshot) }
  }

  expect (out is none) == (leaving is none)
  if (out, leaving, exit) is (some(report), some(logged), some(last)) {
    expect_fair(report, logged, last)
    @reports.push(report)
  }
}

// Hands back one of the reports so far, and returns whether its load went in.
fn Shift.hand_back(edit self, choice: u8) -> Bool {
  if @reports.is_empty() { return false }
  report = @reports[choice % @reports.size]
  is_cracked = report.verdict == :crack_risk
  if is_cracked or report.history.breaches.any(breach => breach.limit == :too_hot) {
    before = screens(@kiln)
    if is_cracked {
      expect @kiln.push_again(report) fails :crack_risk_on_record
    } else {
      expect @kiln.push_again(report) fails :too_hot_on_record
    }

    expect screens(@kiln) == before
    return false
  }

  water = report.history.latest.ware.moisture_percent
  @push(Load { ..report.history.load, celsius: hall_celsius, moisture_percent: water }, report)
  true
}

// Works the steps, empties the kiln, and returns the reports.
fn work(steps: [Step]) -> List<Report> {
  var kiln = Kiln.new([zone(1), zone(1, 1250.0, 20_000.0), zone(1)], hall_celsius, 1.0)
  kiln.run(300)
  var shift = Shift { kiln, log: [none, none, none], clock: 300 }, handed_back = 0
  for id, step in steps {
    match step {
      :push(kind) => shift.push(load_of(kind, id))
      :again(choice) => if shift.hand_back(choice) { handed_back += 1 }
      :gap => shift.push(none)
      :wait(seconds) => shift.wait(seconds)
      :stoppage => shift.wait(600)
      :fire(is_on) => shift.kiln.set_burner(1, Burner {
        setpoint_celsius: 1250.0,
        max_kw: if is_on { 20_000.0 } else { 0.0 },
      })
      :fan(is_on) => shift.kiln.set_airflow(if is_on { 1.0 } else { 0.0 })
    }

    for position, slot in shift.log {
      logged = slot else continue
      expect_margins(cart_in(shift.kiln, position), logged.margins)
    }
  }

  for _ in 0..length { shift.push(none) }
  expect shift.reports.size == steps.count(step => step is :push(_)) + handed_back
  shift.reports
}

test "each report agrees with a log of every second" (steps: Steps) { _ = work(steps) }

// Few generated shifts get a report early enough to hand it back, so these begin with two.
test "the log agrees when there are reports to hand back" (steps: Steps) {
  opening: List<Step> = [:push(:tough), :push(:thick), :wait(100), :gap, :push(:thin), :gap]
  _ = work(opening + [:again(0), :again(1)] + steps)
}

test "the log agrees on a shift that breaks every limit, and earns every verdict" {
  reports = work([
    :push(:thin),
    :push(:tough),
    :push(:thick),
    :gap,
    :push(:tough),
    :wait(100),
    :push(:thick),
    :stoppage,
    :push(:tough),
    :stoppage,
    :gap,
    :wait(100),
  ])
  expect Limit.all.all(
    limit => reports.any(report => report.history.breaches.any(breach => breach.limit == limit))
  )
  expect Verdict.all.all(verdict => reports.any(report => report.verdict == verdict))
}
