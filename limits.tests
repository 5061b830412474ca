import ./samples { china }

fn broken(surface: F64, core: F64, moisture: F64, firing: F64) -> Text {
  ware = Ware {
    surface_celsius: surface,
    core_celsius: core,
    moisture_percent: moisture,
    firing_minutes: firing,
  }

  Limit.all
    .filter(limit => not limit.is_kept(china.limits, ware, ware))
    .map(limit => "{limit.label()}")
    .join(" ")
}

// Each limit is tried at its figure, and just past it.
test broken {
  200.0, 190.0, 1.0, 60.0   => ""
  190.0, 200.0, 1.0, 60.0   => ""
  200.1, 190.0, 1.0, 60.0   => "steam hot_exit"
  200.1, 190.0, 0.2, 60.0   => "hot_exit"
  190.0, 200.1, 0.21, 60.0  => "steam hot_exit"
  160.0, 100.0, 0.0, 60.0   => ""
  160.1, 100.0, 0.0, 60.0   => "heating_shock"
  100.0, 170.0, 0.0, 60.0   => ""
  100.0, 170.1, 0.0, 60.0   => "cooling_shock"
  1230.0, 1220.0, 0.0, 60.0 => "hot_exit"
  1230.1, 1220.0, 0.0, 60.0 => "too_hot hot_exit"
  1220.0, 1230.0, 0.0, 60.0 => "hot_exit"
  1220.0, 1230.1, 0.0, 60.0 => "too_hot hot_exit"
  20.0, 20.0, 0.0, 40.0     => ""
  20.0, 20.0, 0.0, 39.9     => "too_little_firing"
  20.0, 20.0, 0.0, 150.0    => ""
  20.0, 20.0, 0.0, 150.1    => "too_much_firing"
}

fn has_quartz_shock(surface: F64, core: F64) -> Bool {
  broken(surface, core, 0.0, 60.0).contains("quartz_shock")
}

test has_quartz_shock {
  590.0, 560.0 => false
  590.1, 560.0 => true
  560.0, 590.1 => true
  552.9, 500.0 => false
  553.0, 500.0 => true
  500.0, 552.9 => false
  500.0, 553.0 => true
  640.0, 593.0 => true
  640.0, 593.1 => false
  593.0, 640.0 => true
  593.1, 640.0 => false
  500.0, 700.0 => true  // The band is inside the wall.
}

fn ware_of(surface_celsius: F64, core_celsius: F64, moisture_percent: F64 = 0.0) -> Ware {
  Ware { surface_celsius, core_celsius, moisture_percent, firing_minutes: 60.0 }
}

fn broken_between(before: Ware, after: Ware) -> List<Limit> {
  Limit.all.filter(
    limit => limit.stage == :inside and not limit.is_kept(china.limits, before, after)
  )
}

test broken_between {
  ware_of(190.0, 180.0, 1.0), ware_of(200.0, 190.0)  => []
  ware_of(190.0, 180.0, 0.2), ware_of(260.0, 250.0)  => []
  ware_of(190.0, 180.0, 0.21), ware_of(200.1, 190.0) => [:steam]
  ware_of(500.0, 460.0), ware_of(552.9, 510.0)       => []
  ware_of(640.0, 600.0), ware_of(700.0, 660.0)       => []
  ware_of(550.0, 520.0), ware_of(630.0, 600.0)       => []
  ware_of(550.0, 550.0), ware_of(640.0, 600.0)       => [:quartz_shock]
  ware_of(550.0, 510.0), ware_of(600.0, 600.0)       => [:quartz_shock]
  ware_of(600.0, 600.0), ware_of(510.0, 550.0)       => [:quartz_shock]
  ware_of(570.0, 570.0), ware_of(640.0, 600.0)       => [:quartz_shock]
}

fn room_of(limit: Limit, before: Ware, after: Ware) -> F64? {
  room = limit.room(china.limits, before, after)
  expect limit.room(china.limits, after, before) == room
  room
}

test "steam has room only while the load is too wet at either end" {
  expect room_of(:steam, ware_of(150.0, 140.0, 0.2), ware_of(260.0, 250.0)) is none
  expect room_of(:steam, ware_of(150.0, 140.0, 0.3), ware_of(160.0, 170.0)) == 30.0
  expect room_of(:steam, ware_of(150.0, 140.0, 0.3), ware_of(260.0, 250.0)) == -60.0
}

test "quartz_shock has room only while the wall is in the band or crosses it" {
  expect room_of(:quartz_shock, ware_of(500.0, 460.0), ware_of(552.0, 510.0)) is none
  expect room_of(:quartz_shock, ware_of(640.0, 594.0), ware_of(700.0, 660.0)) is none
  expect room_of(:quartz_shock, ware_of(500.0, 480.0), ware_of(553.0, 550.0)) == 10.0
  expect room_of(:quartz_shock, ware_of(600.0, 600.0), ware_of(510.0, 550.0)) == -10.0
}

test "the other limits always have the room of the worse end" {
  before = ware_of(180.0, 190.0)
  after = Ware { ..ware_of(180.0, 205.0), firing_minutes: 61.0 }
  expect room_of(:heating_shock, before, after) == 70.0
  expect room_of(:cooling_shock, before, after) == 45.0
  expect room_of(:too_hot, before, after) == 1025.0
  expect room_of(:too_much_firing, before, after) == 89.0
  expect room_of(:hot_exit, before, after) == -5.0
  expect room_of(:too_little_firing, before, after) == 20.0
  expect room_of(:too_hot, before, ware_of(F64.nan(), 20.0)) == -F64.infinity()
}

test "a load that's exactly at a limit has a room of 0, and not -0" {
  even = ware_of(20.0, 20.0)
  room = Limit.heating_shock.room(Limits { ..china.limits, heating_spread: -0.0 }, even, even)
  expect room?.bits() == 0
}

// The sample's `dry_by_celsius` and `exit_celsius` are the same, which would hide a mix-up.
test "steam and hot_exit each go by their own temperature" {
  ware = Ware {
    surface_celsius: 150.0,
    core_celsius: 150.0,
    moisture_percent: 1.0,
    firing_minutes: 60.0,
  }

  steamy = Limits { ..china.limits, dry_by_celsius: 149.0 }
  tender = Limits { ..china.limits, exit_celsius: 149.0 }
  expect Limit.all.filter(limit => not limit.is_kept(steamy, ware, ware)) == [:steam]
  expect Limit.all.filter(limit => not limit.is_kept(tender, ware, ware)) == [:hot_exit]
}

test "each label is the name in README.md" {
  expect Verdict.all.map(verdict => "{verdict.label()}").join(" ")
    == "sound underfired overfired crack_risk"
  expect Limit.all.map(limit => "{limit.label()}") == [
    "steam", "heating_shock", "cooling_shock", "quartz_shock",
    "too_hot", "too_much_firing", "hot_exit", "too_little_firing",
  ]
}
