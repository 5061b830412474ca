import ./samples { china }

fn broken(surface: F64, core: F64, moisture: F64, firing: F64) -> Text {
  ware = Ware {
    surface_celsius: surface,
    core_celsius: core,
    moisture_percent: moisture,
    firing_minutes: firing,
  }

  Limit.all
    .filter(limit => not limit.is_kept(china.limits, ware))
    .map(limit => "{limit.label()}")
    .join(" ")
}

// Each limit is tried at its figure, and just past it.
test broken {
  200.0, 190.0, 1.0, 60.0   => ""
  190.0, 200.0, 1.0, 60.0   => ""
  200.1, 190.0, 1.0, 60.0   => "steam hot_exit"
  200.1, 190.0, 0.2, 60.0   => "hot_exit"
  190.0, 200.1, 0.21, 60.0  => "steam hot_exit"
  160.0, 100.0, 0.0, 60.0   => ""
  160.1, 100.0, 0.0, 60.0   => "heating_shock"
  100.0, 170.0, 0.0, 60.0   => ""
  100.0, 170.1, 0.0, 60.0   => "cooling_shock"
  1230.0, 1220.0, 0.0, 60.0 => "hot_exit"
  1230.1, 1220.0, 0.0, 60.0 => "too_hot hot_exit"
  1220.0, 1230.0, 0.0, 60.0 => "hot_exit"
  1220.0, 1230.1, 0.0, 60.0 => "too_hot hot_exit"
  20.0, 20.0, 0.0, 40.0     => ""
  20.0, 20.0, 0.0, 39.9     => "too_little_firing"
  20.0, 20.0, 0.0, 150.0    => ""
  20.0, 20.0, 0.0, 150.1    => "too_much_firing"
}

fn has_quartz_shock(surface: F64, core: F64) -> Bool {
  broken(surface, core, 0.0, 60.0).contains("quartz_shock")
}

test has_quartz_shock {
  590.0, 560.0 => false
  590.1, 560.0 => true
  560.0, 590.1 => true
  552.9, 500.0 => false
  553.0, 500.0 => true
  500.0, 552.9 => false
  500.0, 553.0 => true
  640.0, 593.0 => true
  640.0, 593.1 => false
  593.0, 640.0 => true
  593.1, 640.0 => false
  500.0, 700.0 => true  // The band is inside the wall.
}

// The sample's `dry_by_celsius` and `exit_celsius` are the same, which would hide a mix-up.
test "steam and hot_exit each go by their own temperature" {
  ware = Ware {
    surface_celsius: 150.0,
    core_celsius: 150.0,
    moisture_percent: 1.0,
    firing_minutes: 60.0,
  }

  steamy = Limits { ..china.limits, dry_by_celsius: 149.0 }
  tender = Limits { ..china.limits, exit_celsius: 149.0 }
  expect Limit.all.filter(limit => not limit.is_kept(steamy, ware)) == [:steam]
  expect Limit.all.filter(limit => not limit.is_kept(tender, ware)) == [:hot_exit]
}

test "each label is the name in README.md" {
  expect Verdict.all.map(verdict => "{verdict.label()}").join(" ")
    == "sound underfired overfired crack_risk"
  expect Limit.all.map(limit => "{limit.label()}") == [
    "steam", "heating_shock", "cooling_shock", "quartz_shock",
    "too_hot", "too_much_firing", "hot_exit", "too_little_firing",
  ]
}
