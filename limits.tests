import ./samples { china }

fn broken(surface: F64, core: F64, moisture: F64, firing: F64) -> Text {
  ware = Ware {
    surface_celsius: surface,
    core_celsius: core,
    moisture_percent: moisture,
    firing_minutes: firing,
  }

  Limit.all
    .filter(limit => not limit.is_kept(china.limits, ware))
    .map(limit => "{limit.label()}")
    .join(" ")
}

// Each limit is tried at its figure, and just past it.
test broken {
  200.0, 190.0, 1.0, 60.0   => ""
  200.1, 190.0, 1.0, 60.0   => "steam hot_exit"
  200.1, 190.0, 0.2, 60.0   => "hot_exit"
  190.0, 200.1, 0.21, 60.0  => "steam hot_exit"
  160.0, 100.0, 0.0, 60.0   => ""
  160.1, 100.0, 0.0, 60.0   => "heating_shock"
  100.0, 170.0, 0.0, 60.0   => ""
  100.0, 170.1, 0.0, 60.0   => "cooling_shock"
  1230.0, 1220.0, 0.0, 60.0 => "hot_exit"
  1230.1, 1220.0, 0.0, 60.0 => "too_hot hot_exit"
  20.0, 20.0, 0.0, 40.0     => ""
  20.0, 20.0, 0.0, 39.9     => "too_little_firing"
  20.0, 20.0, 0.0, 150.0    => ""
  20.0, 20.0, 0.0, 150.1    => "too_much_firing"
}

fn has_quartz_shock(surface: F64, core: F64) -> Bool {
  broken(surface, core, 0.0, 60.0).contains("quartz_shock")
}

test has_quartz_shock {
  590.0, 560.0 => false
  590.1, 560.0 => true
  560.0, 590.1 => true
  552.9, 500.0 => false
  553.0, 500.0 => true
  593.0, 640.0 => true
  593.1, 640.0 => false
  500.0, 700.0 => true  // The band is inside the wall.
}
