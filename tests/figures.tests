// Figures that the kiln is known to give, in each of the ways that it can work a second out. The
// models allow it a degree or so, and wouldn't notice a small change.

import ../inputs { Load }
import ../results { ware_in }
import ../samples { basins, dry_basins, sealed, sealed_kiln, zone }
import ../tunnel { Kiln }

fn air_in(kiln: Kiln) -> F64 { kiln.reading_at(0).air_celsius.round_to(2) }

test "burners under a light lining run flat out, and ease off once the air is at their setpoint" {
  var kiln = Kiln.new([sealed(zone(1, 1200.0, 1000.0, lining: 1.0))], 20.0, 0.0)
  _ = kiln.push(dry_basins(1))
  for _ in 0..331 {
    kiln.run(1)
    expect kiln.reading_at(0).burner_kw == 1000.0
  }

  for (second, kw) in [(332, 987.26), (333, 970.95), (600, 173.51)] {
    while kiln.now() < second { kiln.run(1) }
    expect air_in(kiln) == 1200.0 and kiln.reading_at(0).burner_kw.round_to(2) == kw
  }

  ware = ware_in(kiln)
  expect ware.surface_celsius.round_to(2) == 1176.80 and ware.core_celsius.round_to(2) == 1052.28
}

test "a hot, wet load chills its own core within seconds" {
  var kiln = sealed_kiln(1)
  _ = kiln.push(Load { ..basins(1), celsius: 600.0, moisture_percent: 20.0 })
  seconds = [(21.84, 595.84, 362.83, 14.72), (23.65, 591.35, 294.64, 13.17)]
  for (air, surface, core, water) in seconds {
    kiln.run(1)
    ware = ware_in(kiln)
    expect air_in(kiln) == air and ware.moisture_percent.round_to(2) == water
    expect ware.surface_celsius.round_to(2) == surface and ware.core_celsius.round_to(2) == core
  }
}

test "a frozen load chills the air, and then the hall warms both through the walls" {
  var kiln = Kiln.new([zone(1, loss: 100.0)], 20.0, 0.0)
  _ = kiln.push(Load { ..dry_basins(1), celsius: -50.0 })
  kiln.run(1200)
  expect air_in(kiln) == -11.26
  kiln.run(6000)
  expect air_in(kiln) == 4.92 and ware_in(kiln).core_celsius.round_to(2) == 2.50
}
