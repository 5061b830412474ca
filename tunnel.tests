import ./results { ware_in }
import ./samples { basins, screens, zone }

fn cold_kiln(zones: [Zone]) -> Kiln { Kiln.new(zones, 20.0, 1.0) }

fn Kiln.air_at(self, position: Int) -> F64 { @reading_at(position).air_celsius }

test "carts and gaps leave in the order they entered" (ids: List<Int?>) {
  length = each(1, 2, 5)
  var kiln = cold_kiln([zone(length)]), left = List<Int?>()
  for id in ids {
    out = if id is some(number) { kiln.push(basins(number)) } else { kiln.push_gap() }
    left.push(out?.history.load.id)
  }

  for _ in 0..length { left.push(kiln.push_gap()?.history.load.id) }
  expect left[..length].all(id => id is none)
  expect left[length..] == ids
}

test "a refused load moves nothing" {
  var kiln = cold_kiln([zone(1)])
  _ = kiln.push(basins(1))
  expect kiln.push(Load { ..basins(2), dry_kg: 0.0 }) fails :out_of_range(:dry_kg)
  expect kiln.cart_at(0)?.load.id == 1
}

test "a kiln has from 1 to 1,000 positions" {
  expect cold_kiln([]) fails :out_of_range(:positions)
  expect cold_kiln([zone(Int.max_value())]) fails :out_of_range(:positions)
  expect cold_kiln([zone(500), zone(501)]) fails :out_of_range(:positions)
  expect cold_kiln([zone(500), zone(500)]).length() == 1000
}

test "a position outside the kiln is refused" {
  expect cold_kiln([zone(3)]).cart_at(each(-1, 3)) fails :no_such_position
}

test "a bad control is refused, and changes nothing" {
  var kiln = cold_kiln([zone(3)])
  before = copy kiln
  burner = Burner { setpoint_celsius: 900.0, max_kw: 100.0 }
  expect kiln.reading_at(each(-1, 3)) fails :no_such_position
  expect kiln.set_burner(each(-1, 1), burner) fails :no_such_zone
  expect kiln.set_burner(0, Burner { ..burner, max_kw: -1.0 }) fails :out_of_range(:max_kw)
  expect kiln.set_airflow(-1.0) fails :out_of_range(:air_kg_per_second)
  expect kiln.run(-1) fails :negative_time
  expect screens(kiln) == screens(before)
  expect kiln.zones == before.zones and kiln.air_kg_per_second == before.air_kg_per_second

  expect Kiln.new([zone(1)], F64.nan(), 1.0) fails :out_of_range(:hall_celsius)
  expect Kiln.new([zone(1)], 20.0, F64.nan()) fails :out_of_range(:air_kg_per_second)
}

test "the air carries a burner's heat toward the entrance, and not toward the exit" {
  var kiln = cold_kiln([zone(2), zone(1, 1000.0, 5000.0), zone(2)])
  kiln.run(3600)
  expect 900.0 < kiln.air_at(0) < kiln.air_at(1) < kiln.air_at(2)
  expect kiln.air_at(2).is_near(1000.0, 1e-9)
  expect kiln.air_at(3) == 20.0 and kiln.air_at(4) == 20.0
}

test "with the fan stopped, heat stays where it's made" {
  var kiln = cold_kiln([zone(1), zone(1, 1000.0, 5000.0)])
  kiln.set_airflow(0.0)
  kiln.run(3600)
  expect kiln.air_at(0) == 20.0 and kiln.air_at(1).is_near(1000.0, 1e-9)
}

test "a burner that's too small runs flat out, and falls short of its setpoint" {
  // The air takes 1,100 watts for each degree, and the walls take 8.
  var kiln = cold_kiln([zone(1, 1000.0, 110.8)])
  kiln.run(7200)
  expect kiln.reading_at(0).burner_kw == 110.8 and kiln.air_at(0).is_near(120.0, 1e-6)
}

test "a burner that's turned down goes out, and the lining cools slowly" {
  var kiln = cold_kiln([zone(1, 1000.0, 5000.0)])
  kiln.run(3600)
  kiln.set_burner(0, Burner { setpoint_celsius: 20.0, max_kw: 5000.0 })
  kiln.run(270)  // 300 kJ over 1,108 W is a time constant of 271 seconds.
  expect kiln.reading_at(0).burner_kw == 0.0 and kiln.air_at(0).is_near(20.0 + 980.0 / 2.718, 2.0)
}

test "a cold cart shields the carts behind it, and a gap doesn't" {
  var shielded = cold_kiln([zone(2), zone(1, 600.0, 5000.0)])
  shielded.run(3600)
  var exposed = copy shielded
  _ = shielded.push(basins(1))
  _ = exposed.push_gap()
  _ = shielded.push(basins(2))
  _ = exposed.push(basins(2))
  shielded.run(900)
  exposed.run(900)
  expect ware_in(shielded).core_celsius + 50.0 < ware_in(exposed).core_celsius
}

test "how time is split between calls makes no difference" (first: u8, second: u8) {
  var whole = cold_kiln([zone(1), zone(1, 600.0, 500.0)])
  _ = whole.push(basins(1))
  var split = copy whole
  whole.run(Int(first) + second)
  split.run(first)
  split.run(second)
  expect screens(split) == screens(whole) and split.now() == Int(first) + second
}

test "a control changes its own setting and no other" {
  // No figure here is the samples', so one that's reset to theirs is noticed.
  burner = Burner { setpoint_celsius: 700.0, max_kw: 90.0 }
  first = Zone { positions: 2, burner, lining_kj_per_degree: 45.0, loss_watts_per_degree: 31.0 }
  second = Zone { positions: 1, burner, lining_kj_per_degree: 70.0, loss_watts_per_degree: 120.0 }
  turned_down = Burner { setpoint_celsius: 300.0, max_kw: 60.0 }

  var changed = Kiln.new([first, second], 12.0, 0.7)
  changed.set_burner(1, turned_down)
  changed.set_airflow(0.3)
  var built = Kiln.new([first, Zone { ..second, burner: turned_down }], 12.0, 0.3)
  changed.run(600)
  built.run(600)
  expect screens(changed) == screens(built)
}
