import ./samples { basins, zone }

test "carts and gaps leave in the order they entered" (ids: List<Int?>) {
  length = each(1, 2, 5)
  var kiln = Kiln.new([zone(length)]), left = List<Int?>()
  for id in ids {
    out = if id is some(number) { kiln.push(basins(number)) } else { kiln.push_gap() }
    left.push(out?.id)
  }

  for _ in 0..length { left.push(kiln.push_gap()?.id) }
  expect left[..length].all(id => id is none)
  expect left[length..] == ids
}

test "a refused load moves nothing" {
  var kiln = Kiln.new([zone(1)])
  _ = kiln.push(basins(1))
  expect kiln.push(Load { ..basins(2), dry_kg: 0.0 }) fails :out_of_range(:dry_kg)
  expect kiln.cart_at(0)?.id == 1
}

test "a kiln has from 1 to 1,000 positions" {
  expect Kiln.new([]) fails :out_of_range(:positions)
  expect Kiln.new([zone(Int.max_value())]) fails :out_of_range(:positions)
  expect Kiln.new([zone(500), zone(501)]) fails :out_of_range(:positions)
  expect Kiln.new([zone(500), zone(500)]).length() == 1000
}

test "a position outside the kiln is refused" {
  expect Kiln.new([zone(3)]).cart_at(each(-1, 3)) fails :no_such_position
}
