import ./units { max_liters }

test "moving water to another cell changes the receipt, though the total stays" {
  var liters = List.filled(each(2, 4, 5, 2000), Liters(1 << 56))
  before = Receipt(liters)
  moved = each(1, 1 << 8, 1 << 32, 1 << 56)
  liters[each(0, liters.size - 2)] -= moved
  liters[liters.size - 1] += moved
  expect Receipt(liters).total == before.total and Receipt(liters) != before
}

test "two reports have the same receipt only if they're the same" (
  first: List<Liters>,
  second: List<Liters>,
) {
  expect (Receipt(first) == Receipt(second)) == (first == second)
  expect (Receipt(first + second) == Receipt(second + first)) == (first + second == second + first)
}

// A replay isn't held to the limit on all that a model sends.
expect Receipt(List.filled(100, Liters(max_liters))).total == i128(max_liters) * 100
