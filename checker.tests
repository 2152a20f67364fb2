fn pair(first: Int, second: Int, weight: Int) -> Pair<Int> { Pair { first, second, weight } }

fn path() -> List<Pair<Int>> { [pair(0, 1, 2), pair(1, 2, 5), pair(2, 3, 2)] }

test "a pairing may have its pairs in any order, and either way round" {
  check_pairing(path(), [])
  check_pairing(path(), [pair(3, 2, 2), pair(0, 1, 2)])
}

test "an item can't be used twice" {
  expect check_pairing(path(), [pair(0, 1, 2), pair(1, 2, 5)]) fails :item_used_twice(1)
  expect check_pairing([pair(0, 0, 1)], [pair(0, 0, 1)]) fails :item_used_twice(0)
}

test "a pair has to be allowed, with the weight that it claims" {
  expect check_pairing(path(), [pair(1, 2, 5), pair(0, 3, 2)]) fails :pair_not_allowed(1)
  expect check_pairing(path(), [pair(1, 2, 6)]) fails :pair_not_allowed(0)
}
