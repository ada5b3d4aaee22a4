fn wave_sizes(policy: Policy, targets: Size) -> List<Int> {
  var sizes = List<Int>()
  while sizes.sum() < targets {
    sizes.push(policy.wave_size(sizes.last() else 0, targets - sizes.sum()))
  }

  sizes
}

expect wave_sizes(Policy {}, 200) == [3, 6, 12, 24, 48, 96, 11]
expect wave_sizes(Policy {}, 2) == [2]
expect wave_sizes(Policy { first_wave: 1, growth: 5, max_wave: 60 }, 200) == [1, 5, 25, 60, 60, 49]
expect wave_sizes(Policy { max_wave: 1 }, 3) == [1, 1, 1]
expect wave_sizes(Policy { growth: Int.max_value() }, 200) == [3, 197]

test "a limit is passed only by going over it" {
  expect not Limit.count(2).is_passed(2, 9) and Limit.count(2).is_passed(3, 9)
  expect not Limit.percent(10).is_passed(2, 20) and Limit.percent(10).is_passed(2, 19)
  expect not Limit.percent(100).is_passed(7, 7) and not Limit.percent(0).is_passed(0, 0)
}

test "a limit reads back from its text" (limit: Limit) { expect Limit.read("{limit}") == limit }

test "other text isn't a limit" {
  expect Limit.read(each("", "%", "-1", "-1%", "101%", "2.5%", "ten", "3 ")) is none
}
