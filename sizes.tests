expect allowed_sizes(1200, 12, 10) == Sizes { min: 90, max: 110 }

test "a limit that isn't a whole number is rounded toward the average" {
  expect allowed_sizes(100, 10, 19) == Sizes { min: 9, max: 11 }
}

test "with no tolerance, sizes differ by one at most" {
  expect allowed_sizes(12, 3, 0) == Sizes { min: 4, max: 4 }
  expect allowed_sizes(13, 3, 0) == Sizes { min: 4, max: 5 }
}

test "a range is never empty, or larger than the list" {
  expect allowed_sizes(20_000, 12, Int.max_value()) == Sizes { min: 1, max: 20_000 }
}
