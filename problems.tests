test "costs add up as far as an Int goes" {
  expect add_cost(Int.max_value() - (1 << 56), 1 << 56) == Int.max_value()
}
