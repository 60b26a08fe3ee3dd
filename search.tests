import ./sizes { Sizes }

test "a score that has drifted too far for an Int still counts its cost" {
  costs: List<Size?> = List.filled(13, some(1))
  before = Start { at: 1, cost: 7, squares: 1, drift: Int.max_value() - 1 }
  expect extended(Problem(costs, 3, Sizes { min: 1, max: 12 }), before, 2, 11)
    == Start { at: 11, cost: 8, squares: 101, drift: Int.max_value() }
}
