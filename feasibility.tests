import random
import ./cuts
import ./problems

test "it's the least tolerance at which the search for cuts succeeds" {
  var rng = random.new(3), uneven = 0
  for _ in 0..300 {
    total = 1 + rng.below(80)
    sparseness = 1 + rng.below(5)
    costs: List<Size?> = List.filled_by(
      total + 1,
      at => if at == total or (at > 0 and rng.below(sparseness) == 0) { some(1) } else { none },
    )
    count = 1 + rng.below(costs.count(cost => cost is not none))
    needed = least_tolerance(costs, count)
    expect has_cuts(costs, count, needed)
    if needed > 0 {
      expect not has_cuts(costs, count, needed - 1)
      uneven += 1
    }
  }

  expect uneven > 100
}

fn has_cuts(costs: [Size?], count: Count, tolerance: Percent) -> Bool {
  allowed = sizes.allowed_sizes(costs.size - 1, count, tolerance)
  cuts.cheapest_bounds(problems.Problem(costs, count, allowed)) is not none
}
