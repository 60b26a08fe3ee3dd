// Why the two passes are floors under a solution's cost.

part of shortlist

// Whether no allowed range leads to a position for less than its total.
spec fn are_floors(costs: [Size?], sizes: Sizes, rebate: Int, totals: [Int?]) -> Bool {
  1 <= totals.size <= costs.size and totals[0] == some(0) and every end in 1..totals.size {
    every start in 0..end {
      if sizes.min <= end - start <= sizes.max
          and totals[start] is some(before)
          and costs[end] is some(cost) {
        totals[end] is some(total) and total <= before + cost - rebate
      }
    }
  }
}

// Whether each position's total is matched by a start, for every end in that position's reach.
spec fn are_offered(totals: [Int?], starts: Starts) -> Bool {
  every at in 0..totals.size {
    every end: Size {
      if totals[at] is some(total) and starts.sizes.min <= end - at <= starts.sizes.max {
        any start in starts.kept() { start.reaches(starts.sizes, end) and start.cost <= total }
      }
    }
  }
}

// The forward pass is a floor under a solution's first `count` ranges.
proof fn floor_before(problem: Problem, rebate: Int, totals: [Int?], bounds: [Size], count: Int) {
  require totals.size == problem.costs.size
  require are_floors(problem.costs, problem.sizes, rebate, totals)
  require problems.is_solution(problem, bounds), 0 <= count <= problem.count
  claim totals[bounds[count]] is some(total)
    and total <= problems.rank_up_to(problem, bounds, count).0 - rebate * count

  if count > 0 { floor_before(problem, rebate, totals, bounds, count - 1) }
}

// The backward pass is a floor under the others, which it charges for their starts.
proof fn floor_after(problem: Problem, rebate: Int, totals: [Int?], bounds: [Size], count: Int) {
  require totals.size == problem.costs.size
  require are_floors(problem.costs.reversed(), problem.sizes, rebate, totals)
  require problems.is_solution(problem, bounds), 1 <= count <= problem.count
  decreases problem.count - count
  claim totals[problem.costs.size - 1 - bounds[count]] is some(total)
    and total
      <= problems.rank_up_to(problem, bounds, problem.count - 1).0
        - problems.rank_up_to(problem, bounds, count - 1).0
        - rebate * (problem.count - count)

  if count < problem.count { floor_after(problem, rebate, totals, bounds, count + 1) }
}
