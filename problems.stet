// The problem of where to cut a list, and what counts as an answer to it.
//
// A position counts the items before it. A stop is position 0, or one at which a range may end. A
// solution's bounds are the position at which each range starts, and then the end of the list.

import ./sizes { Count, Sizes, square }

pub type Problem {
  // This has an entry for each position, from 0 to the number of items. It's what it costs to end a
  // range there, or none if no range may.
  pub readonly costs: [Size?],
  pub readonly count: Count,
  pub readonly sizes: Sizes,
  // Every stop, in order. The search visits no other positions.
  pub readonly stops: List<Size>,
} where count < costs.size
  claim are_stops(@costs, @stops, @costs.size)

pub fn Problem.new(costs: [Size?], count: Count, sizes: Sizes) -> Problem {
  require count < costs.size
  claim never panics
  claim result.costs == costs and result.count == count and result.sizes == sizes

  var stops: List<Size> = [0]
  stops.reserve(costs.size)
  for at in 1..costs.size {
    if costs[at] is not none { stops.push(at) }
  }

  Problem { costs, count, sizes, stops }
}

pub fn total_cost(problem: Problem, bounds: [Size]) -> Int {
  proved require is_solution(problem, bounds)
  claim never panics except [add_cost]
  claim result == rank(problem, bounds).0

  var total = 0
  for i in 1..bounds.size {
    invariant total == rank_up_to(problem, bounds, i - 1).0

    total = add_cost(total, problem.costs[bounds[i]] else never)
  }

  total
}

// The one sum that isn't proved to fit, so the claims that rule out panics let this function off.
// A total is at most the number of symbols in all the keys, and no memory holds 2^63 of those.
pub fn add_cost(total: Int, cost: Size) -> Int { total + cost }

// Whether it's a solution that no other ranks before, or is none and there are no solutions.
pub spec fn is_answer(problem: Problem, found: List<Size>?) -> Bool {
  (if found is some(bounds) { is_solution(problem, bounds) }) and every other: List<Size> {
    if is_solution(problem, other) {
      found is some(bounds) and rank(problem, bounds) <= rank(problem, other)
    }
  }
}

// Whether these bounds make the right number of ranges, of allowed sizes, that end where they may.
pub spec fn is_solution(problem: Problem, bounds: [Size]) -> Bool {
  bounds.size == problem.count + 1
    and bounds[0] == 0
    and bounds[problem.count] == problem.costs.size - 1
    and every i in 1..bounds.size {
      problem.sizes.min <= bounds[i] - bounds[i - 1] <= problem.sizes.max
        and cost_at(problem, bounds[i]) is not none
    }
}

// The total cost, and then the sum of the squared sizes.
pub spec fn rank(problem: Problem, bounds: [Size]) -> (Int, Int) {
  rank_up_to(problem, bounds, bounds.size - 1)
}

// The same, for the first `count` ranges.
pub spec fn rank_up_to(problem: Problem, bounds: [Size], count: Int) -> (Int, Int) {
  if count <= 0 or count >= bounds.size { return (0, 0) }
  (cost, squares) = rank_up_to(problem, bounds, count - 1)
  end = bounds[count]
  (cost + (cost_at(problem, end) else 0), squares + square(end - bounds[count - 1]))
}

pub spec fn cost_at(problem: Problem, end: Int) -> Size? {
  if 0 <= end < problem.costs.size { problem.costs[end] } else { none }
}

// Whether these are 0, and then the positions before `limit` at which a range may end.
spec fn are_stops(costs: [Size?], stops: [Size], limit: Int) -> Bool {
  stops.size >= 1
    and stops[0] == 0
    and limit <= costs.size
    and (every k, at in stops {
      at < limit and every j in 0..k { stops[j] < at }
    })
    and every at in 0..limit { costs[at] is none or stops.has(at) }
}
