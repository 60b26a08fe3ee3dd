// Chooses the cheapest places to cut a list, by dynamic programming.
//
// A position counts the items before it. Row n of the table has, for each position, the best score
// of n ranges that end there. Only a few rows are kept at a time and the others are worked out
// again, which takes about twice as long, and keeps memory from growing with the number of ranges.

part cuts_proof

import ./sizes { Count, Sizes }
import ./window

// `costs` has an entry for each position, from 0 to the number of items. It's what it costs to end
// a range there, or none if no range may.
pub data Problem { costs: List<Size?>, count: Count, sizes: Sizes } where count < costs.size

// Drift only breaks ties. It adds up how far each cut is from where equal ranges would put it.
// Millions of ranges can take it past the largest Int, so it stops there. That can only lose a
// tie-break, and an i128 would make the search up to 30% slower.
type Score { cost: Int, drift: Int }
Score is Ordered

// The scores of `count` ranges that end at each position from `first` on.
type Row { count: Size, first: Size, scores: List<Score?> }

// A cell of the table that the search has to reach: `count` ranges that finish at `end`.
type Goal { count: Size, end: Size }

// Returns the position at which each range starts and then the one at which the last ends, or none
// if the problem has no solution.
pub fn cheapest_bounds(problem: Problem) -> List<Size>? {
  claim never panics except [add_cost, "deep recursion"]
  claim if result is some(bounds) { is_solution(problem, bounds) }
  claim every other: List<Size> {
    if is_solution(problem, other) {
      result is some(bounds) and total_cost(problem, bounds) <= total_cost(problem, other)
    }
  }

  end = problem.costs.size - 1
  _ = try problem.costs[end]
  prove every other: List<Size> {
    if is_solution(problem, other) {
      least(problem, problem.count, end) is some(cost) and cost <= total_cost(problem, other)
    }
  } by {
    none_is_cheaper(problem, other, problem.count)
  }

  origin = Row { count: 0, first: 0, scores: [Score { cost: 0, drift: 0 }] }
  bounds = try bounds_from(problem, origin, Goal { count: problem.count, end })
  proof best_steps_add_up(problem, bounds, problem.count)
  bounds
}

// The bounds of the best ranges from the row to the goal. It finds the later half first, which says
// where the earlier half has to end.
// allow(deep-input): each call halves the number of ranges, so it's never 64 deep.
fn bounds_from(problem: Problem, row: Row, goal: Goal) -> List<Size>? {
  require row.count < goal.count
  decreases goal.count - row.count
  proved require is_right(problem, row, goal)
  proved require cost_at(problem, goal.end) is not none
  claim never panics except [add_cost, "deep recursion"]
  claim terminates
  claim (result is none) == (least(problem, goal.count, goal.end) is none)
  claim if result is some(bounds) {
    bounds.size == goal.count - row.count + 1
      and bounds[bounds.size - 1] == goal.end
      and leads_to(problem, row.count, bounds[0], goal)
      and least(problem, row.count, bounds[0]) is not none
      and every i in 1..bounds.size {
        is_best_step(problem, row.count + i, bounds[i - 1], bounds[i])
      }
  }

  if goal.count == row.count + 1 {
    best = row.best_indexes(problem.sizes, goal.end, 1)[0]
    proof window_is_least(problem, row, goal, goal.end, best)
    return [row.first + try best, goal.end]
  }

  middle = (row.count + goal.count) / 2
  later = try bounds_from(problem, advance(problem, row, middle, goal), goal)
  earlier = bounds_from(problem, row, Goal { count: middle, end: later[0] }) else never
  earlier + later[1..]
}

// Works out a later row, the one for `count` ranges.
fn advance(problem: Problem, row: Row, count: Size, goal: Goal) -> Row {
  proved require row.count < count <= goal.count and is_right(problem, row, goal)
  proved require goal.end < problem.costs.size
  claim never panics except [add_cost]
  claim result.count == count and is_right(problem, result, goal)

  var current = next_row(problem, row, goal)
  for _ in current.count..count { current = next_row(problem, current, goal) }
  current
}

// Works out the next row, at just the positions that are in reach of both this row and the goal.
fn next_row(problem: Problem, row: Row, goal: Goal) -> Row {
  proved require row.count < goal.count and is_right(problem, row, goal)
  proved require goal.end < problem.costs.size
  claim never panics except [add_cost]
  claim result.count == row.count + 1 and is_right(problem, result, goal)

  sizes = problem.sizes
  count = row.count + 1
  left = i128(goal.count - count)
  low = max(goal.end - left * sizes.max, row.first + sizes.min)
  high = min(goal.end - left * sizes.min, row.first + row.scores.size - 1 + sizes.max)

  // The positions that are left out couldn't have had a score, or can't lead to the goal.
  prove every end: Int {
    if leads_to(problem, count, end, goal) and not (low <= end <= high) {
      least(problem, count, end) is none
    }
  } by {
    // Their windows are empty.
    window_is_least(problem, row, goal, end, none)
  }

  if high < low { return Row { count, first: 0, scores: [] } }

  first = Int(low)
  var scores = List<Score?>()
  for i, best in row.best_indexes(sizes, first, Int(high) + 1 - first) {
    invariant scores.size == i
    invariant every k in 0..i { cost_of(scores[k]) == least(problem, count, first + k) }

    proof window_is_least(problem, row, goal, first + i, best)
    scores.push(
      if best is some(index) {
        extended(problem, row.scores[index], count, first + i)
      } else {
        none
      }
    )
  }

  Row { count, first, scores }
}

// Adds to a score the range that makes it `count` ranges, and ends at `end`.
fn extended(problem: Problem, before: Score?, count: Size, end: Size) -> Score? {
  Score { cost, drift } = try before
  here = end.saturating_mul(problem.count)
  center = count.saturating_mul(problem.costs.size - 1)
  Score {
    cost: add_cost(cost, try problem.costs[end]),
    drift: drift.saturating_add((here - center).abs()),
  }
}

// The one sum that isn't proved to fit, so the claims that rule out panics let this function off.
// A total is at most the number of symbols in all the keys, and no memory holds 2^63 of those.
pub fn add_cost(total: Int, cost: Size) -> Int { total + cost }

// For each of several neighboring ends, the index of the best score that's an allowed size before
// it.
fn Row.best_indexes(self, sizes: Sizes, first_end: Size, ends: Size) -> List<Size?> {
  claim never panics
  claim result.size == ends
  claim every i in 0..ends { is_best_before(self, sizes, first_end + i, result[i]) }

  window.least_indexes(@scores, first_end - sizes.max - @first, sizes.max - sizes.min + 1, ends)
}

// Whether these bounds make the right number of ranges, of allowed sizes, that end where they may.
pub spec fn is_solution(problem: Problem, bounds: [Size]) -> Bool {
  bounds.size == problem.count + 1
    and bounds[0] == 0
    and bounds[problem.count] == problem.costs.size - 1
    and every i in 1..bounds.size {
      problem.sizes.min <= bounds[i] - bounds[i - 1] <= problem.sizes.max
        and cost_at(problem, bounds[i]) is not none
    }
}

pub spec fn total_cost(problem: Problem, bounds: [Size]) -> Int {
  cost_up_to(problem, bounds, bounds.size - 1)
}

// The cost of the first `count` ranges.
pub spec fn cost_up_to(problem: Problem, bounds: [Size], count: Int) -> Int {
  if count <= 0 or count >= bounds.size { return 0 }
  cost_up_to(problem, bounds, count - 1) + (cost_at(problem, bounds[count]) else 0)
}

pub spec fn cost_at(problem: Problem, end: Int) -> Size? {
  if 0 <= end < problem.costs.size { problem.costs[end] } else { none }
}
