// Chooses the cheapest places to cut a list, and of those the most even, by dynamic programming.
//
// A position counts the items before it. Row n of the table has, for each position, the best totals
// of n ranges that end there. Only a few rows are kept at a time and the others are worked out
// again, which takes about twice as long, and keeps memory from growing with the number of ranges.

part cuts_proof

import ./shortlist
import ./sizes { Count, Sizes, square }
import ./starts { Start, Starts }
import ./unevenness

pub type Problem {
  // This has an entry for each position, from 0 to the number of items. It's what it costs to end a
  // range there, or none if no range may.
  pub readonly costs: [Size?],
  pub readonly count: Count,
  pub readonly sizes: Sizes,
  // Position 0, and then each one at which a range may end. The search visits no others.
  stops: List<Size>,
} where count < costs.size
  claim are_stops(@costs, @stops, @costs.size)

pub fn Problem.new(costs: [Size?], count: Count, sizes: Sizes) -> Problem {
  require count < costs.size
  claim never panics
  claim result.costs == costs and result.count == count and result.sizes == sizes

  var stops: List<Size> = [0]
  stops.reserve(costs.size)
  for at in 1..costs.size {
    if costs[at] is not none { stops.push(at) }
  }

  Problem { costs, count, sizes, stops }
}

// Where `count` ranges can end, and so the next one can start. None is before `stops[first_stop]`.
type Row { count: Size, first_stop: Size, starts: Starts }

// A cell of the table that the search has to reach: `count` ranges that finish at `end`, which is
// `stops[stop]`.
type Goal { count: Size, end: Size, stop: Size }

fn Goal.new(problem: Problem, count: Size, end: Size) -> Goal {
  proved require cost_at(problem, end) is not none
  claim result.count == count and result.end == end and problem.stops.get(result.stop) == end

  Goal { count, end, stop: problem.stops.partition_point(at => at < end) }
}

// Returns the position at which each range starts and then the one at which the last ends, or none
// if the problem has no solution.
pub fn cheapest_bounds(problem: Problem) -> List<Size>? {
  claim never panics except [add_cost, "deep recursion"]
  claim is_answer(problem, result)

  if is_worth_shortlisting(problem) and shortlist.shortlist_for(problem) is some(list) {
    narrowed = Problem(list.costs, problem.count, problem.sizes)
    prove every bounds: List<Size> {
      if is_solution(narrowed, bounds) { rank(narrowed, bounds) == rank(problem, bounds) }
    } by {
      same_rank(problem, narrowed, bounds, problem.count)
    }

    // The cuts that were left out cost more than the floor, so they can't match these.
    if search(narrowed) is some(bounds) and total_cost(problem, bounds) <= list.floor {
      return bounds
    }
  }

  search(problem)
}

// A shortlist takes several passes over the positions, so it's for a table that's many times their
// number. And it can only help if there's a solution.
fn is_worth_shortlisting(problem: Problem) -> Bool {
  claim never panics

  (total, count) = (problem.costs.size - 1, i128(problem.count))
  middle_row = min(total - count * problem.sizes.min, count * problem.sizes.max - total)
  middle_row > 96 * total / problem.count
    and unevenness.can_divide(problem.costs, problem.count, problem.sizes)
}

fn total_cost(problem: Problem, bounds: [Size]) -> Int {
  proved require is_solution(problem, bounds)
  claim never panics except [add_cost]
  claim result == rank(problem, bounds).0

  var total = 0
  for i in 1..bounds.size {
    invariant total == rank_up_to(problem, bounds, i - 1).0

    total = add_cost(total, problem.costs[bounds[i]] else never)
  }

  total
}

// The same as `cheapest_bounds`, by trying every stop.
fn search(problem: Problem) -> List<Size>? {
  claim never panics except [add_cost, "deep recursion"]
  claim is_answer(problem, result)

  end = problem.costs.size - 1
  _ = try problem.costs[end]
  prove every other: List<Size> {
    if is_solution(problem, other) {
      least(problem, problem.count, end) is some(lowest) and lowest <= rank(problem, other)
    }
  } by {
    none_is_better(problem, other, problem.count)
  }

  var starts = Starts(problem.sizes)
  starts.add(Start { at: 0, cost: 0 })
  origin = Row { count: 0, first_stop: 0, starts }
  bounds = try bounds_from(problem, origin, Goal(problem, problem.count, end))
  proof best_steps_add_up(problem, bounds, problem.count)
  bounds
}

// The bounds of the best ranges from the row to the goal. It finds the later half first, which says
// where the earlier half has to end.
// allow(deep-input): each call halves the number of ranges, so it's never 64 deep.
fn bounds_from(problem: Problem, row: Row, goal: Goal) -> List<Size>? {
  require row.count < goal.count
  decreases goal.count - row.count
  proved require is_right(problem, row, goal)
  proved require cost_at(problem, goal.end) is not none
  claim never panics except [add_cost, "deep recursion"]
  claim terminates
  claim (result is none) == (least(problem, goal.count, goal.end) is none)
  claim if result is some(bounds) {
    bounds.size == goal.count - row.count + 1
      and bounds[bounds.size - 1] == goal.end
      and leads_to(problem, row.count, bounds[0], goal)
      and least(problem, row.count, bounds[0]) is not none
      and every i in 1..bounds.size {
        is_best_step(problem, row.count + i, bounds[i - 1], bounds[i])
      }
  }

  if goal.count == row.count + 1 {
    var begun: Size = 0
    best = row.starts.best(goal.end, edit begun)
    proof best_is_least(problem, row, goal, goal.end, best)
    return [(try best).at, goal.end]
  }

  middle = (row.count + goal.count) / 2
  later = try bounds_from(problem, advance(problem, row, middle, goal), goal)
  earlier = bounds_from(problem, row, Goal(problem, middle, later[0])) else never
  earlier + later[1..]
}

// Works out a later row, the one for `count` ranges.
fn advance(problem: Problem, row: Row, count: Size, goal: Goal) -> Row {
  proved require row.count < count <= goal.count and is_right(problem, row, goal)
  claim never panics except [add_cost]
  claim result.count == count and is_right(problem, result, goal)

  var current = next_row(problem, row, goal, Starts(problem.sizes))
  var spare = Starts(problem.sizes)
  for _ in current.count..count {
    next = next_row(problem, current, goal, spare)
    spare = take current.starts
    current = next
  }

  current
}

// Works out the next row, at just the stops that are in reach of both this row and the goal. It
// reuses the memory of `spare`, since getting more for each row slows a large search by a tenth.
fn next_row(problem: Problem, row: Row, goal: Goal, take spare: Starts) -> Row {
  proved require spare.sizes == problem.sizes
  proved require row.count < goal.count and is_right(problem, row, goal)
  claim never panics except [add_cost]
  claim result.count == row.count + 1 and is_right(problem, result, goal)

  count = row.count + 1
  (first_stop, past) = next_stops(problem, row, goal)
  var starts = take spare, begun: Size = 0
  starts.reset(past - first_stop)
  for stop in first_stop..past {
    invariant is_right_before(problem, Row { count, first_stop, starts }, goal, stop)
    invariant every start in starts.kept() { stop > 0 and start.at <= problem.stops[stop - 1] }

    end = problem.stops[stop]
    best = row.starts.best(end, edit begun)
    proof best_is_least(problem, row, goal, end, best)
    if best is some(start) and extended(problem, start, count, end) is some(next) {
      starts.add(next)
    }
  }

  Row { count, first_stop, starts }
}

// The index of the first stop that's in reach of both this row and the goal, and of the one after
// the last.
fn next_stops(problem: Problem, row: Row, goal: Goal) -> (Size, Size) {
  proved require row.count < goal.count and is_right(problem, row, goal)
  claim never panics
  claim result.0 <= result.1 <= problem.stops.size
  claim every stop in result.0..result.1 {
    leads_to(problem, row.count + 1, problem.stops[stop], goal)
  }

  // The stops that are left out can't be reached, or can't lead to the goal.
  claim every stop, end in problem.stops {
    if leads_to(problem, row.count + 1, end, goal) and not (result.0 <= stop < result.1) {
      least(problem, row.count + 1, end) is none
    }
  } by {
    best_is_least(problem, row, goal, end, none)
  }

  (nearest, furthest) = row.starts.reach() else return (0, 0)
  left = goal.count - row.count - 1
  low = max(goal.end - i128(left) * problem.sizes.max, nearest)
  high = min(goal.end - i128(left) * problem.sizes.min, furthest)

  // Each range that's left needs a stop of its own.
  last = goal.stop - left
  var first = row.first_stop
  while first <= last and problem.stops[first] < low { first += 1 }
  var past = first
  while past <= last and problem.stops[past] <= high { past += 1 }
  (first, past)
}

// Adds to a start's totals the range that makes it `count` ranges, and ends at `end`.
//
// Drift adds up how far each cut is from where equal ranges would put it. Millions of ranges can
// take it past the largest Int, so it stops there. That can only lose a tie-break, and an i128
// would make the search slower.
fn extended(problem: Problem, start: Start, count: Size, end: Size) -> Start? {
  here = end.saturating_mul(problem.count)
  center = count.saturating_mul(problem.costs.size - 1)
  Start {
    at: end,
    cost: add_cost(start.cost, try problem.costs[end]),
    squares: start.squares + i128(end - start.at) * (end - start.at),
    drift: start.drift.saturating_add((here - center).abs()),
  }
}

// The one sum that isn't proved to fit, so the claims that rule out panics let this function off.
// A total is at most the number of symbols in all the keys, and no memory holds 2^63 of those.
pub fn add_cost(total: Int, cost: Size) -> Int { total + cost }

// Whether it's a solution that no other ranks before, or is none and there are no solutions.
pub spec fn is_answer(problem: Problem, found: List<Size>?) -> Bool {
  (if found is some(bounds) { is_solution(problem, bounds) }) and every other: List<Size> {
    if is_solution(problem, other) {
      found is some(bounds) and rank(problem, bounds) <= rank(problem, other)
    }
  }
}

// Whether these bounds make the right number of ranges, of allowed sizes, that end where they may.
pub spec fn is_solution(problem: Problem, bounds: [Size]) -> Bool {
  bounds.size == problem.count + 1
    and bounds[0] == 0
    and bounds[problem.count] == problem.costs.size - 1
    and every i in 1..bounds.size {
      problem.sizes.min <= bounds[i] - bounds[i - 1] <= problem.sizes.max
        and cost_at(problem, bounds[i]) is not none
    }
}

// The total cost, and then the sum of the squared sizes.
pub spec fn rank(problem: Problem, bounds: [Size]) -> (Int, Int) {
  rank_up_to(problem, bounds, bounds.size - 1)
}

// The same, for the first `count` ranges.
pub spec fn rank_up_to(problem: Problem, bounds: [Size], count: Int) -> (Int, Int) {
  if count <= 0 or count >= bounds.size { return (0, 0) }
  (cost, squares) = rank_up_to(problem, bounds, count - 1)
  end = bounds[count]
  (cost + (cost_at(problem, end) else 0), squares + square(end - bounds[count - 1]))
}

pub spec fn cost_at(problem: Problem, end: Int) -> Size? {
  if 0 <= end < problem.costs.size { problem.costs[end] } else { none }
}
