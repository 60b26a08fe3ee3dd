// Searches for the best cuts by dynamic programming.
//
// Layer n of the table has, for each position, the best totals of n ranges that end there. Only a
// few layers are kept at a time and the others are worked out again, which takes about twice as
// long, and keeps memory from growing with the number of ranges.

part search_proof

import ./problems { Problem, add_cost, cost_at, is_answer, is_solution, rank, rank_up_to }
import ./sizes { square }
import ./starts { Start, Starts }

// Where `count` ranges can end, and so the next one can start. None is before `stops[first_stop]`.
type Layer { count: Size, first_stop: Size, starts: Starts }

// A cell of the table that the search has to reach: `count` ranges that finish at `end`, which is
// `stops[stop]`.
type Goal { count: Size, end: Size, stop: Size }

fn Goal.new(problem: Problem, count: Size, end: Size) -> Goal {
  proved require cost_at(problem, end) is not none
  claim result.count == count and result.end == end and problem.stops.get(result.stop) == end

  Goal { count, end, stop: problem.stops.partition_point(at => at < end) }
}

// Returns the bounds of the best solution, or none if there is no solution.
pub fn try_every_stop(problem: Problem) -> List<Size>? {
  claim never panics except [add_cost, "deep recursion"]
  claim is_answer(problem, result)

  end = problem.costs.size - 1
  _ = try problem.costs[end]
  prove every other: List<Size> {
    if is_solution(problem, other) {
      least(problem, problem.count, end) is some(lowest) and lowest <= rank(problem, other)
    }
  } by {
    none_is_better(problem, other, problem.count)
  }

  var starts = Starts(problem.sizes)
  starts.add(Start { at: 0, cost: 0 })
  origin = Layer { count: 0, first_stop: 0, starts }
  bounds = try bounds_from(problem, origin, Goal(problem, problem.count, end))
  proof best_steps_add_up(problem, bounds, problem.count)
  bounds
}

// The bounds of the best ranges from the layer to the goal. It finds the later half first, which
// says where the earlier half has to end.
// allow(deep-input): each call halves the number of ranges, so it's never 64 deep.
fn bounds_from(problem: Problem, layer: Layer, goal: Goal) -> List<Size>? {
  require layer.count < goal.count
  decreases goal.count - layer.count
  proved require is_right_layer(problem, layer, goal)
  proved require cost_at(problem, goal.end) is not none
  claim never panics except [add_cost, "deep recursion"]
  claim terminates
  claim (result is none) == (least(problem, goal.count, goal.end) is none)
  claim if result is some(bounds) {
    bounds.size == goal.count - layer.count + 1
      and bounds[bounds.size - 1] == goal.end
      and leads_to(problem, layer.count, bounds[0], goal)
      and least(problem, layer.count, bounds[0]) is not none
      and every i in 1..bounds.size {
        is_best_step(problem, layer.count + i, bounds[i - 1], bounds[i])
      }
  }

  if goal.count == layer.count + 1 {
    var begun: Size = 0
    best = layer.starts.best(goal.end, edit begun)
    proof best_is_least(problem, layer, goal, goal.end, best)
    return [(try best).at, goal.end]
  }

  middle = (layer.count + goal.count) / 2
  later = try bounds_from(problem, advance(problem, layer, middle, goal), goal)
  earlier = bounds_from(problem, layer, Goal(problem, middle, later[0])) else never
  earlier + later[1..]
}

// Works out a later layer, the one for `count` ranges.
fn advance(problem: Problem, layer: Layer, count: Size, goal: Goal) -> Layer {
  proved require layer.count < count <= goal.count and is_right_layer(problem, layer, goal)
  claim never panics except [add_cost]
  claim result.count == count and is_right_layer(problem, result, goal)

  var current = next_layer(problem, layer, goal, Starts(problem.sizes))
  var spare = Starts(problem.sizes)
  for _ in current.count..count {
    next = next_layer(problem, current, goal, spare)
    spare = take current.starts
    current = next
  }

  current
}

// Works out the next layer, at just the stops that are in reach of both this layer and the goal. It
// reuses the memory of `spare`, since getting more for each layer slows a large search by a tenth.
fn next_layer(problem: Problem, layer: Layer, goal: Goal, take spare: Starts) -> Layer {
  proved require spare.sizes == problem.sizes
  proved require layer.count < goal.count and is_right_layer(problem, layer, goal)
  claim never panics except [add_cost]
  claim result.count == layer.count + 1 and is_right_layer(problem, result, goal)

  count = layer.count + 1
  (first_stop, past) = next_stops(problem, layer, goal)
  var starts = take spare, begun: Size = 0
  starts.reset(past - first_stop)
  for stop in first_stop..past {
    invariant is_right_up_to(problem, Layer { count, first_stop, starts }, goal, stop)
    invariant every start in starts.kept() { stop > 0 and start.at <= problem.stops[stop - 1] }

    end = problem.stops[stop]
    best = layer.starts.best(end, edit begun)
    proof best_is_least(problem, layer, goal, end, best)
    if best is some(start) and extended(problem, start, count, end) is some(next) {
      starts.add(next)
    }
  }

  Layer { count, first_stop, starts }
}

// The index of the first stop that's in reach of both this layer and the goal, and of the one after
// the last.
fn next_stops(problem: Problem, layer: Layer, goal: Goal) -> (Size, Size) {
  proved require layer.count < goal.count and is_right_layer(problem, layer, goal)
  claim never panics
  claim result.0 <= result.1 <= problem.stops.size
  claim every stop in result.0..result.1 {
    leads_to(problem, layer.count + 1, problem.stops[stop], goal)
  }

  // The stops that are left out can't be reached, or can't lead to the goal.
  claim every stop, end in problem.stops {
    if leads_to(problem, layer.count + 1, end, goal) and not (result.0 <= stop < result.1) {
      least(problem, layer.count + 1, end) is none
    }
  } by {
    best_is_least(problem, layer, goal, end, none)
  }

  (nearest, furthest) = layer.starts.reach() else return (0, 0)
  left = goal.count - layer.count - 1
  low = max(goal.end - i128(left) * problem.sizes.max, nearest)
  high = min(goal.end - i128(left) * problem.sizes.min, furthest)

  // Each range that's left needs a stop of its own.
  last = goal.stop - left
  var first = layer.first_stop
  while first <= last and problem.stops[first] < low { first += 1 }
  var past = first
  while past <= last and problem.stops[past] <= high { past += 1 }
  (first, past)
}

// Adds to a start's totals the range that makes it `count` ranges, and ends at `end`.
//
// Drift adds up how far each cut is from where equal ranges would put it. Millions of ranges can
// take it past the largest Int, so it stops there. That can only lose a tie-break, and an i128
// would make the search slower.
fn extended(problem: Problem, start: Start, count: Size, end: Size) -> Start? {
  here = end.saturating_mul(problem.count)
  center = count.saturating_mul(problem.costs.size - 1)
  Start {
    at: end,
    cost: add_cost(start.cost, try problem.costs[end]),
    squares: start.squares + i128(end - start.at) * (end - start.at),
    drift: start.drift.saturating_add((here - center).abs()),
  }
}
