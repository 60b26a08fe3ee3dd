// Why the search finds the best cuts. `least` defines the whole table, each layer that the search
// works out agrees with it, and no solution ranks before what it says.

part of search

// The least rank of `count` ranges from position 0 to `end`, or none if there are none.
spec fn least(problem: Problem, count: Int, end: Int) -> (Int, Int)? {
  decreases (max(count, 0), 0)

  if count <= 0 {
    return if end == 0 { (0, 0) } else { none }
  }

  cost = try cost_at(problem, end)
  before = try least_from(problem, count - 1, end - problem.sizes.min, end)
  (before.0 + cost, before.1)
}

// The least rank of `count` ranges and one more, which starts at `high` or before, finishes at
// `end`, and isn't yet paid for.
spec fn least_from(problem: Problem, count: Int, high: Int, end: Int) -> (Int, Int)? {
  decreases (max(count, 0), max(high - (end - problem.sizes.max) + 1, 0))

  if high < end - problem.sizes.max { return none }
  rest = least_from(problem, count, high - 1, end)
  before = least(problem, count, high) else return rest
  here = with_range(before, end - high)
  if rest is some(lowest) and lowest < here { lowest } else { here }
}

spec fn with_range(before: (Int, Int), size: Int) -> (Int, Int) {
  (before.0, before.1 + square(size))
}

proof fn no_start_is_better(problem: Problem, count: Int, high: Int, end: Int, start: Int) {
  require end - problem.sizes.max <= start <= high
  decreases high - start
  claim if least(problem, count, start) is some(before) {
    least_from(problem, count, high, end) is some(lowest)
      and lowest <= with_range(before, end - start)
  }

  if start < high { no_start_is_better(problem, count, high - 1, end, start) }
}

proof fn least_from_is_met(problem: Problem, count: Int, high: Int, end: Int) {
  decreases max(high - (end - problem.sizes.max) + 1, 0)
  claim if least_from(problem, count, high, end) is some(lowest) {
    any start in end - problem.sizes.max..high + 1 {
      least(problem, count, start) is some(before) and with_range(before, end - start) == lowest
    }
  }

  if end - problem.sizes.max <= high { least_from_is_met(problem, count, high - 1, end) }
}

// Whether the goal is neither too near nor too far for the ranges that are left after `count`, and
// there are enough stops for them on the way.
spec fn leads_to(problem: Problem, count: Int, end: Int, goal: Goal) -> Bool {
  left = goal.count - count
  left * problem.sizes.min <= goal.end - end <= left * problem.sizes.max
    and 0 <= goal.stop - left < problem.stops.size
    and end <= problem.stops[goal.stop - left]
}

// Whether a layer's starts are from the table, and are as good as any that could lead to the goal.
spec fn is_right_layer(problem: Problem, layer: Layer, goal: Goal) -> Bool {
  problem.stops.get(goal.stop) == goal.end
    and is_right_up_to(problem, layer, goal, problem.stops.size)
}

// The same, for a layer that has only been worked out at the first `limit` stops.
spec fn is_right_up_to(problem: Problem, layer: Layer, goal: Goal, limit: Int) -> Bool {
  layer.starts.sizes == problem.sizes
    and layer.first_stop <= limit <= problem.stops.size
    and (every start in layer.starts.kept() {
      is_in_table(problem, layer.count, start)
        and (layer.first_stop == 0 or problem.stops[layer.first_stop - 1] < start.at)
    })
    and every stop in 0..limit {
      at = problem.stops[stop]
      if leads_to(problem, layer.count, at, goal)
          and least(problem, layer.count, at) is some(before) {
        every end: Size {
          if problem.sizes.min <= end - at <= problem.sizes.max {
            layer.starts.can_match(end, with_range(before, end - at))
          }
        }
      }
    }
}

spec fn is_in_table(problem: Problem, count: Int, start: Start) -> Bool {
  start.is_possible()
    and least(problem, count, start.at) is some((cost, squares))
    and start.cost == cost
    and start.squares == squares
}

// Whether a range from `start` to `end` is the last of some best `count` ranges that end there.
spec fn is_best_step(problem: Problem, count: Int, start: Int, end: Int) -> Bool {
  problem.sizes.min <= end - start <= problem.sizes.max
    and least(problem, count - 1, start) is some(before)
    and cost_at(problem, end) is some(cost)
    and least(problem, count, end) == some((before.0 + cost, before.1 + square(end - start)))
}

// The best start in a right layer is the one that the table builds on.
proof fn best_is_least(problem: Problem, layer: Layer, goal: Goal, end: Size, best: Start?) {
  require is_right_layer(problem, layer, goal), leads_to(problem, layer.count + 1, end, goal)
  require layer.starts.is_best(end, best)
  claim if best is some(start) {
    is_in_table(problem, layer.count, start)
      and 0 <= start.rank(end).1 <= square(end)
      and (cost_at(problem, end) is none or is_best_step(problem, layer.count + 1, start.at, end))
  }

  claim if best is none or cost_at(problem, end) is none {
    least(problem, layer.count + 1, end) is none
  }

  high = end - problem.sizes.min
  least_from_is_met(problem, layer.count, high, end)
  if best is some(start) {
    no_start_is_better(problem, layer.count, high, end, start.at)
  }
}

proof fn none_is_better(problem: Problem, bounds: [Size], count: Int) {
  require is_solution(problem, bounds), 0 <= count < bounds.size
  claim least(problem, count, bounds[count]) is some(lowest)
    and lowest <= rank_up_to(problem, bounds, count)

  if count > 0 {
    end = bounds[count]
    none_is_better(problem, bounds, count - 1)
    no_start_is_better(problem, count - 1, end - problem.sizes.min, end, bounds[count - 1])
  }
}

proof fn best_steps_add_up(problem: Problem, bounds: [Size], count: Int) {
  require 0 <= count < bounds.size, bounds[0] == 0
  require every i in 1..bounds.size { is_best_step(problem, i, bounds[i - 1], bounds[i]) }
  claim least(problem, count, bounds[count]) == some(rank_up_to(problem, bounds, count))

  if count > 0 { best_steps_add_up(problem, bounds, count - 1) }
}
