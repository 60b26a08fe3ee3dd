// Why the search finds the cheapest cuts. `least` defines the whole table, each row that the search
// works out agrees with it, and no solution costs less than it says.

part of cuts

// The least that `count` ranges from position 0 to `end` can cost, or none if there are none.
spec fn least(problem: Problem, count: Int, end: Int) -> Int? {
  decreases (max(count, 0), 0)

  if count <= 0 {
    return if end == 0 { 0 } else { none }
  }

  cost = try cost_at(problem, end)
  cost + try least_between(problem, count - 1, end - problem.sizes.max, end - problem.sizes.min)
}

// The same, for ranges that may finish anywhere from `low` to `high`.
spec fn least_between(problem: Problem, count: Int, low: Int, high: Int) -> Int? {
  decreases (max(count, 0), max(high - low + 1, 0))

  if high < low { return none }
  rest = least_between(problem, count, low, high - 1)
  here = least(problem, count, high) else return rest
  min(here, rest else here)
}

proof fn none_between_is_less(problem: Problem, count: Int, low: Int, high: Int, end: Int) {
  require low <= end <= high
  decreases high - end
  claim if least(problem, count, end) is some(cost) {
    least_between(problem, count, low, high) is some(lowest) and lowest <= cost
  }

  if end < high { none_between_is_less(problem, count, low, high - 1, end) }
}

proof fn least_between_is_met(problem: Problem, count: Int, low: Int, high: Int) {
  decreases max(high - low + 1, 0)
  claim if least_between(problem, count, low, high) is some(lowest) {
    any end in low..high + 1 { least(problem, count, end) == some(lowest) }
  }

  if low <= high { least_between_is_met(problem, count, low, high - 1) }
}

// Whether the goal is neither too near nor too far for the ranges that are left after `count`.
spec fn leads_to(problem: Problem, count: Int, end: Int, goal: Goal) -> Bool {
  (goal.count - count) * problem.sizes.min
    <= goal.end - end
    <= (goal.count - count) * problem.sizes.max
}

spec fn cost_of(score: Score?) -> Int? { (try score).cost }

spec fn Row.cost(self, end: Int) -> Int? {
  if 0 <= end - @first < @scores.size { cost_of(@scores[end - @first]) } else { none }
}

// Whether a row agrees with the table at each position that could lead to the goal.
spec fn is_right(problem: Problem, row: Row, goal: Goal) -> Bool {
  left = goal.count - row.count
  every end in goal.end - left * problem.sizes.max..goal.end - left * problem.sizes.min + 1 {
    row.cost(end) == least(problem, row.count, end)
  }
}

spec fn is_best_before(row: Row, sizes: Sizes, end: Int, best: Size?) -> Bool {
  window.is_least(row.scores, end - sizes.max - row.first, end - sizes.min + 1 - row.first, best)
}

// Whether a range from `start` to `end` is the last of some cheapest `count` ranges that end there.
spec fn is_best_step(problem: Problem, count: Int, start: Int, end: Int) -> Bool {
  problem.sizes.min <= end - start <= problem.sizes.max
    and least(problem, count - 1, start) is some(before)
    and cost_at(problem, end) is some(cost)
    and least(problem, count, end) == some(before + cost)
}

// The best score in a right row's window is the one that the table builds on.
proof fn window_is_least(problem: Problem, row: Row, goal: Goal, end: Int, best: Size?) {
  require is_right(problem, row, goal), leads_to(problem, row.count + 1, end, goal)
  require is_best_before(row, problem.sizes, end, best)
  claim if best is some(index) {
    row.cost(row.first + index) == least(problem, row.count, row.first + index)
      and (cost_at(problem, end) is none
        or is_best_step(problem, row.count + 1, row.first + index, end))
  }

  claim if best is none or cost_at(problem, end) is none {
    least(problem, row.count + 1, end) is none
  }

  (low, high) = (end - problem.sizes.max, end - problem.sizes.min)
  least_between_is_met(problem, row.count, low, high)
  if best is some(index) {
    none_between_is_less(problem, row.count, low, high, row.first + index)
  }
}

proof fn none_is_cheaper(problem: Problem, bounds: [Size], count: Int) {
  require is_solution(problem, bounds), 0 <= count < bounds.size
  claim least(problem, count, bounds[count]) is some(cost)
    and cost <= cost_up_to(problem, bounds, count)

  if count > 0 {
    end = bounds[count]
    none_is_cheaper(problem, bounds, count - 1)
    none_between_is_less(
      problem,
      count - 1,
      end - problem.sizes.max,
      end - problem.sizes.min,
      bounds[count - 1],
    )
  }
}

proof fn best_steps_add_up(problem: Problem, bounds: [Size], count: Int) {
  require 0 <= count < bounds.size, bounds[0] == 0
  require every i in 1..bounds.size { is_best_step(problem, i, bounds[i - 1], bounds[i]) }
  claim least(problem, count, bounds[count]) == some(cost_up_to(problem, bounds, count))

  if count > 0 { best_steps_add_up(problem, bounds, count - 1) }
}
