// The lemmas behind the claims in spines.stet and bounds.stet.

part of spines

spec fn is_boundary<S: Symbol>(keys: [List<S>], at: Size) -> Bool {
  at == 0 or (at < keys.size and keys[at - 1] < keys[at])
}

// Whether `bounds` rise from 0 to the number of keys, without separating equal ones.
spec fn are_bounds<S: Symbol>(keys: [List<S>], bounds: [Size]) -> Bool {
  bounds.size >= 2
    and bounds[0] == 0
    and bounds[bounds.size - 1] == keys.size
    and (every i in 1..bounds.size { bounds[i - 1] < bounds[i] })
    and every i in 1..bounds.size - 1 {
      0 < bounds[i] < keys.size and keys[bounds[i] - 1] != keys[bounds[i]]
    }
}

proof fn keys_rise<S: Symbol>(keys: [List<S>], i: Int, j: Int) {
  require keys.is_sorted(), 0 <= i <= j < keys.size
  decreases j - i
  claim keys[i] <= keys[j]

  if i < j { keys_rise(keys, i, j - 1) }
}

proof fn no_gaps<S: Owned>(ranges: [Range<S>], end: Int, at: Int, last: Int) {
  require covers(ranges, 0, end), 0 <= last < ranges.size, 0 <= at < ranges[last].end
  claim any range in ranges { holds(range, at) }

  if at < ranges[last].start { no_gaps(ranges, end, at, last - 1) }
}

// A key has reached the label of its own range and of each earlier one, and not of any later one.
proof fn reaches_label<S: Symbol>(division: Division<S>, index: Int, at: Int, other: Int) {
  require 0 <= index < division.ranges.size, 1 <= other < division.ranges.size
  require division.ranges[index].start <= at < division.ranges[index].end
  claim (division.ranges[other].label.first <= division.keys[at]) == (other <= index)

  (keys, ranges) = (division.keys, division.ranges)
  start = ranges[other].start
  if other <= index { keys_rise(keys, start, at) } else { keys_rise(keys, at, start - 1) }
}

proof fn labels_bound_keys<S: Symbol>(division: Division<S>) {
  claim every index, range in division.ranges {
    every at in range.start..range.end {
      every other in 1..division.ranges.size {
        (division.ranges[other].label.first <= division.keys[at]) == (other <= index)
      }
    }
  } by {
    reaches_label(division, index, at, other)
  }
}

proof fn labels_rise<S: Symbol>(division: Division<S>) {
  claim every j in 1..division.ranges.size {
    every i in 1..j {
      division.ranges[i].label.first < division.ranges[j].label.first
    }
  } by {
    reaches_label(division, i, division.ranges[i].start, j)
  }
}

// A label's first half comes after the keys of the earlier ranges, and after no others.
proof fn labels_split_keys<S: Symbol>(division: Division<S>) {
  claim every index in 1..division.ranges.size {
    every at, key in division.keys {
      (key < division.ranges[index].label.first) == (at < division.ranges[index].start)
    }
  } by {
    (keys, range) = (division.keys, division.ranges[index])
    prove has_right_label(keys, range)
    if at < range.start {
      keys_rise(keys, at, range.start - 1)
    } else {
      keys_rise(keys, range.start, at)
    }
  }
}

// A key outside a range is beyond one of its cuts, across which the keys differ.
proof fn stays_with<S: Symbol>(division: Division<S>, index: Int, inside: Size, other: Size) {
  require 0 <= index < division.ranges.size,
    holds(division.ranges[index], inside),
    other < division.keys.size
  claim if division.keys[inside] == division.keys[other] { holds(division.ranges[index], other) }

  (keys, range) = (division.keys, division.ranges[index])
  if other < range.start {
    keys_rise(keys, other, range.start - 1)
    keys_rise(keys, range.start, inside)
  } else if other >= range.end {
    prove has_right_label(keys, division.ranges[index + 1])
    keys_rise(keys, inside, range.end - 1)
    keys_rise(keys, range.end, other)
  }
}

spec fn are_costs<S: Symbol>(keys: [List<S>], costs: [Size?]) -> Bool {
  costs.size == keys.size + 1 and every at, cost in costs {
    if at == 0 or (at < keys.size and keys[at - 1] == keys[at]) {
      cost is none
    } else {
      cost is some(length) and length == prefix_length(keys, at)
    }
  }
}

proof fn each_key_has_an_end<S: Symbol>(keys: [List<S>], costs: [Size?], done: Int) {
  require are_costs(keys, costs), 0 <= done <= keys.size
  claim costs[..done + 1].count(cost => cost is not none)
    == range_list(0, done).count(at => is_last_of_its_kind(keys, at))

  if done > 0 { each_key_has_an_end(keys, costs, done - 1) }
}

// The first `done` ranges end at as many different places, so there are that many different keys.
proof fn each_range_has_an_end<S: Symbol>(
  keys: [List<S>],
  costs: [Size?],
  bounds: [Size],
  count: Count,
  tolerance: Percent,
  done: Int,
) {
  require are_costs(keys, costs), is_allowed(keys, bounds, count, tolerance), 0 <= done <= count
  claim costs[..bounds[done] + 1].count(cost => cost is not none) >= done

  if done > 0 {
    each_range_has_an_end(keys, costs, bounds, count, tolerance, done - 1)
  }
}

// Whether the search and the rules say the same of these bounds, when sizes stop at `largest`.
spec fn agrees<S: Symbol>(
  keys: [List<S>],
  problem: problems.Problem,
  bounds: [Size],
  tolerance: Percent,
  largest: Int,
) -> Bool {
  is_solution = problems.is_solution(problem, bounds)
  is_solution
      == (is_allowed(keys, bounds, problem.count, tolerance) and stay_within(bounds, largest))
    and (not is_solution or problems.rank(problem, bounds) == rank(keys, bounds))
}

proof fn same_problem<S: Symbol>(
  keys: [List<S>],
  problem: problems.Problem,
  bounds: [Size],
  tolerance: Percent,
  largest: Int,
) {
  require are_costs(keys, problem.costs)
  require every size in 0..keys.size + 1 {
    (problem.sizes.min <= size <= problem.sizes.max)
      == (sizes.is_within(size, keys.size, problem.count, tolerance) and size <= largest)
  }

  claim agrees(keys, problem, bounds, tolerance, largest)

  if problems.is_solution(problem, bounds) { same_costs(keys, problem, bounds, problem.count) }
}

proof fn same_costs<S: Symbol>(
  keys: [List<S>],
  problem: problems.Problem,
  bounds: [Size],
  done: Int,
) {
  require are_costs(keys, problem.costs),
    problems.is_solution(problem, bounds),
    0 <= done < bounds.size
  claim problems.rank_up_to(problem, bounds, done).0
    == range_list(1, done + 1).sum(i => prefix_length(keys, bounds[i]))
  claim problems.rank_up_to(problem, bounds, done).1
    == range_list(1, done + 1).sum(i => sizes.square(bounds[i] - bounds[i - 1]))

  if done > 0 { same_costs(keys, problem, bounds, done - 1) }
}

proof fn same_tolerances<S: Symbol>(keys: [List<S>], costs: [Size?], count: Count) {
  require are_costs(keys, costs)
  claim every tolerance: Percent {
    feasibility.is_enough(costs, count, tolerance) == not is_impossible(keys, count, tolerance)
  }
}

proof fn labels_add_up<S: Symbol>(keys: [List<S>], bounds: [Size], ranges: [Range<S>], done: Int) {
  require bounds.size == ranges.size + 1, 1 <= done <= ranges.size
  require every i in 1..ranges.size { ranges[i].label.first.size == prefix_length(keys, bounds[i]) }
  claim ranges[1..done].sum(range => range.label.first.size)
    == range_list(1, done).sum(i => prefix_length(keys, bounds[i]))

  if done > 1 { labels_add_up(keys, bounds, ranges, done - 1) }
}

proof fn squares_add_up<S: Owned>(bounds: [Size], ranges: [Range<S>], done: Int) {
  require bounds.size == ranges.size + 1, 0 <= done <= ranges.size
  require every i, range in ranges { range.end - range.start == bounds[i + 1] - bounds[i] }
  claim ranges[..done].sum(range => sizes.square(range.end - range.start))
    == range_list(1, done + 1).sum(i => sizes.square(bounds[i] - bounds[i - 1]))

  if done > 0 { squares_add_up(bounds, ranges, done - 1) }
}
