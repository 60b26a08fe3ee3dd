// Works out how much tolerance a list needs, so that a refusal can say what would be accepted.

part unevenness_proof

import ./sizes { Count, Percent, Sizes }

// The least tolerance with which there are `count` ranges that end only where `costs` allows.
// It has to allow that many ends, including the last position.
pub fn least_needed(costs: [Size?], count: Count) -> Percent {
  require count < costs.size
  proved require is_end(costs, costs.size - 1)
    and count <= costs[1..].count(cost => cost is not none)
  claim is_enough(costs, count, result)
  claim every less in 0..result { not is_enough(costs, count, less) }

  // At 100 * count percent, a range may have any size.
  var low = 0, high = 100 * count
  proof any_size_is_enough(costs, count)
  while low < high {
    // `high` is enough, and nothing below `low` is.
    invariant 0 <= low <= high
      and is_enough(costs, count, high)
      and every less in 0..low { not is_enough(costs, count, less) }

    middle = (low + high) / 2
    allowed = sizes.allowed_sizes(costs.size - 1, count, middle)
    proof enough_to_reach(costs, count, middle, allowed)
    proof less_is_no_better(costs, count, middle)
    if can_divide(costs, count, allowed) { high = middle } else { low = middle + 1 }
  }

  low
}

// `wanted` if that's enough tolerance for `count` ranges, and otherwise the least that is.
pub fn loosened(costs: [Size?], count: Count, wanted: Percent) -> Percent {
  require count < costs.size
  proved require is_end(costs, costs.size - 1)
    and count <= costs[1..].count(cost => cost is not none)
  claim result >= wanted and is_enough(costs, count, result)
  claim result == wanted or every less in 0..result { not is_enough(costs, count, less) }

  allowed = sizes.allowed_sizes(costs.size - 1, count, wanted)
  proof enough_to_reach(costs, count, wanted, allowed)
  if can_divide(costs, count, allowed) { wanted } else { least_needed(costs, count) }
}

// A position at which some run of allowed ranges ends, and how few and how many there can be.
type Stop { at: Size, fewest: Int, most: Int }

// Takes one pass, whatever the count. From one stop to the next, `fewest` and `most` never fall,
// and `fewest` rises by one at most. So only the first and last stops that a range could start from
// matter, and every count between `fewest` and `most` is possible.
pub fn can_divide(costs: [Size?], count: Count, allowed: Sizes) -> Bool {
  claim never panics
  claim result == reaches(costs, allowed, count, costs.size - 1)

  var stops: List<Stop> = [Stop { at: 0, fewest: 0, most: 0 }]
  var first = 0, past_last = 0
  for at, cost in costs {
    invariant every stop in stops { stop.fewest <= at and stop.most <= at }
    invariant are_stops(costs, allowed, stops, max(at, 1)) and are_gradual(stops)
    invariant 0 <= first <= stops.size and 0 <= past_last <= stops.size
    invariant every k in 0..first { at - stops[k].at > allowed.max }
    invariant every k in 0..past_last { at - stops[k].at >= allowed.min }
    invariant first == stops.size or stops[stops.size - 1].fewest <= stops[first].fewest + 1
    invariant stops.size == 1
      or (past_last > 0 and stops[stops.size - 1].most <= stops[past_last - 1].most + 1)

    while first < stops.size and at - stops[first].at > allowed.max { first += 1 }
    while past_last < stops.size and at - stops[past_last].at >= allowed.min { past_last += 1 }
    prove every k, stop in stops { (k < first) == (at - stop.at > allowed.max) }
    prove every k, stop in stops { (k < past_last) == (at - stop.at >= allowed.min) }
    proof if at > 0 { window_reaches(costs, allowed, stops, first, past_last, at) }
    if cost is not none and first < past_last {
      stops.push(Stop { at, fewest: stops[first].fewest + 1, most: stops[past_last - 1].most + 1 })
    }
  }

  last = stops[stops.size - 1]
  last.at == costs.size - 1 and last.fewest <= count <= last.most
}

// Whether some `count` ranges are within the tolerance, and end only where `costs` allows.
pub spec fn is_enough(costs: [Size?], count: Int, tolerance: Int) -> Bool {
  any bounds: List<Size> { fits(costs, bounds, count, tolerance) }
}

pub spec fn fits(costs: [Size?], bounds: [Size], count: Int, tolerance: Int) -> Bool {
  bounds.size == count + 1
    and count >= 1
    and bounds[0] == 0
    and bounds[count] == costs.size - 1
    and every i in 1..count + 1 {
      sizes.is_within(bounds[i] - bounds[i - 1], costs.size - 1, count, tolerance)
        and is_end(costs, bounds[i])
    }
}

pub spec fn is_end(costs: [Size?], at: Int) -> Bool {
  0 < at < costs.size and costs[at] is not none
}
