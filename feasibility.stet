// Works out whether a list can be divided at all, and how much tolerance that takes. A refusal
// reports that tolerance, and an outline's row loosens its own to it.

part feasibility_proof

import ./sizes { Count, Percent, Sizes }

// The least tolerance with which there are `count` ranges that end only where `costs` allows.
// It has to allow that many ends, including the last position.
pub fn least_tolerance(costs: [Size?], count: Count) -> Percent {
  require count < costs.size
  proved require is_end(costs, costs.size - 1)
    and count <= costs[1..].count(cost => cost is not none)
  claim is_enough(costs, count, result)
  claim every less in 0..result { not is_enough(costs, count, less) }

  // At 100 * count percent, a range may have any size.
  var low = 0, high = 100 * count
  proof any_size_is_enough(costs, count)
  while low < high {
    // `high` is enough, and nothing below `low` is.
    invariant 0 <= low <= high
      and is_enough(costs, count, high)
      and every less in 0..low { not is_enough(costs, count, less) }

    middle = (low + high) / 2
    allowed = sizes.allowed_sizes(costs.size - 1, count, middle)
    proof enough_to_reach(costs, count, middle, allowed)
    proof less_is_no_better(costs, count, middle)
    if can_divide(costs, count, allowed) { high = middle } else { low = middle + 1 }
  }

  low
}

// `wanted` if that's enough tolerance for `count` ranges, and otherwise the least that is.
pub fn loosened(costs: [Size?], count: Count, wanted: Percent) -> Percent {
  require count < costs.size
  proved require is_end(costs, costs.size - 1)
    and count <= costs[1..].count(cost => cost is not none)
  claim result >= wanted and is_enough(costs, count, result)
  claim result == wanted or every less in 0..result { not is_enough(costs, count, less) }

  allowed = sizes.allowed_sizes(costs.size - 1, count, wanted)
  proof enough_to_reach(costs, count, wanted, allowed)
  if can_divide(costs, count, allowed) { wanted } else { least_tolerance(costs, count) }
}

// A position at which some run of allowed ranges ends, and how few and how many there can be.
type Tally { at: Size, fewest: Int, most: Int }

// Takes one pass, whatever the count. From one tally to the next, `fewest` and `most` never fall,
// and `fewest` rises by one at most. So only the first and last tallies that a range could start
// from matter, and every count between `fewest` and `most` is possible.
pub fn can_divide(costs: [Size?], count: Count, allowed: Sizes) -> Bool {
  claim never panics
  claim result == reaches(costs, allowed, count, costs.size - 1)

  var tallies: List<Tally> = [Tally { at: 0, fewest: 0, most: 0 }]
  var first = 0, past_last = 0
  for at, cost in costs {
    invariant every tally in tallies { tally.fewest <= at and tally.most <= at }
    invariant are_tallies(costs, allowed, tallies, max(at, 1)) and are_gradual(tallies)
    invariant 0 <= first <= tallies.size and 0 <= past_last <= tallies.size
    invariant every k in 0..first { at - tallies[k].at > allowed.max }
    invariant every k in 0..past_last { at - tallies[k].at >= allowed.min }
    invariant first == tallies.size or tallies[tallies.size - 1].fewest <= tallies[first].fewest + 1
    invariant tallies.size == 1
      or (past_last > 0 and tallies[tallies.size - 1].most <= tallies[past_last - 1].most + 1)

    while first < tallies.size and at - tallies[first].at > allowed.max { first += 1 }
    while past_last < tallies.size and at - tallies[past_last].at >= allowed.min { past_last += 1 }
    prove every k, tally in tallies { (k < first) == (at - tally.at > allowed.max) }
    prove every k, tally in tallies { (k < past_last) == (at - tally.at >= allowed.min) }
    proof if at > 0 {
      window_reaches(costs, allowed, tallies, first, past_last, at)
    }

    if cost is not none and first < past_last {
      tallies.push(Tally {
        at,
        fewest: tallies[first].fewest + 1,
        most: tallies[past_last - 1].most + 1,
      })
    }
  }

  last = tallies[tallies.size - 1]
  last.at == costs.size - 1 and last.fewest <= count <= last.most
}

// Whether some `count` ranges are within the tolerance, and end only where `costs` allows.
pub spec fn is_enough(costs: [Size?], count: Int, tolerance: Int) -> Bool {
  any bounds: List<Size> { fits(costs, bounds, count, tolerance) }
}

pub spec fn fits(costs: [Size?], bounds: [Size], count: Int, tolerance: Int) -> Bool {
  bounds.size == count + 1
    and count >= 1
    and bounds[0] == 0
    and bounds[count] == costs.size - 1
    and every i in 1..count + 1 {
      sizes.is_within(bounds[i] - bounds[i - 1], costs.size - 1, count, tolerance)
        and is_end(costs, bounds[i])
    }
}

pub spec fn is_end(costs: [Size?], at: Int) -> Bool {
  0 < at < costs.size and costs[at] is not none
}
