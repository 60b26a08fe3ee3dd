// Works out how much tolerance a list needs, so that a refusal can say what would be accepted.

import ./sizes { Count, Percent, Sizes }

// The least tolerance with which there are `count` ranges that end only where `costs` allows.
// It has to allow that many ends, including the last position.
pub fn least_needed(costs: [Size?], count: Count) -> Percent {
  require count < costs.size

  // At 100 * count percent, a range may have any size.
  var low = 0, high = 100 * count
  while low < high {
    middle = (low + high) / 2
    allowed = sizes.allowed_sizes(costs.size - 1, count, middle)
    if can_divide(costs, count, allowed) { high = middle } else { low = middle + 1 }
  }

  low
}

// A position at which some run of allowed ranges ends, and how few and how many there can be.
type Stop { at: Size, fewest: Int, most: Int }

// Takes one pass, whatever the count. From one stop to the next, `fewest` and `most` never fall,
// and `fewest` rises by one at most. So only the first and last stops that a range could start from
// matter, and every count between `fewest` and `most` is possible.
fn can_divide(costs: [Size?], count: Count, allowed: Sizes) -> Bool {
  claim never panics

  var stops: List<Stop> = [Stop { at: 0, fewest: 0, most: 0 }]
  var first = 0, past_last = 0
  for at, cost in costs {
    invariant every stop in stops { stop.fewest <= at and stop.most <= at }

    while first < stops.size and at - stops[first].at > allowed.max { first += 1 }
    while past_last < stops.size and at - stops[past_last].at >= allowed.min { past_last += 1 }
    if cost is not none and first < past_last {
      stops.push(Stop { at, fewest: stops[first].fewest + 1, most: stops[past_last - 1].most + 1 })
    }
  }

  last = stops[stops.size - 1]
  last.at == costs.size - 1 and last.fewest <= count <= last.most
}
