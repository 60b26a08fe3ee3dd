// Why one pass tells whether a list can be divided, and why a search for the tolerance may halve.

part of feasibility

// Whether `count` ranges of allowed sizes can run from position 0 to `end`.
spec fn reaches(costs: [Size?], allowed: Sizes, count: Int, end: Int) -> Bool {
  decreases max(count, 0)

  if count <= 0 { return count == 0 and end == 0 }
  is_end(costs, end) and any start in 0..end {
    allowed.min <= end - start <= allowed.max and reaches(costs, allowed, count - 1, start)
  }
}

// Whether the tallies are the positions before `end` that can be reached, each with its counts.
spec fn are_tallies(costs: [Size?], allowed: Sizes, tallies: [Tally], end: Int) -> Bool {
  (every tally in tallies {
    tally.at < end and every count: Int {
      reaches(costs, allowed, count, tally.at) == (tally.fewest <= count <= tally.most)
    }
  })
    and every at in 0..end {
      every count: Int {
        if reaches(costs, allowed, count, at) {
          any tally in tallies { tally.at == at }
        }
      }
    }
}

spec fn are_gradual(tallies: [Tally]) -> Bool {
  tallies.size >= 1
    and (every tally in tallies { 0 <= tally.fewest <= tally.most })
    and (every k in 1..tallies.size { tallies[k].fewest <= tallies[k - 1].fewest + 1 })
    and every k in 0..tallies.size {
      every j in 0..k {
        tallies[j].at < tallies[k].at
          and tallies[j].fewest <= tallies[k].fewest
          and tallies[j].most <= tallies[k].most
      }
    }
}

// The counts of neighboring tallies leave no gap between them.
proof fn no_count_is_skipped(tallies: [Tally], first: Int, last: Int, count: Int) {
  require are_gradual(tallies), 0 <= first <= last < tallies.size
  require tallies[first].fewest <= count <= tallies[last].most
  decreases last - first
  claim any k in first..last + 1 { tallies[k].fewest <= count <= tallies[k].most }

  if count < tallies[last].fewest { no_count_is_skipped(tallies, first, last - 1, count) }
}

// The counts that reach `end` follow from the first and last tallies that its range could start at.
proof fn window_reaches(
  costs: [Size?],
  allowed: Sizes,
  tallies: [Tally],
  first: Int,
  past_last: Int,
  end: Int,
) {
  require are_tallies(costs, allowed, tallies, end), are_gradual(tallies), end > 0
  require 0 <= first <= tallies.size, 0 <= past_last <= tallies.size
  require every k, tally in tallies {
    (first <= k < past_last) == (allowed.min <= end - tally.at <= allowed.max)
  }

  claim every count: Int {
    if reaches(costs, allowed, count, end) {
      is_end(costs, end)
        and first < past_last
        and tallies[first].fewest < count <= tallies[past_last - 1].most + 1
    }
  }

  claim every count: Int {
    if is_end(costs, end)
        and first < past_last
        and tallies[first].fewest < count <= tallies[past_last - 1].most + 1 {
      reaches(costs, allowed, count, end)
    }
  } by {
    no_count_is_skipped(tallies, first, past_last - 1, count - 1)
  }
}

// Whether these are the bounds of `count` ranges of allowed sizes, from position 0 to `end`.
spec fn is_chain(costs: [Size?], allowed: Sizes, bounds: [Size], count: Int, end: Int) -> Bool {
  count >= 0
    and bounds.size == count + 1
    and bounds[0] == 0
    and bounds[count] == end
    and every i in 1..count + 1 {
      allowed.min <= bounds[i] - bounds[i - 1] <= allowed.max and is_end(costs, bounds[i])
    }
}

proof fn chain_reaches(
  costs: [Size?],
  allowed: Sizes,
  bounds: [Size],
  count: Int,
  end: Int,
  done: Int,
) {
  require is_chain(costs, allowed, bounds, count, end), 0 <= done <= count
  claim reaches(costs, allowed, done, bounds[done])

  if done > 0 { chain_reaches(costs, allowed, bounds, count, end, done - 1) }
}

proof fn reach_has_chain(costs: [Size?], allowed: Sizes, count: Int, end: Int) {
  require reaches(costs, allowed, count, end), count < costs.size <= 1 << 48
  decreases max(count, 0)
  claim any bounds: List<Size> { is_chain(costs, allowed, bounds, count, end) }

  if count == 0 {
    prove is_chain(costs, allowed, [0], count, end)
  } else if range_list(0, end).first_where(
    start => allowed.min <= end - start <= allowed.max and reaches(costs, allowed, count - 1, start)
  ) is some(start) {
    reach_has_chain(costs, allowed, count - 1, start)
    prove every before: List<Size> {
      if is_chain(costs, allowed, before, count - 1, start) {
        any bounds: List<Size> { is_chain(costs, allowed, bounds, count, end) }
      }
    } by {
      prove is_chain(costs, allowed, before + [end], count, end)
    }
  }
}

proof fn enough_to_reach(costs: [Size?], count: Int, tolerance: Int, allowed: Sizes) {
  require 1 <= count < costs.size <= 1 << 48
  require every size in 0..costs.size {
    (allowed.min <= size <= allowed.max) == sizes.is_within(size, costs.size - 1, count, tolerance)
  }

  claim reaches(costs, allowed, count, costs.size - 1) == is_enough(costs, count, tolerance)

  end = costs.size - 1

  prove every bounds: List<Size> {
    if fits(costs, bounds, count, tolerance) { reaches(costs, allowed, count, end) }
  } by {
    chain_reaches(costs, allowed, bounds, count, end, count)
  }

  if reaches(costs, allowed, count, end) { reach_has_chain(costs, allowed, count, end) }
}

proof fn less_is_no_better(costs: [Size?], count: Int, tolerance: Int) {
  claim every less in 0..tolerance {
    if is_enough(costs, count, less) { is_enough(costs, count, tolerance) }
  } by {
    prove every bounds: List<Size> {
      if fits(costs, bounds, count, less) { fits(costs, bounds, count, tolerance) }
    }
  }
}

proof fn any_size_is_enough(costs: [Size?], count: Int) {
  require 1 <= count < costs.size <= 1 << 48, is_end(costs, costs.size - 1)
  require count <= costs[1..].count(cost => cost is not none)
  claim is_enough(costs, count, 100 * count)

  total = costs.size - 1
  allowed = Sizes { min: 1, max: total }
  any_size_reaches(costs, allowed, count, total, total - 1)

  enough_to_reach(costs, count, 100 * count, allowed)
}

// If ranges may have any size, the first ones can end wherever they may, up to `limit`.
proof fn any_size_reaches(costs: [Size?], allowed: Sizes, count: Int, end: Int, limit: Int) {
  require allowed.min == 1, allowed.max == costs.size - 1, is_end(costs, end), 0 <= limit < end
  require 1 <= count <= costs[1..limit + 1].count(cost => cost is not none) + 1
  decreases limit
  claim reaches(costs, allowed, count, end)

  if count == 1 {
    prove reaches(costs, allowed, 0, 0)  // One range runs all the way from the start.
  } else if is_end(costs, limit) {
    any_size_reaches(costs, allowed, count - 1, limit, limit - 1)
  } else {
    any_size_reaches(costs, allowed, count, end, limit - 1)
  }
}
