// The route from keys to cuts, which divisions and rows share. It turns keys into costs, since the
// search in cuts.stet knows nothing of keys.

part of spines

fn cut_costs<S: Symbol>(keys: [List<S>]) -> List<Size?> {
  claim are_costs(keys, result)

  List.filled_by(keys.size + 1, at => cut_cost(keys, at))
}

// The length of the distinguishing prefix for a range that ends at this position, or none if no
// range may end there.
fn cut_cost<S: Equal>(keys: [List<S>], at: Size) -> Size? {
  require at <= keys.size

  if at == 0 { return none }
  if at == keys.size { return 0 }
  if keys[at - 1] == keys[at] { none } else { labels.parting_length(keys[at - 1], keys[at]) }
}

// What `cut_costs` would give for just the keys from `start` up to `end`.
fn costs_between(all_costs: [Size?], start: Size, end: Size) -> List<Size?> {
  require start < end < all_costs.size

  var costs = copy all_costs[start..end + 1]
  costs[0] = none
  costs[end - start] = 0
  costs
}

// The best cuts that are within the tolerance, and give no range more than `largest` items. For no
// such cap, pass the number of keys.
fn best_bounds<S: Symbol>(
  keys: [List<S>],
  costs: [Size?],
  count: Count,
  tolerance: Percent,
  largest: Int,
) -> List<Size>? {
  require count <= keys.size
  proved require are_costs(keys, costs)
  claim never panics except [problems.add_cost, "deep recursion"]
  claim if result is some(bounds) {
    is_allowed(keys, bounds, count, tolerance) and stay_within(bounds, largest)
  }

  claim every other: List<Size> {
    if is_allowed(keys, other, count, tolerance) and stay_within(other, largest) {
      result is some(bounds) and rank(keys, bounds) <= rank(keys, other)
    }
  }

  allowed = sizes.allowed_sizes(keys.size, count, tolerance)
  if largest < allowed.min { return none }

  capped = sizes.Sizes { min: allowed.min, max: min(allowed.max, largest) }
  problem = problems.Problem(costs, count, capped)
  prove every bounds: List<Size> { agrees(keys, problem, bounds, tolerance, largest) } by {
    same_problem(keys, problem, bounds, tolerance, largest)
  }

  cuts.cheapest_bounds(problem)
}
