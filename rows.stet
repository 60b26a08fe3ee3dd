// Settles one row of an outline: its number of tabs, then its tolerance, and then its cuts.

part of spines

// What the caller asked of an outline.
pub data Layout { page_size: PageSize, width: Width, tolerance: Percent }

// A row's ranges, and the tolerance that they are within.
type Plan<S: Owned> { ranges: List<Range<S>>, tolerance: Percent }

// Plans the row for the keys from `start` up to `end`. `all_costs` are the whole list's, so that
// long keys aren't compared again at every level.
fn plan_row<S: Symbol>(
  keys: [List<S>],
  all_costs: [Size?],
  start: Size,
  end: Size,
  layout: Layout,
) -> Plan<S> {
  require start < end <= keys.size
  proved require keys.is_sorted() and is_boundary(keys, start)
  proved require are_costs(keys, all_costs)
  claim never panics except [problems.add_cost, "deep recursion"]
  claim divides(keys, result.ranges, start, end)
  claim is_settled(keys, start, end, result.ranges, result.tolerance, layout)
  claim result.ranges.size <= layout.width

  // A tab that's too big is divided, so the nesting ends.
  claim result.ranges.size >= 2 or is_page(keys, start, end, layout)

  own = keys[start..end]
  costs = costs_between(all_costs, start, end)
  prove are_costs(own, costs)
  proof each_key_has_an_end(own, costs, own.size)
  count = tab_count(own.size, costs.count(cost => cost is not none), layout)
  proof same_tolerances(own, costs, count)
  tolerance = feasibility.loosened(costs, count, layout.tolerance)

  // Sparing a click beats sparing a letter.
  bounds = best_bounds(own, costs, count, tolerance, layout.page_size)
    else best_bounds(own, costs, count, tolerance, own.size)
    else never
  ranges = labeled_ranges(keys, start, end, bounds)
  prove is_right_count(own, count, layout)
  prove is_right_tolerance(own, count, tolerance, layout)
  prove stay_within(bounds, layout.page_size)
    == every range in ranges { range.end - range.start <= layout.page_size }
  prove is_best_row(own, ranges, count, tolerance, layout)
  Plan { ranges, tolerance }
}

// The number of tabs for `total` items that have this many different keys.
fn tab_count(total: Size, different: Size, layout: Layout) -> Count {
  require 1 <= different <= total
  claim is_fewest(result, total, different, layout)

  if total <= layout.page_size { return 1 }

  most = min(layout.width, different)
  for count in 2..most {
    invariant every fewer in 2..count { not is_roomy(total, fewer, layout) }

    largest = sizes.allowed_sizes(total, count, layout.tolerance).max
    if largest <= layout.page_size { return count }
    prove sizes.is_within(largest, total, count, layout.tolerance)
  }

  most
}
