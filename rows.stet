// Settles one row of an outline: its number of tabs, then its tolerance, and then its cuts.

part of spines

// What the caller asked of an outline.
pub data Layout { page_size: PageSize, width: Width, tolerance: Percent }

// A row's ranges, and the tolerance that they are within.
type Plan<S: Owned> { ranges: List<Range<S>>, tolerance: Percent }

// Plans the row for the keys from `start` up to `end`. `all_costs` are the whole list's, so that
// long keys aren't compared again at every level.
fn plan_row<S: Ordered + Copy + Owned>(
  keys: [List<S>],
  all_costs: [Size?],
  start: Size,
  end: Size,
  layout: Layout,
) -> Plan<S> {
  costs = costs_between(all_costs, start, end)
  count = tab_count(end - start, costs.count(cost => cost is not none), layout)
  tolerance = unevenness.loosened(costs, count, layout.tolerance)
  bounds = row_bounds(costs, count, tolerance, layout.page_size)
  Plan { ranges: labeled_ranges(keys, start, end, bounds), tolerance }
}

// What `cut_costs` would give for just the keys from `start` up to `end`.
fn costs_between(all_costs: [Size?], start: Size, end: Size) -> List<Size?> {
  var costs = copy all_costs[start..end + 1]
  costs[0] = none
  costs[end - start] = 0
  costs
}

// The number of tabs for `total` items that have this many different keys.
fn tab_count(total: Size, different: Size, layout: Layout) -> Count {
  if total <= layout.page_size { return 1 }

  most = min(layout.width, different)
  for count in 2..most {
    if sizes.allowed_sizes(total, count, layout.tolerance).max <= layout.page_size { return count }
  }

  most
}

// The cheapest cuts that keep every tab within the page size, or else the cheapest of all. There
// have to be some within the tolerance.
fn row_bounds(
  take costs: List<Size?>,
  count: Count,
  tolerance: Percent,
  page_size: PageSize,
) -> List<Size> {
  allowed = sizes.allowed_sizes(costs.size - 1, count, tolerance)
  if allowed.min <= page_size < allowed.max {
    short = cuts.Problem { costs, count, sizes: sizes.Sizes { min: allowed.min, max: page_size } }
    if cuts.cheapest_bounds(short) is some(bounds) { return bounds }
  }

  cuts.cheapest_bounds(cuts.Problem { costs, count, sizes: allowed }) else never
}
