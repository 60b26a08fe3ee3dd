// The lemmas behind the claims in rows.stet and outline.stet.

part of spines

// Whether the search and the rules say the same of these bounds, when sizes stop at `largest`.
spec fn agrees_up_to<S: Ordered + Copy + Owned>(
  keys: [List<S>],
  problem: cuts.Problem,
  bounds: [Size],
  tolerance: Percent,
  largest: Int,
) -> Bool {
  is_solution = cuts.is_solution(problem, bounds)
  is_solution
      == (is_allowed(keys, bounds, problem.count, tolerance) and stay_within(bounds, largest))
    and (not is_solution or cuts.total_cost(problem, bounds) == total_length(keys, bounds))
}

proof fn same_problem_up_to<S: Ordered + Copy + Owned>(
  keys: [List<S>],
  problem: cuts.Problem,
  bounds: [Size],
  tolerance: Percent,
  largest: Int,
) {
  require are_costs(keys, problem.costs)
  require every size in 0..keys.size + 1 {
    (problem.sizes.min <= size <= problem.sizes.max)
      == (sizes.is_within(size, keys.size, problem.count, tolerance) and size <= largest)
  }

  claim agrees_up_to(keys, problem, bounds, tolerance, largest)

  if cuts.is_solution(problem, bounds) { same_costs(keys, problem, bounds, problem.count) }
}

spec fn Draft.start(self) -> Int {
  if @ranges.is_empty() { 0 } else { @ranges[0].start }
}

spec fn Draft.end(self) -> Int {
  if @ranges.is_empty() { 0 } else { @ranges[@ranges.size - 1].end }
}

// Where the ranges that aren't yet tabs begin.
spec fn Draft.reached(self) -> Int {
  if @row.tabs.size < @ranges.size { @ranges[@row.tabs.size].start } else { @end() }
}

// Whether a draft has the right ranges, and has made the right tabs of the first ones.
spec fn is_right_draft<S: Ordered + Copy + Owned>(
  keys: [List<S>],
  draft: Draft<S>,
  layout: Layout,
) -> Bool {
  opaque

  Draft { ranges, row } = draft
  row.tabs.size <= ranges.size <= layout.width
    and divides(keys, ranges, draft.start(), draft.end())
    and is_settled(keys, draft.start(), draft.end(), ranges, row.tolerance, layout)
    and (ranges.size >= 2 or is_page(keys, draft.start(), draft.end(), layout))
    and (every i, tab in row.tabs {
      tab.start == ranges[i].start and tab.end == ranges[i].end and tab.label == ranges[i].label
    })
    and has_right_pages(keys, row.tabs, layout)
}

// Whether `draft` is the row for the next tab of the one above it, or else for the whole list.
spec fn is_below<S: Ordered + Copy + Owned>(
  keys: [List<S>],
  draft: Draft<S>,
  above: [Draft<S>],
  depth: Int,
  layout: Layout,
) -> Bool {
  if not (0 < depth <= above.size) {
    return draft.start() == 0 and draft.end() == keys.size and draft.row.path.is_empty()
  }

  Draft { ranges, row } = above[depth - 1]
  row.tabs.size < ranges.size
    and ranges[row.tabs.size].start == draft.start()
    and ranges[row.tabs.size].end == draft.end()
    and not is_page(keys, draft.start(), draft.end(), layout)
    and is_step(row.path, row.tabs.size, draft.row.path)
}

// In a sorted list, the keys between two equal ones are equal too.
proof fn equal_between<S: Ordered + Copy + Owned>(keys: [List<S>], start: Int, end: Int) {
  require keys.is_sorted(), 0 <= start < end <= keys.size
  claim every at in start..end {
    if keys[start] == keys[end - 1] { keys[at] == keys[start] }
  } by {
    keys_rise(keys, start, at)
    keys_rise(keys, at, end - 1)
  }
}
