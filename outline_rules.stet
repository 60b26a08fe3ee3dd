// The terms that an outline's claims are written in, and the laws that follow from them. None of
// this is compiled.

part of spines

// Whether a row of these keys has the number of tabs that the layout calls for.
pub spec fn is_right_count<S: Ordered + Copy + Owned>(
  keys: [List<S>],
  count: Int,
  layout: Layout,
) -> Bool {
  is_fewest(count, keys.size, different_keys(keys), layout)
}

pub spec fn is_fewest(count: Int, total: Int, different: Int, layout: Layout) -> Bool {
  if total <= layout.page_size { return count == 1 }

  most = min(layout.width, different)
  (count == most or (2 <= count < most and is_roomy(total, count, layout)))
    and every fewer in 2..count { not is_roomy(total, fewer, layout) }
}

// Whether the caller's tolerance allows none of `count` tabs to be over the page size.
pub spec fn is_roomy(total: Int, count: Int, layout: Layout) -> Bool {
  every size in layout.page_size + 1..total + 1 {
    not sizes.is_within(size, total, count, layout.tolerance)
  }
}

// Whether a row's tolerance is the caller's, or else is more, and no less would allow any cuts.
pub spec fn is_right_tolerance<S: Ordered + Copy + Owned>(
  keys: [List<S>],
  count: Count,
  used: Percent,
  layout: Layout,
) -> Bool {
  used == layout.tolerance
    or (used > layout.tolerance and every less in 0..used { is_impossible(keys, count, less) })
}

// Whether the ranges are within the tolerance, and keep within the page size if any allowed cuts
// do. No cuts that count have shorter distinguishing prefixes in all.
pub spec fn is_best_row<S: Ordered + Copy + Owned>(
  keys: [List<S>],
  ranges: [Range<S>],
  count: Count,
  tolerance: Percent,
  layout: Layout,
) -> Bool {
  if not (every range in ranges { range.end - range.start <= layout.page_size }) {
    return is_best(keys, ranges, count, tolerance) and every other: List<Size> {
      if is_allowed(keys, other, count, tolerance) { not stay_within(other, layout.page_size) }
    }
  }

  ranges.size == count
    and (every range in ranges {
      sizes.is_within(range.end - range.start, keys.size, count, tolerance)
    })
    and every other: List<Size> {
      if is_allowed(keys, other, count, tolerance) and stay_within(other, layout.page_size) {
        ranges[1..].sum(range => range.label.first.size) <= total_length(keys, other)
      }
    }
}

pub spec fn stay_within(bounds: [Size], largest: Int) -> Bool {
  every i in 1..bounds.size { bounds[i] - bounds[i - 1] <= largest }
}

// Whether these are the ranges and the tolerance of the row for the keys from `start` up to `end`.
pub spec fn is_settled<S: Ordered + Copy + Owned>(
  keys: [List<S>],
  start: Int,
  end: Int,
  ranges: [Range<S>],
  tolerance: Percent,
  layout: Layout,
) -> Bool {
  opaque

  0 <= start < end <= keys.size
    and 1 <= ranges.size <= end - start
    and is_right_count(keys[start..end], ranges.size, layout)
    and is_right_tolerance(keys[start..end], ranges.size, tolerance, layout)
    and is_best_row(keys[start..end], ranges, ranges.size, tolerance, layout)
}

// Whether the keys from `start` up to `end` are within the page size, or are all equal.
pub spec fn is_page<S: Ordered + Copy + Owned>(
  keys: [List<S>],
  start: Int,
  end: Int,
  layout: Layout,
) -> Bool {
  0 <= start < end <= keys.size
    and (end - start <= layout.page_size or every at in start..end { keys[at] == keys[start] })
}

pub spec fn tab_ranges<S: Copy + Owned>(tabs: [Tab<S>]) -> [Range<S>] {
  tabs.map(tab => Range { start: tab.start, end: tab.end, label: tab.label })
}

pub spec fn page_ranges<S: Copy + Owned>(pages: [Page<S>]) -> [Range<S>] {
  pages.map(page => Range { start: page.start, end: page.end, label: page.label })
}

// Whether the ranges run from `start` to `end`, and have the labels that a division's would.
pub spec fn divides<S: Ordered + Copy + Owned>(
  keys: [List<S>],
  ranges: [Range<S>],
  start: Int,
  end: Int,
) -> Bool {
  covers(ranges, start, end) and every range in ranges { is_well_labeled(keys, range) }
}

pub spec fn is_well_labeled<S: Ordered + Copy + Owned>(keys: [List<S>], range: Range<S>) -> Bool {
  opaque

  is_labeled(keys, range) and labels.is_shortest(keys, range.start, range.end, range.label)
}

pub spec fn Row.start(self) -> Int {
  if @tabs.is_empty() { 0 } else { @tabs[0].start }
}

pub spec fn Row.end(self) -> Int {
  if @tabs.is_empty() { 0 } else { @tabs[@tabs.size - 1].end }
}

// Whether each of a row's tabs opens a page, or one of the first `earlier` rows, that has just the
// tab's items and the tab's path.
pub spec fn is_linked<S: Ordered + Copy + Owned>(
  row: Row<S>,
  rows: [Row<S>],
  earlier: Int,
  pages: [Page<S>],
) -> Bool {
  earlier <= rows.size and every position, tab in row.tabs {
    match tab.opens {
      :page(number) => number < pages.size
        and pages[number].start == tab.start
        and pages[number].end == tab.end
        and pages[number].label == tab.label
        and is_step(row.path, position, pages[number].path)
      :row(index) => index < earlier
        and rows[index].start() == tab.start
        and rows[index].end() == tab.end
        and is_step(row.path, position, rows[index].path)
    }
  }
}

pub spec fn is_step(path: [Size], position: Int, longer: [Size]) -> Bool {
  longer == path + [position]
}

// Whether a row is no wider than the layout allows, is settled by its rules, and has as pages just
// the tabs that should be.
pub spec fn is_right_row<S: Ordered + Copy + Owned>(
  keys: [List<S>],
  row: Row<S>,
  layout: Layout,
) -> Bool {
  row.tabs.size <= layout.width
    and is_settled(keys, row.start(), row.end(), tab_ranges(row.tabs), row.tolerance, layout)
    and has_right_pages(keys, row.tabs, layout)
}

pub spec fn has_right_pages<S: Ordered + Copy + Owned>(
  keys: [List<S>],
  tabs: [Tab<S>],
  layout: Layout,
) -> Bool {
  every tab in tabs {
    (tab.opens is :page(_)) == is_page(keys, tab.start, tab.end, layout)
  }
}

// Whether this is the outline of these keys that the caller asked for.
pub spec fn is_outline_of<S: Ordered + Key + Copy + Owned>(
  outline: Outline<S>,
  keys: [List<S>],
  layout: Layout,
) -> Bool {
  outline.keys == keys
    and (every row in outline.rows { is_right_row(outline.keys, row, layout) })
    and every page in outline.pages { is_page(outline.keys, page.start, page.end, layout) }
}

// Whether this is the refusal of keys that are out of order, or of an empty list.
pub spec fn rules_out_outline<S: Ordered + Copy + Owned>(
  refusal: Refusal,
  keys: [List<S>],
) -> Bool {
  match refusal {
    :unsorted(_) => explains(refusal, keys, 1)
    :too_few_keys(found) => found == 0 and keys.is_empty()
    :too_uneven(_) => false
  }
}
