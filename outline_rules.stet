// The terms that an outline's claims are written in, and the laws that follow from them. None of
// this is compiled.

part of spines

// Following any key down from the top row, by the labels alone, ends on the page that `find` gives.
// The tabs that it takes are that page's path.
pub proof fn rows_lead_to_found_page<S: Symbol>(outline: Outline<S>, key: [S]) {
  spec found = outline.find(key)
  claim leads_down(outline.rows, outline.rows.size - 1, key, outline.pages[found].path, found)

  leads_down_from(outline, key, outline.rows.size - 1)
}

// Every item is on a page, and on only one.
pub proof fn each_item_has_one_page<S: Symbol>(outline: Outline<S>, at: Size) {
  require at < outline.keys.size
  claim any page in outline.pages { is_on(page, at) }
  claim every j, later in outline.pages {
    every i in 0..j { not (is_on(outline.pages[i], at) and is_on(later, at)) }
  }

  each_item_has_one_range(as_division(outline), at)
}

// Items with equal keys are on the same page.
pub proof fn equal_keys_share_a_page<S: Symbol>(outline: Outline<S>, a: Size, b: Size) {
  require a < outline.keys.size, b < outline.keys.size, outline.keys[a] == outline.keys[b]
  claim every page in outline.pages { is_on(page, a) == is_on(page, b) }

  equal_keys_stay_together(as_division(outline), a, b)
}

pub spec fn is_on<S: Owned>(page: Page<S>, at: Int) -> Bool { page.start <= at < page.end }

// Whether a row of these keys has the number of tabs that the layout calls for.
pub spec fn is_right_count<S: Symbol>(keys: [List<S>], count: Int, layout: Layout) -> Bool {
  is_fewest(count, keys.size, different_keys(keys), layout)
}

pub spec fn is_fewest(count: Int, total: Int, different: Int, layout: Layout) -> Bool {
  if total <= layout.page_size { return count == 1 }

  most = min(layout.width, different)
  (count == most or (2 <= count < most and is_roomy(total, count, layout)))
    and every fewer in 2..count { not is_roomy(total, fewer, layout) }
}

// Whether the caller's tolerance allows none of `count` tabs to be over the page size.
pub spec fn is_roomy(total: Int, count: Int, layout: Layout) -> Bool {
  every size in layout.page_size + 1..total + 1 {
    not sizes.is_within(size, total, count, layout.tolerance)
  }
}

// Whether a row's tolerance is the caller's, or else is more, and no less would allow any cuts.
pub spec fn is_right_tolerance<S: Symbol>(
  keys: [List<S>],
  count: Count,
  used: Percent,
  layout: Layout,
) -> Bool {
  used == layout.tolerance
    or (used > layout.tolerance and every less in 0..used { is_impossible(keys, count, less) })
}

// Whether the ranges are within the tolerance, and keep within the page size if any allowed cuts
// do. No cuts that count are shorter, or are as short and give more even sizes.
pub spec fn is_best_row<S: Symbol>(
  keys: [List<S>],
  ranges: [Range<S>],
  count: Count,
  tolerance: Percent,
  layout: Layout,
) -> Bool {
  if not (every range in ranges { range.end - range.start <= layout.page_size }) {
    return is_best(keys, ranges, count, tolerance) and every other: List<Size> {
      if is_allowed(keys, other, count, tolerance) { not stay_within(other, layout.page_size) }
    }
  }

  ranges.size == count
    and (every range in ranges {
      sizes.is_within(range.end - range.start, keys.size, count, tolerance)
    })
    and every other: List<Size> {
      if is_allowed(keys, other, count, tolerance) and stay_within(other, layout.page_size) {
        rank_of_ranges(ranges) <= rank(keys, other)
      }
    }
}

// Whether these are the ranges and the tolerance of the row for the keys from `start` up to `end`.
pub spec fn is_settled<S: Symbol>(
  keys: [List<S>],
  start: Int,
  end: Int,
  ranges: [Range<S>],
  tolerance: Percent,
  layout: Layout,
) -> Bool {
  opaque

  0 <= start < end <= keys.size
    and 1 <= ranges.size <= end - start
    and is_right_count(keys[start..end], ranges.size, layout)
    and is_right_tolerance(keys[start..end], ranges.size, tolerance, layout)
    and is_best_row(keys[start..end], ranges, ranges.size, tolerance, layout)
}

// Whether the keys from `start` up to `end` are within the page size, or are all equal.
pub spec fn is_page<S: Symbol>(keys: [List<S>], start: Int, end: Int, layout: Layout) -> Bool {
  0 <= start < end <= keys.size
    and (end - start <= layout.page_size or every at in start..end { keys[at] == keys[start] })
}

pub spec fn tab_ranges<S: Copy + Owned>(tabs: [Tab<S>]) -> [Range<S>] {
  tabs.map(tab => Range { start: tab.start, end: tab.end, label: tab.label })
}

pub spec fn page_ranges<S: Copy + Owned>(pages: [Page<S>]) -> [Range<S>] {
  pages.map(page => Range { start: page.start, end: page.end, label: page.label })
}

pub spec fn Row.start(self) -> Int {
  if @tabs.is_empty() { 0 } else { @tabs[0].start }
}

pub spec fn Row.end(self) -> Int {
  if @tabs.is_empty() { 0 } else { @tabs[@tabs.size - 1].end }
}

// Whether each of a row's tabs opens a page, or one of the first `earlier` rows, that has just the
// tab's items and the tab's path.
pub spec fn is_linked<S: Symbol>(
  row: Row<S>,
  rows: [Row<S>],
  earlier: Int,
  pages: [Page<S>],
) -> Bool {
  earlier <= rows.size and every position, tab in row.tabs {
    match tab.opens {
      :page(number) => number < pages.size
        and pages[number].start == tab.start
        and pages[number].end == tab.end
        and pages[number].label == tab.label
        and is_step(row.path, position, pages[number].path)
      :row(index) => index < earlier
        and rows[index].start() == tab.start
        and rows[index].end() == tab.end
        and is_step(row.path, position, rows[index].path)
    }
  }
}

pub spec fn is_step(path: [Size], position: Int, longer: [Size]) -> Bool {
  longer == path + [position]
}

// Whether a row is no wider than the layout allows, is settled by its rules, and has as pages just
// the tabs that should be.
pub spec fn is_right_row<S: Symbol>(keys: [List<S>], row: Row<S>, layout: Layout) -> Bool {
  row.tabs.size <= layout.width
    and is_settled(keys, row.start(), row.end(), tab_ranges(row.tabs), row.tolerance, layout)
    and has_right_pages(keys, row.tabs, layout)
}

pub spec fn has_right_pages<S: Symbol>(keys: [List<S>], tabs: [Tab<S>], layout: Layout) -> Bool {
  every tab in tabs {
    (tab.opens is :page(_)) == is_page(keys, tab.start, tab.end, layout)
  }
}

// Whether this is the outline of these keys that the caller asked for.
pub spec fn is_outline_of<S: Symbol>(outline: Outline<S>, keys: [List<S>], layout: Layout) -> Bool {
  outline.keys == keys
    and (every row in outline.rows { is_right_row(outline.keys, row, layout) })
    and every page in outline.pages { is_page(outline.keys, page.start, page.end, layout) }
}

// Whether this is the refusal of keys that are out of order, or of an empty list.
pub spec fn rules_out_outline<S: Symbol>(refusal: Refusal, keys: [List<S>]) -> Bool {
  match refusal {
    :unsorted(_) => explains(refusal, keys, 1)
    :too_few_keys(found) => found == 0 and keys.is_empty()
    :too_uneven(_) => false
  }
}

// The tab that a reader takes: the last whose label doesn't start after the key, or else the first.
pub spec fn tab_taken<S: Symbol>(row: Row<S>, key: [S]) -> Int {
  row.tabs.find_last_where(tab => tab.label.first <= key) else 0
}

// Whether following a key down from the row at `index` takes the tabs in `path`, and ends on
// `page`.
pub spec fn leads_down<S: Symbol>(
  rows: [Row<S>],
  index: Int,
  key: [S],
  path: [Size],
  page: Int,
) -> Bool {
  decreases path.size

  if path.is_empty() { return false }
  row = rows.get(index) else return false
  tab = row.tabs.get(tab_taken(row, key)) else return false
  path[0] == tab_taken(row, key) and match tab.opens {
    :page(number) => number == page and path.size == 1
    :row(below) => leads_down(rows, below, key, path[1..], page)
  }
}
