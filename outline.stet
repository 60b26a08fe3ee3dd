// Nests rows of tabs until every page is short.

part of spines

// What a tab opens, by its index in the outline's `pages` or `rows`.
pub type Target = page(Size) | row(Size)

// Holds the items from `start` up to `end` of the whole list, as a range does.
pub data Tab<S: Owned> { start: Size, end: Size, label: Label<S>, opens: Target }

pub fn Tab.size(self) -> Int {
  claim never panics

  @end - @start
}

// `tolerance` is the one that this row used. `path` leads to the tab that opens the row, and is
// empty for the top one.
pub data Row<S: Owned> { tabs: List<Tab<S>>, tolerance: Percent, path: List<Size> }

// A tab that opens no row. `path` has the position of the tab to take in each row from the top.
pub data Page<S: Owned> { start: Size, end: Size, label: Label<S>, path: List<Size> }

pub fn Page.size(self) -> Int {
  claim never panics

  @end - @start
}

// The pages are in order. Each row comes after the rows that it opens, so the top one is last.
pub type Outline<S: Symbol> {
  pub readonly keys: List<List<S>>,
  pub readonly rows: List<Row<S>>,
  pub readonly pages: List<Page<S>>,
}
  claim @keys.is_sorted()
  claim divides(@keys, page_ranges(@pages), 0, @keys.size)
  claim every row in @rows { divides(@keys, tab_ranges(row.tabs), row.start(), row.end()) }
  claim every index, row in @rows { is_linked(row, @rows, index, @pages) }
  claim @rows.last() is some(top)
    and top.start() == 0
    and top.end() == @keys.size
    and top.path.is_empty()

// Divides items that are sorted by `key` into a row of at most `width` tabs, and each tab into
// another row, until it holds no more than `page_size` items or all its keys are equal. It calls
// `key` once for each item.
pub fn nest<Item, S: Symbol>(
  items: [Item],
  key: fn(Item) -> List<S>,
  page_size: PageSize,
  width: Width,
  tolerance: Percent = default_tolerance,
) -> Outline<S> fails Refusal {
  spec keys = items.map(key)
  claim if succeeds {
    is_outline_of(result, keys, Layout { page_size, width, tolerance })
  }

  claim if fails refusal { rules_out_outline(refusal, keys) }
  claim never panics except [problems.add_cost, "deep recursion"]
  claim terminates

  nest_keys(items.map(key), page_size, width, tolerance)
}

// The same as `nest`, for a key that's text. Its symbols are characters, in the order of `<`.
pub fn nest_text<Item>(
  items: [Item],
  key: fn(Item) -> Text,
  page_size: PageSize,
  width: Width,
  tolerance: Percent = default_tolerance,
) -> Outline<Char> fails Refusal {
  spec keys = items.map(item => key(item).char_list())
  claim if succeeds {
    is_outline_of(result, keys, Layout { page_size, width, tolerance })
  }

  claim if fails refusal { rules_out_outline(refusal, keys) }
  claim never panics except [problems.add_cost, "deep recursion"]
  claim terminates

  nest(items, item => key(item).char_list(), page_size, width, tolerance)
}

// The same as `nest`, for a list of the keys themselves.
pub fn nest_keys<S: Symbol>(
  take keys: List<List<S>>,
  page_size: PageSize,
  width: Width,
  tolerance: Percent = default_tolerance,
) -> Outline<S> fails Refusal {
  claim if succeeds {
    is_outline_of(result, old keys, Layout { page_size, width, tolerance })
  }

  claim if fails refusal { rules_out_outline(refusal, old keys) }
  claim never panics except [problems.add_cost, "deep recursion"]
  claim terminates

  check_sorted(keys)
  if keys.is_empty() { fail :too_few_keys(0) }

  outline_of(keys, Layout { page_size, width, tolerance })
}

// The row that divides the whole list.
pub fn Outline.top(self) -> read Row<S> {
  claim never panics
  claim result.start() == 0 and result.end() == @keys.size and result.path.is_empty()

  @rows[@rows.size - 1]
}

// Returns the index of the page for any key, going by the labels alone, as `Division.find` does.
// Following the key down the rows leads to the same page.
pub fn Outline.find(self, key: [S]) -> Size {
  claim never panics
  claim terminates
  claim result < @pages.size

  // It's the last page whose label doesn't start after the key, or else the first page.
  claim result == 0 or @pages[result].label.first <= key
  claim every later in result + 1..@pages.size { key < @pages[later].label.first }

  // An item's key leads to the page that holds the item.
  claim every number, page in @pages {
    every at in page.start..page.end {
      if @keys.get(at) == key { result == number }
    }
  }

  proof labels_bound_keys(as_division(self))
  proof labels_rise(as_division(self))

  @pages[1..].partition_point(page => page.label.first <= key)
}

// A row that's being built. Its ranges become tabs one by one, once it's known what each opens.
type Draft<S: Owned> { ranges: List<Range<S>>, row: Row<S> }

fn Draft.new(take plan: Plan<S>, take path: List<Size>) -> Draft<S> {
  Draft { ranges: plan.ranges, row: Row { tabs: [], tolerance: plan.tolerance, path } }
}

fn Draft.add_tab<S: Copy + Owned>(edit self, opens: Target) {
  Range { start, end, label } = @ranges[@row.tabs.size]
  @row.tabs.push(Tab { start, end, label, opens })
}

// Goes depth first, so that it meets the pages in order. Keys that grow longer and longer can nest
// thousands of rows deep, so the unfinished rows wait in a list and not on the call stack.
fn outline_of<S: Symbol>(take keys: List<List<S>>, layout: Layout) -> Outline<S> {
  proved require keys.is_sorted() and keys.size > 0
  claim is_outline_of(result, old keys, layout)
  claim never panics except [problems.add_cost, "deep recursion"]
  claim terminates

  costs = cut_costs(keys)
  var rows = List<Row<S>>(), pages = List<Page<S>>(), above = List<Draft<S>>()
  var draft = Draft.new(plan_row(keys, costs, 0, keys.size, layout), [])
  loop {
    invariant is_right_draft(keys, draft, layout)
    invariant is_below(keys, draft, above, above.size, layout)
    invariant is_linked(draft.row, rows, rows.size, pages)
    invariant every waiting in above { is_right_draft(keys, waiting, layout) }
    invariant every depth, waiting in above { is_below(keys, waiting, above, depth, layout) }
    invariant every waiting in above { is_linked(waiting.row, rows, rows.size, pages) }
    invariant every row in rows { is_right_row(keys, row, layout) }
    invariant every row in rows { divides(keys, tab_ranges(row.tabs), row.start(), row.end()) }
    invariant every index, row in rows { is_linked(row, rows, index, pages) }
    invariant every page in pages { is_page(keys, page.start, page.end, layout) }
    invariant if pages.is_empty() {
      draft.reached() == 0
    } else {
      divides(keys, page_ranges(pages), 0, draft.reached())
    }

    // Each pass adds a page, finishes a row or goes down to a smaller one.
    decreases (
      keys.size - draft.reached(),
      if draft.row.tabs.size == draft.ranges.size { above.size + 1 } else { 0 },
      draft.end() - draft.start(),
    )

    if draft.row.tabs.size == draft.ranges.size {
      prove tab_ranges(draft.row.tabs) == draft.ranges
      rows.push(draft.row)
      draft = above.pop() else break
      draft.add_tab(:row(rows.size - 1))
      continue
    }

    Range { start, end, label } = draft.ranges[draft.row.tabs.size]
    path = draft.row.path + [draft.row.tabs.size]
    prove has_right_label(keys, draft.ranges[draft.row.tabs.size])
    proof equal_between(keys, start, end)
    if end - start <= layout.page_size or keys[start] == keys[end - 1] {
      pages.push(Page { start, end, label, path })
      draft.add_tab(:page(pages.size - 1))
    } else {
      above.push(draft)
      draft = Draft.new(plan_row(keys, costs, start, end, layout), path)
    }
  }

  Outline { keys, rows, pages }
}
