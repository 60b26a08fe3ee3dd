// The lemmas behind the claims in rows.stet and outline.stet.

part of spines

spec fn Draft.start(self) -> Int {
  if @ranges.is_empty() { 0 } else { @ranges[0].start }
}

spec fn Draft.end(self) -> Int {
  if @ranges.is_empty() { 0 } else { @ranges[@ranges.size - 1].end }
}

// Where the ranges that aren't yet tabs begin.
spec fn Draft.reached(self) -> Int {
  if @row.tabs.size < @ranges.size { @ranges[@row.tabs.size].start } else { @end() }
}

// Whether a draft has the right ranges, and has made the right tabs of the first ones.
spec fn is_right_draft<S: Symbol>(keys: [List<S>], draft: Draft<S>, layout: Layout) -> Bool {
  opaque

  Draft { ranges, row } = draft
  row.tabs.size <= ranges.size <= layout.width
    and divides(keys, ranges, draft.start(), draft.end())
    and is_settled(keys, draft.start(), draft.end(), ranges, row.tolerance, layout)
    and (ranges.size >= 2 or is_page(keys, draft.start(), draft.end(), layout))
    and (every i, tab in row.tabs {
      tab.start == ranges[i].start and tab.end == ranges[i].end and tab.label == ranges[i].label
    })
    and has_right_pages(keys, row.tabs, layout)
}

// Whether `draft` is the row for the next tab of the one above it, or else for the whole list.
spec fn is_below<S: Symbol>(
  keys: [List<S>],
  draft: Draft<S>,
  above: [Draft<S>],
  depth: Int,
  layout: Layout,
) -> Bool {
  if not (0 < depth <= above.size) {
    return draft.start() == 0 and draft.end() == keys.size and draft.row.path.is_empty()
  }

  Draft { ranges, row } = above[depth - 1]
  row.tabs.size < ranges.size
    and ranges[row.tabs.size].start == draft.start()
    and ranges[row.tabs.size].end == draft.end()
    and not is_page(keys, draft.start(), draft.end(), layout)
    and is_step(row.path, row.tabs.size, draft.row.path)
}

// In a sorted list, the keys between two equal ones are equal too.
proof fn equal_between<S: Symbol>(keys: [List<S>], start: Int, end: Int) {
  require keys.is_sorted(), 0 <= start < end <= keys.size
  claim every at in start..end {
    if keys[start] == keys[end - 1] { keys[at] == keys[start] }
  } by {
    // It's no less than the first, and no more than the last.
    keys_rise(keys, start, at)
    keys_rise(keys, at, end - 1)
  }
}

// The pages as a division of the whole list, so that what's known of divisions applies to them.
spec fn as_division<S: Symbol>(outline: Outline<S>) -> Division<S> {
  Division { keys: outline.keys, ranges: page_ranges(outline.pages) }
}

// The distinguishing prefix at a cut.
spec fn prefix_at<S: Symbol>(keys: [List<S>], at: Int) -> [S] {
  opaque

  if 0 < at < keys.size { keys[at].first_items(prefix_length(keys, at)) } else { [] }
}

// A label's first half depends only on where its range starts, so it's the same in every row.
proof fn label_starts_with_prefix<S: Symbol>(keys: [List<S>], range: Range<S>) {
  require has_right_label(keys, range), range.start > 0
  claim range.label.first == prefix_at(keys, range.start)
}

// Whether a key has reached the prefix at `start`, and hasn't reached the one at `end`.
spec fn belongs<S: Symbol>(keys: [List<S>], start: Int, end: Int, key: [S]) -> Bool {
  (start == 0 or prefix_at(keys, start) <= key) and (end == keys.size or key < prefix_at(keys, end))
}

// A key belongs on no page but the one that `find` gives.
proof fn belongs_on_one_page<S: Symbol>(outline: Outline<S>, key: [S], number: Int) {
  require 0 <= number < outline.pages.size
  require belongs(outline.keys, outline.pages[number].start, outline.pages[number].end, key)
  claim outline.find(key) == number

  ranges = page_ranges(outline.pages)
  labels_rise(as_division(outline))
  if number > 0 { label_starts_with_prefix(outline.keys, ranges[number]) }
  if number + 1 < ranges.size { label_starts_with_prefix(outline.keys, ranges[number + 1]) }

  found = outline.find(key)
  prove number <= found  // The key has reached this page's label.

  // The labels rise, so a key that's before the next page's is before all the later ones too.
  if number < found {
    prove key < ranges[number + 1].label.first
    prove ranges[number + 1].label.first <= ranges[found].label.first
    prove ranges[found].label.first <= key
  }
}

// A key that belongs in a row belongs under the tab that it takes there.
proof fn belongs_under_tab<S: Symbol>(keys: [List<S>], row: Row<S>, key: [S]) {
  require divides(keys, tab_ranges(row.tabs), row.start(), row.end())
  require belongs(keys, row.start(), row.end(), key)
  claim row.tabs.get(tab_taken(row, key)) is some(tab) and belongs(keys, tab.start, tab.end, key)

  (ranges, position) = (tab_ranges(row.tabs), tab_taken(row, key))
  if position > 0 { label_starts_with_prefix(keys, ranges[position]) }
  if position + 1 < ranges.size { label_starts_with_prefix(keys, ranges[position + 1]) }
}

// From any row that a key belongs in, it takes the rest of its page's path.
proof fn leads_down_from<S: Symbol>(outline: Outline<S>, key: [S], index: Int) {
  require 0 <= index < outline.rows.size
  require belongs(outline.keys, outline.rows[index].start(), outline.rows[index].end(), key)
  decreases index

  spec found = outline.find(key)
  spec path = outline.pages[found].path
  claim path.starts_with(outline.rows[index].path)
    and leads_down(outline.rows, index, key, path[outline.rows[index].path.size..], found)

  row = outline.rows[index]
  belongs_under_tab(outline.keys, row, key)
  prove is_linked(row, outline.rows, index, outline.pages)
  match row.tabs[tab_taken(row, key)].opens {
    :page(number) => belongs_on_one_page(outline, key, number)
    :row(below) => leads_down_from(outline, key, below)
  }
}
