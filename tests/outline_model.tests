// Compares outlines of short lists with a model that tries every way to cut each row. The model is
// written from the rules in NOTES.md, and calls nothing of the package's.

import random
import spines { Outline, Row }
import ./model

data Request { page_size: Int, width: Int, tolerance: Int }

// The largest size that's within the tolerance of the average, or is the whole number above it.
fn largest_size(items: Int, count: Int, tolerance: Int) -> Int {
  max(items * (100 + tolerance) / (100 * count), items.ceil_div(count))
}

fn expected_count(keys: [List<u8>], request: Request) -> Int {
  if keys.size <= request.page_size { return 1 }

  var count = 2
  while largest_size(keys.size, count, request.tolerance) > request.page_size { count += 1 }
  min(count, min(request.width, Set.of(keys).size))
}

fn expected_tolerance(keys: [List<u8>], count: Int, wanted: Int) -> Int {
  all = model.all_cuts(keys.size, count)
  var tolerance = wanted
  while all.all(cuts => model.total_length(keys, cuts, tolerance) is none) { tolerance += 1 }
  tolerance
}

fn largest_tab(items: Int, cuts: [Int]) -> Int {
  var largest = 0, start = 0
  for end in cuts + [items] {
    largest = max(largest, end - start)
    start = end
  }

  largest
}

// Of cuts that are as short and as even, a division takes those whose last ones are earliest.
fn expected_cuts(keys: [List<u8>], count: Int, tolerance: Int, page_size: Int) -> List<Int> {
  allowed = model.all_cuts(keys.size, count)
    .filter(cuts => model.total_length(keys, cuts, tolerance) is not none)
  best = allowed.min_by(
    cuts => (
      largest_tab(keys.size, cuts) > page_size,
      model.total_length(keys, cuts, tolerance) else never,
      model.unevenness(keys.size, cuts),
      cuts.reversed(),
    )
  )

  best else panic("the tolerance allows some cuts")
}

fn expected_label(keys: [List<u8>], start: Int, end: Int) -> spines.Label<u8> {
  length = if start == 0 { 1 } else { model.distinguishing_length(keys[start - 1], keys[start]) }
  first = keys[start].first_items(length)
  last = model.shortest_last_half(first, keys[end - 1], keys.get(end) else [])
  spines.Label { first, last }
}

// How many of each thing a walk has met.
data Seen { pages: Int = 0, rows: Int = 0, loosened: Int = 0 }

// Checks the row for the keys from `start` up to `end`, and everything below it.
fn check_row(
  outline: Outline<u8>,
  request: Request,
  row: Row<u8>,
  path: [Size],
  start: Int,
  end: Int,
  edit seen: Seen,
) {
  keys = outline.keys
  count = expected_count(keys[start..end], request)
  tolerance = expected_tolerance(keys[start..end], count, request.tolerance)
  cuts = expected_cuts(keys[start..end], count, tolerance, request.page_size).map(at => start + at)
  expect row.tolerance == tolerance and row.path == path
  expect row.tabs.map(tab => Int(tab.start)) == [start].list() + cuts
  expect row.tabs.map(tab => Int(tab.end)) == cuts + [end]
  seen.rows += 1
  if tolerance > request.tolerance { seen.loosened += 1 }

  for position, tab in row.tabs {
    expect tab.label == expected_label(keys, tab.start, tab.end)
    if tab.size() <= request.page_size or Set.of(keys[tab.start..tab.end]).size == 1 {
      expect tab.opens == :page(seen.pages)
      expect outline.pages[seen.pages]
        == spines.Page { start: tab.start, end: tab.end, label: tab.label, path: path + [position] }
      seen.pages += 1
    } else {
      :row(index) = tab.opens else panic("a tab that's too big opens a row")
      check_row(
        outline,
        request,
        outline.rows[index],
        path + [position],
        tab.start,
        tab.end,
        edit seen,
      )
    }
  }
}

fn random_request(edit rng: random.Rng) -> Request {
  tolerance = model.tolerances[rng.below(model.tolerances.size)]
  Request { page_size: 1 + rng.below(5), width: 2 + rng.below(4), tolerance }
}

// Often one key is repeated, since that's what makes a row loosen its tolerance.
fn random_keys(edit rng: random.Rng, size: Size) -> model.Keys {
  keys = model.random_keys(edit rng, size - rng.below(size) * rng.below(2))
  (keys + List.filled(size - keys.size, keys[rng.below(keys.size)])).sorted()
}

fn nested(keys: model.Keys, request: Request) -> Outline<u8> {
  spines.nest_keys(keys, request.page_size, request.width, request.tolerance)
}

test "every row, tab and page is the one that the rules give" {
  var rng = random.new(9), nested_deeper = 0, loosened = 0
  for _ in 0..800 {
    keys = random_keys(edit rng, 1 + rng.below(11))
    request = random_request(edit rng)
    outline = nested(keys, request)
    expect outline.keys == keys

    var seen = Seen {}
    check_row(outline, request, outline.top(), [], 0, keys.size, edit seen)
    expect seen.pages == outline.pages.size and seen.rows == outline.rows.size
    if seen.rows > 1 { nested_deeper += 1 }
    if seen.loosened > 0 { loosened += 1 }
  }

  expect 100 < nested_deeper < 400 and 30 < loosened < 400  // Each outcome was tried.
}

test "a row whose tabs can't all fit a page has the cuts of a division, ties included" (seed: u32) {
  var rng = random.new(seed)
  keys = random_keys(edit rng, 30 + rng.below(60))  // More than five pages of five.
  top = copy nested(keys, random_request(edit rng)).top()
  division = spines.divide_keys(keys, top.tabs.size, top.tolerance)
  expect top.tabs.map(tab => (tab.end, tab.label))
    == division.ranges.map(range => (range.end, range.label))
}

// What a reader would do with only the labels. Returns the page, and the tabs that were taken.
fn follow(outline: Outline<u8>, row: Row<u8>, key: [u8]) -> (Size, List<Size>) {
  position = row.tabs.find_last_where(tab => tab.label.first <= key) else 0
  (page, rest) = match row.tabs[position].opens {
    :page(number) => (number, List<Size>())
    :row(index) => follow(outline, outline.rows[index], key)
  }

  (page, [Size(position)].list() + rest)
}

test "the rows, the pages' labels and find lead any key to the same page" (seed: u32) {
  var rng = random.new(seed)
  keys = random_keys(edit rng, 1 + rng.below(80))
  outline = nested(keys, random_request(edit rng))
  for at, key in keys {
    page = outline.pages[outline.find(key)]
    expect page.start <= at < page.end
  }

  // These may be longer than the items' keys, and have a letter that those lack.
  others = List.filled_by(50, _ => List.filled_by(rng.below(7), _ => u8(rng.below(4))))
  for key in keys + others {
    number = outline.find(key)
    expect follow(outline, outline.top(), key) == (number, outline.pages[number].path)
    expect number == (outline.pages.find_last_where(page => page.label.first <= key) else 0)
  }
}
