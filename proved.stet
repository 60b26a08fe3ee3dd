// This file is only here for its proofs, and the package's users can't import it.

import ./labels { shown_halves }
import ./problems
import ./spines { Count, Label, Layout, Percent, Symbol }

pub data Request { count: Count, tolerance: Percent }
pub data Session { at: Size, first: Request, subdivisions: List<(Size, Request)> }

pub data Item<Key: Owned> { id: Int, key: Key }

// An item's key leads to its range after a division and any subdivisions, including refused ones.
// Nothing on the way panics, so the calls can't `require` more than is tested here.
fn is_found<S: Symbol>(items: [Item<List<S>>], session: Session) -> Bool {
  claim result
  claim never panics except [problems.add_cost, "deep recursion"]

  Session { at, first, subdivisions } = session
  if at >= items.size { return true }
  var division = spines.divide(items, item => item.key, first.count, first.tolerance) catch _ {
    return true
  }

  for (index, request) in subdivisions {
    if index >= division.ranges.size { continue }
    division.subdivide(index, request.count, request.tolerance) catch _ { continue }
  }

  proof spines.each_item_has_one_range(division, at)
  proof spines.equal_keys_stay_together(division, at, at)  // This has it proved for S.
  range = division.ranges[find_any(division, items[at].key)]
  range.start <= at < range.end
}

// `find` can't `require` anything of its key, so one that no item has is looked up too.
fn find_any<S: Symbol>(division: spines.Division<S>, key: [S]) -> Size {
  claim never panics

  division.find(key)
}

// The same for a key that's text, which is looked up by its characters.
pub fn text_is_found(items: [Item<Text>], at: Size, request: Request) -> Bool {
  claim result
  claim never panics except [problems.add_cost, "deep recursion"]

  if at >= items.size { return true }
  Request { count, tolerance } = request
  division = spines.divide_text(items, item => item.key, count, tolerance) catch _ { return true }
  proof spines.each_item_has_one_range(division, at)
  range = division.ranges[division.find(items[at].key.char_list())]
  range.start <= at < range.end
}

// A sorted list is never refused an outline. An item's key leads to the page that holds it, which
// is short unless all its keys are equal, and no row is too wide.
fn is_on_short_page<S: Symbol>(items: [Item<List<S>>], at: Size, layout: Layout) -> Bool {
  claim result
  claim never panics except [problems.add_cost, "deep recursion"]

  if at >= items.size { return true }
  Layout { page_size, width, tolerance } = layout
  outline = spines.nest(items, item => item.key, page_size, width, tolerance) catch refusal {
    return refusal is :unsorted(later) and items[later].key < items[later - 1].key
  }

  key = items[at].key
  proof spines.each_item_has_one_page(outline, at)
  proof spines.equal_keys_share_a_page(outline, at, at)  // This has it proved for S.
  proof spines.rows_lead_to_found_page(outline, key)     // So does this.
  page = outline.pages[find_any_page(outline, key)]
  page.start <= at < page.end
    and (page.size() <= page_size or items[page.start..page.end].all(item => item.key == key))
    and outline.top().tabs.size <= width
    and outline.rows.all(row => row.tabs.size <= width)
}

fn find_any_page<S: Symbol>(outline: spines.Outline<S>, key: [S]) -> Size {
  claim never panics

  outline.find(key)
}

// The same lookup for a key that's text.
pub fn text_is_on_page(items: [Item<Text>], at: Size, layout: Layout) -> Bool {
  claim result
  claim never panics except [problems.add_cost, "deep recursion"]

  if at >= items.size { return true }
  Layout { page_size, width, tolerance } = layout
  outline = spines.nest_text(items, item => item.key, page_size, width, tolerance) catch refusal {
    return refusal is :unsorted(_)
  }

  proof spines.each_item_has_one_page(outline, at)
  page = outline.pages[outline.find(items[at].key.char_list())]
  page.start <= at < page.end
}

// The marks are these five, as characters or as whole graphemes.
claim every symbol: Char {
  Symbol.is_mark(symbol) == (symbol is ' ' | ',' | '.' | '-' | '\'')
}

claim every symbol: Text {
  Symbol.is_mark(symbol) == (symbol is " " | "," | "." | "-" | "'")
}

spec fn ends_on_mark<S: Symbol>(half: [S]) -> Bool {
  half.last() is some(last) and Symbol.is_mark(last)
}

// A written label has lost only marks. It ends on one only if it couldn't do without it.
pub proof fn drops_just_marks<S: Symbol>(label: Label<S>) {
  spec whole = label.last + label.after_last
  spec last = shown_halves(label).last
  claim every size in last.size + 1..whole.size + 1 { ends_on_mark(whole[..size]) }
  claim if ends_on_mark(last) {
    last.size == 1 or last[..last.size - 1] < shown_halves(label).first
  }
}

// A first half loses nothing, and is written on only while it ends on a mark. A last half is
// written on only while it comes before that.
pub proof fn writes_on_just_past_marks<S: Symbol>(keys: [List<S>], range: spines.Range<S>) {
  require spines.has_right_label(keys, range)

  spec first = shown_halves(range.label).first
  spec last = shown_halves(range.label).last
  claim first.starts_with(range.label.first)
  claim every size in range.label.first.size..first.size { ends_on_mark(first[..size]) }
  claim every size in range.label.last.size..last.size { last[..size] < first }
}

// A label with no mark at the end of either half is written with just those halves.
pub proof fn unmarked_label_is_whole<S: Symbol>(keys: [List<S>], range: spines.Range<S>) {
  require spines.has_right_label(keys, range)
  require not ends_on_mark(range.label.first), not ends_on_mark(range.label.last)
  claim shown_halves(range.label).first == range.label.first
  claim shown_halves(range.label).last == range.label.last

  // There's nothing to write on with.
  prove range.label.after_first.is_empty()
  prove range.label.after_last.is_empty()
}

pub proof fn two_halves_are_not_written_on(first: List<Char>, last: List<Char>, between: Str) {
  require not ends_on_mark(last)
  claim Label { first, last }.text(between) == Label { first, last }.text_with("", between)
}

// Whether these are fit to write for the keys from `start` up to `end`. The first half comes after
// the earlier keys and no others, so it leads a reader to this range's keys and past none. A reader
// may overlook a mark at its end, so it has one only where its key has nothing more to show.
spec fn suits_reader<S: Symbol>(keys: [List<S>], start: Int, end: Int, written: Label<S>) -> Bool {
  0 <= start < end <= keys.size
    and keys[start].starts_with(written.first)
    and keys[end - 1].starts_with(written.last)
    and written.first.is_empty() == keys[start].is_empty()
    and written.last.is_empty() == keys[end - 1].is_empty()
    and written.first <= written.last
    and (not ends_on_mark(written.first) or written.first == keys[start])
    and every at, key in keys { start == 0 or (key < written.first) == (at < start) }
}

proof fn range_suits_reader<S: Symbol>(keys: [List<S>], range: spines.Range<S>) {
  require keys.is_sorted(), spines.has_right_label(keys, range)
  claim suits_reader(keys, range.start, range.end, shown_halves(range.label))
}

pub proof fn ranges_suit_reader<S: Symbol>(division: spines.Division<S>, index: Size) {
  require index < division.ranges.size

  spec range = division.ranges[index]
  claim suits_reader(division.keys, range.start, range.end, shown_halves(range.label))

  range_suits_reader(division.keys, range)
}

pub proof fn pages_suit_reader<S: Symbol>(outline: spines.Outline<S>, number: Size) {
  require number < outline.pages.size

  spec page = outline.pages[number]
  claim suits_reader(outline.keys, page.start, page.end, shown_halves(page.label))

  range_suits_reader(outline.keys, spines.page_ranges(outline.pages)[number])
}

pub proof fn tabs_suit_reader<S: Symbol>(outline: spines.Outline<S>, row: Size, position: Size) {
  require row < outline.rows.size, position < outline.rows[row].tabs.size

  spec tab = outline.rows[row].tabs[position]
  claim suits_reader(outline.keys, tab.start, tab.end, shown_halves(tab.label))

  range_suits_reader(outline.keys, spines.tab_ranges(outline.rows[row].tabs)[position])
}

fn cite_written_laws<S: Symbol>(division: spines.Division<S>, outline: spines.Outline<S>) {
  spec range = division.ranges[0]

  // Each step has its law proved for S.
  proof if not ends_on_mark(range.label.first) and not ends_on_mark(range.label.last) {
    unmarked_label_is_whole(division.keys, range)
  }

  proof drops_just_marks(range.label)                    // What's dropped.
  proof writes_on_just_past_marks(division.keys, range)  // What's added.
  proof ranges_suit_reader(division, 0)                  // A division's labels.
  proof pages_suit_reader(outline, 0)                    // The pages' labels.
  proof tabs_suit_reader(outline, 0, 0)                  // The tabs' labels.
}

// A generic function's claims are proved for the types and closures that it's called with.
pub fn with_chars(items: [Item<List<Char>>], session: Session) -> Bool { is_found(items, session) }
pub fn with_bytes(items: [Item<List<u8>>], session: Session) -> Bool { is_found(items, session) }
pub fn with_numbers(items: [Item<List<Int>>], session: Session) -> Bool { is_found(items, session) }
pub fn with_words(items: [Item<List<Text>>], session: Session) -> Bool { is_found(items, session) }

pub fn nest_chars(items: [Item<List<Char>>], at: Size, layout: Layout) -> Bool {
  is_on_short_page(items, at, layout)
}

pub fn nest_bytes(items: [Item<List<u8>>], at: Size, layout: Layout) -> Bool {
  is_on_short_page(items, at, layout)
}

pub fn nest_numbers(items: [Item<List<Int>>], at: Size, layout: Layout) -> Bool {
  is_on_short_page(items, at, layout)
}

pub fn nest_words(items: [Item<List<Text>>], at: Size, layout: Layout) -> Bool {
  is_on_short_page(items, at, layout)
}

pub fn written_chars(division: spines.Division<Char>, outline: spines.Outline<Char>) {
  cite_written_laws(division, outline)
}

pub fn written_graphemes(division: spines.Division<Text>, outline: spines.Outline<Text>) {
  cite_written_laws(division, outline)
}
