// The laws of the labels that `text` and `grapheme_text` write, and the terms that they're stated
// in. None of this is compiled.

part of spines

// The marks are these five, as characters or as whole graphemes.
claim every symbol: Char {
  Symbol.is_mark(symbol) == (symbol is ' ' | ',' | '.' | '-' | '\'')
}

claim every symbol: Text {
  Symbol.is_mark(symbol) == (symbol is " " | "," | "." | "-" | "'")
}

pub spec fn ends_on_mark<S: Symbol>(half: [S]) -> Bool {
  half.last() is some(last) and Symbol.is_mark(last)
}

// A written label has lost only marks. It ends on one only if it couldn't do without it.
pub proof fn drops_just_marks<S: Symbol>(label: Label<S>) {
  spec whole = label.last + label.after_last
  spec last = shown_halves(label).last
  claim every size in last.size + 1..whole.size + 1 { ends_on_mark(whole[..size]) }
  claim if ends_on_mark(last) {
    last.size == 1 or last[..last.size - 1] < shown_halves(label).first
  }
}

// A first half loses nothing, and is written on only while it ends on a mark. A last half is
// written on only while it comes before that.
pub proof fn writes_on_just_past_marks<S: Symbol>(keys: [List<S>], range: Range<S>) {
  require has_right_label(keys, range)

  spec first = shown_halves(range.label).first
  spec last = shown_halves(range.label).last
  claim first.starts_with(range.label.first)
  claim every size in range.label.first.size..first.size { ends_on_mark(first[..size]) }
  claim every size in range.label.last.size..last.size { last[..size] < first }
}

// A label with no mark at the end of either half is written with just those halves.
pub proof fn unmarked_label_is_whole<S: Symbol>(keys: [List<S>], range: Range<S>) {
  require has_right_label(keys, range)
  require not ends_on_mark(range.label.first), not ends_on_mark(range.label.last)
  claim shown_halves(range.label).first == range.label.first
  claim shown_halves(range.label).last == range.label.last

  // There's nothing to write on with.
  prove range.label.after_first.is_empty() and range.label.after_last.is_empty()
}

// A label that a caller builds from two halves has no keys to be written on along.
pub proof fn two_halves_are_not_written_on(first: List<Char>, last: List<Char>, between: Str) {
  require not ends_on_mark(last)
  claim Label { first, last }.text(between) == Label { first, last }.text_with("", between)
}

// Whether these are fit to write for the keys from `start` up to `end`. The first half comes after
// the earlier keys and no others, so it leads a reader to this range's keys and past none. A reader
// may overlook a mark at its end, so it has one only where its key has nothing more to show.
pub spec fn suits_reader<S: Symbol>(
  keys: [List<S>],
  start: Int,
  end: Int,
  written: Label<S>,
) -> Bool {
  0 <= start < end <= keys.size
    and keys[start].starts_with(written.first)
    and keys[end - 1].starts_with(written.last)
    and written.first.is_empty() == keys[start].is_empty()
    and written.last.is_empty() == keys[end - 1].is_empty()
    and written.first <= written.last
    and (not ends_on_mark(written.first) or written.first == keys[start])
    and every at, key in keys { start == 0 or (key < written.first) == (at < start) }
}

proof fn range_suits_reader<S: Symbol>(keys: [List<S>], range: Range<S>) {
  require keys.is_sorted(), has_right_label(keys, range)
  claim suits_reader(keys, range.start, range.end, shown_halves(range.label))

  // Each half is written on along its own key, so it's still a prefix of it.
  prove keys[range.start].starts_with(range.label.first + range.label.after_first)
  prove keys[range.end - 1].starts_with(range.label.last + range.label.after_last)
}

pub proof fn ranges_suit_reader<S: Symbol>(division: Division<S>, index: Size) {
  require index < division.ranges.size

  spec range = division.ranges[index]
  claim suits_reader(division.keys, range.start, range.end, shown_halves(range.label))

  range_suits_reader(division.keys, range)
}

pub proof fn pages_suit_reader<S: Symbol>(outline: Outline<S>, number: Size) {
  require number < outline.pages.size

  spec page = outline.pages[number]
  claim suits_reader(outline.keys, page.start, page.end, shown_halves(page.label))

  range_suits_reader(outline.keys, page_ranges(outline.pages)[number])
}

pub proof fn tabs_suit_reader<S: Symbol>(outline: Outline<S>, row: Size, position: Size) {
  require row < outline.rows.size, position < outline.rows[row].tabs.size

  spec tab = outline.rows[row].tabs[position]
  claim suits_reader(outline.keys, tab.start, tab.end, shown_halves(tab.label))

  range_suits_reader(outline.keys, tab_ranges(outline.rows[row].tabs)[position])
}
