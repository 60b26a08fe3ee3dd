// Times large requests at loose tolerances, where a search that tried every cut would take minutes.

import random
import spines
import ./checks { require_that }

fn check_within(limit: Duration, what: Str, check: fn() -> Bool) {
  start = Clock.monotonic()
  require_that(check(), what)
  taken = Clock.monotonic() - start
  require_that(taken < limit, "{what} within {limit}, and not {taken}")
}

fn has_own_ranges(codes: [Text], count: Int, tolerance: Int) -> Bool {
  division = spines.divide_text(codes, code => code, count, tolerance) catch _ { return false }
  division.ranges.size == count
    and division.ranges.all(range => codes[range.start] == codes[range.end - 1])
}

fn check_own_ranges() {
  codes = List
    .filled_by(20_000, n => n.zero_pad(5))
    .flat_map(code => List.filled(if code == "10000" { 2_400 } else { 10 }, code))
  check_within(5s, "20,000 ranges are refused", () => {
    _ = spines.divide_text(codes, code => code, 20_000, 20) catch refusal {
      return refusal == :too_uneven(23_617)
    }

    false
  })

  check_within(5s, "20,000 codes get a range each", () => has_own_ranges(codes, 20_000, 23_617))
  check_within(5s, "20,000 codes get a page each", () => {
    outline = spines.nest_text(codes, code => code, 1, 20_000) catch _ { return false }
    outline.rows.size == 1 and outline.pages.size == 20_000
  })

  even_codes = List.filled_by(1_000_000, n => (n / 200).zero_pad(4))
  check_within(5s, "5,000 codes get a range each", () => has_own_ranges(even_codes, 5_000, 100))
}

// Whether a division, a subdivision and an outline's top row all have the same `count` ranges.
fn all_calls_agree(names: [Text], count: Int, tolerance: Int) -> Bool {
  {
    top = copy spines.nest_text(names, name => name, 1, count, tolerance).top()
    ranges = copy spines.divide_text(names, name => name, count, top.tolerance).ranges
    var whole = spines.divide_text(names, name => name, 1)
    whole.subdivide(0, count, top.tolerance)
    whole.ranges == ranges and top.tabs.map(tab => tab.end) == ranges.map(range => range.end)
  } catch _ {
    false
  }
}

// With nearly as many ranges as different keys there are few answers, whatever the tolerance is.
fn check_few_answers(edit rng: random.Rng) {
  different = 20_000 + rng.below(20_000)
  most_copies = 1 + rng.below(20)
  codes = List
    .filled_by(different, n => n.zero_pad(5))
    .flat_map(code => List.filled(2 + rng.below(most_copies), code))
  (count, tolerance) = (different - rng.below(20), 100 * 10.pow(rng.below(4)))
  check_within(5s, "{different} codes get {count} ranges at {tolerance}%", () => {
    all_calls_agree(codes, count, tolerance)
  })
}

// The `number`th of 900,000 words that are spread evenly from "aaaaa" to "zzzzz".
fn word(number: Int) -> Text {
  value = number * 26.pow(5) / 900_000
  Text.from_chars(List.filled_by(5, at => Char('a' + u8(value / 26.pow(4 - at) % 26))))
}

fn check_blank_keys() {
  words = List.filled(100_000, copy "") + List.filled_by(900_000, word)
  check_within(10s, "blank keys get a page in the shortest row of 1,000 tabs", () => {
    outline = spines.nest_text(words, text => text, 50, 1_000) catch _ { return false }
    tabs = outline.top().tabs
    tabs.size == 1_000
      and outline.top().tolerance == 9_900
      and tabs[0].opens == :page(0)
      and tabs[0].size() == 100_000
      and tabs[1..].sum(tab => tab.label.first.size) == 2_295
  })
}

// One common key loosens the top row, wherever it is. Many other words share a prefix, so that the
// shortest prefixes of all would leave a tab too big.
fn check_common_key(edit rng: random.Rng) {
  letters = 4 + rng.below(23)
  words: List<Text> = List.filled_by(400_000, n => {
    ending = Text.from_chars(List.filled_by(10, _ => Char('a' + u8(rng.below(letters)))))
    if n % 3 == 0 { "a b {ending}" } else { ending }
  })

  names = (words + List.filled(20_000 + rng.below(80_000), words[rng.below(words.size)])).sorted()
  width = 2_000 + rng.below(1_000)
  check_within(10s, "words of {letters} letters and a common key get {width} tabs", () => {
    outline = spines.nest_text(names, name => name, 50, width) catch _ { return false }
    outline.top().tabs.size == width and outline.top().tolerance > 1_000
  })
}

fn main() {
  var rng = random.new(1)
  for _ in 0..6 { check_few_answers(edit rng) }
  for _ in 0..4 { check_common_key(edit rng) }
  check_own_ranges()
  check_blank_keys()
}
