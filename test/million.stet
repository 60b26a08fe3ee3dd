// Divides a million names, which is the largest list that README.md gives a time for. The proofs
// don't cover running out of stack or memory.

import spines { Division }

fn require_that(is_true: Bool, what: Str) {
  if not is_true { panic("expected that {what}") }
}

fn check_lookups(tabs: Division<Char>, names: [Text]) {
  for at, name in names {
    range = tabs.ranges[tabs.find(name.char_list())]
    require_that(range.start <= at < range.end, "{name} leads to its range")
  }
}

// Each half has a million marks or more, which is too many to compare again after every drop.
fn check_long_marks() {
  dots = ".".repeat(1_000_000)
  names: List<Text> = ["a{dots}", "a{dots}-{dots}.", "a{dots}-{dots}b"]
  label = spines.divide_text(names, name => name, 3, 0).ranges[1].label
  require_that(label.text() == names[1], "both halves are written on to the end of their key")

  halves = spines.Label { first: label.first, last: label.last }
  require_that(halves.text() == "a{dots}-", "the last half drops marks until it's the first")
}

fn main() {
  names = List.filled_by(1_000_000, n => n.zero_pad(6))
  var tabs = spines.divide_text(names, name => name, 10)
  labels = tabs.ranges.map(range => range.label.text()).join(" ")
  require_that(labels == "0 1 2 3 4 5 6 7 8 9", "each tab is one digit, and not {labels}")
  require_that(tabs.ranges.all(range => range.size() == 100_000), "each tab has a tenth")

  tabs.subdivide(3, 100)
  require_that(tabs.ranges[3 + 42].label.text() == "342", "the parts are three digits")
  check_lookups(tabs, names)

  // The more ranges there are, the deeper the search recurses.
  singles = spines.divide_text(names, name => name, names.size, 0)
  require_that(singles.ranges.all(range => range.size() == 1), "each name has its own range")
  check_lookups(singles, names)
  check_long_marks()
}
