// Divides a million names, which is the largest list that README.md gives a time for. The proofs
// don't cover running out of stack or memory.

import spines
import ./checks { check_lookups, require_that }

fn main() {
  names = List.filled_by(1_000_000, n => n.zero_pad(6))
  var tabs = spines.divide_text(names, name => name, 10)
  labels = tabs.ranges.map(range => range.label.text()).join(" ")
  require_that(labels == "0 1 2 3 4 5 6 7 8 9", "each tab is one digit, and not {labels}")
  require_that(tabs.ranges.all(range => range.size() == 100_000), "each tab has a tenth")

  tabs.subdivide(3, 100)
  require_that(tabs.ranges[3 + 42].label.text() == "342", "the parts are three digits")
  check_lookups(tabs, names)

  // The more ranges there are, the deeper the search recurses.
  singles = spines.divide_text(names, name => name, names.size, 0)
  require_that(singles.ranges.all(range => range.size() == 1), "each name has its own range")
  check_lookups(singles, names)
}
