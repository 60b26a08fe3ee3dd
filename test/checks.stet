// What the scripts in this folder share with each other, and with tests/large.tests.

import spines { Division }

// A script isn't a test, so it can't use `expect`.
pub fn require_that(is_true: Bool, what: Str) {
  if not is_true { panic("expected that {what}") }
}

pub fn check_lookups(tabs: Division<Char>, names: [Text]) {
  for at, name in names {
    range = tabs.ranges[tabs.find(name.char_list())]
    require_that(range.start <= at < range.end, "{name} leads to its range")
  }
}
