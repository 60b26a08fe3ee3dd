// Nests a million names, and builds an outline that's 4,999 rows deep. That's half as deep as the
// one that README.md times, which takes 3.4 GB. The proofs don't cover running out of stack or
// memory.

import spines { Outline }
import ./checks { require_that }

// Every key leads to its page, no page or row is too big, and the pages have every item.
fn check(outline: Outline<Char>, page_size: Int, width: Int) {
  keys = outline.keys
  for at, key in keys {
    page = outline.pages[outline.find(key)]
    require_that(page.start <= at < page.end, "key {at} leads to its page")
    require_that(page.size() <= page_size or keys[page.start] == key, "key {at}'s page is short")
  }

  require_that(outline.pages.sum(page => page.size()) == keys.size, "no item is on two pages")
  require_that(outline.rows.all(row => row.tabs.size <= width), "no row is too wide")
}

fn labels_along(outline: Outline<Char>, path: [Size]) -> Text {
  var row = outline.top(), labels = List<Text>()
  for position in path {
    tab = row.tabs[position]
    labels.push(tab.label.text())
    if tab.opens is :row(index) { row = outline.rows[index] }
  }

  labels.join(" ")
}

fn check_digits(names: [Text]) {
  outline = spines.nest_text(names, name => name, page_size: 100, width: 10, tolerance: 0)
  require_that(outline.rows.all(row => row.tabs.size == 10), "every row has ten tabs")
  require_that(outline.pages.size == 10_000, "there are 10,000 pages")
  require_that(
    outline.pages.all(page => page.size() == 100 and page.path.size == 4),
    "each page holds 100, four rows down",
  )

  found = outline.find("314159".char_list())
  path = outline.pages[found].path
  require_that(found == 3141 and path == [3, 1, 4, 1], "314159 is on page 3141, at 3 1 4 1")
  require_that(labels_along(outline, path) == "3 31 314 3141", "each label adds a digit")
}

fn main() {
  names = List.filled_by(1_000_000, n => n.zero_pad(6))
  check_digits(names)
  check(spines.nest_text(names, name => name, 50, 12), 50, 12)

  // The first key is half of the list, the second a sixth, and so on, so many rows are loosened.
  common = List.filled_by(1_000_000, n => (1_000_000 / (1_000_000 - n)).zero_pad(7))
  check(spines.nest_text(common, name => name, 50, 12), 50, 12)

  // Each key starts with the one before it, so each row's shortest cut parts just one from the
  // rest.
  chain = spines.nest_keys(List.filled_by(5_000, n => List.filled(n, 'a')), 1, 2, 100)
  require_that(chain.pages[4_999].path.size == 4_999, "the last page is 4,999 rows down")
  check(chain, 1, 2)
}
