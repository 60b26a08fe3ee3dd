// The spec's own case, at its full size.

import random
import spines
import /test/checks { check_lookups }

const syllables: List<Text> = [
  "a", "an", "ber", "ca", "cal", "del", "der", "ma", "mar", "o", "s", "son",
]

// Names that share long prefixes, and a few hundred people who are all called Smith.
fn directory(size: Size) -> List<Text> {
  var rng = random.new(20)
  names: List<Text> = List.filled_by(size, i => {
    if i % 50 == 0 { return "smith" }
    List.filled_by(2 + rng.below(4), _ => syllables[rng.below(syllables.size)]).join("")
  })

  names.sorted()
}

test "twenty thousand names get a dozen tabs, and then each tab is subdivided" {
  names = directory(20_000)
  var tabs = spines.divide_text(names, name => name, 12, 15)
  expect tabs.ranges.size == 12 and tabs.ranges.all(range => 1417 <= range.size() <= 1916)
  check_lookups(tabs, names)

  for index in reverse 0..12 { tabs.subdivide(index, 4, 50) }
  expect tabs.ranges.size == 48
  check_lookups(tabs, names)
}

test "a refusal's tolerance is just enough for hundreds of ranges" {
  names = directory(20_000)

  // The 400 Smiths are 700% more than the average of 50.
  expect spines.divide_text(names, name => name, 400, 699) fails :too_uneven(700)
  check_lookups(spines.divide_text(names, name => name, 400, 700), names)
}

test "every name can have a range of its own" {
  names = List.filled_by(20_000, n => n.zero_pad(5))
  tabs = spines.divide_text(names, name => name, 20_000, 0)
  expect tabs.ranges.all(range => range.size() == 1)
  check_lookups(tabs, names)
}

test "of many equally short cuts, the even ones win" {
  keys: List<List<Int>> = List.filled_by(20_000, n => [n].list())
  count = each(2, 16, 400)
  tabs = spines.divide_keys(keys, count, 50)
  expect tabs.ranges.all(range => range.size() * count == 20_000)
}

test "twenty thousand names get pages of 50, and the Smiths share a longer one" {
  names = directory(20_000)
  outline = spines.nest_text(names, name => name, page_size: 50, width: 12)
  expect outline.top().tabs.size == 12 and outline.rows.all(row => 2 <= row.tabs.size <= 12)
  expect outline.pages[outline.find("smith".char_list())].size() == 400
  for at, name in names {
    page = outline.pages[outline.find(name.char_list())]
    expect page.start <= at < page.end
    expect page.size() <= 50 or name == names[page.start]
  }
}
