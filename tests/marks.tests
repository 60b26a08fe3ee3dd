// How labels that end on a mark are written, through the public calls.

import random
import spines { Label }
import ./helpers { divided, texts }

fn written(names: List<Text>, count: Int) -> List<Text> { texts(divided(names, count)) }

const directory: List<Text> = ["Adams, Jo", "Barr, Al", "Barrett, Di", "Cole, Ed"]

test "a label doesn't end on a comma" {
  expect written(directory, 2) == ["A to Barr", "Barre to C"]
  expect divided(directory, 2).ranges[0].label.text("-") == "A-Barr"
}

test "the label still holds the comma, and writes it if there's a separator" {
  label = divided(directory, 2).ranges[0].label
  expect label.last == "Barr,".char_list()
  expect label.text_with("") == "A to Barr,"
  expect label.text_with("/") == "A to B/a/r/r/,"
}

test "a label doesn't end on a space or a hyphen" {
  expect written(["Cole", "De Luca", "Dean", "Evans"], 2) == ["C to De", "Dea to E"]
  expect written(["Ames", "Day-Lewis", "Dayton", "Evans"], 2) == ["A to Day", "Dayt to E"]
}

test "several marks are dropped, but only at the end" {
  expect written(["Rye", "St. Ives", "St.John", "Troy"], 2) == ["R to St", "St.J to T"]
}

test "halves that become the same are written once" {
  expect written(["O'Brien", "O'Neil", "Oakes", "Owen"], 2) == ["O", "Oa to Ow"]
}

test "a mark stays if the label would run backward without it" {
  expect written(["Ames", "Van Buren", "Van Dyke", "Van, Al", "Vance", "Young"], 3)
    == ["A to Van B", "Van D to Van,", "Vanc to Y"]
}

test "a half that's one mark stays, and so does other punctuation" {
  expect written(["#1", "'t Hooft", "Bell", "Cole"], 2) == ["# to '", "B to C"]
  expect written(["Basic", "C#", "Cobol", "Dart"], 2) == ["B to C#", "Co to D"]
}

test "tabs, pages and subdivided parts drop their marks too" {
  outline = spines.nest_text(directory, name => name, page_size: 2, width: 2, tolerance: 0)
  expect outline.top().tabs.map(tab => tab.label.text()) == ["A to Barr", "Barre to C"]
  expect outline.pages.map(page => page.label.text()) == ["A to Barr", "Barre to C"]

  var division = divided(directory, 1)
  division.subdivide(0, 2, 0)
  expect texts(division) == ["A to Barr", "Barre to C"]
}

test "a first half that ends on a mark is written on" {
  expect written(["Cole", "De", "De Luca", "Evans"], 2) == ["C to De", "De L to E"]
  expect written(["Ames", "O Connor", "O'Neil", "Young"], 2) == ["A to O", "O'N to Y"]
  expect written(["Ames", "Van Buren", "Van, Al", "Young"], 2) == ["A to Van", "Van, A to Y"]
  expect written(["'t Hooft", "Ames", "Bell", "Cole"], 2) == ["'t to A", "B to C"]
  expect written(["Berg", "Berg Jr", "Berg, Al", "Berg-Olsen"], 4)
    == ["B to Berg", "Berg J", "Berg, A", "Berg-O"]
}

test "a first half ends on a mark if its key does" {
  expect written(["Ames", "Co", "Co.", "Dunn"], 2) == ["A to Co", "Co. to D"]
  expect written(["Cole", "De", "De ", "Evans"], 2) == ["C to De", "De  to E"]
}

test "a last half is written on until it doesn't come before the first" {
  names: List<Text> = ["Cole", "De", "De Luca", "De Mille", "Dean", "Evans"]
  expected: List<Text> = ["C to De", "De L to De M", "Dea to E"]
  expect written(names, 3) == expected

  outline = spines.nest_text(names, name => name, page_size: 2, width: 3, tolerance: 0)
  expect outline.top().tabs.map(tab => tab.label.text()) == expected
  expect outline.pages.map(page => page.label.text()) == expected
  expect written(["Ames", "Berg Jr", "Berg, Al", "Bergman"], 4)
    == ["A", "B to Berg", "Berg, A", "Bergm"]
}

test "writing on changes neither the halves, the lookups nor text with a separator" {
  division = divided(["Cole", "De", "De Luca", "Evans"], 2)
  label = division.ranges[1].label
  expect label.first == "De ".char_list() and label.text_with("") == "De  to E"
  expect division.find("De Brun".char_list()) == 1
  expect Label { first: label.first, last: label.last }.text() == "De  to E"
}

// Short names that are mostly marks, so that many differ only by one.
fn random_names(edit rng: random.Rng) -> List<Text> {
  symbols = " #',-.ab".char_list()
  names = List.filled_by(40, _ => {
    Text.from_chars(List.filled_by(rng.below(5), _ => symbols[rng.below(symbols.size)]))
  })

  names.sorted()
}

// What a reader sees of a label. No name has a "|" in it.
fn halves_seen(label: Label<Char>) -> (Text, Text) {
  text = label.text("|")
  (first, last) = text.cut('|')
  (first, last else first)
}

fn reader_picks(labels: [Label<Char>], name: Str) -> Int {
  labels.find_last_where(label => halves_seen(label).0 <= name) else 0
}

fn ends_on_mark(half: Str) -> Bool { [" ", ",", ".", "-", "'"].any(mark => half.ends_with(mark)) }

// Adds and drops one character at a time, as the rule is worded. The names are ASCII.
fn model_halves(label: Label<Char>, first_name: Str, last_name: Str) -> (Text, Text) {
  var first = first_name[..label.first.size], last = last_name[..label.last.size]
  while ends_on_mark(first) and first != first_name { first = first_name[..first.size + 1] }
  while last < first { last = last_name[..last.size + 1] }
  while ends_on_mark(last) and last.size > 1 and last[..last.size - 1] >= first {
    last = last[..last.size - 1]
  }

  (first, last)
}

fn check_halves(label: Label<Char>, names: [Text]) {
  (first, last) = halves_seen(label)
  (first_name, last_name) = (names[0], names[names.size - 1])
  expect first_name.starts_with(first) and first.is_empty() == first_name.is_empty()
  expect last_name.starts_with(last) and last.is_empty() == last_name.is_empty()
  expect first <= last
  expect (first, last) == model_halves(label, first_name, last_name)
}

test "the written labels lead a reader to each name's range" (seed: u32) {
  var rng = random.new(seed)
  names = random_names(edit rng)
  var division = divided(names, 1)
  division.subdivide(0, 1 + rng.below(Set.of(names).size), 10_000)
  labels = division.ranges.map(range => range.label)
  for index, range in division.ranges {
    check_halves(range.label, names[range.start..range.end])
    expect names[range.start..range.end].all(name => reader_picks(labels, name) == index)
  }
}

test "a reader who can't see a final space is still led to each name's range" (seed: u32) {
  // README.md warns of a name that itself ends in a space.
  var rng = random.new(seed)
  names = random_names(edit rng).map(name => copy name.trim_end()).sorted()
  count = 1 + rng.below(Set.of(names).size)
  ranges = spines.divide_text(names, name => name, count, 10_000).ranges
  seen = ranges.map(range => copy halves_seen(range.label).0.trim_end())
  for index, range in ranges {
    for name in names[range.start..range.end] {
      expect seen.find_last_where(half => half <= name) == index
    }
  }
}

test "the written labels lead a reader to each name's tabs and page" (seed: u32) {
  var rng = random.new(seed)
  names = random_names(edit rng)
  outline = spines.nest_text(names, name => name, 1 + rng.below(4), 2 + rng.below(3))
  for row in outline.rows {
    labels = row.tabs.map(tab => tab.label)
    for index, tab in row.tabs {
      check_halves(tab.label, names[tab.start..tab.end])
      expect names[tab.start..tab.end].all(name => reader_picks(labels, name) == index)
    }
  }

  page_labels = outline.pages.map(page => page.label)
  for number, page in outline.pages {
    expect names[page.start..page.end].all(name => reader_picks(page_labels, name) == number)
  }
}
