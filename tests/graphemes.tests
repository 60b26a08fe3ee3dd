// Keys whose symbols are graphemes, and how their labels are written, through the public calls.

import random
import spines
import unicode

fn key_of(name: Str) -> List<Text> { unicode.graphemes(name).map(grapheme => copy grapheme) }

fn written(names: List<Text>, count: Int) -> List<Text> {
  spines
    .divide(names, name => key_of(name), count, 0).ranges
    .map(range => range.label.grapheme_text())
}

test "labels have whole graphemes and tidy marks" {
  expect written(["🇦🇹 Austria", "🇨🇦 Canada", "🇩🇪 Germany", "🇫🇷 France"], 2)
    == ["🇦🇹 to 🇨🇦", "🇩🇪 to 🇫🇷"]
  expect written(["Adams, Jo", "Barr, Al", "Barrett, Di", "Cole, Ed"], 2)
    == ["A to Barr", "Barre to C"]
}

test "any key of graphemes has a range" {
  names: List<Text> = ["🇦🇹 Austria", "🇨🇦 Canada", "🇩🇪 Germany", "🇫🇷 France"]
  division = spines.divide(names, name => key_of(name), 2, 0)
  others = ["🇨🇭 Switzerland", "Zambia", "🇩🇰 Denmark"]
  expect others.map(name => division.find(key_of(name))) == [0, 0, 1]
}

test "a first half of graphemes is written on past its marks" {
  expect written(["Cole", "De", "De Luca", "Evans"], 2) == ["C to De", "De L to E"]
  expect written(["Ames", "O Connor", "O'Neil", "Young"], 2) == ["A to O", "O'N to Y"]
  expect written(["Ames", "Van Buren", "Van, Al", "Young"], 2) == ["A to Van", "Van, A to Y"]
  expect written(["Ames", "Berg Jr", "Berg, Al", "Bergman"], 4)
    == ["A", "B to Berg", "Berg, A", "Bergm"]
  expect written(["Ames", "Co", "Co.", "Dunn"], 2) == ["A to Co", "Co. to D"]
  expect written(["'t Hooft", "Ames", "Bell", "Cole"], 2) == ["'t to A", "B to C"]
}

test "ranges, tabs and pages of graphemes are written alike" {
  names: List<Text> = ["Cole", "De", "De Luca", "De Mille", "Dean", "Evans"]
  expected: List<Text> = ["C to De", "De L to De M", "Dea to E"]
  expect written(names, 3) == expected

  outline = spines.nest(names, name => key_of(name), page_size: 2, width: 3, tolerance: 0)
  expect outline.top().tabs.map(tab => tab.label.grapheme_text()) == expected
  expect outline.pages.map(page => page.label.grapheme_text()) == expected
}

// Each character stands for the grapheme at its position, so both sort alike. Three of the
// graphemes only start with a mark, and two only look like one.
const stand_ins = " !'(,-./abc"

const graphemes: List<Text> = [
  " ",
  " \u{301}",
  "'",
  "'\u{301}",
  ",",
  "-",
  ".",
  ".\u{20E3}",
  "\u{A0}",
  "’",
  "🇦🇹",
]

fn spelled_out(text: Str) -> Text {
  text.bytes
    .map(byte => if stand_ins.find(byte) is some(at) { graphemes[at] } else { "|" })
    .join("")
}

test "graphemes are written by the same rules as characters" (seed: u32) {
  var rng = random.new(seed)
  symbols = stand_ins.char_list()
  names = List
    .filled_by(60, _ => {
      Text.from_chars(List.filled_by(rng.below(5), _ => symbols[rng.below(symbols.size)]))
    })
    .sorted()

  count = 1 + rng.below(Set.of(names).size)
  of_characters = spines.divide_text(names, name => name, count, 10_000)
  of_graphemes = spines.divide(names, name => key_of(spelled_out(name)), count, 10_000)
  expect of_graphemes.ranges.map(range => range.label.grapheme_text("|"))
    == of_characters.ranges.map(range => spelled_out(range.label.text("|")))
}
