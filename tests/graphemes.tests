// How labels of graphemes are written, through the public calls.

import spines { Label }
import unicode

fn key_of(name: Str) -> List<Text> { unicode.graphemes(name).map(grapheme => copy grapheme) }

fn text_of(label: Label<Text>) -> Text { label.text_with("") }

fn written(names: List<Text>, count: Int) -> List<Text> {
  spines.divide(names, name => key_of(name), count, 0).ranges.map(range => text_of(range.label))
}

test "labels have whole graphemes and tidy marks" {
  expect written(["🇦🇹 Austria", "🇨🇦 Canada", "🇩🇪 Germany", "🇫🇷 France"], 2)
    == ["🇦🇹 to 🇨🇦", "🇩🇪 to 🇫🇷"]
  expect written(["Adams, Jo", "Barr, Al", "Barrett, Di", "Cole, Ed"], 2)
    == ["A to Barr", "Barre to C"]
}

test "a first half of graphemes is written on past its marks" {
  expect written(["Cole", "De", "De Luca", "Evans"], 2) == ["C to De", "De L to E"]
  expect written(["Ames", "O Connor", "O'Neil", "Young"], 2) == ["A to O", "O'N to Y"]
  expect written(["Ames", "Van Buren", "Van, Al", "Young"], 2) == ["A to Van", "Van, A to Y"]
  expect written(["Ames", "Berg Jr", "Berg, Al", "Bergman"], 4)
    == ["A", "B to Berg", "Berg, A", "Bergm"]
  expect written(["Ames", "Co", "Co.", "Dunn"], 2) == ["A to Co", "Co. to D"]
  expect written(["'t Hooft", "Ames", "Bell", "Cole"], 2) == ["'t to A", "B to C"]
}

test "ranges, tabs and pages of graphemes are written alike" {
  names: List<Text> = ["Cole", "De", "De Luca", "De Mille", "Dean", "Evans"]
  expected: List<Text> = ["C to De", "De L to De M", "Dea to E"]
  expect written(names, 3) == expected

  outline = spines.nest(names, name => key_of(name), page_size: 2, width: 3, tolerance: 0)
  expect outline.top().tabs.map(tab => text_of(tab.label)) == expected
  expect outline.pages.map(page => text_of(page.label)) == expected
}
