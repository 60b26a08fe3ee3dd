// Prints tabs whose labels end on whole graphemes. This is README.md's example of them.

import spines
import unicode

fn key_of(name: Str) -> List<Text> { unicode.graphemes(name).map(grapheme => copy grapheme) }

fn main() {
  names: List<Text> = ["🇫🇷 France", "Barrett, Di", "Adams, Jo", "Barr, Al"]
  sorted = names.sorted_by(name => key_of(name))
  tabs = spines.divide(sorted, name => key_of(name), count: 2)
  Console.print(tabs.ranges.map(range => range.label.grapheme_text()).join(" | "))
}
