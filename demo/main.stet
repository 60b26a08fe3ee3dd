// Makes tabs for a small directory, looks a name up, and subdivides the fullest tab.

import spines { Division }
import unicode

const surnames = """
  Abbott Adler Baker Banks Cabot Cahill Calder Carver Chen Cole Dean Delgado Dell deWitt Diaz Dunn
  Evans Frey Garcia Grant Hale Ito Jones Kim Lee Lee Lee Lopez Mann Marsh Martin Mason McKay Meyer
  Nash Olsen Park Quinn Reed Sato Shah Smith Smith Smith Stone Tran Vega Young
  """

// Sorting, dividing and looking up all have to use the same key. This one ignores case, and has a
// capital first letter so that the labels do.
fn sort_key(name: Str) -> Text {
  initial = unicode.first_graphemes(name, 1)
  unicode.upper(initial) + unicode.lower(name[initial.size..])
}

fn print_tabs(tabs: Division<Char>, names: [Text]) {
  for range in tabs.ranges {
    Console.print("{range.label.text().pad_end(11)}{names[range.start..range.end].join(" ")}")
  }
}

fn main() {
  names = surnames.words().map(name => copy name).sorted_by(name => sort_key(name))
  var tabs = spines.divide_text(names, name => sort_key(name), count: 6, tolerance: 25)
  print_tabs(tabs, names)

  found = tabs.find(sort_key("DEWITT").char_list())
  Console.print("\nDEWITT is under {tabs.ranges[found].label.text()}.\n")

  fullest = tabs.ranges.find_max_by(range => range.size()) else panic("there is always a range")
  tabs.subdivide(fullest, count: 3)
  print_tabs(tabs, names)
}
