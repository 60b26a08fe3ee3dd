// Worked examples of outlines, through the public calls.

import sim
import spines { Outline, Row }
import ./helpers { panics }

fn list_of(words: Str) -> List<Text> { words.words().map(word => copy word) }

fn towns() -> List<Text> { list_of("Acton Bath Cadiz Calais Camden Delhi Delphi Derby") }

fn nested(names: [Text], page_size: Int, width: Int, tolerance: Int) -> Outline<Char> {
  spines.nest_text(names, name => name, page_size, width, tolerance)
}

// A row's tolerance and tabs. A tab that isn't a page is followed by its own row, in brackets.
fn summary(outline: Outline<Char>, row: Row<Char>) -> Text {
  tabs = row.tabs.map(tab => match tab.opens {
    :page(_) => "{tab.label.text()} ({tab.size()})"
    :row(index) => "{tab.label.text()} ({tab.size()}) [{summary(outline, outline.rows[index])}]"
  })

  "{row.tolerance}%: {tabs.join(", ")}"
}

fn shown(outline: Outline<Char>) -> Text { summary(outline, outline.top()) }

fn paths(outline: Outline<Char>) -> List<Text> {
  outline.pages.map(page => page.path.map(position => "{position}").join(" "))
}

test "a tab that's too big opens a row" {
  outline = nested(towns(), page_size: 3, width: 2, tolerance: 25)
  expect shown(outline) == "25%: A to C (5) [25%: A to B (2), C (3)], D (3)"
  expect paths(outline) == ["0 0", "0 1", "1"]
  expect outline.pages.map(page => "{page.label.text()} {page.start}..{page.end} ({page.size()})")
    == ["A to B 0..2 (2)", "C 2..5 (3)", "D 5..8 (3)"]
}

test "sparing a click beats sparing a letter" {
  expect shown(nested(towns(), 4, 2, 25)) == "25%: A to Cal (4), Cam to D (4)"
  expect shown(nested(towns(), 5, 2, 25)) == "25%: A to C (5), D (3)"
}

test "the number of tabs allows for the tolerance" {
  texts = List.filled_by(100, n => n.zero_pad(2))
  expect shown(spines.nest_text(texts, text => text, page_size: 29, width: 12))
    == "20%: 0 to 1 (20), 2 to 3 (20), 4 to 5 (20), 6 to 7 (20), 8 to 9 (20)"
  expect shown(nested(texts, 25, 12, 0))
    == "0%: 0 to 24 (25), 25 to 4 (25), 5 to 74 (25), 75 to 9 (25)"
}

test "equal keys loosen a row's tolerance, and share a page of any size" {
  names = list_of("Ames Bell Smith Smith Smith Smith Smith Young")
  expect shown(nested(names, 2, 3, 20)) == "88%: A to B (2), S (5), Y (1)"
}

test "one common key leaves the other tabs even" {
  names = list_of("A ".repeat(12) + "B C D E F G H I J K L M")
  outline = spines.nest_text(names, name => name, page_size: 3, width: 5)
  expect outline.rows.size == 1 and outline.top().tolerance == 150
  expect outline.pages.map(page => page.label.text())
    == ["A", "B to D", "E to G", "H to J", "K to M"]
}

test "each row has a tolerance of its own" {
  names = list_of("Ames Bell Cole Smith Smith Smith Smith Smith Smith Snow")
  outline = nested(names, 3, 2, 20)
  expect shown(outline) == "40%: A to C (3), S (7) [72%: S to Sm (6), Sn (1)]"
  expect paths(outline) == ["0", "1 0", "1 1"]
}

test "the rows below a loosened one start from the caller's tolerance again" {
  names = list_of("Ames Bell Bird Boyd Smith Smith Smith Smith Smith")
  expect shown(nested(names, 2, 3, 20))
    == "67%: A (1), B (3) [20%: B to Be (1), Bi to Bo (2)], S (5)"
}

test "a short list, or one of equal keys, is a single page" {
  short = spines.nest_text(towns(), town => town, page_size: 8, width: 12)
  expect shown(short) == "20%: A to D (8)" and paths(short) == ["0"]

  equal = spines.nest_text(list_of("Smith ".repeat(5)), name => name, page_size: 2, width: 3)
  expect shown(equal) == "20%: S (5)" and paths(equal) == ["0"]
}

test "the largest page size, width and tolerance are taken" {
  most = Int.max_value()
  expect shown(nested(list_of("a b c"), most, most, most)) == "{most}%: a to c (3)"
  expect shown(nested(list_of("a b c"), 1, most, most)) == "{most}%: a (1), b (1), c (1)"
}

test "the three ways to give a key agree, and ask each item once" {
  var asked = List<Text>()
  by_text = spines.nest_text(towns(), town => {
    asked.push(town)
    town
  }, 3, 2)

  by_symbols = spines.nest(towns(), town => {
    asked.push(town)
    town.char_list()
  }, 3, 2)

  by_keys = spines.nest_keys(towns().map(town => town.char_list()), 3, 2)
  expect asked == towns() + towns()
  for outline in [by_text, by_symbols, by_keys] {
    expect shown(outline)
      == "20%: A to Cal (4) [20%: A to B (2), C to Cal (2)], Cam to D (4) [20%: Cam to Delh (2), Delp to Der (2)]"
  }
}

test "any key has a page" {
  outline = nested(towns(), 3, 2, 25)
  keys = ["Calais", "Cairo", "Cz", "Bz", "", "Derby", "Zurich"]
  expect keys.map(key => outline.find(key.char_list())) == [1, 1, 1, 0, 0, 2, 2]
}

test "equal keys lead to the page that they share" {
  names = list_of("Ames Bell Cole Smith Smith Smith Smith Smith Smith Snow")
  outline = nested(names, 3, 2, 20)
  expect outline.find("Smith".char_list()) == 1 and outline.pages[1].path == [1, 0]
}

test "whole numbers can be the symbols" {
  keys: List<List<Int>> = [[-2, 5], [-1], [1, 9], [1, 10], [2], [10]]
  outline = spines.nest_keys(keys, page_size: 2, width: 2, tolerance: 0)
  expect outline.top().tabs.map(tab => tab.label.text_with(".")) == ["-2 to 1.9", "1.10 to 10"]
  expect outline.pages.map(page => page.label.text_with("."))
    == ["-2", "-1 to 1.9", "1.10", "2 to 10"]
  expect outline.pages.map(page => page.path) == [[0, 0], [0, 1], [1, 0], [1, 1]]
  expect outline.find([0]) == 1 and outline.find([1, 11]) == 2
}

test "an outline of an unsorted or empty list is refused" {
  expect nested(list_of("Bath Acton"), 3, 2, 20) fails :unsorted(1)
  expect nested(list_of(""), 3, 2, 20) fails :too_few_keys(0)
}

fn nest_towns(page_size: Int, width: Int, tolerance: Int) {
  _ = nested(towns(), page_size, width, tolerance)
}

test "a caller's mistake in asking for an outline panics" {
  sim.allow_panics(3)
  expect not panics(() => nest_towns(page_size: 1, width: 2, tolerance: 0))
  expect panics(() => nest_towns(page_size: 0, width: 2, tolerance: 0))
  expect panics(() => nest_towns(page_size: 1, width: 1, tolerance: 0))
  expect panics(() => nest_towns(page_size: 1, width: 2, tolerance: -1))
}
