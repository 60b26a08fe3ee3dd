// Which of equally short cuts win, through the public calls.

import spines { Division }

fn letters(text: Str) -> List<Text> { text.char_list().map(letter => "{letter}") }

fn divided(names: [Text], count: Int, tolerance: Int) -> Division<Char> {
  spines.divide_text(names, name => name, count, tolerance)
}

fn sizes(names: [Text], count: Int, tolerance: Int) -> List<Int> {
  divided(names, count, tolerance).ranges.map(range => range.size())
}

test "one common key leaves the other ranges, parts and tabs even" {
  names = letters("AAAAAAAAAAAABCDEFGHIJKLM")
  even: List<Text> = ["A", "B to D", "E to G", "H to J", "K to M"]
  expect divided(names, 5, 0) fails :too_uneven(150)
  expect divided(names, 5, 150).ranges.map(range => range.label.text()) == even

  var division = divided(names, 1, 0)
  division.subdivide(0, 5, 150)
  expect division.ranges.map(range => range.label.text()) == even

  outline = spines.nest_text(names, name => name, page_size: 3, width: 5)
  expect outline.rows.size == 1 and outline.top().tolerance == 150
  expect outline.pages.map(page => page.label.text()) == even
}

test "a common key at the end leaves the earlier ranges even" {
  expect sizes(letters("ABCDEFGHIJKLMMMMMMMMMMMM"), 5, 150) == [3, 3, 3, 3, 12]
}

test "thousands of blank keys leave the other ranges even" {
  others = List.filled_by(14_000, n => "{Char.of(u32(0x4E00 + n)) else panic("it's a character")}")
  found = sizes(List.filled(6_000, copy "") + others, 12, 260)
  expect found[0] == 6_000 and found[1..].all(size => size is 1_272 | 1_273)
}

test "of equally even sizes, the cuts nearest to perfectly even ones win" {
  expect sizes(letters("ABCDEFG"), 3, 0) == [2, 3, 2]
}
