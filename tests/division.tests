// Worked examples of divisions, through the public calls.

import sim
import spines { Division, Label, Range, Refusal, divide, divide_keys, divide_text }
import ./helpers { divided, panics, texts }

fn keys_of(words: Str) -> List<List<u8>> { words.words().map(word => copy word.bytes) }

fn letters(text: Str) -> List<Text> { text.char_list().map(letter => "{letter}") }

// Each range's size and label, as in "2 A-B".
fn summary(division: Division<u8>) -> List<Text> {
  division.ranges.map(
    range => "{range.size()} {range.label.first.utf8_lossy()}-{range.label.last.utf8_lossy()}"
  )
}

const towns = "Acton Bath Cadiz Calais Camden Delhi Delphi Derby"

test "more tolerance buys shorter labels" {
  expect summary(divide_keys(keys_of(towns), 2, 0)) == ["4 A-Cal", "4 Cam-D"]
  expect summary(divide_keys(keys_of(towns), 2, 25)) == ["5 A-C", "3 D-D"]
}

test "one range holds everything" { expect summary(divide_keys(keys_of(towns), 1)) == ["8 A-D"] }

test "any key has a range" {
  division = divide_keys(keys_of("Bath Bern Delhi Derby Oslo Pisa"), 3, 0)
  found = ["", "Aden", "Bath", "Cork", "D", "Nice", "O", "Zug"].map(key => division.find(key.bytes))
  expect found == [0, 0, 0, 0, 1, 1, 2, 2]
}

test "blank keys come first, and have an empty half of a label" {
  names: List<Text> = ["", "", "Al", "Dan"]
  expect texts(divided(names, 1)) == [" to D"]

  division = divided(names, 2)
  expect texts(division) == ["", "A to D"]
  expect ["", "#1", "Al"].map(key => division.find(key.char_list())) == [0, 0, 1]
}

data Book { title: Text, shelf_mark: List<Int> }

test "items can be of any type, and so can symbols" {
  books = [
    Book { title: "Algebra", shelf_mark: [5, 1, 2] },
    Book { title: "Geometry", shelf_mark: [5, 1, 6] },
    Book { title: "Stars", shelf_mark: [5, 2, 3] },
    Book { title: "Music", shelf_mark: [7, 8] },
  ]

  expect divide(books, book => book.shelf_mark, 2).ranges == [
    Range { start: 0, end: 2, label: Label { first: [5], last: [5, 1] } },
    Range { start: 2, end: 4, label: Label { first: [5, 2], last: [7] } },
  ]
}

test "ranges of numbers are told apart by what their labels say" {
  keys: List<List<Int>> = [[1, 10], [1, 11], [1, 12], [11, 0], [11, 1], [11, 2]]
  written = divide_keys(keys, 6, 0).ranges.map(range => range.label.text_with("."))
  expect written == ["1 to 1.10", "1.11", "1.12", "11 to 11.0", "11.1", "11.2"]
}

test "words can be the symbols" {
  subjects: List<Text> = ["Art", "Law", "Law - Europe", "Music"]
  division = divide(subjects, subject => subject.words().map(word => copy word), 2, 0)
  expect division.ranges.map(range => range.label.text_with(" "))
    == ["Art to Law", "Law - to Music"]
}

test "keys that are out of order are refused" {
  expect divide_keys(keys_of("a c b"), 1) fails :unsorted(2)
  expect divide_keys(keys_of("ab a"), 1) fails :unsorted(1)
}

test "each range needs a key of its own" {
  expect divide_keys(keys_of(""), 1) fails :too_few_keys(0)
  expect divide_keys(keys_of("a a b b"), 3, 900) fails :too_few_keys(2)
  expect divide_keys(keys_of("a b"), Int.max_value()) fails :too_few_keys(2)
}

test "equal keys aren't separated to meet the tolerance" {
  expect divide_keys(keys_of("a a a b"), 2, 49) fails :too_uneven(50)
  expect summary(divide_keys(keys_of("a a a b"), 2, 50)) == ["3 a-a", "1 b-b"]
}

test "disorder is refused before too few keys, and those before too little tolerance" {
  expect divided(letters("ba"), 5) fails :unsorted(1)
  expect divided(letters("aaab"), 3) fails :too_few_keys(2)
}

fn sizes(names: [Text], count: Int, tolerance: Int) -> List<Int> {
  divided(names, count, tolerance).ranges.map(range => range.size())
}

test "one common key leaves the other ranges and parts even" {
  names = letters("AAAAAAAAAAAABCDEFGHIJKLM")
  even: List<Text> = ["A", "B to D", "E to G", "H to J", "K to M"]
  expect divided(names, 5, 0) fails :too_uneven(150)
  expect texts(divided(names, 5, 150)) == even

  var division = divided(names, 1, 0)
  division.subdivide(0, 5, 150)
  expect texts(division) == even
}

test "a common key at the end leaves the earlier ranges even" {
  expect sizes(letters("ABCDEFGHIJKLMMMMMMMMMMMM"), 5, 150) == [3, 3, 3, 3, 12]
}

test "thousands of blank keys leave the other ranges even" {
  others = List.filled_by(14_000, n => "{Char.of(u32(0x4E00 + n)) else panic("it's a character")}")
  found = sizes(List.filled(6_000, copy "") + others, 12, 260)
  expect found[0] == 6_000 and found[1..].all(size => size is 1_272 | 1_273)
}

test "of equally even sizes, the cuts nearest to perfectly even ones win" {
  expect sizes(letters("ABCDEFG"), 3, 0) == [2, 3, 2]
}

test "of cuts that tie in every way, the earlier ones win" {
  expect sizes(letters("ABC"), 2, 0) == [1, 2]
  expect sizes(letters("ABCDE"), 2, 0) == [2, 3]
  expect sizes(letters("ABCDEF"), 4, 0) == [1, 2, 1, 2]
}

test "hundreds of ranges are even at a loose tolerance, if that's as short" {
  division = divided(List.filled_by(1_000, n => n.zero_pad(3)), 200, 200)
  expect division.ranges.all(range => range.size() == 5)
  expect texts(division)[..3] == ["0 to 004", "005 to 009", "01 to 014"]
  expect texts(division)[199] == "995 to 999"
}

test "a crowded range gives way to its parts" {
  var division = divide_keys(keys_of(towns), 2, 25)
  division.subdivide(0, 3, 20)
  expect summary(division) == ["2 A-B", "1 C-Cad", "2 Cal-Cam", "3 D-D"]
  expect division.find("Camden") == 2 and division.find("Derby") == 3
}

test "one part leaves a range as it was, and more get labels of their own" {
  var division = divided(["Cole", "De", "De Luca", "De Mille", "Dean", "Evans"], 3)
  before = copy division.ranges
  division.subdivide(1, 1, 0)
  expect division.ranges == before

  division.subdivide(1, 2, 0)
  expect texts(division) == ["C to De", "De L", "De M", "Dea to E"]
  expect ["De Brun", "De Mille"].map(key => division.find(key.char_list())) == [1, 2]
}

test "a range of equal keys can't be subdivided" {
  var division = divide_keys(keys_of("a a b c"), 2, 0)
  expect division.subdivide(0, 2, 100) fails :too_few_keys(1)
  expect summary(division) == ["2 a-a", "2 b-c"]
}

test "a refusal says what went wrong" {
  expect "{Refusal.unsorted(7)}" == "the key at position 7 is less than the one before it"
  expect "{Refusal.too_few_keys(2)}"
    == "there are more ranges than different keys, of which there are 2"
  expect "{Refusal.too_uneven(35)}" == "keeping equal keys together needs a tolerance of 35%"
}

test "labels of text are made of whole characters" {
  names: List<Text> = ["Åberg", "Åkesson", "Ånger", "Öberg", "李", "李娜"]
  division = divide_text(names, name => name, 3, 0)
  expect texts(division) == ["Å to Åk", "Ån to Ö", "李"]
  expect division.ranges[1].label.text("–") == "Ån–Ö"
  expect names.map(name => division.find(name.char_list())) == [0, 0, 1, 1, 2, 2]
}

// Two runs of equal keys, 200 in all. Each key past 100 in the first is 1% more than the average.
fn two_runs(first_size: Size) -> List<Text> {
  List.filled_by(200, at => if at < first_size { "a" } else { "b" })
}

test "the tolerance is 20 unless one is given" {
  expect spines.default_tolerance == 20

  (within, beyond) = (two_runs(120), two_runs(121))
  expect divide_text(within, word => word, 2).ranges[0].size() == 120
  expect divide_text(beyond, word => word, 2) fails :too_uneven(21)
  expect divide(within, word => word.char_list(), 2).ranges[0].size() == 120
  expect divide(beyond, word => word.char_list(), 2) fails :too_uneven(21)
  expect divide_keys(within.map(word => word.char_list()), 2).ranges[0].size() == 120
  expect divide_keys(beyond.map(word => word.char_list()), 2) fails :too_uneven(21)
}

test "a subdivision's tolerance is 20 unless one is given" {
  var within = divide_text(two_runs(120), word => word, 1)
  within.subdivide(0, 2)
  expect within.ranges.map(range => range.size()) == [120, 80]

  var beyond = divide_text(two_runs(121), word => word, 1)
  expect beyond.subdivide(0, 2) fails :too_uneven(21)
}

test "the whole of a long key counts" {
  stem = "é".repeat(each(16, 300, 70_000))
  names: List<Text> = ["{stem}a", "{stem}b"]
  keys = names.map(name => name.char_list())
  for division in [divide_text(names, name => name, 2), divide(keys, key => key, 2)] {
    expect division.keys == keys
    expect division.ranges[1].label.text() == "{stem}b"
    expect keys.map(key => division.find(key)) == [0, 1]
  }
}

test "any texts that are sorted by < can each have a range" (drawn: List<Text>) {
  // In UTF-16's order, the last two of these would be the other way around.
  var names = (drawn + ["", " A", "a ", "\u{FF5E}", "\u{1F600}"]).sorted()
  names.dedup()
  division = divide_text(names, name => name, names.size, 0)
  for at, name in names { expect division.find(name.char_list()) == at }
}

test "each item is asked for its key once" {
  var asked = List<Int>()
  _ = divide([3, 5, 8], n => {
    asked.push(n)
    [n]
  }, 2)

  _ = divide_text([1, 2], n => {
    asked.push(n)
    "{n}"
  }, 2)

  expect asked == [3, 5, 8, 1, 2]
}

fn subdivide_towns(index: Int, count: Int, tolerance: Int) {
  var division = divide_keys(keys_of(towns), 2, 0)
  division.subdivide(index, count, tolerance)
}

test "a caller's mistake panics" {
  sim.allow_panics(3)
  no_such_range = each(-1, 2)
  expect not panics(() => subdivide_towns(index: 1, count: 1, tolerance: 0))
  expect panics(() => subdivide_towns(index: no_such_range, count: 1, tolerance: 0))
  expect panics(() => subdivide_towns(index: 1, count: 0, tolerance: 0))
  expect panics(() => subdivide_towns(index: 1, count: 1, tolerance: -1))
}
