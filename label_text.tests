fn label_from(first: Str, last: Str) -> Label<Char> {
  Label { first: first.char_list(), last: last.char_list() }
}

test "an empty separator keeps all of both halves" (first: Text, last: Text, between: Text) {
  expect label_from(first, last).text_with("", between)
    == if first == last { first } else { first + between + last }
}

test "halves that are long or nearly the same are both written" {
  stem = "a".repeat(each(0, 40, 1000))
  label = Label { first: stem.char_list(), last: "{stem}A".char_list() }
  expect label.text() == "{stem} to {stem}A"
}

test "other symbols are written with the caller's separator" {
  expect Label<Int> { first: [5, 1], last: [5, 2, 3] }.text_with("") == "51 to 523"
  expect Label<Text> { first: ["new", "york"], last: ["newark"] }.text_with(" ", "–")
    == "new york–newark"
}

fn numbers_in(half: Str) -> List<Int> {
  if half.is_empty() { return [] }
  half.split('.').map(number => number.to_int() else panic("{number} isn't a number"))
}

test "a label of numbers can be read back from its text" (label: Label<Int>) {
  text = label.text_with(".")
  (first, last) = text.cut_text(" to ")
  expect (numbers_in(first), numbers_in(last else first)) == (label.first, label.last)
}

const marks = " ,.-'"

// Drops one mark at a time, as the rule is worded.
fn model_text(first: Str, last: Str, between: Str) -> Text {
  var kept = copy last
  loop {
    var shorter = copy kept
    dropped = shorter.pop() else break
    if not marks.char_list().has(dropped) or shorter.is_empty() or shorter < first { break }
    kept = shorter
  }

  if first == kept { first } else { "{first}{between}{kept}" }
}

test "a label's text has all but the marks at its end" (first: Text, last: Text, between: Text) {
  expect label_from(first, last).text(between) == model_text(first, last, between)
}

test "every short label is written as the model says" {
  // "#" comes between two of the marks, and "a" after them all.
  var texts: List<Text> = [""]
  for _ in 0..4 {
    texts = [""] + texts.flat_map(text => " #,a".char_list().map(symbol => "{symbol}{text}"))
  }

  for first in texts {
    for last in texts {
      expect label_from(first, last).text() == model_text(first, last, " to ")
    }
  }
}

test "only five characters are marks" {
  var dropped = ""
  for code in 0..=0xFFFF {
    symbol = Char.of(u32(code)) else continue
    if label_from("A", "B{symbol}").text() == "A to B" { dropped.push_char(symbol) }
  }

  expect dropped == " ',-."
}

type Printable = Char where it >= ' '

test "a narrower type of character has the same marks" {
  expect Label<Printable> { first: ['A'], last: ['B', ','] }.text() == "A to B"
}

test "a last half stops dropping marks before it's empty or runs backward" {
  expect label_from("", "...").text() == " to ."
  expect label_from("St. A", "St., ").text() == "St. A to St.,"
  expect label_from("St.", "St. -").text() == "St."
}

test "the text between the halves keeps its marks" {
  expect label_from("", "").text(", ") == ""
  expect label_from("A", "B, ").text(" - ") == "A - B"
}
