fn halves(words: [Str], start: Size, end: Size) -> (Text, Text) {
  label = label_of(words.map(word => copy word.bytes), start, end)
  (label.first.utf8_lossy(), label.last.utf8_lossy())
}

test "each half stops where it parts from its neighbor" {
  expect halves(["Cab", "Cedar", "Delia", "Denis"], 1, 3) == ("Ce", "Del")
}

test "the ends of the list get one symbol" { expect halves(["Adams", "Zola"], 0, 2) == ("A", "Z") }

test "a key that its neighbor starts with is shown whole" {
  expect halves(["Abe", "Ann", "Anna", "Bo"], 0, 2) == ("A", "Ann")
  expect halves(["Abe", "Ann", "Anna", "Bo"], 2, 4) == ("Anna", "B")
}

test "a label never runs backward" {
  expect halves(["Dean", "Delia", "Dyson", "Eve"], 1, 3) == ("Del", "Dy")
  expect halves(["Dean", "Delia", "Delong", "Eve"], 1, 3) == ("Del", "Del")
}

test "an empty key has an empty prefix" {
  expect halves(["", "", "Al"], 0, 2) == ("", "")
  expect halves(["", "", "Al"], 2, 3) == ("A", "A")
}
