// Writes labels whose halves have a million marks or more, which is too many to compare again after
// every drop.

import spines
import ./checks { require_that }

fn main() {
  dots = ".".repeat(1_000_000)
  names: List<Text> = ["a{dots}", "a{dots}-{dots}.", "a{dots}-{dots}b"]
  label = spines.divide_text(names, name => name, 3, 0).ranges[1].label
  require_that(label.text() == names[1], "both halves are written on to the end of their key")

  halves = spines.Label { first: label.first, last: label.last }
  require_that(halves.text() == "a{dots}-", "the last half drops marks until it's the first")
}
