// A model that tries every way to cut a short list, which the tests of divisions and of outlines
// share. It's written from the spec, and calls nothing of the package's.

import random

pub type Keys = List<List<u8>>

pub const tolerances = [0, 10, 25, 50, 80, 100, 250]

// Short keys over three letters, so that many are equal, empty, or prefixes of others.
pub fn random_keys(edit rng: random.Rng, size: Size) -> Keys {
  List.filled_by(size, _ => List.filled_by(rng.below(5), _ => u8(rng.below(3)))).sorted()
}

// The length of the shortest prefix of `after` that `before` doesn't start with.
pub fn distinguishing_length(before: [u8], after: [u8]) -> Int {
  var length = 0
  while before.starts_with(after[..length]) { length += 1 }
  length
}

// The total length of the distinguishing prefixes, or none if these cuts aren't allowed.
pub fn total_length(keys: [List<u8>], cuts: [Int], tolerance: Int) -> Int? {
  bounds = [0].list() + cuts + [keys.size]
  count = cuts.size + 1
  for i in 0..count {
    size = bounds[i + 1] - bounds[i]
    off = (size * count - keys.size).abs()
    if size == 0 or (off >= count and off * 100 > keys.size * tolerance) { return none }
  }

  if cuts.any(at => keys[at - 1] == keys[at]) { return none }
  cuts.sum(at => distinguishing_length(keys[at - 1], keys[at]))
}

// Every way to make `count` ranges of this many items.
pub fn all_cuts(items: Int, count: Int) -> List<List<Int>> {
  var all = List<List<Int>>()
  for chosen in 0..(1 << max(items - 1, 0)) {
    var cuts = List<Int>()
    for at in 1..items {
      if (chosen >> (at - 1)) & 1 == 1 { cuts.push(at) }
    }

    if cuts.size == count - 1 { all.push(cuts) }
  }

  all
}

// The total distance from perfectly even cuts, times the number of ranges.
fn distance_from_even(items: Int, cuts: [Int]) -> Int {
  var total = 0
  for i, at in cuts { total += (at * (cuts.size + 1) - (i + 1) * items).abs() }
  total
}

fn squared_sizes(items: Int, cuts: [Int]) -> Int {
  bounds = [0].list() + cuts + [items]
  List.filled_by(cuts.size + 1, i => (bounds[i + 1] - bounds[i]).pow(2)).sum()
}

// Of equally short cuts, those win for which this is least.
pub fn unevenness(items: Int, cuts: [Int]) -> (Int, Int) {
  (squared_sizes(items, cuts), distance_from_even(items, cuts))
}

// The shortest prefix of `last_key` that tells it from the next key and doesn't come before the
// label's first half, or all of it if there is none.
pub fn shortest_last_half(first_half: [u8], last_key: [u8], next_key: [u8]) -> [u8] {
  for size in 1..last_key.size {
    prefix = last_key[..size]
    if not next_key.starts_with(prefix) and first_half <= prefix { return prefix }
  }

  last_key
}
