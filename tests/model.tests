// Compares the package with a model that tries every way to cut a short list. The model is written
// from the spec, and calls nothing of the package's.

import random
import spines { Division, Range, Refusal }

pub type Keys = List<List<u8>>

// Short keys over three letters, so that many are equal, empty, or prefixes of others.
pub fn random_keys(edit rng: random.Rng, size: Size) -> Keys {
  List.filled_by(size, _ => List.filled_by(rng.below(5), _ => u8(rng.below(3)))).sorted()
}

// The length of the shortest prefix of `after` that `before` doesn't start with.
pub fn distinguishing_length(before: [u8], after: [u8]) -> Int {
  var length = 0
  while before.starts_with(after[..length]) { length += 1 }
  length
}

// The total length of the distinguishing prefixes, or none if these cuts aren't allowed.
pub fn total_length(keys: [List<u8>], cuts: [Int], tolerance: Int) -> Int? {
  bounds = [0].list() + cuts + [keys.size]
  count = cuts.size + 1
  for i in 0..count {
    size = bounds[i + 1] - bounds[i]
    off = (size * count - keys.size).abs()
    if size == 0 or (off >= count and off * 100 > keys.size * tolerance) { return none }
  }

  if cuts.any(at => keys[at - 1] == keys[at]) { return none }
  cuts.sum(at => distinguishing_length(keys[at - 1], keys[at]))
}

// Every way to make `count` ranges of this many items.
pub fn all_cuts(items: Int, count: Int) -> List<List<Int>> {
  var all = List<List<Int>>()
  for chosen in 0..(1 << max(items - 1, 0)) {
    var cuts = List<Int>()
    for at in 1..items {
      if (chosen >> (at - 1)) & 1 == 1 { cuts.push(at) }
    }

    if cuts.size == count - 1 { all.push(cuts) }
  }

  all
}

pub fn least_total_length(keys: [List<u8>], count: Int, tolerance: Int) -> Int? {
  all_cuts(keys.size, count).filter_map(cuts => total_length(keys, cuts, tolerance)).min()
}

// The total distance from perfectly even cuts, times the number of ranges.
fn distance_from_even(items: Int, cuts: [Int]) -> Int {
  var total = 0
  for i, at in cuts { total += (at * (cuts.size + 1) - (i + 1) * items).abs() }
  total
}

fn squared_sizes(items: Int, cuts: [Int]) -> Int {
  bounds = [0].list() + cuts + [items]
  List.filled_by(cuts.size + 1, i => (bounds[i + 1] - bounds[i]).pow(2)).sum()
}

// Of equally short cuts, those win for which this is least.
pub fn unevenness(items: Int, cuts: [Int]) -> (Int, Int) {
  (squared_sizes(items, cuts), distance_from_even(items, cuts))
}

fn check_most_even(keys: [List<u8>], cuts: [Int], tolerance: Int) {
  length = total_length(keys, cuts, tolerance)
  for other in all_cuts(keys.size, cuts.size + 1) {
    if total_length(keys, other, tolerance) == length {
      expect unevenness(keys.size, cuts) <= unevenness(keys.size, other)
    }
  }
}

// The shortest prefix of `last_key` that tells it from the next key and doesn't come before the
// label's first half, or all of it if there is none.
pub fn shortest_last_half(first_half: [u8], last_key: [u8], next_key: [u8]) -> [u8] {
  for size in 1..last_key.size {
    prefix = last_key[..size]
    if not next_key.starts_with(prefix) and first_half <= prefix { return prefix }
  }

  last_key
}

// What a reader would do with only the labels.
fn range_by_labels(ranges: [Range<u8>], key: [u8]) -> Int {
  ranges.find_last_where(range => range.label.first <= key) else 0
}

// Checks what has to hold of any division, however it was made.
fn check_ranges(division: Division<u8>, keys: Keys) {
  var next = 0
  for index, range in division.ranges {
    expect range.start == next and range.end > next
    next = range.end

    Range { start, end, label } = range
    expect keys[start..end].all(key => division.find(key) == index)
    expect keys[start].starts_with(label.first) and keys[end - 1].starts_with(label.last)
    expect label.first <= label.last
    expect label.last == shortest_last_half(label.first, keys[end - 1], keys.get(end) else [])
    if start == 0 {
      expect label.first == keys[0].first_items(1)
    } else {
      expect label.first.size == distinguishing_length(keys[start - 1], keys[start])
      expect division.ranges[index - 1].label.last < label.first
    }
  }

  expect next == keys.size
}

fn check_refusal(refusal: Refusal, keys: [List<u8>], count: Int) {
  match refusal {
    :unsorted(_) => panic("the keys are sorted")
    :too_few_keys(found) => expect found == Set.of(keys).size and found < count
    :too_uneven(needed) => {
      expect least_total_length(keys, count, needed) is not none
      expect least_total_length(keys, count, needed - 1) is none
    }
  }
}

pub const tolerances = [0, 10, 25, 50, 80, 100, 250]

test "a division is as short as the best of all cuts, and is refused only if there are none" {
  var rng = random.new(7), divided = 0
  for _ in 0..600 {
    keys = random_keys(edit rng, rng.below(11))
    count = 1 + rng.below(5)
    tolerance = tolerances[rng.below(tolerances.size)]
    least = least_total_length(keys, count, tolerance)
    division = spines.divide_keys(keys, count, tolerance) catch refusal {
      expect least is none
      check_refusal(refusal, keys, count)
      continue
    }

    check_ranges(division, keys)
    expect division.ranges.size == count and least is not none
    cuts = division.ranges[1..].map(range => Int(range.start))
    expect total_length(keys, cuts, tolerance) == least
    check_most_even(keys, cuts, tolerance)
    divided += 1
  }

  expect 200 < divided < 550  // Both outcomes were tried.
}

test "a subdivision is as short as the best of all cuts, and leaves the other ranges alone" {
  var rng = random.new(8), subdivided = 0
  for _ in 0..100 {
    keys = random_keys(edit rng, 24)
    var division = spines.divide_keys(keys, 3, 30) catch _ { continue }
    for _ in 0..5 {
      before = copy division.ranges
      index = rng.below(before.size)
      Range { start, end, .. } = before[index]
      count = 1 + rng.below(4)
      tolerance = tolerances[rng.below(tolerances.size)]
      least = least_total_length(keys[start..end], count, tolerance)
      division.subdivide(index, count, tolerance) catch refusal {
        expect least is none and division.ranges == before
        check_refusal(refusal, keys[start..end], count)
        continue
      }

      check_ranges(division, keys)
      expect division.ranges[..index] == before[..index]
      expect division.ranges[index + count..] == before[index + 1..]
      cuts = division.ranges[index + 1..index + count].map(part => part.start - start)
      expect least is not none and total_length(keys[start..end], cuts, tolerance) == least
      check_most_even(keys[start..end], cuts, tolerance)
      subdivided += 1
    }
  }

  expect 150 < subdivided < 450  // Both outcomes were tried.
}

test "no equally short cuts are more even, whichever keys are common" (seed: u32) {
  // Keys of one symbol make all cuts equally short.
  var rng = random.new(seed)
  others: Keys = List.filled_by(8, _ => [u8(rng.below(30))])
  keys = (others + List.filled(rng.below(5), others[0])).sorted()
  count = 1 + rng.below(Set.of(keys).size)
  ranges = spines.divide_keys(keys, count, 1_000).ranges
  check_most_even(keys, ranges[1..].map(range => Int(range.start)), 1_000)
}

test "a key that no item has leads where the labels say" (seed: u32) {
  var rng = random.new(seed)
  keys = random_keys(edit rng, 24)
  var division = spines.divide_keys(keys, 1)
  division.subdivide(0, 1 + rng.below(Set.of(keys).size), 10_000)
  for _ in 0..50 {
    // These are longer than the items' keys, and have a letter that those lack.
    key = List.filled_by(rng.below(12), _ => u8(rng.below(4)))
    expect division.find(key) == range_by_labels(division.ranges, key)
  }
}
