// Compares divisions of short lists with the model, which tries every way to cut them.

import random
import spines { Division, Range, Refusal }
import ./model { Keys }

fn least_total_length(keys: [List<u8>], count: Int, tolerance: Int) -> Int? {
  model.all_cuts(keys.size, count)
    .filter_map(cuts => model.total_length(keys, cuts, tolerance))
    .min()
}

fn check_most_even(keys: [List<u8>], cuts: [Int], tolerance: Int) {
  length = model.total_length(keys, cuts, tolerance)
  for other in model.all_cuts(keys.size, cuts.size + 1) {
    if model.total_length(keys, other, tolerance) == length {
      expect model.unevenness(keys.size, cuts) <= model.unevenness(keys.size, other)
    }
  }
}

// What a reader would do with only the labels.
fn range_by_labels(ranges: [Range<u8>], key: [u8]) -> Int {
  ranges.find_last_where(range => range.label.first <= key) else 0
}

// Checks what has to hold of any division, however it was made.
fn check_ranges(division: Division<u8>, keys: Keys) {
  var next = 0
  for index, range in division.ranges {
    expect range.start == next and range.end > next
    next = range.end

    Range { start, end, label } = range
    expect keys[start..end].all(key => division.find(key) == index)
    expect keys[start].starts_with(label.first) and keys[end - 1].starts_with(label.last)
    expect label.first <= label.last
    expect label.last == model.shortest_last_half(label.first, keys[end - 1], keys.get(end) else [])
    if start == 0 {
      expect label.first == keys[0].first_items(1)
    } else {
      expect label.first.size == model.distinguishing_length(keys[start - 1], keys[start])
      expect division.ranges[index - 1].label.last < label.first
    }
  }

  expect next == keys.size
}

fn check_refusal(refusal: Refusal, keys: [List<u8>], count: Int) {
  match refusal {
    :unsorted(_) => panic("the keys are sorted")
    :too_few_keys(found) => expect found == Set.of(keys).size and found < count
    :too_uneven(needed) => {
      expect least_total_length(keys, count, needed) is not none
      expect least_total_length(keys, count, needed - 1) is none
    }
  }
}

test "a division is as short as the best of all cuts, and is refused only if there are none" {
  var rng = random.new(7), divided = 0
  for _ in 0..600 {
    keys = model.random_keys(edit rng, rng.below(11))
    count = 1 + rng.below(5)
    tolerance = model.tolerances[rng.below(model.tolerances.size)]
    least = least_total_length(keys, count, tolerance)
    division = spines.divide_keys(keys, count, tolerance) catch refusal {
      expect least is none
      check_refusal(refusal, keys, count)
      continue
    }

    check_ranges(division, keys)
    expect division.ranges.size == count and least is not none
    cuts = division.ranges[1..].map(range => Int(range.start))
    expect model.total_length(keys, cuts, tolerance) == least
    check_most_even(keys, cuts, tolerance)
    divided += 1
  }

  expect 200 < divided < 550  // Both outcomes were tried.
}

test "a subdivision is as short as the best of all cuts, and leaves the other ranges alone" {
  var rng = random.new(8), subdivided = 0
  for _ in 0..100 {
    keys = model.random_keys(edit rng, 24)
    var division = spines.divide_keys(keys, 3, 30) catch _ { continue }
    for _ in 0..5 {
      before = copy division.ranges
      index = rng.below(before.size)
      Range { start, end, .. } = before[index]
      count = 1 + rng.below(4)
      tolerance = model.tolerances[rng.below(model.tolerances.size)]
      least = least_total_length(keys[start..end], count, tolerance)
      division.subdivide(index, count, tolerance) catch refusal {
        expect least is none and division.ranges == before
        check_refusal(refusal, keys[start..end], count)
        continue
      }

      check_ranges(division, keys)
      expect division.ranges[..index] == before[..index]
      expect division.ranges[index + count..] == before[index + 1..]
      cuts = division.ranges[index + 1..index + count].map(part => part.start - start)
      expect least is not none and model.total_length(keys[start..end], cuts, tolerance) == least
      check_most_even(keys[start..end], cuts, tolerance)
      subdivided += 1
    }
  }

  expect 150 < subdivided < 450  // Both outcomes were tried.
}

test "no equally short cuts are more even, whichever keys are common" (seed: u32) {
  // Keys of one symbol make all cuts equally short.
  var rng = random.new(seed)
  others: Keys = List.filled_by(8, _ => [u8(rng.below(30))])
  keys = (others + List.filled(rng.below(5), others[0])).sorted()
  count = 1 + rng.below(Set.of(keys).size)
  ranges = spines.divide_keys(keys, count, 1_000).ranges
  check_most_even(keys, ranges[1..].map(range => Int(range.start)), 1_000)
}

test "a key that no item has leads where the labels say" (seed: u32) {
  var rng = random.new(seed)
  keys = model.random_keys(edit rng, 24)
  var division = spines.divide_keys(keys, 1)
  division.subdivide(0, 1 + rng.below(Set.of(keys).size), 10_000)
  for _ in 0..50 {
    // These are longer than the items' keys, and have a letter that those lack.
    key = List.filled_by(rng.below(12), _ => u8(rng.below(4)))
    expect division.find(key) == range_by_labels(division.ranges, key)
  }
}
