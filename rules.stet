// The terms that the package's claims are written in, and the laws that follow from them. None of
// this is compiled.

part of spines

// Every item is in a range, and in only one.
pub proof fn each_item_has_one_range<S: Symbol>(division: Division<S>, at: Size) {
  require at < division.keys.size
  claim any range in division.ranges { holds(range, at) }
  claim every j, later in division.ranges {
    every i in 0..j { not (holds(division.ranges[i], at) and holds(later, at)) }
  }

  no_gaps(division.ranges, division.keys.size, at, division.ranges.size - 1)
}

// Items with equal keys are in the same range.
pub proof fn equal_keys_stay_together<S: Symbol>(division: Division<S>, a: Size, b: Size) {
  require a < division.keys.size, b < division.keys.size, division.keys[a] == division.keys[b]
  claim every range in division.ranges { holds(range, a) == holds(range, b) }

  prove every index, range in division.ranges {
    if holds(range, a) { holds(range, b) }
  } by {
    stays_with(division, index, a, b)
  }
}

pub spec fn holds<S: Owned>(range: Range<S>, at: Int) -> Bool { range.start <= at < range.end }

// Whether the ranges run from `start` to `end`, and each has the right label. It's said of a
// division's ranges, a row's tabs and an outline's pages alike.
pub spec fn divides<S: Symbol>(keys: [List<S>], ranges: [Range<S>], start: Int, end: Int) -> Bool {
  covers(ranges, start, end) and every range in ranges { has_right_label(keys, range) }
}

pub spec fn has_right_label<S: Symbol>(keys: [List<S>], range: Range<S>) -> Bool {
  opaque

  Range { start, end, label } = range
  labels.locates(keys, start, end, label)
    and labels.is_shortest(keys, start, end, label)
    and labels.is_written_on(keys[start], keys[end - 1], label)
}

// Whether the ranges run from `start` to `end` with no gap or overlap, and none of them is empty.
pub spec fn covers<S: Owned>(ranges: [Range<S>], start: Int, end: Int) -> Bool {
  ranges.size >= 1
    and ranges[0].start == start
    and ranges[ranges.size - 1].end == end
    and (every range in ranges { start <= range.start < range.end <= end })
    and every i in 1..ranges.size { ranges[i - 1].end == ranges[i].start }
}

// Whether `bounds`, which has each range's start and then the last one's end, divides the keys into
// `count` ranges that are within the tolerance, without separating equal keys.
pub spec fn is_allowed<S: Symbol>(
  keys: [List<S>],
  bounds: [Size],
  count: Count,
  tolerance: Percent,
) -> Bool {
  bounds.size == count + 1
    and bounds[0] == 0
    and bounds[count] == keys.size
    and (every i in 1..count + 1 {
      sizes.is_within(bounds[i] - bounds[i - 1], keys.size, count, tolerance)
    })
    and every i in 1..count {
      0 < bounds[i] < keys.size and keys[bounds[i] - 1] != keys[bounds[i]]
    }
}

pub spec fn stay_within(bounds: [Size], largest: Int) -> Bool {
  every i in 1..bounds.size { bounds[i] - bounds[i - 1] <= largest }
}

// The total length of the distinguishing prefixes at the cuts. Each is what the keys on either side
// of its cut have in common, and one symbol more.
pub spec fn total_length<S: Symbol>(keys: [List<S>], bounds: [Size]) -> Int {
  range_list(1, bounds.size - 1).sum(i => prefix_length(keys, bounds[i]))
}

pub spec fn prefix_length<S: Symbol>(keys: [List<S>], at: Int) -> Int {
  if 0 < at < keys.size { keys[at - 1].common_prefix(keys[at]).size + 1 } else { 0 }
}

// The sum of the squares of the ranges' sizes. The more even the sizes are, the less it is.
pub spec fn squared_sizes(bounds: [Size]) -> Int {
  range_list(1, bounds.size).sum(i => sizes.square(bounds[i] - bounds[i - 1]))
}

// What cuts are ranked by. The shortest come first, and of those the most even.
pub spec fn rank<S: Symbol>(keys: [List<S>], bounds: [Size]) -> (Int, Int) {
  (total_length(keys, bounds), squared_sizes(bounds))
}

// The same, as a caller would work it out from the ranges' labels and sizes.
pub spec fn rank_of_ranges<S: Owned>(ranges: [Range<S>]) -> (Int, Int) {
  require ranges.size >= 1

  (
    ranges[1..].sum(range => range.label.first.size),
    ranges.sum(range => sizes.square(range.end - range.start)),
  )
}

// Whether there are `count` ranges, each within the tolerance, and no allowed cuts are shorter, or
// are as short and give more even sizes.
pub spec fn is_best<S: Symbol>(
  keys: [List<S>],
  ranges: [Range<S>],
  count: Count,
  tolerance: Percent,
) -> Bool {
  ranges.size == count
    and (every range in ranges {
      sizes.is_within(range.end - range.start, keys.size, count, tolerance)
    })
    and every other: List<Size> {
      if is_allowed(keys, other, count, tolerance) { rank_of_ranges(ranges) <= rank(keys, other) }
    }
}

pub spec fn is_impossible<S: Symbol>(keys: [List<S>], count: Count, tolerance: Percent) -> Bool {
  every bounds: List<Size> { not is_allowed(keys, bounds, count, tolerance) }
}

// Whether a refusal is the right one for these keys, and has the right number in it.
pub spec fn explains<S: Symbol>(refusal: Refusal, keys: [List<S>], count: Count) -> Bool {
  match refusal {
    :unsorted(at) => 0 < at < keys.size and keys[..at].is_sorted() and keys[at] < keys[at - 1]
    :too_few_keys(found) => keys.is_sorted() and found == different_keys(keys) and found < count
    :too_uneven(needed) => keys.is_sorted()
      and not is_impossible(keys, count, needed)
      and every less in 0..needed { is_impossible(keys, count, less) }
  }
}

// How many different keys a sorted list has.
pub spec fn different_keys<S: Symbol>(keys: [List<S>]) -> Int {
  range_list(0, keys.size).count(at => is_last_of_its_kind(keys, at))
}

pub spec fn is_last_of_its_kind<S: Symbol>(keys: [List<S>], at: Int) -> Bool {
  not (0 <= at < keys.size - 1 and keys[at] == keys[at + 1])
}
