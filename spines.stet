// Divides a sorted list into similar-sized ranges with the shortest labels that tell them apart,
// like the spines of an encyclopedia.
//
// A key is a list of symbols, and keys are compared as `<` compares lists.

pub module

part bounds, label_rules, outline, outline_proof, outline_rules, rows, rules, spines_proof

import ./cuts
import ./feasibility
import ./labels { shown_halves }
import ./problems
import ./sizes
import ./symbols

pub type Count = sizes.Count
pub type Percent = sizes.Percent
pub type PageSize = Int where it >= 1
pub type Width = Int where it >= 2
pub type Label<S: Owned> = labels.Label<S>
pub trait Symbol = symbols.Symbol

pub const default_tolerance: Percent = 20

// Holds the items from `start` up to `end`, so `items[range.start..range.end]` are its own.
pub data Range<S: Owned> { start: Size, end: Size, label: Label<S> }

pub fn Range.size(self) -> Int {
  claim never panics

  @end - @start
}

// The ranges of a list, in order. It keeps the items' keys, and not the items.
pub type Division<S: Symbol> {
  pub readonly keys: List<List<S>>,
  pub readonly ranges: List<Range<S>>,
}
  claim @keys.is_sorted()
  claim divides(@keys, @ranges, 0, @keys.size)

pub type Refusal =
  // The key at this position is less than the one before it.
  | unsorted(Size)
  // There are only this many different keys, and each range needs one of its own.
  | too_few_keys(Size)
  // Runs of equal keys leave no cuts that are within the tolerance. This is the least that would
  // do.
  | too_uneven(Percent)

Refusal is Shown {
  fn text(self) -> Text {
    match self {
      :unsorted(at) => "the key at position {at} is less than the one before it"
      :too_few_keys(found) =>
        "there are more ranges than different keys, of which there are {found}"
      :too_uneven(needed) => "keeping equal keys together needs a tolerance of {needed}%"
    }
  }
}

// Divides items that are sorted by `key` into `count` ranges, whose sizes are within `tolerance`
// percent of the average. It calls `key` once for each item.
pub fn divide<Item, S: Symbol>(
  items: [Item],
  key: fn(Item) -> List<S>,
  count: Count,
  tolerance: Percent = default_tolerance,
) -> Division<S> fails Refusal {
  spec keys = items.map(key)
  claim if succeeds {
    result.keys == keys and is_best(keys, result.ranges, count, tolerance)
  } else {
    not keys.is_sorted() or is_impossible(keys, count, tolerance)
  }

  claim if fails refusal { explains(refusal, keys, count) }
  claim never panics except [problems.add_cost, "deep recursion"]
  claim terminates

  divide_keys(items.map(key), count, tolerance)
}

// The same as `divide`, for a key that's text. Its symbols are characters, in the order of `<`.
// To look one up, pass its `char_list()` to `find`.
pub fn divide_text<Item>(
  items: [Item],
  key: fn(Item) -> Text,
  count: Count,
  tolerance: Percent = default_tolerance,
) -> Division<Char> fails Refusal {
  spec keys = items.map(item => key(item).char_list())
  claim if succeeds {
    result.keys == keys and is_best(keys, result.ranges, count, tolerance)
  } else {
    not keys.is_sorted() or is_impossible(keys, count, tolerance)
  }

  claim if fails refusal { explains(refusal, keys, count) }
  claim never panics except [problems.add_cost, "deep recursion"]
  claim terminates

  divide(items, item => key(item).char_list(), count, tolerance)
}

// The same as `divide`, for a list of the keys themselves.
pub fn divide_keys<S: Symbol>(
  take keys: List<List<S>>,
  count: Count,
  tolerance: Percent = default_tolerance,
) -> Division<S> fails Refusal {
  claim if succeeds {
    result.keys == old keys and is_best(old keys, result.ranges, count, tolerance)
  }

  claim if fails {
    not (old keys).is_sorted() or is_impossible(old keys, count, tolerance)
  }

  claim if fails refusal { explains(refusal, old keys, count) }
  claim never panics except [problems.add_cost, "deep recursion"]
  claim terminates

  check_sorted(keys)
  ranges = ranges_between(keys, 0, keys.size, count, tolerance)
  Division { keys, ranges }
}

// Returns the index of the range for any key, going by the labels alone. A key that falls between
// two labels belongs to the earlier range, and one that's before them all belongs to the first.
pub fn Division.find(self, key: [S]) -> Size {
  claim never panics
  claim terminates
  claim result < @ranges.size

  // It's the last range whose label doesn't start after the key, or else the first range.
  claim result == 0 or @ranges[result].label.first <= key
  claim every later in result + 1..@ranges.size { key < @ranges[later].label.first }

  // A new item with this key could go in that range, and the list would still be in order.
  claim every at in 0..@ranges[result].start { @keys[at] < key }
  claim every at in @ranges[result].end..@keys.size { key < @keys[at] }

  // An item's key leads to the range that holds the item.
  claim every index, range in @ranges {
    every at in range.start..range.end {
      if @keys.get(at) == key { result == index }
    }
  }

  proof labels_bound_keys(self)
  proof labels_rise(self)
  proof labels_split_keys(self)

  found = @ranges[1..].partition_point(range => range.label.first <= key)
  prove if found + 1 < @ranges.size {
    @ranges[found].end == @ranges[found + 1].start and key < @ranges[found + 1].label.first
  }

  found
}

// Replaces the range at `index` with `count` parts, whose sizes are within `tolerance` percent of
// their own average. They are then `ranges[index..index + count]`. A refusal changes nothing.
pub fn Division.subdivide(
  edit self,
  index: Size,
  count: Count,
  tolerance: Percent = default_tolerance,
) fails Refusal {
  require index < @ranges.size
  spec own_keys = (old @keys)[(old @ranges)[index].start..(old @ranges)[index].end]
  claim @keys == old @keys
  claim if succeeds {
    @ranges.size == old @ranges.size + count - 1
      and @ranges[..index] == (old @ranges)[..index]
      and @ranges[index + count..] == (old @ranges)[index + 1..]
      and is_best(own_keys, @ranges[index..index + count], count, tolerance)
  } else {
    @ranges == old @ranges and is_impossible(own_keys, count, tolerance)
  }

  claim if fails refusal { explains(refusal, own_keys, count) }
  claim never panics except [problems.add_cost, "deep recursion"]
  claim terminates

  parts = ranges_between(@keys, @ranges[index].start, @ranges[index].end, count, tolerance)
  @ranges.replace_range(index, index + 1, parts)
}

fn check_sorted<S: Symbol>(keys: [List<S>]) fails Refusal {
  for at in 1..keys.size {
    if keys[at] < keys[at - 1] { fail :unsorted(at) }
  }
}

// Divides the keys from `start` up to `end`. Their labels also tell them from the keys outside.
fn ranges_between<S: Symbol>(
  keys: [List<S>],
  start: Size,
  end: Size,
  count: Count,
  tolerance: Percent,
) -> List<Range<S>> fails Refusal {
  require start <= end <= keys.size
  proved require keys.is_sorted() and is_boundary(keys, start)
  claim if fails refusal { explains(refusal, keys[start..end], count) }
  claim never panics except [problems.add_cost, "deep recursion"]
  claim if succeeds { result.size == count and divides(keys, result, start, end) }
  claim if succeeds {
    is_best(keys[start..end], result, count, tolerance)
  } else {
    is_impossible(keys[start..end], count, tolerance)
  }

  bounds = bounds_or_refusal(keys[start..end], count, tolerance)
  labeled_ranges(keys, start, end, bounds)
}

// The ranges that `bounds`, which count from `start`, make of the keys from there up to `end`.
fn labeled_ranges<S: Symbol>(
  keys: [List<S>],
  start: Size,
  end: Size,
  bounds: [Size],
) -> List<Range<S>> {
  proved require start <= end <= keys.size and keys.is_sorted() and is_boundary(keys, start)
  proved require are_bounds(keys[start..end], bounds)
  claim never panics
  claim result.size == bounds.size - 1 and divides(keys, result, start, end)
  claim every i, range in result { range.end - range.start == bounds[i + 1] - bounds[i] }
  claim rank_of_ranges(result) == rank(keys[start..end], bounds)

  count = bounds.size - 1
  prove every i in 0..count { bounds[i] < bounds[i + 1] <= end - start }
  ranges = List.filled_by(count, i => {
    (from, to) = (start + bounds[i], start + bounds[i + 1])
    Range { start: from, end: to, label: labels.label_of(keys, from, to) }
  })

  // The keys are sorted, so each label runs forward.
  prove every range in ranges { has_right_label(keys, range) } by {
    keys_rise(keys, range.start, range.end - 1)
  }

  proof labels_add_up(keys[start..end], bounds, ranges, count)
  proof squares_add_up(bounds, ranges, count)
  ranges
}

// The best cuts for a division, or else the refusal that says why there are none.
fn bounds_or_refusal<S: Symbol>(keys: [List<S>], count: Count, tolerance: Percent) -> List<Size>
    fails Refusal {
  claim if fails refusal { explains(refusal, keys, count) }
  claim never panics except [problems.add_cost, "deep recursion"]
  proved require keys.is_sorted()
  claim if succeeds { is_allowed(keys, result, count, tolerance) }
  claim every other: List<Size> {
    if is_allowed(keys, other, count, tolerance) {
      succeeds and rank(keys, result) <= rank(keys, other)
    }
  }

  costs = cut_costs(keys)
  different = costs.count(cost => cost is not none)
  proof each_key_has_an_end(keys, costs, keys.size)
  prove every other: List<Size> {
    if is_allowed(keys, other, count, tolerance) { count <= different }
  } by {
    each_range_has_an_end(keys, costs, other, count, tolerance, count)
  }

  if different < count { fail :too_few_keys(different) }

  proof same_tolerances(keys, costs, count)
  best_bounds(keys, costs, count, tolerance, keys.size)
    else fail :too_uneven(feasibility.least_tolerance(costs, count))
}
