// The terms that an outline's claims are written in, and the laws that follow from them. None of
// this is compiled.

part of spines

// Whether a row of these keys has the number of tabs that the layout calls for.
pub spec fn is_right_count<S: Ordered + Copy + Owned>(
  keys: [List<S>],
  count: Int,
  layout: Layout,
) -> Bool {
  is_fewest(count, keys.size, different_keys(keys), layout)
}

pub spec fn is_fewest(count: Int, total: Int, different: Int, layout: Layout) -> Bool {
  if total <= layout.page_size { return count == 1 }

  most = min(layout.width, different)
  (count == most or (2 <= count < most and is_roomy(total, count, layout)))
    and every fewer in 2..count { not is_roomy(total, fewer, layout) }
}

// Whether the caller's tolerance allows none of `count` tabs to be over the page size.
pub spec fn is_roomy(total: Int, count: Int, layout: Layout) -> Bool {
  every size in layout.page_size + 1..total + 1 {
    not sizes.is_within(size, total, count, layout.tolerance)
  }
}

// Whether a row's tolerance is the caller's, or else is more, and no less would allow any cuts.
pub spec fn is_right_tolerance<S: Ordered + Copy + Owned>(
  keys: [List<S>],
  count: Count,
  used: Percent,
  layout: Layout,
) -> Bool {
  used == layout.tolerance
    or (used > layout.tolerance and every less in 0..used { is_impossible(keys, count, less) })
}

// Whether the ranges are within the tolerance, and keep within the page size if any allowed cuts
// do. No cuts that count have shorter distinguishing prefixes in all.
pub spec fn is_best_row<S: Ordered + Copy + Owned>(
  keys: [List<S>],
  ranges: [Range<S>],
  count: Count,
  tolerance: Percent,
  layout: Layout,
) -> Bool {
  if not (every range in ranges { range.end - range.start <= layout.page_size }) {
    return is_best(keys, ranges, count, tolerance) and every other: List<Size> {
      if is_allowed(keys, other, count, tolerance) { not stay_within(other, layout.page_size) }
    }
  }

  ranges.size == count
    and (every range in ranges {
      sizes.is_within(range.end - range.start, keys.size, count, tolerance)
    })
    and every other: List<Size> {
      if is_allowed(keys, other, count, tolerance) and stay_within(other, layout.page_size) {
        ranges[1..].sum(range => range.label.first.size) <= total_length(keys, other)
      }
    }
}

pub spec fn stay_within(bounds: [Size], largest: Int) -> Bool {
  every i in 1..bounds.size { bounds[i] - bounds[i - 1] <= largest }
}

// Whether these are the ranges and the tolerance of the row for the keys from `start` up to `end`.
pub spec fn is_settled<S: Ordered + Copy + Owned>(
  keys: [List<S>],
  start: Int,
  end: Int,
  ranges: [Range<S>],
  tolerance: Percent,
  layout: Layout,
) -> Bool {
  opaque

  0 <= start < end <= keys.size
    and 1 <= ranges.size <= end - start
    and is_right_count(keys[start..end], ranges.size, layout)
    and is_right_tolerance(keys[start..end], ranges.size, tolerance, layout)
    and is_best_row(keys[start..end], ranges, ranges.size, tolerance, layout)
}

// Whether the keys from `start` up to `end` are within the page size, or are all equal.
pub spec fn is_page<S: Ordered + Copy + Owned>(
  keys: [List<S>],
  start: Int,
  end: Int,
  layout: Layout,
) -> Bool {
  0 <= start < end <= keys.size
    and (end - start <= layout.page_size or every at in start..end { keys[at] == keys[start] })
}
