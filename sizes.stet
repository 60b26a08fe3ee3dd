// Turns a tolerance into the sizes that a range may have.

// A number of ranges.
pub type Count = Int where it >= 1

// How far a range's size may be from the average, as a percentage of the average.
pub type Percent = Int where it >= 0

pub data Sizes { min: Size, max: Size } where 1 <= min <= max

// The sizes that are allowed when `total` items make `count` ranges. The whole numbers on either
// side of the average always are, or no tolerance under 20% could divide 5 items in two.
pub fn allowed_sizes(total: Size, count: Count, tolerance: Percent) -> Sizes {
  require count <= total
  claim every size in 0..total + 1 {
    (result.min <= size <= result.max) == is_within(size, total, count, tolerance)
  }

  // How far from the total the ranges could add up to, if they all had the same allowed size.
  spread = max(i128(total) * tolerance / 100, count - 1)
  smallest = if spread >= total { 1 } else { Int(total - spread).ceil_div(count) }
  largest = min((total + spread) / count, total)
  Sizes { min: smallest, max: Int(largest) }
}

// Whether a range of this size isn't empty, and is either within the tolerance of the average size
// or less than one item from it.
pub spec fn is_within(size: Int, total: Int, count: Int, tolerance: Int) -> Bool {
  off = (size * count - total).abs()
  size >= 1 and (off * 100 <= total * tolerance or off < count)
}

pub spec fn square(size: Int) -> Int { size * size }
