// This file is only here for its proofs, and the package's users can't import it.

import ./spines { Count, Percent }

pub data Request { count: Count, tolerance: Percent }
pub data Session { at: Size, first: Request, subdivisions: List<(Size, Request)> }

// An item's key leads to its range after a division and any subdivisions, including refused ones.
fn is_found<S: Ordered + Copy + Owned>(keys: [List<S>], session: Session) -> Bool {
  claim result

  Session { at, first, subdivisions } = session
  if at >= keys.size { return true }
  var division = spines.divide_keys(keys, first.count, first.tolerance) catch _ { return true }
  for (index, request) in subdivisions {
    if index >= division.ranges.size { continue }
    division.subdivide(index, request.count, request.tolerance) catch _ { continue }
  }

  proof spines.each_item_has_one_range(division, at)
  proof spines.equal_keys_stay_together(division, at, at)  // This has it proved for S.
  range = division.ranges[division.find(keys[at])]
  range.start <= at < range.end
}

// A generic function's claims are proved for the types that it's called with.
pub fn with_chars(keys: [List<Char>], session: Session) -> Bool { is_found(keys, session) }
pub fn with_bytes(keys: [List<u8>], session: Session) -> Bool { is_found(keys, session) }
pub fn with_numbers(keys: [List<Int>], session: Session) -> Bool { is_found(keys, session) }
pub fn with_words(keys: [List<Text>], session: Session) -> Bool { is_found(keys, session) }
