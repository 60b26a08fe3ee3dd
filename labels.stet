// Chooses the two halves of a range's label, which are prefixes of its first and last keys.

part label_text, labels_proof, marks

import ./symbols { Symbol }

// Names a range by a prefix of its first key and a prefix of its last, as in "Ca to Del".
pub data Label<S: Owned> {
  first: List<S>,
  last: List<S>,
  // The symbols of each half's key that `text` writes on with. Both are empty unless `first` ends
  // on a mark.
  after_first: List<S> = [],
  after_last: List<S> = [],
}

// The position, counting from 1, of the first symbol at which two keys part.
pub fn parting_length<S: Equal>(a: [S], b: [S]) -> Size { a.common_prefix(b).size + 1 }

// The length of the shortest prefix of `key` that doesn't come before `first`, if there is one.
fn forward_length<S: Equal>(first: [S], key: [S]) -> Size {
  min(parting_length(first, key), first.size)
}

// Labels the keys from start up to end. Each half of the label is just long enough to tell it from
// the neighboring key outside the range, or is one symbol long if there is no such key.
pub fn label_of<S: Symbol>(keys: [List<S>], start: Size, end: Size) -> Label<S> {
  require start < end <= keys.size
  claim keys[start].starts_with(result.first) and keys[end - 1].starts_with(result.last)
  claim if start > 0 and keys[start - 1] < keys[start] {
    keys[start - 1] < result.first <= keys[start]
      and result.first.size == keys[start - 1].common_prefix(keys[start]).size + 1
  }

  claim if keys[start] <= keys[end - 1] {
    is_shortest(keys, start, end, result) and is_written_on(keys[start], keys[end - 1], result)
  }

  (first_key, last_key) = (keys[start], keys[end - 1])
  from_previous = if start == 0 { 1 } else { parting_length(keys[start - 1], first_key) }
  from_next = if end == keys.size { 1 } else { parting_length(last_key, keys[end]) }
  first = first_key.first_items(from_previous)

  // "Del to D" would seem to run backward, so it becomes "Del to Dy".
  from_first = forward_length(first, last_key)
  proof parting_tells(keys, start, start - 1, from_previous)
  proof parting_tells(keys, end - 1, end, from_next)
  proof if first_key <= last_key { parting_runs_forward(first, last_key, from_first) }
  last = last_key.first_items(max(from_next, from_first))
  prove if first_key <= last_key { is_shortest(keys, start, end, Label { first, last }) }
  write_on(first, last, first_key, last_key)
}

// Whether a label's halves are prefixes of its range's first and last keys, and its first half
// comes after the key before the range. That's all that a lookup needs.
pub spec fn locates<S: Symbol>(keys: [List<S>], start: Int, end: Int, label: Label<S>) -> Bool {
  0 <= start < end <= keys.size
    and keys[start].starts_with(label.first)
    and keys[end - 1].starts_with(label.last)
    and (start == 0 or keys[start - 1] < label.first)
}

// Whether a label runs forward, and each half is as short as it can be. The last half has to tell
// its key from the next one without coming before the first half.
pub spec fn is_shortest<S: Symbol>(keys: [List<S>], start: Int, end: Int, label: Label<S>) -> Bool {
  opaque

  0 <= start < end <= keys.size
    and label.first <= label.last
    and (label.first == keys[start] or tells_from(keys, start - 1, label.first))
    and (label.last == keys[end - 1] or tells_from(keys, end, label.last))
    and (every size in 0..label.first.size { not tells_from(keys, start - 1, label.first[..size]) })
    and every size in 0..label.last.size {
      not tells_from(keys, end, label.last[..size]) or label.last[..size] < label.first
    }
}

// Whether the key at `neighbor` lacks this prefix. Past the list's ends, any symbol will do.
pub spec fn tells_from<S: Symbol>(keys: [List<S>], neighbor: Int, prefix: [S]) -> Bool {
  if 0 <= neighbor < keys.size { not keys[neighbor].starts_with(prefix) } else { prefix.size >= 1 }
}
