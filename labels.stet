// The label of a range of sorted keys, and the prefixes that it is made of.

part label_text, labels_proof

import ./symbols { Symbol }

// Names a range by a prefix of its first key and a prefix of its last, as in "Ca to Del".
pub data Label<S: Owned> {
  first: List<S>,
  last: List<S>,
  // The symbols of each half's key that `text` writes on with. Both are empty unless `first` ends
  // on a mark.
  after_first: List<S> = [],
  after_last: List<S> = [],
}

// The halves that `text` writes. The first never drops a mark, which may be all that tells it from
// the key before it. If "Van," became "Van", readers would look there for "Van Buren".
pub fn as_written<S: Symbol>(label: Label<S>) -> Label<S> {
  spec whole_last = label.last + label.after_last
  claim result.first == label.first + label.after_first and result.last.is_prefix_of(whole_last)
  claim result.last.is_empty() == whole_last.is_empty()
  claim if result.first <= whole_last { result.first <= result.last }

  // Only marks are dropped, and as many as may be.
  claim every at in result.last.size..whole_last.size { whole_last[at].is_mark() }
  claim if result.last.size > 1 and result.last[result.last.size - 1].is_mark() {
    result.last[..result.last.size - 1] < result.first
  }

  first = label.first + label.after_first
  var last = label.last + label.after_last
  if last < first { return Label { first, last } }  // Only a caller's own label can run backward.

  // Any shorter, and the last half would come before the first, or be empty.
  least = max(forward_length(first, last), 1)
  var size = last.size
  while size > least and last[size - 1].is_mark() { size -= 1 }
  last.truncate(size)
  Label { first, last }
}

// The position, counting from 1, of the first symbol at which two keys part.
pub fn parting_length<S: Equal>(a: [S], b: [S]) -> Size { a.common_prefix(b).size + 1 }

// The length of the shortest prefix of `key` that doesn't come before `first`, if there is one.
fn forward_length<S: Equal>(first: [S], key: [S]) -> Size {
  min(parting_length(first, key), first.size)
}

// Labels the keys from start up to end. Each half of the label is just long enough to tell it from
// the neighboring key outside the range, or is one symbol long if there is no such key.
pub fn label_of<S: Symbol>(keys: [List<S>], start: Size, end: Size) -> Label<S> {
  require start < end <= keys.size
  claim keys[start].starts_with(result.first) and keys[end - 1].starts_with(result.last)
  claim if start > 0 and keys[start - 1] < keys[start] {
    keys[start - 1] < result.first <= keys[start]
      and result.first.size == keys[start - 1].common_prefix(keys[start]).size + 1
  }

  claim if keys[start] <= keys[end - 1] {
    is_shortest(keys, start, end, result) and is_written_on(keys[start], keys[end - 1], result)
  }

  (first_key, last_key) = (keys[start], keys[end - 1])
  from_previous = if start == 0 { 1 } else { parting_length(keys[start - 1], first_key) }
  from_next = if end == keys.size { 1 } else { parting_length(last_key, keys[end]) }
  first = first_key.first_items(from_previous)

  // "Del to D" would seem to run backward, so it becomes "Del to Dy".
  from_first = forward_length(first, last_key)
  proof parting_tells(keys, start, start - 1, from_previous)
  proof parting_tells(keys, end - 1, end, from_next)
  proof if first_key <= last_key { parting_runs_forward(first, last_key, from_first) }
  last = last_key.first_items(max(from_next, from_first))
  prove if first_key <= last_key { is_shortest(keys, start, end, Label { first, last }) }
  written_on(first, last, first_key, last_key)
}

// The label with these halves, and as much more of their keys as `text` needs.
fn written_on<S: Symbol>(first: [S], last: [S], first_key: [S], last_key: [S]) -> Label<S> {
  proved require first_key.starts_with(first) and last_key.starts_with(last)
  claim never panics
  claim result.first == first and result.last == last
  claim if first_key <= last_key and first <= last { is_written_on(first_key, last_key, result) }

  var size = first.size
  while 0 < size < first_key.size and first_key[size - 1].is_mark() {
    invariant first.size <= size <= first_key.size

    size += 1
  }

  if size == first.size { return Label { first, last } }

  needed = forward_length(first_key[..size], last_key)
  after_last = last_key.first_items(max(needed, last.size))[last.size..]
  Label { first, last, after_first: first_key[first.size..size], after_last }
}

// Whether a label's halves are prefixes of its range's first and last keys, and its first half
// comes after the key before the range. That's all that a lookup needs.
pub spec fn locates<S: Symbol>(keys: [List<S>], start: Int, end: Int, label: Label<S>) -> Bool {
  0 <= start < end <= keys.size
    and keys[start].starts_with(label.first)
    and keys[end - 1].starts_with(label.last)
    and (start == 0 or keys[start - 1] < label.first)
}

// Whether the first half goes on along its key just until it doesn't end on a mark, and the last
// along its own just until it doesn't come before the first.
pub spec fn is_written_on<S: Symbol>(first_key: [S], last_key: [S], label: Label<S>) -> Bool {
  opaque

  (first, last) = (label.first + label.after_first, label.last + label.after_last)
  first.is_prefix_of(first_key)
    and last.is_prefix_of(last_key)
    and (first.size == 0 or first == first_key or not first[first.size - 1].is_mark())
    and first <= last
    and (every size in label.first.size..first.size { size > 0 and first[size - 1].is_mark() })
    and every size in label.last.size..last.size { last[..size] < first }
}

// Whether a label runs forward, and each half is as short as it can be. The last half has to tell
// its key from the next one without coming before the first half.
pub spec fn is_shortest<S: Symbol>(keys: [List<S>], start: Int, end: Int, label: Label<S>) -> Bool {
  opaque

  0 <= start < end <= keys.size
    and label.first <= label.last
    and (label.first == keys[start] or tells_from(keys, start - 1, label.first))
    and (label.last == keys[end - 1] or tells_from(keys, end, label.last))
    and (every size in 0..label.first.size { not tells_from(keys, start - 1, label.first[..size]) })
    and every size in 0..label.last.size {
      not tells_from(keys, end, label.last[..size]) or label.last[..size] < label.first
    }
}

// Whether the key at `neighbor` lacks this prefix. Past the list's ends, any symbol will do.
pub spec fn tells_from<S: Symbol>(keys: [List<S>], neighbor: Int, prefix: [S]) -> Bool {
  if 0 <= neighbor < keys.size { not keys[neighbor].starts_with(prefix) } else { prefix.size >= 1 }
}
