// Keeps marks from the ends of a written label's halves, in three steps:
// 1. The first half is written on along its key until it doesn't end on a mark.
// 2. The last half is written on along its own until it doesn't come before the first.
// 3. The last half drops the marks at its end.
//
// The first two need the keys, so they're taken when a label is made. The third is taken when it's
// written, so that it also applies to a label that a caller built from two halves.

part of labels

// Steps 1 and 2. Returns the label with these halves, and as much more of their keys as `text`
// needs.
fn write_on<S: Symbol>(first: [S], last: [S], first_key: [S], last_key: [S]) -> Label<S> {
  proved require first_key.starts_with(first) and last_key.starts_with(last)
  claim never panics
  claim result.first == first and result.last == last
  claim if first_key <= last_key and first <= last { is_written_on(first_key, last_key, result) }

  var size = first.size
  while 0 < size < first_key.size and first_key[size - 1].is_mark() {
    invariant first.size <= size <= first_key.size

    size += 1
  }

  if size == first.size { return Label { first, last } }

  needed = forward_length(first_key[..size], last_key)
  after_last = last_key.first_items(max(needed, last.size))[last.size..]
  Label { first, last, after_first: first_key[first.size..size], after_last }
}

// Step 3. Returns the halves that `text` writes. The first never drops a mark, which may be all
// that tells it from the key before it. If "Van," became "Van", readers would look there for
// "Van Buren".
pub fn shown_halves<S: Symbol>(label: Label<S>) -> Label<S> {
  spec whole_last = label.last + label.after_last
  claim never panics
  claim terminates
  claim result.first == label.first + label.after_first and result.last.is_prefix_of(whole_last)
  claim result.last.is_empty() == whole_last.is_empty()
  claim if result.first <= whole_last { result.first <= result.last }

  // Only marks are dropped, and as many as may be.
  claim every at in result.last.size..whole_last.size { whole_last[at].is_mark() }
  claim if result.last.size > 1 and result.last[result.last.size - 1].is_mark() {
    result.last[..result.last.size - 1] < result.first
  }

  first = label.first + label.after_first
  var last = label.last + label.after_last
  if last < first { return Label { first, last } }  // Only a caller's own label can run backward.

  // Any shorter, and the last half would come before the first, or be empty.
  least = max(forward_length(first, last), 1)
  var size = last.size
  while size > least and last[size - 1].is_mark() { size -= 1 }
  last.truncate(size)
  Label { first, last }
}

// Whether the first half goes on along its key just until it doesn't end on a mark, and the last
// along its own just until it doesn't come before the first.
pub spec fn is_written_on<S: Symbol>(first_key: [S], last_key: [S], label: Label<S>) -> Bool {
  opaque

  (first, last) = (label.first + label.after_first, label.last + label.after_last)
  first.is_prefix_of(first_key)
    and last.is_prefix_of(last_key)
    and (first.size == 0 or first == first_key or not first[first.size - 1].is_mark())
    and first <= last
    and (every size in label.first.size..first.size { size > 0 and first[size - 1].is_mark() })
    and every size in label.last.size..last.size { last[..size] < first }
}
