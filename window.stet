// Finds the least value in each position of a sliding window, in linear time.

type Candidate<T> { index: Size, value: T }

// For each i below count, the index of the least value from first + i up to first + i + width, or
// none if there is no value there. A window may reach past either end of the list.
pub fn least_indexes<T: Ordered + Plain>(
  values: [T?],
  first: Int,
  width: Size,
  count: Size,
) -> List<Size?> {
  require -(1 << 60) <= first <= 1 << 60
  claim never panics
  claim result.size == count
  claim every i in 0..count { is_least(values, first + i, first + i + width, result[i]) }

  // From `head` on, these are the values that no later one has beaten, so they are in rising order.
  var queue = List<Candidate<T>>(), head: Size = 0
  var next = max(first, 0), least = List<Size?>()
  for from in first..first + count {
    invariant least.size == from - first
    invariant every i in 0..least.size { is_least(values, first + i, first + i + width, least[i]) }
    invariant next <= max(from + width, 0) and is_queue(values, queue, head, from, next)

    while next < min(from + width, values.size) {
      if values[next] is some(value) { enqueue(edit queue, head, Candidate { index: next, value }) }

      next += 1
    }

    while head < queue.size and queue[head].index < from {
      invariant is_queue(values, queue, head, from, next)

      head += 1
    }

    least.push(queue.get(head)?.index)
  }

  least
}

// Adds a candidate in place of those that it beats.
fn enqueue<T: Ordered + Plain>(edit queue: List<Candidate<T>>, head: Size, new: Candidate<T>) {
  require head <= queue.size
  claim head < queue.size <= old queue.size + 1 and queue[queue.size - 1] == new
  claim every k in 0..queue.size - 1 { queue[k] == (old queue)[k] }
  claim every k in queue.size - 1..old queue.size { new.value < (old queue)[k].value }
  claim queue.size - 1 == head or queue[queue.size - 2].value <= new.value

  while queue.size > head and new.value < queue[queue.size - 1].value { _ = queue.pop() }

  queue.push(new)
}

// Whether `found` is the index of a least value from `from` up to `to`, or is none if there is
// none.
pub spec fn is_least<T: Ordered + Plain>(values: [T?], from: Int, to: Int, found: Size?) -> Bool {
  if found is some(best) {
    from <= best < to
      and best < values.size
      and values[best] is some(least)
      and every i in max(from, 0)..min(to, values.size) {
        if values[i] is some(value) { least <= value }
      }
  } else {
    every i in max(from, 0)..min(to, values.size) { values[i] is none }
  }
}

// The queue has values from before `next`, in order of both index and value, and each value from
// `from` up to `next` is matched or beaten by one that's no earlier.
spec fn is_queue<T: Ordered + Plain>(
  values: [T?],
  queue: [Candidate<T>],
  head: Int,
  from: Int,
  next: Int,
) -> Bool {
  0 <= head <= queue.size
    and 0 <= next
    and (every k in head..queue.size {
      queue[k].index < min(next, values.size) and values[queue[k].index] == some(queue[k].value)
    })
    and (every k in head..queue.size {
      every j in head..k {
        queue[j].index < queue[k].index and queue[j].value <= queue[k].value
      }
    })
    and every i in max(from, 0)..min(next, values.size) {
      if values[i] is some(value) {
        any k in head..queue.size { i <= queue[k].index and queue[k].value <= value }
      }
    }
}
