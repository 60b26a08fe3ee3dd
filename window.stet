// Finds the least value in each position of a sliding window, in linear time.

// For each i below count, the index of the least value from first + i up to first + i + width, or
// none if there is no value there. A window may reach past either end of the list.
pub fn least_indexes<T: Ordered + Plain>(
  values: [T?],
  first: Int,
  width: Size,
  count: Size,
) -> List<Size?> {
  // From `head` on, these are the values that no later one has beaten, so they are in rising order.
  var queue = List<Candidate<T>>(), head: Size = 0
  var next = max(first, 0), least = List<Size?>()
  for from in first..first + count {
    while next < min(from + width, values.size) {
      if values[next] is some(value) {
        while queue.size > head and value < queue[queue.size - 1].value { _ = queue.pop() }
        queue.push(Candidate { index: next, value })
      }

      next += 1
    }

    while head < queue.size and queue[head].index < from { head += 1 }
    least.push(queue.get(head)?.index)
  }

  least
}

type Candidate<T> { index: Size, value: T }
