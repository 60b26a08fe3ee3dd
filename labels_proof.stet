// The lemmas behind the claims in labels.stet.

part of labels

// A key's prefixes tell it from a neighbor once they reach the symbol at which the two part.
proof fn parting_tells<S: Symbol>(keys: [List<S>], at: Int, neighbor: Int, length: Int) {
  require 0 <= at < keys.size
  require if 0 <= neighbor < keys.size {
    length == keys[at].common_prefix(keys[neighbor]).size + 1
  } else {
    length == 1
  }

  claim every size in 0..keys[at].size + 1 {
    tells_from(keys, neighbor, keys[at][..size]) == (size >= length)
  }
}

// A later key's prefixes stop coming before `first` once they part from it, or are as long.
proof fn parting_runs_forward<S: Symbol>(first: [S], key: [S], length: Int) {
  require first <= key, length == min(first.common_prefix(key).size + 1, first.size)
  claim length <= key.size
  claim every size in 0..key.size + 1 { (first <= key[..size]) == (size >= length) }
}
