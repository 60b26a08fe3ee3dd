// What keys are made of, and which symbols are marks.

// Every ordered type is a symbol unless it holds a float, since a NaN has no place in the order.
// That's what `Key` is for: floats are the only types that are Ordered and not Key.
pub trait Symbol: Ordered + Key + Copy + Owned reads {
  // Whether it would look like a typing mistake at the end of a label.
  is_mark(self) -> Bool uses nothing
    claim never panics
    claim terminates
}

Char is Symbol {
  fn is_mark(self) -> Bool { self is ' ' | ',' | '.' | '-' | '\'' }
}

// A grapheme that only starts with a mark, such as a space with an accent on it, isn't one.
Text is Symbol {
  fn is_mark(self) -> Bool { @size == 1 and Char(self[0]).is_mark() }
}

// A type such as `Char where …` has the marks of the type beneath it.
every wrapper of Symbol is Symbol {
  fn is_mark(self) -> Bool {
    for part in Self {
      if self[part].is_mark() { return true }
    }

    false
  }
}

every other type is Symbol {
  fn is_mark(self) -> Bool { false }
}
