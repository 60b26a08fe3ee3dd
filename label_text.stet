// Writes a label as text.

part of labels

// A symbol that needs no separator. Any other could run into the next, as in [1, 11] and [11, 1].
trait Character {
  else "For symbols that aren't Chars, call `text_with` and give it a separator."
}

Char is Character

// A symbol that needs no separator if it's one grapheme. Only the caller knows that it isn't a
// word.
trait Grapheme {
  else "For Chars, call `text`. For other symbols, call `text_with` and give it a separator."
}

Text is Grapheme

// Writes "Ca to Del", or just "Q" if the two halves are the same. Where it can, it ends neither
// half on a space, comma, period, hyphen or apostrophe: the first is written on past them, and the
// last drops them.
pub fn Label.text<S: Character + Symbol + Shown>(self, between: Str = " to ") -> Text {
  claim never panics
  claim terminates
  claim result == shown_halves(self).text_with("", between)

  shown_halves(self).text_with("", between)
}

// The same as `text`, for symbols that are each one grapheme. Words would run together.
pub fn Label.grapheme_text<S: Grapheme + Symbol + Shown>(self, between: Str = " to ") -> Text {
  claim never panics
  claim terminates
  claim result == shown_halves(self).text_with("", between)

  shown_halves(self).text_with("", between)
}

// Writes every symbol, of any type, with `separator` between those of each half, as in "1.11 to 2".
pub fn Label.text_with<S: Shown + Equal + Owned>(
  self,
  separator: Str,
  between: Str = " to ",
) -> Text {
  claim never panics

  first = text_of(@first, separator)
  if @first == @last { first } else { "{first}{between}{text_of(@last, separator)}" }
}

fn text_of<S: Shown>(half: [S], separator: Str) -> Text {
  half.map(symbol => "{symbol}").join(separator)
}
