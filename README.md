# spines
Divides a sorted list into similar-sized ranges with the shortest labels that tell them apart, like
the spines of an encyclopedia. It cuts where neighboring keys part earliest, so a directory gets tabs
such as "Ca to Del" and not "Calloway to Delacroix". It can also nest the tabs until every page is
short: see [Outlines](#outlines).

Add it to a program with `stet add PATH/TO/THIS/FOLDER you/spines`.

```stet
import you/spines

fn main() {
  towns: List<Text> = ["Acton", "Bath", "Cadiz", "Calais", "Camden", "Delhi", "Delphi", "Derby"]

  // Two ranges, whose sizes may be 25% from the average.
  var tabs = spines.divide_text(towns, town => town, count: 2, tolerance: 25)
  for range in tabs.ranges {
    Console.print("{range.label.text()}: {towns[range.start..range.end].join(", ")}")
  }

  Console.print("Cairo belongs in tab {tabs.find("Cairo".char_list())}")

  tabs.subdivide(0, count: 2)
  Console.print(tabs.ranges.map(range => range.label.text()).join(" | "))
}
```
```text
A to C: Acton, Bath, Cadiz, Calais, Camden
D: Delhi, Delphi, Derby
Cairo belongs in tab 0
A to B | C | D
```
demo/main.stet is a longer example, whose key ignores case. Sorting, dividing and looking up must all
use the same key, and labels are prefixes of that key.

## Calls
| Call | What it does |
|-|-|
| `divide(items, key, count, tolerance)` | Returns a `Division` of exactly `count` ranges. `key` gives an item's list of symbols, such as digits or words. |
| `divide_text(items, key, count, tolerance)` | The same, for a key that's text. Its symbols are Unicode code points, in the order of `<`. |
| `divide_keys(keys, count, tolerance)` | The same, for a list of the keys themselves. |
| `division.ranges` | The ranges, in order. Each has `start`, `end`, `size()` and `label`, and holds `items[start..end]`. |
| `division.find(key)` | Returns the index of the range for any key: the last one whose `label.first` isn't after the key, or else 0. Code that has only the labels can do the same. |
| `division.subdivide(index, count, tolerance)` | Replaces one range with `count` parts, which are then `ranges[index..index + count]`. |
| `label.first`, `label.last` | Prefixes of the range's first and last keys. |
| `label.text(between)` | Writes "Ca to Del", or just "D" if the halves are the same. `between` is " to " unless you give one. It's only for Chars, and tidies the [marks](#marks) at the ends of the halves. |
| `label.grapheme_text(between)` | The same, for Texts that are each one [grapheme](#graphemes). Words would run together. |
| `label.text_with(separator, between)` | Writes every symbol, of any type, with `separator` between them: "." writes "1.11 to 2". Use one that no symbol contains, or "" for single digits. |

A symbol can be of any ordered type that holds no float. A NaN has no place in the order, so with
floats a call doesn't compile. Convert them to an Int or a Decimal. If your own function is generic in
its symbols, declare them as `<S: spines.Symbol>`.

`tolerance` is how far a range's size may be from the average, as a percentage of the average. It is
20 unless you give one. The whole numbers on either side of the average are always allowed, and a
range is never empty. A `count` below 1, a negative `tolerance` or an `index` that no range has is
the caller's mistake, and panics.

Of the cuts within the tolerance, the shortest win, even if longer ones would be more even. Of equally
short cuts, those win whose ranges have the least sum of squared sizes. If some still tie, those win
that have the least total distance from perfectly even cuts.

## Marks
The marks are the space, the comma, the period, the hyphen (-) and the plain apostrophe (').
`label.text` keeps them from the ends of a label's halves, in three steps:
1. A first half that ends on a mark is written on along its key, up to and including the next
   character that isn't one, or else to the key's end. It never drops a mark: if "Van," became "Van",
   readers would look there for "Van Buren", which is in the range before.
2. If the last half would then come before the first, it's written on along its own key, just until
   it doesn't.
3. The last half drops the marks at its end, one at a time, and stops where it would be empty or come
   before the first as written.

| First and last keys | `first` | `last` | `text()` | Why |
|-|-|-|-|-|
| "De Luca", "Evans" | "De " | "E" | "De L to E" | The first half is written on. |
| "De Luca", "De Mille" | "De " | "De " | "De L to De M" | So is the last. |
| "Co.", "Dunn" | "Co." | "D" | "Co. to D" | The key ends there. |
| "Rye", "St. Ives" | "R" | "St. " | "R to St" | Both marks are dropped. |
| "O'Brien", "O'Neil" | "O" | "O'" | "O" | The halves are then the same. |
| "Van Dyke", "Van, Al" | "Van D" | "Van," | "Van D to Van," | "Van" comes before "Van D". |

Only the text changes. `find` goes by `label.first`, and `text_with` writes just the two halves. A
label keeps what it's written on with in `after_first` and `after_last`, which are empty unless `first`
ends on a mark, and which `==` compares too. One that you build as `Label { first, last }` has
neither, so only step 3 applies to it.

The written labels lead a reader to every item's own range, but there are two things to know:
- For a key that no item has, a reader may stop one tab before `find` does. With "C to De | De L to E",
  a reader looks for "De Brun" in the first, and `find` gives the second.
- A key that itself ends in a space can still give a half that does, as in "C to De | De  to E" for
  the key "De ". Nobody sees that space, so trim your keys.

## Graphemes
A label of characters may end inside what a reader sees as one, such as a flag. To prevent that, use
graphemes as the symbols, and write the labels with `grapheme_text`:
```stet
import unicode
import you/spines

fn key_of(name: Str) -> List<Text> { unicode.graphemes(name).map(grapheme => copy grapheme) }

fn main() {
  names: List<Text> = ["🇫🇷 France", "Barrett, Di", "Adams, Jo", "Barr, Al"]
  sorted = names.sorted_by(name => key_of(name))
  tabs = spines.divide(sorted, name => key_of(name), count: 2)
  Console.print(tabs.ranges.map(range => range.label.grapheme_text()).join(" | "))
}
```
```text
A to Barr | Barre to 🇫🇷
```
The rules for [marks](#marks) are the same, and a grapheme is a mark only if it's exactly one of the
five. Sort and look up by the same key, since lists of graphemes aren't always in their texts' order.

## Refusals
The package never quietly gives you something other than you asked for. It fails with a `Refusal`,
which says what would be accepted.

| Refusal | Meaning |
|-|-|
| `:unsorted(position)` | That key is less than the one before it. |
| `:too_few_keys(found)` | There are only that many different keys, and each range needs its own. For an empty list it is 0. |
| `:too_uneven(needed)` | Equal keys leave no cuts within the tolerance. `needed` is the least tolerance that works. |

To settle for the least tolerance that equal keys allow, ask again:
```stet
tabs = spines.divide_text(towns, town => town, 2, 0) catch :too_uneven(needed) {
  spines.divide_text(towns, town => town, 2, needed)
}
```

## Outlines
One call nests rows of tabs until every page is short. This prints a nested index:
```stet
import you/spines { Outline, Row }

// allow(may-not-terminate): a tab only opens a row that comes earlier in `outline.rows`.
fn print_row(outline: Outline<Char>, row: Row<Char>, towns: [Text]) {
  for tab in row.tabs {
    heading = "  ".repeat(row.path.size) + tab.label.text()
    match tab.opens {
      :page(_) => Console.print("{heading}: {towns[tab.start..tab.end].join(", ")}")
      :row(index) => {
        Console.print(heading)
        print_row(outline, outline.rows[index], towns)
      }
    }
  }
}

fn main() {
  towns: List<Text> = ["Acton", "Bath", "Cadiz", "Calais", "Camden", "Delhi", "Delphi", "Derby"]
  outline = spines.nest_text(towns, town => town, page_size: 3, width: 2, tolerance: 25)
  print_row(outline, outline.top(), towns)

  number = outline.find("Cairo".char_list())
  Console.print("Cairo belongs on page {number}, whose path is {outline.pages[number].path}")
}
```
```text
A to C
  A to B: Acton, Bath
  C: Cadiz, Calais, Camden
D: Delhi, Delphi, Derby
Cairo belongs on page 1, whose path is [0, 1]
```

| Call | What it does |
|-|-|
| `nest(items, key, page_size, width, tolerance)` | Returns an `Outline` with at most `width` tabs in a row. `nest_text` and `nest_keys` take their keys as `divide_text` and `divide_keys` do. |
| `outline.top()` | The row that divides the whole list. |
| `row.tabs` | Its tabs, in order. Each has `start`, `end`, `size()` and `label`, with positions in the whole list. |
| `tab.opens` | `:page(number)` for `outline.pages[number]`, or `:row(index)` for `outline.rows[index]`. |
| `row.tolerance`, `row.path` | The tolerance that the row used, and the path of the tab that opens it. The top row's path is empty. |
| `outline.rows` | All the rows. Each comes after those that it opens, so the top one is last. |
| `outline.pages` | All the pages, in order. Each has `start`, `end`, `size()`, `label` and `path`, which is the position of its tab in each row from the top, counted from 0. |
| `outline.find(key)` | Returns the number of the page for any key. Code that has only the labels gets the same page by `division.find`'s rule, either in each row or on the pages alone. |

A tab is a page exactly when it holds no more than `page_size` items, or all its keys are equal. Any
other tab opens a row that divides just its items. Each row is settled in this order:
1. **The number of tabs.** A whole list within the page size gets one. Otherwise it's the smallest
   number, from 2 up, for which the largest size that your tolerance allows is within the page size.
   It's never more than `width`, or than the row's different keys.
2. **The tolerance.** It's yours, which is 20 unless you give one. If equal keys leave no cuts within
   it, this row alone uses the least that works.
3. **The cuts.** If some within that tolerance keep every tab within the page size, only those count.
   Of those that count, the shortest win, and then the most even, as in a division.

An outline is refused only as `:unsorted(position)`, or as `:too_few_keys(0)` for an empty list. A
`page_size` below 1, a `width` below 2 or a negative `tolerance` is the caller's mistake, and panics.

## Speed
Time grows with the number of ranges, times the number of places where each could end. There are few
of those if the tolerance is tight, or there are nearly as many ranges as different keys. A request
for hundreds of ranges first rules out the cuts that no shortest answer has, so it's often quicker
than one for fewer. Memory grows mainly with the list, whose keys a `Division` keeps.

These are for a million different five-letter words at the default tolerance, unless they say otherwise.

| Request | Time |
|-|-|
| 20,000 names in 12 ranges, or in 400 | 1 ms, 30 ms |
| 12, 400 or 1,000 ranges | 0.1 s, 0.7 s, 0.1 s |
| 90 or 1,000 ranges at 2,000% | 2 s, 0.6 s |
| 5,000 different keys, 200 times each, in 5,000 ranges at 100% | 0.1 s |
| Halving each of 20,000 ranges, where each `subdivide` moves all the later ones | 0.4 s |
| Pages of 50, at a width of 12 or 1,000 | 0.2 s |
| Pages of 50 with a tenth of the keys blank, at a width of 12, 90 or 1,000 | 0.2 s, 2 s, 0.8 s |
| Keys that nest 10,000 rows deep, where every page and row keeps its own path | 4 s and 3.4 GB |

A request is still slow if it has many ranges, and a great many cuts that are equally short. That
happens if the keys all part at the same symbol, as whole words or numbers do, or if there are tens of
thousands of ranges. A loose tolerance makes it worse, also when an outline loosens its own.

| Request | Time |
|-|-|
| A million different keys of one symbol, in 1,000 ranges | 2 s |
| Those keys with a tenth blank, in pages of 50 at a width of 1,000 | 40 s |
| 100,000 different keys of one symbol, in 66,000 ranges at 0% | 18 s |
| The words in pages of 50, with no limit on the width | 15 s |
| The same with a tenth of them blank | over 7 minutes |

It's far quicker to use a smaller width, or to make a few ranges and subdivide them.

## What's proved
These are proved of `divide`, `divide_text`, `divide_keys`, `find` and `subdivide`. rules.stet
defines most of the terms.
- A division keeps each item's whole key, in the items' order.
- Looking up an item's key leads to the range that holds it, also after any subdivisions.
- Looking up any key at all gives the last range whose `label.first` isn't after it, or else 0. An
  item with that key could go in that range, and the list would still be in order.
- Every item is in exactly one range, and items with equal keys are in the same one.
- There are as many ranges as you asked for, and each one's size is within the tolerance.
- Of all the cuts that do that and keep equal keys together, none have shorter distinguishing prefixes
  in all. That total counts `label.first` of every range but the first, and never `label.last`.
- No such cuts that are equally short give a smaller sum of squared sizes.
- `label.first` and `label.last` are prefixes of the range's first and last keys. Each is the shortest
  that tells its key from the neighbor outside the range, without the label running backward. If no
  prefix does, it's the whole key.
- A request is refused only if the keys are out of order, or no cuts can meet it. The refusal gives
  the position of the first key that's out of order, the number of different keys, or the least
  tolerance that works.
- Subdividing keeps these rules among the parts, whose sizes are measured against their own average.
  It leaves the other ranges as they were. If it is refused, nothing changes.
- Each call ends, and doesn't panic except for a caller's mistake or as the next section says.

These are proved of `nest`, `nest_text`, `nest_keys` and an outline's `find`. outline_rules.stet
defines the terms.
- An outline keeps each item's whole key, in the items' order.
- Following any key down the rows, by the labels alone, ends on the page that `find` gives, and takes
  the tabs in that page's path. It's the last page whose `label.first` isn't after the key, or else 0.
- For an item's key, that's the page that holds the item.
- The pages are in order, every item is on exactly one, and items with equal keys share a page.
- No page holds more than the page size unless all its keys are equal, and no row has more tabs than
  the width.
- A tab is a page exactly when it's within the page size, or all its keys are equal. Any other opens
  a row that divides just its items.
- Each row has the number of tabs, the tolerance and the cuts that the three steps under
  [Outlines](#outlines) give, apart from which win if they're equally short and equally even. Its
  labels keep the rules of a division's.
- A request is refused only if the keys are out of order, with the position of the first that is, or
  if there are none.
- Each call ends, and doesn't panic except for a caller's mistake or as the next section says.

These are proved of the two halves that `label.text` and `label.grapheme_text` write, for any range,
tab or page. They compare lists of symbols, and label_rules.stet has the claims. Putting the halves
together as text is only tested.
- Each half is a prefix of its key, and is empty only if the key is. The last half doesn't come before
  the first.
- The first half comes after the keys of the earlier ranges and no others, so it leads a reader to
  each item's own range. That counts every symbol, even the space that a key may end in.
- The first half has all of `label.first`, and is written on only while it ends on a mark. It still
  ends on one only if it's the whole key. The last half is written on only while it comes before the
  first.
- The last half loses nothing but marks from its end, and keeps one there only if it would otherwise
  be empty or come before the first half. Without its marks, it may also match the next range's keys,
  as "Barr" does in "A to Barr | Barre to C".
- If neither `label.first` nor `label.last` ends on a mark, just those are written.

## Where the proofs stop
- They are for symbols that are Chars, bytes, Ints or Texts, and for a `key` that reads a field of
  the item. Other types and keys run the same code. Your own `key` may of course panic.
- One sum is only checked at run time: the prefixes' total length, in `problems.add_cost`. It would take
  keys with 2^63 symbols in all to overflow it.
- They don't cover running out of memory or stack, or how long a call takes. The one recursion
  halves the number of ranges at each level.

`stet add` still reports a loop that may not end, and some unproved guards, which are run-time checks
that stay in the build. The proofs above show that these calls end, and never fail a guard apart from
that sum and a caller's mistakes.

## What's only tested
- That the tolerance is 20 unless you give one.
- Which cuts win if they're equally short and equally even.
- That `key` is called once for each item, and that texts sorted by `<` are in order as keys.
- How two halves are turned into text, what `size()` returns for a range, a tab or a page, and the
  wording of a refusal.
- That `outline.rows` has no rows besides those that the top one leads to.
- That a caller's mistake panics.
- That a range for each different key, and a wide outline of words with a common key, are quick.
  test/waits.stet times them.
- That floats as symbols don't compile, and nor does `label.text` for anything but Chars, or
  `label.grapheme_text` for anything but Texts.

The tests compare short lists with models that try every set of cuts, and divide and nest 20,000
names. test/million.stet divides a million. test/million_outline.stet nests a million, and builds an
outline that's 4,999 rows deep. Labels' texts are compared with models that add and drop one character
at a time, and tests/marks.tests looks names up by those texts alone.
