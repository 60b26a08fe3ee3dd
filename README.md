# spines
This package divides a sorted list into similar-sized ranges with the shortest labels that tell them
apart, like the spines of an encyclopedia. It cuts where neighboring keys part earliest, so a
directory gets tabs such as "Ca to Del" and not "Calloway to Delacroix". It can also nest the tabs
until every page is short.

Add it to a program with `stet add PATH/TO/THIS/FOLDER you/spines`.

## Dividing a list
Pass in your sorted items, a function that gives each one's key, and the number of ranges. You can
then find the range for any key, and subdivide a crowded one.
```stet
import you/spines

fn main() {
  towns: List<Text> = ["Acton", "Bath", "Cadiz", "Calais", "Camden", "Delhi", "Delphi", "Derby"]

  // Two ranges, whose sizes may be 25% from the average.
  var tabs = spines.divide_text(towns, town => town, count: 2, tolerance: 25)
  for range in tabs.ranges {
    Console.print("{range.label.text()}: {towns[range.start..range.end].join(", ")}")
  }

  Console.print("Cairo belongs in tab {tabs.find("Cairo".char_list())}")

  tabs.subdivide(0, count: 2)
  Console.print(tabs.ranges.map(range => range.label.text()).join(" | "))
}
```
```text
A to C: Acton, Bath, Cadiz, Calais, Camden
D: Delhi, Delphi, Derby
Cairo belongs in tab 0
A to B | C | D
```

The tolerance is how far a range's size may be from the average, as a percentage of the average. It's
20 unless you give one, and a looser one can buy shorter labels. Items with equal keys are never
separated.

Sorting, dividing and looking up must all use the same key. demo/main.stet is a longer example, whose
key ignores case.

## Nesting a list
An outline is a row of tabs, each of which opens either a page of items or another row. Pass in the
most items that a page should hold, and the width, which is the most tabs that a row may have.
```stet
import you/spines { Outline, Row }

// allow(may-not-terminate): a tab only opens a row that comes earlier in `outline.rows`.
fn print_row(outline: Outline<Char>, row: Row<Char>, towns: [Text]) {
  for tab in row.tabs {
    heading = "  ".repeat(row.path.size) + tab.label.text()
    match tab.opens {
      :page(_) => Console.print("{heading}: {towns[tab.start..tab.end].join(", ")}")
      :row(index) => {
        Console.print(heading)
        print_row(outline, outline.rows[index], towns)
      }
    }
  }
}

fn main() {
  towns: List<Text> = ["Acton", "Bath", "Cadiz", "Calais", "Camden", "Delhi", "Delphi", "Derby"]
  outline = spines.nest_text(towns, town => town, page_size: 3, width: 2, tolerance: 25)
  print_row(outline, outline.top(), towns)

  number = outline.find("Cairo".char_list())
  Console.print("Cairo belongs on page {number}, whose path is {outline.pages[number].path}")
}
```
```text
A to C
  A to B: Acton, Bath
  C: Cadiz, Calais, Camden
D: Delhi, Delphi, Derby
Cairo belongs on page 1, whose path is [0, 1]
```

## Refusals
A request that can't be met fails with a `Refusal`, which says what would be accepted.

| Refusal | Meaning |
|-|-|
| `:unsorted(position)` | That key is less than the one before it. |
| `:too_few_keys(found)` | There are only that many different keys, and each range needs its own. An outline gets this only for an empty list, where `found` is 0. |
| `:too_uneven(needed)` | Equal keys leave no cuts within the tolerance, and `needed` is the least that works. An outline never gets this. |

To settle for the tolerance that's needed, ask again:
```stet
import you/spines

fn main() {
  names: List<Text> = ["Lee", "Lee", "Lee", "Park"]
  tabs = spines.divide_text(names, name => name, count: 2) catch :too_uneven(needed) {
    spines.divide_text(names, name => name, count: 2, tolerance: needed)
  }

  Console.print(tabs.ranges.map(range => range.label.text()).join(" | "))
}
```
```text
L | P
```

A `count` or `page_size` below 1, a `width` below 2, a negative `tolerance` or an `index` that no
range has is the caller's mistake, and panics.

## Calls
A key is a list of symbols, such as characters, numbers or words. A symbol can be of any ordered type
that holds no float, since a NaN has no place in the order. Convert floats to Ints or Decimals. If
your own function is generic in its symbols, declare them as `<S: spines.Symbol>`.

| Divisions | What it does |
|-|-|
| `divide(items, key, count, tolerance)` | Returns a `Division` of `count` ranges. `key` gives an item's list of symbols. |
| `divide_text(items, key, count, tolerance)` | Does the same for a key that's text. Its symbols are Unicode code points, in the order of `<`. |
| `divide_keys(keys, count, tolerance)` | Does the same for a list of the keys themselves. |
| `division.ranges` | Lists the ranges in order. Each has `start`, `end`, `size()` and `label`, and holds `items[start..end]`. |
| `division.find(key)` | Returns the index of the last range whose `label.first` isn't after the key, or else 0. Code that has only the labels can do the same. |
| `division.subdivide(index, count, tolerance)` | Replaces one range with `count` parts, which are then `ranges[index..index + count]`. Their sizes are measured against their own average. |

| Outlines | What it does |
|-|-|
| `nest(items, key, page_size, width, tolerance)` | Returns an `Outline`. `nest_text` and `nest_keys` take their keys as `divide_text` and `divide_keys` do. |
| `outline.top()` | Returns the row that divides the whole list. |
| `outline.rows` | Lists all the rows. Each comes after those that it opens, so the top one is last. |
| `outline.pages` | Lists the pages in order. Each has `start`, `end`, `size()`, `label` and `path`, which is the position of its tab in each row from the top, counted from 0. |
| `outline.find(key)` | Returns the number of the page for any key, by `division.find`'s rule. |
| `row.tabs` | Lists a row's tabs in order. Each has `start`, `end`, `size()` and `label`, with positions in the whole list. |
| `row.tolerance`, `row.path` | Give the tolerance that the row used, and the path of the tab that opens it. The top row's path is empty. |
| `tab.opens` | Gives `:page(number)` for `outline.pages[number]`, or `:row(index)` for `outline.rows[index]`. |

| Labels | What it does |
|-|-|
| `label.first`, `label.last` | Give the label's halves, which are prefixes of the range's first and last keys. |
| `label.text(between)` | Writes "Ca to Del", or just "D" if the halves are the same. `between` is " to " unless you give one. It's only for Chars, and tidies their [marks](#marks). |
| `label.grapheme_text(between)` | Does the same for Texts that are each one [grapheme](#graphemes). Words would run together. |
| `label.text_with(separator, between)` | Writes symbols of any type, with `separator` between them: "." writes "1.11 to 2". Use one that no symbol contains, or "" for single digits. |

## What's proved
These are proved of divisions, subdivisions and outlines. rules.stet and outline_rules.stet define
the terms.
- The result keeps each item's whole key, in the items' order.
- Every item is in exactly one range or page, and items with equal keys share it.
- `find` follows its rule for any key, and leads an item's key to the range or page that holds it. In
  a division, a new item could go in its key's range, and the list would still be in order.
- Following any key down an outline's rows by that rule ends on the page that `find` gives, and takes
  the tabs in that page's path.
- A division has as many ranges as you asked for, and each one's size is within the tolerance.
- The [cuts and labels](#cuts-and-labels) and the [rows and pages](#rows-and-pages) are as described
  below, apart from which cuts win if they're equally short and equally even.
- A request is refused only for the reasons under [Refusals](#refusals), and the refusal's number is
  right. Of the keys that are out of order, it names the first.
- Subdividing leaves the other ranges as they were. If it's refused, nothing changes.
- Each call ends, and doesn't panic except for a caller's mistake or as the limits below say.

These are proved of the two halves that `text` and `grapheme_text` write for any range, tab or page.
label_rules.stet has the claims.
- Each half is a prefix of its key, and is empty only if the key is. The last doesn't come before the
  first.
- The first half comes after the keys of the earlier ranges and no others, so it leads a reader to
  each item's own range. That counts every symbol, even a final space.
- The halves gain and lose just what the three steps under [Marks](#marks) say, so a label with no
  mark at the end of either half is written as it is.

The proofs have three limits:
- They are for symbols that are Chars, bytes, Ints or Texts, and for a `key` that reads a field of the
  item. Other types and keys run the same code, and your own `key` may panic.
- The prefixes' total length, in `problems.add_cost`, is only checked at run time. It would take keys
  with 2^63 symbols in all to overflow it.
- They don't cover running out of memory or stack, or how long a call takes. The one recursion halves
  the number of ranges at each level.

`stet add` still reports a loop that may not end, and some guards, which are checks that stay in the
build. Within those limits, the loop does end, and only a caller's mistake fails a guard.

## What's only tested
The tests compare short lists with a model that tries every set of cuts, and divide and nest a million
names. They alone check these things:
- The default tolerance, the tie-break between equally short and even cuts, and `size()` are right.
- A label's halves are rightly put together as text, and a refusal is rightly worded.
- `key` is called once for each item, and texts that are sorted by `<` are in order as keys.
- `outline.rows` has no rows besides those that the top one leads to.
- A caller's mistake panics.
- Floats as symbols don't compile, and nor does `text` or `grapheme_text` for the wrong type.
- A range for each different key is quick, and so is a wide outline of words with a common key.

## Fine points
### Cuts and labels
Of the cuts that are within the tolerance and keep equal keys together, the shortest win, even if
longer ones would be more even. Their length is the total of `label.first` for every range but the
first. Of equally short cuts, the most even win, which are those with the least sum of squared sizes.
If some still tie, those win that have the least total distance from perfectly even cuts.

Any tolerance allows the whole numbers on either side of the average, and none allows an empty range.

Each half of a label is the shortest prefix that tells its key from the neighbor outside the range,
without the label running backward: it's "Del to Dy", and not "Del to D". If no prefix does that, the
half is the whole key, so "A to Ann" may be followed by "Anna to B".

### Rows and pages
A tab is a page exactly when it holds no more than `page_size` items, or all its keys are equal. Any
other tab opens a row that divides just its items. Each row is settled in this order:
1. A whole list within the page size gets one tab. Any other row gets the fewest, from 2 up, for which
   the largest size that your tolerance allows is within the page size. It never gets more than
   `width`, or than it has different keys.
2. The row uses your tolerance. If equal keys leave no cuts within it, this row alone uses the least
   that works.
3. If some cuts within that tolerance keep every tab within the page size, only those count. The row
   then chooses its cuts, breaks ties and labels its tabs as a subdivision does.

### Marks
The marks are the space, the comma, the period, the hyphen (-) and the plain apostrophe (').
`label.text` keeps them from the ends of a label's halves, in three steps:
1. A first half that ends on a mark is written on along its key, up to and including the next
   character that isn't one, or else to the key's end. It never drops a mark: if "Van," became "Van",
   readers would look there for "Van Buren", which is in the range before.
2. If the last half would then come before the first, it's written on along its own key, just until
   it doesn't.
3. The last half drops the marks at its end, one at a time, and stops where it would be empty or come
   before the first as written.

| First and last keys | `first` | `last` | `text()` | Why |
|-|-|-|-|-|
| "De Luca", "Evans" | "De " | "E" | "De L to E" | The first half is written on. |
| "De Luca", "De Mille" | "De " | "De " | "De L to De M" | So is the last. |
| "Co.", "Dunn" | "Co." | "D" | "Co. to D" | The key ends there. |
| "Rye", "St. Ives" | "R" | "St. " | "R to St" | Both marks are dropped. |
| "O'Brien", "O'Neil" | "O" | "O'" | "O" | The halves are then the same. |
| "Van Dyke", "Van, Al" | "Van D" | "Van," | "Van D to Van," | "Van" comes before "Van D". |

Only the text changes: `find` goes by `label.first`, and `text_with` writes just the two halves. A
label keeps what it's written on with in `after_first` and `after_last`, which are empty unless `first`
ends on a mark. A pattern that names only the halves therefore needs `..`. A label that you build as
`Label { first, last }` gets only step 3, and doesn't equal one that's written on.

Written labels have three known limits:
- Without its marks, a last half may also match the next range's keys, as "Barr" does in
  "A to Barr | Barre to C".
- For a key that no item has, a reader may stop one tab before `find` does. With "C to De | De L to E",
  a reader looks for "De Brun" in the first, and `find` gives the second.
- A key that itself ends in a space can still give a half that does, as in "C to De | De  to E" for
  the key "De ". Nobody sees that space, so trim your keys.

### Graphemes
A label of characters may end inside what a reader sees as one, such as a flag. To prevent that, use
graphemes as the symbols:
```stet
import unicode
import you/spines

fn key_of(name: Str) -> List<Text> { unicode.graphemes(name).map(grapheme => copy grapheme) }

fn main() {
  names: List<Text> = ["🇫🇷 France", "Barrett, Di", "Adams, Jo", "Barr, Al"]
  sorted = names.sorted_by(name => key_of(name))
  tabs = spines.divide(sorted, name => key_of(name), count: 2)
  Console.print(tabs.ranges.map(range => range.label.grapheme_text()).join(" | "))
}
```
```text
A to Barr | Barre to 🇫🇷
```

A grapheme is a mark only if it's exactly one of the five. The example sorts by its key, since lists
of graphemes aren't always in their texts' order.

## Speed
Time grows with the number of ranges, times the number of places where each could end. There are few
of those if the tolerance is tight, or there are nearly as many ranges as different keys. A request
for hundreds of ranges first rules out the cuts that no shortest answer has, so it's often quicker
than one for fewer. Memory grows mainly with the list, whose keys a `Division` keeps.

These are for a million different five-letter words at the default tolerance, unless they say otherwise.

| Request | Time |
|-|-|
| 20,000 names in 12 ranges, or in 400 | 1 ms, 30 ms |
| 12, 400 or 1,000 ranges | 0.1 s, 0.7 s, 0.1 s |
| 90 or 1,000 ranges at 2,000% | 2 s, 0.6 s |
| 5,000 different keys, 200 times each, in 5,000 ranges at 100% | 0.1 s |
| Halving each of 20,000 ranges, where each `subdivide` moves all the later ones | 0.4 s |
| Pages of 50, at a width of 12 or 1,000 | 0.2 s |
| Pages of 50 with a tenth of the keys blank, at a width of 12, 90 or 1,000 | 0.2 s, 2 s, 0.8 s |
| Keys that nest 10,000 rows deep, where every page and row keeps its own path | 4 s and 3.4 GB |

A request is still slow if it has many ranges, and a great many cuts that are equally short. That
happens if the keys all part at the same symbol, as whole words or numbers do, or if there are tens of
thousands of ranges. A loose tolerance makes it worse, also when an outline loosens its own.

| Request | Time |
|-|-|
| A million different keys of one symbol, in 1,000 ranges | 2 s |
| Those keys with a tenth blank, in pages of 50 at a width of 1,000 | 40 s |
| 100,000 different keys of one symbol, in 66,000 ranges at 0% | 18 s |
| The words in pages of 50, with no limit on the width | 15 s |
| The same with a tenth of them blank | over 7 minutes |

It's far quicker to use a smaller width, or to make a few ranges and subdivide them.
