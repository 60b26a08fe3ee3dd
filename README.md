# spines
Divides a sorted list into similar-sized ranges with the shortest labels that tell them apart, like
the spines of an encyclopedia. It cuts where neighboring keys part earliest, so a directory gets tabs
such as "Ca to Del" and not "Calloway to Delacroix".

Add it to a program with `stet add PATH/TO/THIS/FOLDER you/spines`.

```stet
import you/spines

fn main() {
  towns: List<Text> = ["Acton", "Bath", "Cadiz", "Calais", "Camden", "Delhi", "Delphi", "Derby"]

  // Two ranges, whose sizes may be 25% from the average.
  var tabs = spines.divide_text(towns, town => town, count: 2, tolerance: 25)
  for range in tabs.ranges {
    Console.print("{range.label.text()}: {towns[range.start..range.end].join(", ")}")
  }

  Console.print("Cairo belongs in tab {tabs.find("Cairo".char_list())}")

  tabs.subdivide(0, count: 2)
  Console.print(tabs.ranges.map(range => range.label.text()).join(" | "))
}
```
```text
A to C: Acton, Bath, Cadiz, Calais, Camden
D: Delhi, Delphi, Derby
Cairo belongs in tab 0
A to B | C | D
```
demo/main.stet is a longer example, whose key ignores case. Sorting, dividing and looking up must all
use the same key, and labels are prefixes of that key.

## Calls
| Call | What it does |
|-|-|
| `divide(items, key, count, tolerance)` | Returns a `Division` of exactly `count` ranges. `key` gives an item's list of symbols, such as digits or words. |
| `divide_text(items, key, count, tolerance)` | The same, for a key that's text. Its symbols are Unicode code points, in the order of `<`. |
| `divide_keys(keys, count, tolerance)` | The same, for a list of the keys themselves. |
| `division.ranges` | The ranges, in order. Each has `start`, `end`, `size()` and `label`, and holds `items[start..end]`. |
| `division.find(key)` | Returns the index of the range for any key: the last one whose `label.first` isn't after the key, or else 0. Code that has only the labels can do the same. |
| `division.subdivide(index, count, tolerance)` | Replaces one range with `count` parts, which are then `ranges[index..index + count]`. |
| `label.first`, `label.last` | Prefixes of the range's first and last keys. |
| `label.text(between)` | Writes "Ca to Del", or just "D" if the halves are the same. `between` is " to " unless you give one. It's only for Chars. |
| `label.text_with(separator, between)` | The same for any symbols, with `separator` between them: "." writes "1.11 to 2". Use one that no symbol contains, or "" for single digits or graphemes. |

A symbol can be of any ordered type that holds no float. A NaN has no place in the order, so with
floats a call doesn't compile. Convert them to an Int or a Decimal.

`tolerance` is how far a range's size may be from the average, as a percentage of the average. It is
20 unless you give one. The whole numbers on either side of the average are always allowed, and a
range is never empty. A `count` below 1, a negative `tolerance` or an `index` that no range has is
the caller's mistake, and panics.

## Refusals
The package never quietly gives you something other than you asked for. It fails with a `Refusal`,
which says what would be accepted.

| Refusal | Meaning |
|-|-|
| `:unsorted(position)` | That key is less than the one before it. |
| `:too_few_keys(found)` | There are only that many different keys, and each range needs its own. For an empty list it is 0. |
| `:too_uneven(needed)` | Equal keys leave no cuts within the tolerance. `needed` is the least tolerance that works. |

To settle for the most even ranges that equal keys allow, ask again:
```stet
tabs = spines.divide_text(towns, town => town, 2, 0) catch :too_uneven(needed) {
  spines.divide_text(towns, town => town, 2, needed)
}
```

## Speed
Time grows with the number of items times the number of ranges, and is less with a tight tolerance.
Memory grows mainly with the list, whose keys a `Division` keeps. At the default tolerance, 20,000
keys took 2 ms for 12 ranges and 30 ms for 400. A million took 0.3 s for 12 ranges, and 5 s for 1,000.
A very loose tolerance, as a refusal may suggest, costs about ten times the time and twice the
memory: at 2,000%, those 1,000 ranges took 40 to 55 s.

For many thousands of ranges, it is far quicker to make a few and subdivide them. But each
`subdivide` moves all the later ranges, so halving each of 20,000 ranges took 5 s.

## What's proved
These are proved of `divide`, `divide_text`, `divide_keys`, `find` and `subdivide`. rules.stet
defines most of the terms.
- A division is of the items' own keys, whole and in order.
- Looking up an item's key leads to the range that holds it, also after any subdivisions.
- Looking up any key at all gives the last range whose `label.first` isn't after it, or else 0. An
  item with that key could go in that range, and the list would still be in order.
- Every item is in exactly one range, and items with equal keys are in the same one.
- There are as many ranges as you asked for, and each one's size is within the tolerance.
- No other such cuts have a smaller total length of distinguishing prefixes. A cut's prefix is the
  `label.first` of the range after it, which is the shortest that tells its key from the one before.
- A label's halves are prefixes of its range's first and last keys. Each is the shortest that tells
  its key from the neighbor outside the range, without the label running backward. If no prefix
  does, it's the whole key.
- A request is refused only if the keys are out of order, or no such cuts exist. The refusal gives
  the position of the first key that's out of order, the number of different keys, or the least
  tolerance that works.
- Subdividing keeps these rules among the parts, and leaves the other ranges as they were. If it is
  refused, nothing changes.
- Each call ends, and doesn't panic except for a caller's mistake or as the next section says.

## Where the proofs stop
- They are for symbols that are Chars, bytes, Ints or Texts, and for a `key` that reads a field of
  the item. Other types and keys run the same code. Your own `key` may of course panic.
- One sum is only checked at run time: the prefixes' total length, in `cuts.add_cost`. It would take
  keys with 2^63 symbols in all to overflow it.
- They don't cover running out of memory or stack, or how long a call takes. The one recursion
  halves the number of ranges at each level.

`stet add` still reports some unproved guards. Those are run-time checks that stay in the build.
Apart from that sum and a caller's mistakes, the proofs above show that these calls never fail one.

## What's only tested
- That the tolerance is 20 unless you give one.
- That the most even cuts win a tie.
- That `key` is called once for each item, and that texts sorted by `<` are in order as keys.
- What `label.text` and `label.text_with` write, what `range.size()` returns, and the wording of a
  refusal.
- That a caller's mistake panics.
- That floats as symbols don't compile, and nor does `label.text` for anything but Chars.

The tests compare short lists with a model that tries every set of cuts, and divide 20,000 names.
test/million.stet divides a million.
