# Reviews

## 2027-01-07, of ea881a9
No bug found. Three gaps that README.md or NOTES.md names could hurt a user, and are listed below.

### What I tried
All of it was through a separate program that added the package with `stet add`.
- 24,000 random divisions, chains of subdivisions and outlines, against a model written in Python. It
  checked sizes, shortest cuts, ties, both halves of each label, refusals and their numbers, rows,
  paths, lookups and written texts. They all agreed.
- Those had 13 types of symbol, including tuples, records and negative numbers. They had empty keys,
  long shared prefixes, runs of equal keys, unsorted lists, marks, control characters and emoji, and
  the largest Int as a tolerance, page size and width.
- Up to a million names: all different, with common surnames, a tenth blank, and half of them equal.
  20,000 keys that share 2,000 characters. The times were in line with README.md's.
- README.md's examples print what it shows. A caller can't build a `Division` or edit its ranges.

### For the owner to decide
1. **Labels still show the stray marks that the last ticket asked to drop.** It says that each half
   drops them, but the first half doesn't. NOTES.md has the reason, as its open question. With a
   tolerance of 0:

   | Names | Ranges | Written | The ticket asks for |
   |-|-|-|-|
   | Ames, "O Connor", "O'Neil", Young | 2 | "A to O", "O' to Y" | "O to Y" |
   | Cole, De, "De Luca", Evans | 2 | "C to De", "De  to E" | "De to E" |
   | Ames, "Berg Jr", "Berg, Al", Bergman | 4 | "A", "B to Berg", "Berg,", "Bergm" | "Berg" |

   Keeping a space doesn't help a reader, who can't see it. On a web page the second case reads
   "C to De | De to E", so someone looking for De opens the second tab, and De is in the first.
   NOTES.md's rule 21 holds there only for a program that reads the text.
2. **One range for each different key can take minutes, though only one answer is possible.** The
   refusals lead there. I took 200,000 surnames, of which 21,358 were different and the commonest
   came about 2,400 times. Too many ranges were refused with `:too_few_keys(21358)`, and that many
   with `:too_uneven(25541)`, in under 2 s. Asking for both took 104 s. An outline of them with a page
   size of 1 and no limit on its width took 97 s. A million items with 5,000 different keys took 47 s
   for 5,000 ranges at 100%. README.md does say that time grows with items times ranges.
3. **An outline loosens its own tolerance, so blank keys make a wide one slow with no warning.** A
   million names in pages of 50, at a width of 1,000 and the default tolerance, took 4 s. With a
   tenth of them blank, they took 54 s. With no limit on the width, 200,000 such names took 58 s.
   README.md says that common keys are slower, but its longest time for an outline is 6 s.

## 2027-01-07, of 7ba2c5d
One small bug, in how even the ranges are, and one gap for the owner. Every lookup was right.

### What I tried
I looked where the review above didn't, again through a program that added the package.
- What the ranges look like after a refusal's tolerance is used, or an outline loosens its own, with
  one common key at the start, in the middle or near the end. That found the bug.
- 1,500 divisions and outlines of 100 to 700 keys, in up to 50 ranges, against a plain search in
  Python. Sizes, total lengths, ties by NOTES.md's rule, refusals and each row's tolerance all agreed.
- 3,000 divisions with subdivisions, and outlines, in callers built as JavaScript and as Wasm. They
  gave the native answers, also for keys on both sides of U+FFFF, and arguments of 2^53 - 1.
- Outlines of 20,000 keys, with widths from 2 to a billion and tolerances from 20 to a billion. None
  took over 4 s.
- Memory: a million short keys took 116 MB for 12 ranges, and ten million took 1.1 GB and 2 s. The
  keys "a", "aa" and so on, nested 9,999 rows deep, took 3.4 GB.
- Five million keys in 4,999,950 ranges, which is past NOTES.md's limit for ties, gave ranges of
  allowed sizes with no panic. I didn't check which cuts won the ties there.
- A caller's mistakes panic in a built program, and `stet release` passes.

### Bugs
1. **README.md's way to get "the most even ranges that equal keys allow" makes tabs of one item,
   where even ones would have prefixes just as short.**
   - Input: twelve items "A", and one each of "B" to "M", in 5 ranges. A tolerance of 0 is refused with
     `:too_uneven(150)`. Ask again with 150, as the example under "Refusals" does.
   - The right answer has sizes 12, 3, 3, 3, 3: "A", "B to D", "E to G", "H to J", "K to M". Every cut
     here costs one letter, so all are equally short. These are the most even ranges, and the spec
     asks for similar-sized ones.
   - The program gave 12, 1, 1, 5, 5: "A", "B", "C", "D to H", "I to M".

   It grows with the list. Take 6,000 blank keys, and 14,000 different keys of one character each, from
   U+4E00 up, in 12 ranges at the refusal's 260%. The sizes are 6,000, **1, 1**, 665, and eight of
   1,666 or 1,667, where the last eleven could all be 1,272 or 1,273. An outline of them in pages of 50,
   with a width of 12 and the default tolerance, has that same top row, with no refusal first.

   These answers do keep NOTES.md's rule for ties (the least total distance from perfectly even cuts),
   and break nothing that's proved. So that rule and README.md's promise disagree on such lists.

### For the owner to decide
1. **A label can end on a whole grapheme or drop its stray marks, but not both.** With characters as
   the symbols, "🇦🇹 Austria", "🇨🇦 Canada", "🇩🇪 Germany" and "🇫🇷 France", in two ranges at a tolerance
   of 0, are written with half flags: "🇦 to 🇨" and "🇩 to 🇫". The Korean names 가나, 강민, 김수 and 나라,
   stored decomposed (NFD), give "ᄀ to 가" and "기 to ᄂ", so 강민 seems to be in neither. NOTES.md says
   to use graphemes as the symbols. But only `text_with` writes those, so the ticket's first case is
   then "A to Barr," again.
