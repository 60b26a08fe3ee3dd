# Reviews

## 2027-01-07, of ea881a9
No bug found. Three gaps that README.md or NOTES.md names could hurt a user, and are listed below.

### What I tried
All of it was through a separate program that added the package with `stet add`.
- 24,000 random divisions, chains of subdivisions and outlines, against a model written in Python. It
  checked sizes, shortest cuts, ties, both halves of each label, refusals and their numbers, rows,
  paths, lookups and written texts. They all agreed.
- Those had 13 types of symbol, including tuples, records and negative numbers. They had empty keys,
  long shared prefixes, runs of equal keys, unsorted lists, marks, control characters and emoji, and
  the largest Int as a tolerance, page size and width.
- Up to a million names: all different, with common surnames, a tenth blank, and half of them equal.
  20,000 keys that share 2,000 characters. The times were in line with README.md's.
- README.md's examples print what it shows. A caller can't build a `Division` or edit its ranges.

### For the owner to decide
1. **Labels still show the stray marks that the last ticket asked to drop.** It says that each half
   drops them, but the first half doesn't. NOTES.md has the reason, as its open question. With a
   tolerance of 0:

   | Names | Ranges | Written | The ticket asks for |
   |-|-|-|-|
   | Ames, "O Connor", "O'Neil", Young | 2 | "A to O", "O' to Y" | "O to Y" |
   | Cole, De, "De Luca", Evans | 2 | "C to De", "De  to E" | "De to E" |
   | Ames, "Berg Jr", "Berg, Al", Bergman | 4 | "A", "B to Berg", "Berg,", "Bergm" | "Berg" |

   Keeping a space doesn't help a reader, who can't see it. On a web page the second case reads
   "C to De | De to E", so someone looking for De opens the second tab, and De is in the first.
   NOTES.md's rule 21 holds there only for a program that reads the text.
2. **One range for each different key can take minutes, though only one answer is possible.** The
   refusals lead there. I took 200,000 surnames, of which 21,358 were different and the commonest
   came about 2,400 times. Too many ranges were refused with `:too_few_keys(21358)`, and that many
   with `:too_uneven(25541)`, in under 2 s. Asking for both took 104 s. An outline of them with a page
   size of 1 and no limit on its width took 97 s. A million items with 5,000 different keys took 47 s
   for 5,000 ranges at 100%. README.md does say that time grows with items times ranges.
3. **An outline loosens its own tolerance, so blank keys make a wide one slow with no warning.** A
   million names in pages of 50, at a width of 1,000 and the default tolerance, took 4 s. With a
   tenth of them blank, they took 54 s. With no limit on the width, 200,000 such names took 58 s.
   README.md says that common keys are slower, but its longest time for an outline is 6 s.
