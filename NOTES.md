# Notes

## Open questions about the spec
- **What is a "distinguishing prefix"?** Taken to be the shortest prefix of the key after a cut that
  tells it from the key before: "Del" for a cut between Dean and Delia. That is the first half of the
  next range's label. The second halves of labels follow from the cuts and aren't counted again, and
  nor is the label's start in the very first range. Counting both halves would sometimes choose other
  cuts: Abe, Ann, Anna, Bo, Dean, Delia and Dell in three ranges get "A | B to Dea | Del", whose
  halves have 12 letters, where those of "A to Ann | Anna to B | D" have 11.
- **How is unevenness measured?** Taken to be a percentage of the average size of a range. The
  whole numbers on either side of the average are always allowed, so three items make ranges of one
  and two even at a tolerance of 0. The alternative is to refuse that.
- **What if the request can't be met,** because too many keys are equal? It is refused. The package
  never returns fewer ranges than were asked for, or less even ones than the tolerance allows.
- **How should a label show an empty key, or a space at its end?** It's written as it is, so a range
  that starts with an empty key reads " to D", and "De Luca" after "De" is labeled "De ". The
  alternative is a visible mark, which a caller can add from `label.first` and `label.last`.

## Rules that must always hold
1. Looking up an item's key by the labels alone leads to the range that holds it.
2. Items with equal keys are never separated.
3. Every item is in exactly one range, there are as many ranges as I asked for, and each one's size
   is within my tolerance.
4. No other cuts within my tolerance have a smaller total length of distinguishing prefixes.
5. My request is refused only if my items are out of order, or no cuts can meet it.
6. Subdividing a range leaves the other ranges as they were, and keeps these rules among its parts.
7. Any other key leads to the last range whose label doesn't start after it, or else to the first.
8. A valid request never panics. I get my ranges, or a refusal that says what would be accepted.

## Other rules
- Of equally short cuts, those win whose total distance from perfectly even cuts is least. That may
  not hold once items × ranges × ranges passes 2^63, which takes over two million items. The cuts
  are then still the shortest.
- A label's last half is the shortest prefix that tells the range's last key from the next one. It
  grows if it would otherwise come before the first half: "Del to Dy", and not "Del to D".
- A key that the next key starts with is shown whole, so "A to Ann" may be followed by "Anna to B".
- The first label starts, and the last one ends, with a single symbol unless it would run backward.
- An empty key is allowed. It comes first, and its half of a label is empty.
- Labels aren't made longer to end on a whole grapheme. To get that, use graphemes as the symbols.
