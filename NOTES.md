# Notes

## Open questions about the spec
- **Is it all right that callers' generic code has to change?** To write a first half on past its
  marks, a division has to know which symbols are marks. So a caller's function that's generic in its
  symbols now declares them as `spines.Symbol`, and a pattern that takes a `Label` apart needs `..`.
  The alternative is for every label to copy both of its keys. That would slow every request, and a
  label would no longer equal one that's built from its two halves.

## Rules that must always hold
Of a division:
1. Looking up an item's key by the labels alone leads to the range that holds it.
2. Items with equal keys are never separated.
3. Every item is in exactly one range, there are as many ranges as I asked for, and each one's size
   is within my tolerance.
4. No other cuts within my tolerance have a smaller total length of distinguishing prefixes. None that
   are as short give more even sizes, which means a smaller sum of squared sizes.
5. My request is refused only if my items are out of order, or no cuts can meet it.
6. Subdividing a range leaves the other ranges as they were, and keeps these rules among its parts.
7. Any other key leads to the last range whose label doesn't start after it, or else to the first.
8. A valid request never panics. I get my ranges, or a refusal that says what would be accepted.

Of an outline:

9. Following an item's key down the rows, by the labels alone, leads to the page that holds it.
10. No page holds more than my page size unless all its keys are equal, and no row has more tabs
    than my width.
11. Every item is on exactly one page, and equal keys share a page.
12. Any key leads to the same page by rule 7 in each row as by rule 7 on the pages' labels alone. That
    page's path is the tabs that I followed.
13. A tab is a page exactly when it holds no more than my page size, or all its keys are equal. Any
    other tab opens a row that divides just its items, however deep that goes.
14. A whole list within my page size gets one tab. Any other row gets the fewest, from 2 up, for
    which the largest size that my tolerance allows is within the page size, but never more than my
    width or its different keys.
15. A row uses my tolerance, unless equal keys leave no cuts within it. Then that row alone uses the
    least that works.
16. If some cuts within a row's tolerance keep every tab within my page size, only those count. Of
    the cuts that count, the row's are the shortest and then the most even, as in rule 4.
17. My request is refused only if my items are out of order, or there are none. A valid request never
    panics.

Of a label of characters or graphemes that's written with no separator:

18. Each written half is a prefix of its key, and is empty only if the key is.
19. A written label never runs backward.
20. A label with no mark at the end of either half is written with all of both. The marks are the
    space, the comma, the period, the hyphen (-) and the plain apostrophe (').
21. Rules 1 and 9 also hold for a reader, who has only the written labels.
22. A written first half drops nothing. Unless I built the label from two halves, it ends on a mark
    only if it's its whole key.

## Other rules
- Only a label's first half counts toward "shortest", and not that of the first range.
- An outline's rows break ties, and label their tabs, as a subdivided range's parts do.
- In a row with more equal keys than a page holds, the shortest cuts win even if they cost a click.
- Of cuts that tie by rule 4, those win whose total distance from perfectly even cuts is least. That
  may not hold once items × ranges × ranges passes 2^63, which takes over two million items. Rule 4
  then still does.
- A label's last half is the shortest prefix that tells the range's last key from the next one. It
  grows if it would otherwise come before the first half: "Del to Dy", and not "Del to D".
- A key that the next key starts with is shown whole, so "A to Ann" may be followed by "Anna to B".
- The first label starts, and the last one ends, with a single symbol unless it would run backward.
- An empty key is allowed. It comes first, and its half of a label is empty, as in " to D".
- `grapheme_text` takes my word that each symbol is one grapheme, and doesn't check.
