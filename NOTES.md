# Notes

## Rules that must always hold
Of divisions and outlines alike:
1. An item's key leads to the range or page that holds it, by the labels alone. That's also so for a
   reader, who has only what `text` or `grapheme_text` writes.
2. Any key leads to the last range, tab or page whose label doesn't start after it, or else to the
   first. Following it down an outline's rows gives the same page as the pages' labels alone do, and
   that page's path is the tabs that I followed.
3. Every item is in exactly one range or page, and items with equal keys share it. A division has as
   many ranges as I asked for, and each one's size is within my tolerance.
4. No other cuts within the tolerance have a smaller total length of distinguishing prefixes, and none
   that are as short have a smaller sum of squared sizes. In an outline's row, if some of those cuts
   keep every tab within my page size, only they count.
5. A valid request never panics. It's refused only if my items are out of order, there are none, or
   no cuts can make the division that I asked for. The refusal says what would be accepted.

Of a subdivision:

6. It leaves the other ranges as they were, and keeps the rules above among its parts.

Of an outline:

7. A tab is a page exactly when it holds no more than my page size, or all its keys are equal. Any
   other tab opens a row that divides just its items, however deep that goes.
8. A whole list within my page size gets one tab. Any other row gets the fewest, from 2 up, for which
   the largest size that my tolerance allows is within the page size, but never more than my width or
   its different keys.
9. A row uses my tolerance, unless equal keys leave no cuts within it. Then that row alone uses the
   least that works.

Of a label that `text` or `grapheme_text` writes:

10. Each half is a prefix of its key, and is empty only if the key is. The label never runs backward.
11. A label with no mark at the end of either half is written with all of both. The marks are the
    space, the comma, the period, the hyphen (-) and the plain apostrophe (').
12. The first half drops nothing. Unless I built the label from two halves, it ends on a mark only if
    it's its whole key.

## Other rules
- In a row with more equal keys than a page holds, the shortest cuts win even if they cost a click.
- The tie-break by distance from perfectly even cuts may not hold once items × ranges × ranges passes
  2^63, which takes over two million items. Rule 4 then still does.
- The first label starts, and the last one ends, with a single symbol unless it would run backward.
- An empty key is allowed. It comes first, and its half of a label is empty, as in " to D".
- `grapheme_text` takes my word that each symbol is one grapheme, and doesn't check.
