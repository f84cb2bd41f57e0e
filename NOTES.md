# Notes

## Open questions
- **May a shield of two houses show each of them twice?** Four quarters can't be filled from two
  houses in any other way, so it does, crosswise, as heralds do. "Arms inherited twice appear once"
  is taken to mean that a second line of descent never adds a quarter. With any other number of
  houses, nothing is repeated.
- **Do daughters count as younger siblings?** The spec says "siblings", so they do. A son with an
  elder sister adds a mark.
- **Who is an heiress?** The spec doesn't say. Here she is a daughter whose father has no son, and
  the family file can overrule that for any woman.
- **Which quarter is the most junior?** The last, when all of the father's are put before all of the
  mother's. That isn't always the one that came into the family most recently.
- **Should quarters be unequal, so that fewer are dropped?** Here they have about the same area, and
  the default size shows 14, or 7 on a half. Rows of the least readable height, with whatever fits
  in the base, would show 18, or 9. At 250 it's 25 against 38. Also, four are always two by two, so
  from size 150 to 160 a half drops its fourth quarter, though four equal ones would stack.

## Rules that must always hold
1. Every quarter traces to an ancestor of that house, through fathers and heiress mothers only, and
   nobody misses a quarter that those rules give them.
2. Arms that are inherited twice appear once, in the more senior of their two places.
3. When space runs out, the most junior quarters go first, and every one that goes is listed.
4. The principal house is never dropped, even from half of the smallest shield.
5. Spouses share a shield side by side, and younger siblings add marks, so that no two children of
   a marriage bear the same arms.
6. Stripes and emblems stay inside their own compartment, and no emblem covers another. What is too
   small to read is simplified, and the roll says so.

## Other rules
- A man without arms passes on none. If his wife is an heiress, her principal house is their
  children's, and so are her marks. Otherwise a mother's marks don't pass on with her quarters.
- A child's place is counted over all the marriages of the parent who gives the principal arms, in
  the order of the file.
- A shield shows up to three marks, on its top edge. With more, it shows the newest two and a count
  of the rest, which `trace` lists.
- Two men or two women can marry, and the first named is on the left. They can't be given children,
  since the rules need a father and a mother.
- Any of Unicode's line breaks ends a line of the family file, including a word processor's.
- Names match whatever their case or spacing.
- Two houses can't have the same arms. A band or an emblem can't have the tincture of a plain ground.
  A band that shares a tincture with the field's stripes has a thin line around it.
- A compartment has to hold a circle 40 pixels wide. Stripes are at least 6 pixels wide, checks 9
  each way, and emblems 13, or 20 for a lion, an eagle or a dragon. Stripes are left out in pairs.
- Beside a band, each gap keeps as many of its own emblems as can be read, and the two sides of a
  chevron match. The last emblem stands in any gap that has room, and goes if none has.
- If an emblem would touch a mark, all of its compartment's emblems keep below the marks.
- Compartments have about the same area, unless that would make the last row too small to read. Then
  they take the rows of a fuller shield, so the most junior may be the largest.
- Four compartments are always two by two, so a half that's too narrow for that shows three at most.
- Two houses are set one above the other where there's no room for four quarters.
- Emblems are rearranged in whichever rows let them be largest, so three may stand in a line.
- Someone whose parents aren't in the tree is named under their house, and has no card of their own.
- A child is one generation after the later parent, and a marriage is in the later spouse's.
- `--out` refuses to replace the family file, or an exact copy of it, even if it came through a pipe.
