# Notes

## Open questions
None.

## Rules that must always hold
1. In any year, every quarter traces to an ancestor of that house, through fathers and that year's
   heiresses only, and nobody misses a quarter that those rules give them.
2. Arms that are inherited twice appear once, in the more senior of their two places.
3. When space runs out, the most junior quarters go first, and every one that goes is listed.
4. The principal house is never dropped, even from half of the smallest shield.
5. Spouses share a shield side by side, and younger siblings add marks, so that in any year no two
   living children of a marriage bear the same arms.
6. Stripes and emblems stay inside their own compartment, and no emblem covers another. What is too
   small to read is simplified, and the roll says so.
7. Nothing dated later changes a year's arms, and the arms of the dead never change.
8. A file with no years and no `succession` line gives the same output as it did before there were
   any, unless `--year` is given. The messages for an unknown keyword or detail differ: they name
   `succession`, `born` and `died` in any file. The rules from 11 on also hold for any file, and
   outrank this one, but a file that's accepted keeps its traces, quarters and dropped lists.
9. `shield` draws a person's arms just as their card in the roll does, or their house's card if they
   have none, at the same size and year.
10. No part of that shield or its marks is cut off, at any size. Everyone's picture has the same
    dimensions at one size, with a margin of at most 20 pixels on each side.
11. A child whose line is indented less than its marriage's, differently from that marriage's first
    child, or further than a `man` or `woman` line between them is refused, in any year.
12. So is a person whose name has the whole word `born` or `died`, in any case, followed by a space
    and a digit. The message says that a colon is missing. No other name is refused for that.
13. So is a marriage whose written year is earlier than that of any marriage above it that shares a
    spouse. The message is for the lower line, and names that spouse and the other line.
14. Neither a chief nor a bordure hides a stripe. Stripes and checks keep their least sizes in the
    space that's left, and the roll lists any that are left out.
15. Above size 180, a mark's disk is at least 21 pixels wide and, unless more than 14 quarters are
    shown, or 7 on a half, at least a twelfth of the shield's width. No mark touches an emblem.

## Other rules
- A man without arms passes on none. If his wife is an heiress, her principal house is their
  children's, and so are her marks. Otherwise a mother's marks don't pass on with her quarters.
- A child's place is counted over all the marriages of the parent who gives the principal arms, in
  the order of the file, even where the children's years say otherwise. Daughters count too.
- The order of birth, which decides between "second child" and "second in line", goes by year,
  whether or not it's written, and then by the order of the file.
- Someone who dies in the year that's asked for is still living, so their death isn't given.
- An impossible year is reported on the marriage's line if it concerns a spouse, and otherwise on
  the line of the person who is born or dies out of order.
- A caption speaks of a dead parent's arms as they would be in its shield's year, and says so if
  that parent died with others.
- A shield shows up to three marks, on its top edge. With more, it shows the newest two and a count
  of the rest, which `trace` lists.
- Two men or two women can marry, and the first named is on the left. They can't be given children,
  since the rules need a father and a mother.
- Any of Unicode's line breaks ends a line of the family file, including a word processor's.
- In a line's indentation, any space but a tab counts as one, even a word processor's no-break space.
- `born` or `died` is a whole word unless a letter, an accent or a digit comes just before it, so
  `Wat the Twice-born 2` is refused. Letters and digits may be of any script.
- Names match whatever their case or spacing.
- Two houses can't have the same arms. A band or an emblem can't have the tincture of a plain ground.
  A band that shares a tincture with the field's stripes has a thin line around it.
- A compartment has to hold a circle 40 pixels wide. Stripes are at least 6 pixels wide, checks 9
  each way, and emblems 13, or 20 for a lion, an eagle or a dragon. Stripes are left out in pairs.
- Beside a band, each gap keeps as many of its own emblems as can be read, and the two sides of a
  chevron match. The last emblem stands in any gap that has room, and goes if none has.
- If an emblem would touch a mark, all of its compartment's emblems keep below the marks. So a
  larger mark can cost a shallow chief or gap its emblems, which the roll lists as simplified.
- A mark grows downward, to a whole number of pixels. Each half of a marriage goes by its own
  quarters, so their marks may differ in size.
- Compartments have about the same area, unless that would make the last row too small to read. Then
  they take the rows of a fuller shield, so the most junior may be the largest.
- Four compartments are always two by two, so a half that's too narrow for that shows three at most.
- Two houses are set one above the other where there's no room for four quarters.
- Emblems are rearranged in whichever rows let them be largest, so three may stand in a line.
- Someone whose parents aren't in the tree is named under their house, with their years, and has no
  card of their own.
- A house has its card even before its founder is born, since it may be older than anyone in the
  tree.
- `shield` never shows a spouse's half. What it simplifies is said only in the roll.
- A child is one generation after the later parent, and a marriage is in the later spouse's.
- `--out` refuses to replace the family file, or an exact copy of it, even if it came through a pipe.
