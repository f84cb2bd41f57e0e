# Notes

## Open questions
None.

## Rules that must always hold
1. In any year, every quarter traces to an ancestor of that house, through fathers and that year's
   heiresses only, and nobody misses a quarter that those rules give them.
2. Arms that are inherited twice appear once, in the more senior of their two places.
3. When space runs out, the most junior quarters go first, and every one that goes is listed. The
   principal house is never dropped, even from half of the smallest shield.
4. Spouses share a shield side by side, and younger siblings add marks, so that in any year no two
   living children of a marriage bear the same arms.
5. Nothing dated later changes a year's arms, and the arms of the dead never change.
6. What's drawn can be read. What would be too small is simplified, and the roll says so.
   - A compartment holds a circle 40 pixels wide, and its stripes and emblems stay inside it.
   - Stripes are at least 6 pixels wide, and checks 9 each way, in the space that a chief or a
     bordure leaves. Neither of those hides a stripe. Stripes are left out in pairs.
   - Emblems are at least 13 pixels wide, or 20 for a lion, an eagle or a dragon. None covers another
     or touches a mark. If one would touch a mark, all of its compartment's keep below the marks.
   - Above size 180, a mark's disk is at least 21 pixels wide. Unless more than 14 quarters are
     shown, or 7 on a half, it grows downward to a twelfth of the shield's width, rounded up to a
     whole pixel. Each half of a marriage goes by its own quarters.
7. `shield` draws a person's arms just as their card in the roll does, or their house's card if they
   have none, at the same size and year. No part of the shield or its marks is cut off. Everyone's
   picture has the same dimensions at one size, with a margin of at most 20 pixels on each side.
8. A misleading file is refused, whichever year is asked for. That's one with any of these:
   - A child whose line is indented less than its marriage's, differently from that marriage's first
     child, or further than a `man` or `woman` line between them. Any space but a tab counts as one,
     even a word processor's no-break space.
   - A person whose name has the whole word `born` or `died`, in any case, followed by a space and a
     digit. The message says that a colon is missing, and no other name is refused for that. A word
     is whole unless a letter, an accent or a digit comes just before it, so `Wat the Twice-born 2`
     is refused. Letters and digits may be of any script.
   - A marriage whose written year is earlier than that of any marriage above it that shares a
     spouse. The message is for the lower line, and names that spouse and the other line.

## Other rules
The family file:
- Any of Unicode's line breaks ends a line, including a word processor's.
- Names match whatever their case or spacing.
- When two men or two women marry, the first named is on the left.
- An impossible year is reported on the marriage's line if it concerns a spouse, and otherwise on
  the line of the person who is born or dies out of order. It's reported before any marriage that's
  written out of order.

Inheritance:
- A man without arms passes on none. If his wife is an heiress, her principal house is their
  children's, and so are her marks. Otherwise a mother's marks don't pass on with her quarters.
- A child's place is counted among the children of the parent who gives the principal arms.
  Daughters count too.

Shields:
- Compartments have about the same area, unless that would make the last row too small to read. Then
  they take the rows of a fuller shield, so the most junior may be the largest.
- Four compartments are always two by two, so a half that's too narrow for that shows three at most.
- Two houses are set one above the other where there's no room for four quarters.
- Emblems are rearranged in whichever rows let them be largest, so three may stand in a line.
- Beside a band, each gap keeps as many of its own emblems as can be read, and the two sides of a
  chevron match. The last emblem stands in any gap that has room, and goes if none has.
- A band that shares a tincture with the field's stripes has a thin line around it.

The roll:
- Someone whose parents aren't in the tree is named under their house, with their years, and has no
  card of their own.
- A house has its card even before its founder is born, since it may be older than anyone in the
  tree.
- A child is one generation after the later parent, and a marriage is in the later spouse's.
- The order of birth, which decides between "second child" and "second in line", goes by year,
  whether or not it's written, and then by the order of the file.
- A caption speaks of a dead parent's arms as they would be in its shield's year, and says so if
  that parent died with others.

The commands:
- `--out` refuses to replace the family file, or an exact copy of it, even if it came through a pipe.
  `shield` reports an unknown or unborn person before that.
