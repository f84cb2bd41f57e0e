# Notes

## Open questions
- **May a shield of two houses show each of them twice?** Four quarters can't be filled from two
  houses in any other way, so it does, crosswise, as heralds do. "Arms inherited twice appear once"
  is taken to mean that a second line of descent never adds a quarter. With any other number of
  houses, nothing is repeated.
- **Do daughters count as younger siblings?** The spec says "siblings", so they do. A son with an
  elder sister adds a mark.
- **Who is an heiress?** The spec doesn't say. Here she is a daughter whose father has no son, and
  the family file can overrule that for any woman.
- **Which quarter is the most junior?** The last, when all of the father's are put before all of the
  mother's. That isn't always the one that came into the family most recently.

## Rules that must always hold
1. Every quarter traces to an ancestor of that house, through fathers and heiress mothers only, and
   nobody misses a quarter that those rules give them.
2. Arms that are inherited twice appear once, in the more senior of their two places.
3. When space runs out, the most junior quarters go first, and every one that goes is listed.
4. The principal house is never dropped, even from half of the smallest shield.
5. Spouses share a shield side by side, and younger siblings add marks, so that no two children of
   a marriage have the same shield.
6. Stripes and emblems stay inside their own compartment, and no emblem covers another. What is too
   small to read is simplified, and the roll says so.
