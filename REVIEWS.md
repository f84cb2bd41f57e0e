# Reviews

## 2027-01-07, at 11132cb

**No bug found.**

What was tried, all through the built program:
- 1,600 random dated trees, with remarriages, cousins, tied years, twelve children and spouses
  without arms, against a new model written from README.md and NOTES.md. Quarters, dropped
  houses, marks and earlier arms agreed at random years and sizes, and lone shields matched their
  cards.
- 3,000 random lone shields, measured from their SVG. No emblem was too small, left its compartment,
  or touched another, a mark or the band beside it. No mark was cut off. A few dozen shields and two
  whole rolls were looked at in Chromium.
- Names with markup, Hebrew, Chinese or a leading dash. A file that's empty, cut short, doubled or
  has Windows line ends, and a roll given as the family file. `-o` to links and a folder, and
  printing to a full disk.
- Large trees. With 2,760 people, a roll takes 6 to 7 seconds. With 9,760 and 160 houses, it takes
  21, or 57 seconds and 4.9 GB at size 1000, where the SVG is 1.6 GB. `trace` and `shield` take
  under 2 seconds.

### For the owner to decide
None of these breaks a written rule, but each could give the novelist a shield that she didn't mean.

1. **A missing colon turns the details into part of the name.** `son Edric, born 277, died 300` is
   accepted as an undated son with that whole name, and his card's title looks right. He never dies,
   so his younger brother still has a crescent in 310. It's only caught if a marriage or a command
   names him. Should a name that ends in such details be refused?
2. **A band hides the stripes under it, and no caption says so.** `Barry of six argent and azure, a
   chief gules` shows five stripes, starting with half a blue one. `Paly of three or and vert, on a
   pale gules a sword argent` shows no green at all, and looks just like `Or, on a pale gules a sword
   argent`, which is accepted as another house's arms. Should stripes be fitted to what a band leaves?
3. **One mark can cost a chief all its emblems, and `shield` doesn't say so.** Quarter `Gules, on a
   chief or three lions sable` with `Argent, on a chief azure three eagles or`, at the default size.
   The eldest son has every emblem. The second has a crescent and two bare chiefs at the top, though
   only the innermost lion and eagle were near it. The roll lists the loss, but `shield` is silent.
   At size 220 the lions are back. Should `shield` list what it simplifies, as it does what it drops?
4. **The order of the marriages in the file outranks their years.** If a marriage of 300 is written
   above the same man's marriage of 270, his son born in 271 gains a crescent in 301, when the baby
   half-brother goes ahead of him. Should that be refused, or get a warning?
5. **An undated marriage can begin in a spouse's year of birth.** Osric is born in 250, and marries
   Avice in 270. Add an undated second marriage to an undated woman, with an undated son. The roll for
   250 shows that marriage and that son, and Avice's daughter is never an heiress. Should the roll say
   where it has assumed a year?
6. **A `#` cuts a title short.** `title The #1 House` gives a roll called "The". README.md warns of
   this for names only.
7. **A larger shield may hold no more quarters.** Every size from 295 to 365 shows 39, though at 365
   most compartments are about 73 by 50 pixels, and 40 is enough. An earlier ticket said that the
   layouts stay, so this is only for the record.
