# Reviews

## 2027-01-07, at 11132cb

**No bug found.**

What was tried, all through the built program:
- 1,600 random dated trees, with remarriages, cousins, tied years, twelve children and spouses
  without arms, against a new model written from README.md and NOTES.md. Quarters, dropped
  houses, marks and earlier arms agreed at random years and sizes, and lone shields matched their
  cards.
- 3,000 random lone shields, measured from their SVG. No emblem was too small, left its compartment,
  or touched another, a mark or the band beside it. No mark was cut off. A few dozen shields and two
  whole rolls were looked at in Chromium.
- Names with markup, Hebrew, Chinese or a leading dash. A file that's empty, cut short, doubled or
  has Windows line ends, and a roll given as the family file. `-o` to links and a folder, and
  printing to a full disk.
- Large trees. With 2,760 people, a roll takes 6 to 7 seconds. With 9,760 and 160 houses, it takes
  21, or 57 seconds and 4.9 GB at size 1000, where the SVG is 1.6 GB. `trace` and `shield` take
  under 2 seconds.

### For the owner to decide
None of these breaks a written rule, but each could give the novelist a shield that she didn't mean.

1. **A missing colon turns the details into part of the name.** `son Edric, born 277, died 300` is
   accepted as an undated son with that whole name, and his card's title looks right. He never dies,
   so his younger brother still has a crescent in 310. It's only caught if a marriage or a command
   names him. Should a name that ends in such details be refused?
2. **A band hides the stripes under it, and no caption says so.** `Barry of six argent and azure, a
   chief gules` shows five stripes, starting with half a blue one. `Paly of three or and vert, on a
   pale gules a sword argent` shows no green at all, and looks just like `Or, on a pale gules a sword
   argent`, which is accepted as another house's arms. Should stripes be fitted to what a band leaves?
3. **One mark can cost a chief all its emblems, and `shield` doesn't say so.** Quarter `Gules, on a
   chief or three lions sable` with `Argent, on a chief azure three eagles or`, at the default size.
   The eldest son has every emblem. The second has a crescent and two bare chiefs at the top, though
   only the innermost lion and eagle were near it. The roll lists the loss, but `shield` is silent.
   At size 220 the lions are back. Should `shield` list what it simplifies, as it does what it drops?
4. **The order of the marriages in the file outranks their years.** If a marriage of 300 is written
   above the same man's marriage of 270, his son born in 271 gains a crescent in 301, when the baby
   half-brother goes ahead of him. Should that be refused, or get a warning?
5. **An undated marriage can begin in a spouse's year of birth.** Osric is born in 250, and marries
   Avice in 270. Add an undated second marriage to an undated woman, with an undated son. The roll for
   250 shows that marriage and that son, and Avice's daughter is never an heiress. Should the roll say
   where it has assumed a year?
6. **A `#` cuts a title short.** `title The #1 House` gives a roll called "The". README.md warns of
   this for names only.
7. **A larger shield may hold no more quarters.** Every size from 295 to 365 shows 39, though at 365
   most compartments are about 73 by 50 pixels, and 40 is enough. An earlier ticket said that the
   layouts stay, so this is only for the record.

## 2027-01-07, at ed0f45a

**No bug found.** This review looked where the one above didn't.

What was tried, all through the built program:
- The captions' words, on 83,000 cards from random dated trees, against a new model. Heiresses,
  "second child" or "second in line", the notes on dead parents, each quarter's ancestor and the
  year that ended a marriage all agreed. Nobody unborn was named.
- 27,000 marriage shields, measured from their SVG. Nothing crossed into the other half, and no
  emblem was too small, left its compartment or touched another, a mark or the band beside it.
- Every size from 90 to 1000. A larger whole shield never showed fewer quarters, and none of 312
  house shields lost an emblem by growing.
- 1,000 undated files, half with a typing slip, against builds from before years and before
  `shield`. Only error messages differed: the two that the ticket changed, and those for a stray colon
  on a marriage line, which is still refused with exit code 1.
- One line of 600 dated generations and 600 houses. A roll takes 2 seconds, or 8 at size 1000.
- Invisible, combining and reserved characters in names, which all gave well-formed SVG. Long names in
  several scripts stayed on their cards in Chromium.
- `-o` to a named pipe and to `/dev/stdout`, two runs saving to one file, a run interrupted, and a
  write that fails halfway. A saved file was always the old one or a whole new one.

### For the owner to decide
These break no written rule either. The seven above are still open.

8. **A child belongs to the last marriage above, whatever the indentation or the lines between.**
   Written as an outline, this makes Tam the son of his brother Edric, with Anne's quarter, and there
   is no warning:

       marriage Aldric + Maud
         son Edric
           marriage Edric + Anne
             daughter Ada
         son Tam

   Likewise, `son Wat` indented under `woman Joan` goes to the couple above her. And if
   `marriage Tam + Joan Harrow` is commented out in examples/ardenmere.txt, Odo becomes the son of
   Edric the Bold. Should a child be refused who is indented less than their marriage, or who comes
   straight after a `man` or `woman` line?
9. **Marks can hide a plain chief, and no caption says so.** Give someone 14 quarters and three marks
   at the default size, with `Gules, a chief or` as the second. The marks cover all but a few specks
   of the chief, so that house looks like plain `Gules`. Should a covered band be listed as a loss?
10. **Marks don't grow with the shield.** They are 21 pixels wide at size 1000, as at 180. If she
    chooses a large size to keep all her quarters, and prints it 3 cm wide at the head of a chapter,
    a mark is 0.6 mm wide, and brothers look alike. Should marks be a share of the width?
