# Reviews

## 2027-01-08, at ab09ddf

I drove the built page in Chromium: odd pastes and form entries, downloads, a file cut short, replacing
a survey and getting it back, two tabs, full storage, double clicks, a phone's width, 5,400 finds, and
tombs of 60 to 300 rooms with and without a pin. On 1,732 random tombs I checked the page's own text for
one partner to a chamber, rulings, the list of contradictions, and the pairs that **Pin the only
options** names, pins and undoes (296 presses). None of those rules broke. I found two bugs.

### Bugs

**1. Before the first pin, a large tomb freezes the page for minutes, and again on every reload.**

- Input: start with an empty survey, and paste these rows as the old rooms and then as the chambers:
  `A,2,1` and `B,16,15,A`; 40 cells from `C1,4,3,B` to `C40,4,3,B`; and a corridor of 80 rooms,
  `R1,4,3,A`, `R2,4,3,R1` and so on to `R80,4,3,R79`. That's 122 rooms.
- Right answer: a few seconds. README.md gives "up to 2 seconds for 130 rooms" before a pin, and the
  same paste takes under 2 seconds if A is already pinned. But README.md's steps enter both accounts first.
- What it did: the second paste froze the page for 77 seconds, and a reload for 76. In a like tomb, so
  did renaming it. With 100 cells and 200 rooms, a shape that README.md times at about 15 seconds with
  a pin, the paste hadn't ended after 9 minutes. The survey is saved by then, so a new tab hung too, and
  I gave up after 8 minutes. Meanwhile nobody can pin, download or start over.

**2. Most ditto marks are accepted in a paste, and make a false room or replace a description.**

- Input: paste these old rooms, with tabs between the cells. The same happens with `〃`, `''`, or
  `""""`, which is a straight ditto mark in a properly quoted cell.

      A   2   1
      B   8   6   A
      C   4   3   B
      D   4   3   ”
      E   6   2   ”

- Right answer: it's refused, as it is with a bare `"`. README.md says "A paste is refused if it has
  ditto marks".
- What it did: with no warning, it added an unmeasured room called `”`, and joined D and E to that in
  place of B. Against a faultless scan, D and E then have "No match". In the invented tomb, pasting the
  find `3⇥”⇥D` likewise replaced "Wooden headrest" with `”`.

### For the owner to decide

I saw each of these. They follow the written rules or look deliberate, but could hurt a user. Unless
it's the invented tomb, A is pinned to S1, the hall B is S2, and side rooms are 4 × 3.

Entering and keeping data:

1. **A paste's headings are skipped unread.** In the invented tomb, the finds `Number⇥Room` and `3⇥E`
   leave find 3 in D, and replace its description with "E". Under `Name⇥Length⇥Width⇥Height`, heights
   become doorways to rooms with those numbers.
2. **Rooms `a` and `A` are one room,** which README.md doesn't say. Pasting the niche `a⇥1⇥1⇥M` into the
   invented tomb overwrites the pinned entrance A. The unit becomes 2.686 m, and every match goes.
3. **Commas can be misread without warning.** A chamber's form saves `4,250` by `3,100` as 4250 × 3100 m,
   though a paste refuses them. The pasted row `B, 9, 3.5, A, C` has a doorway to A and the note "C".
   `A,4,25,2,5` is 4 × 25, with a doorway to a new room 2.
4. **Deleting a room erases where its finds came from,** and the message doesn't mention them. Undo keeps
   only the last 200 changes, though README.md says that changes can be undone until you reload.
5. **The CSV files put an apostrophe before some find numbers,** as in `'007`, `'21.3` and `'3, 4`. It
   stops a spreadsheet from changing them, but they no longer match a register's.

Answers that look surer than they are:

6. **Pin the only options can pin pairs that can't both be right.** E 6 × 1 and F 2 × 2 both open off the
   twin C, but S5 6 × 1 is off S3 and S6 2 × 2 is off S4. It pins E to S5 and F to S6. The page then
   shows no contradiction, though either way of pinning the twins will give one.
7. **A double click on that button presses it twice.** In the ticket's case 6 it also pinned L and P,
   which were named only between the clicks.
8. **It pins whole twins to one divided chamber.** With C and D, and only S3, declared divided, both are
   pinned to it. Nothing says that they add up to twice its area.
9. **The suggested first pins can be guesses among like cells.** In bug 1's tomb they're C1 to C1, C2 or
   C3, each with "83 rooms are paired". The hall, which is certain, isn't offered.
10. **One wall can decide the turn, and so swap twins.** If A–B is the only vote and is miscopied as north
    for south, C and D are "Matched" the wrong way round, with nothing to settle. So too are numbered
    cells, if each account misses a different one.
11. **Unmeasured rooms can hide a tie.** With C and S3 measured, and D and S4 not, both pairs are
    "Matched", though C could be S4. An unmeasured third room beside twins has "No match", and its doorway
    is "Not found in the scan".
12. **A passage that must be missing isn't highlighted among twins.** With C and D in the notes and only S3
    in the scan, the page says "0 more in one account only". Conversely, if both accounts have twins and
    D is miscopied as 9 × 3, B–D is "Not found in the scan".
13. **A rough first pin stops everything.** If A is 2 × 1 and S1 is 2.4 × 1.2, the unit is 1.200 m and
    rooms that agree exactly have "No match". Nothing points to the pin.

## 2027-01-08, at 8fce3c0

The program is the same as in the review above, and I looked where that one didn't. In Chromium I tried
divisions, rough and unmeasured pins, places in the form, German, French and Arabic browsers, the Back
button, a frozen tab, damaged storage, hand-edited files, the tables' search, printing, and pinned tombs
of up to 300 rooms whose sizes differ a little.

On 3,400 random tombs of 3 to 11 rooms, shuffling the entries, swapping the accounts and turning the walls
never changed the answer. Where the notes were complete and within 5%, no room lost its true chamber. Nor
did one in 4,100 more, with a declared division or an unmeasured pin. Nothing panicked. I found one bug.

### Bug

**1. Even with a pin, some tombs with loops freeze the page for minutes, at each edit and reload.**

- Input: start with an empty survey, paste `R0,6,2` as an old room and as a chamber, and pin them. Then
  paste what this Python prints, as the old rooms and as the chambers. It's a catacomb of 150 measured
  cells, each about 3 × 2.5. Each opens off one of the six before it, and 34 have a second way in.

      import random
      random.seed(0); r = random.random
      print("R0,6,2")
      for i in range(1, 150):
          doors = {max(0, i - 1 - int(6 * r())) for _ in range(1 + (r() < .3))}
          print(f"R{i},{2.7 + .6 * r():.2f},{2.2 + .6 * r():.2f}," + ";".join(f"R{d}" for d in sorted(doors)))

- Right answer: seconds. README.md warns that loops of like cells are slow, but its worst time with a pin
  is about 15 seconds, for 300 rooms. With 94 of the seeds 0 to 99, this tomb takes under 3 seconds.
- What it did: the second paste froze the page for 130 seconds. Adding one find then took 130 more, and a
  reload 140. With 200 rooms the paste took 11 minutes, and with 100 the matching took 13 seconds. Seeds
  4, 10 and 38 also ran past 20 seconds at 150 rooms, where I stopped them. Unlike bug 1 above, this
  happens after the first pin.

### For the owner to decide

I saw each of these. They follow the written rules or look deliberate, but could hurt a user. A is pinned
to S1, and unless it says otherwise, both are 2 × 1 and the other spaces open off them.

Answers that could mislead:

1. **A slightly rough pin can give a wrong match.** A is 4 × 2 and S1 is 4.5 × 2.25. B and S2 are 7 × 7,
   and C and S3 are 8 × 8. B is "Matched" to S3, and C has "No match", though both have exact partners.
   Item 13 above only stopped the matching.
2. **A tie across the 15% limit isn't ambiguous.** A room of 4 × 3 is "Matched" to a chamber of 4.70 × 3
   beside one of 4.72 × 3. Those are 14.9% and 15.3% off, yet its panel says "no other chamber fits as
   well". SPEC.md asks that rooms which fit equally well stay ambiguous.
3. **With an unmeasured pin, only shapes are compared,** which README.md doesn't say. Leave A unmeasured,
   with B 4 × 2, C 8 × 4.4, S2 4 × 2.2 and S3 8 × 4. The only options are then B to S3 and C to S2, which
   no one unit allows, and the button pins them. Only afterwards are they called poor fits.
4. **A half-declared division skews the unit.** B, C and D are 3 × 3 and in a row, and S2 is 9 × 3. No
   division is suggested for three rooms. Dividing S2 between B and C moves the unit from 1.000 to 1.112 m,
   and nothing says that a third of S2 is left over.
5. **Exact fits can stay ambiguous, with no rival.** A is 5 × 2.8 and S1 is 4.5 × 2.5. Both accounts have
   side rooms of 5 × 1, 4.5 × 2, 5.5 × 2.5 and 5 × 2. The unit comes out right, at 1.000 m, but the second
   and fourth rooms are only "perhaps" their exact partners.

Entering and keeping data:

6. **A dash for "no doorways" becomes a room, and can be matched.** Paste `A⇥2⇥1⇥-`, `B⇥8⇥6⇥A` and
   `C⇥4⇥3⇥A and B`, against a true scan. The room `-` is "Matched" to C's chamber, `A and B` is a room too,
   and C has "No match". `A (east)`, two names on two lines of a cell, and the 2 in `A @ east, 2` also make
   rooms. A paste never says which rooms it made up.
7. **Pasted finds replace those with the same numbers, with no word of how many.** In the invented tomb,
   `1⇥Bronze mirror⇥M` wipes out the funerary cone from A. The dialog gives the rule, but a register whose
   numbers start again each season would lose the earlier seasons, for good after a reload.
8. **The form splits a known name at its comma,** though a paste doesn't. With a room `Hall, north`,
   typing that under "Doorways to" adds the rooms `Hall` and `north`. The form marks them "(new)", but the
   table then reads "Hall, north" as if all were well. Choosing it from the list works.
9. **Pins can go without a word.** In the invented tomb, pin D to S4, and then choose D in S13's "Pin to
   any room". The first pin is dropped unasked, and the list didn't show that D had one. Turning S9's
   "Divided" switch off and on again likewise unpins H and J. Undo brings them back.
10. **Editing a pasted description of two lines runs them together.** "Box" above "with lid" becomes
    "Boxwith lid" once anything is typed in that field.
