# Reviews

## 2027-01-08, at ab09ddf

I drove the built page in Chromium: odd pastes and form entries, downloads, a file cut short, replacing
a survey and getting it back, two tabs, full storage, double clicks, a phone's width, 5,400 finds, and
tombs of 60 to 300 rooms with and without a pin. On 1,732 random tombs I checked the page's own text for
one partner to a chamber, rulings, the list of contradictions, and the pairs that **Pin the only
options** names, pins and undoes (296 presses). None of those rules broke. I found two bugs.

### Bugs

**1. Before the first pin, a large tomb freezes the page for minutes, and again on every reload.**

- Input: start with an empty survey, and paste these rows as the old rooms and then as the chambers:
  `A,2,1` and `B,16,15,A`; 40 cells from `C1,4,3,B` to `C40,4,3,B`; and a corridor of 80 rooms,
  `R1,4,3,A`, `R2,4,3,R1` and so on to `R80,4,3,R79`. That's 122 rooms.
- Right answer: a few seconds. README.md gives "up to 2 seconds for 130 rooms" before a pin, and the
  same paste takes under 2 seconds if A is already pinned. But README.md's steps enter both accounts first.
- What it did: the second paste froze the page for 77 seconds, and a reload for 76. In a like tomb, so
  did renaming it. With 100 cells and 200 rooms, a shape that README.md times at about 15 seconds with
  a pin, the paste hadn't ended after 9 minutes. The survey is saved by then, so a new tab hung too, and
  I gave up after 8 minutes. Meanwhile nobody can pin, download or start over.

**2. Most ditto marks are accepted in a paste, and make a false room or replace a description.**

- Input: paste these old rooms, with tabs between the cells. The same happens with `〃`, `''`, or
  `""""`, which is a straight ditto mark in a properly quoted cell.

      A   2   1
      B   8   6   A
      C   4   3   B
      D   4   3   ”
      E   6   2   ”

- Right answer: it's refused, as it is with a bare `"`. README.md says "A paste is refused if it has
  ditto marks".
- What it did: with no warning, it added an unmeasured room called `”`, and joined D and E to that in
  place of B. Against a faultless scan, D and E then have "No match". In the invented tomb, pasting the
  find `3⇥”⇥D` likewise replaced "Wooden headrest" with `”`.

### For the owner to decide

I saw each of these. They follow the written rules or look deliberate, but could hurt a user. Unless
it's the invented tomb, A is pinned to S1, the hall B is S2, and side rooms are 4 × 3.

Entering and keeping data:

1. **A paste's headings are skipped unread.** In the invented tomb, the finds `Number⇥Room` and `3⇥E`
   leave find 3 in D, and replace its description with "E". Under `Name⇥Length⇥Width⇥Height`, heights
   become doorways to rooms with those numbers.
2. **Rooms `a` and `A` are one room,** which README.md doesn't say. Pasting the niche `a⇥1⇥1⇥M` into the
   invented tomb overwrites the pinned entrance A. The unit becomes 2.686 m, and every match goes.
3. **Commas can be misread without warning.** A chamber's form saves `4,250` by `3,100` as 4250 × 3100 m,
   though a paste refuses them. The pasted row `B, 9, 3.5, A, C` has a doorway to A and the note "C".
   `A,4,25,2,5` is 4 × 25, with a doorway to a new room 2.
4. **Deleting a room erases where its finds came from,** and the message doesn't mention them. Undo keeps
   only the last 200 changes, though README.md says that changes can be undone until you reload.
5. **The CSV files put an apostrophe before some find numbers,** as in `'007`, `'21.3` and `'3, 4`. It
   stops a spreadsheet from changing them, but they no longer match a register's.

Answers that look surer than they are:

6. **Pin the only options can pin pairs that can't both be right.** E 6 × 1 and F 2 × 2 both open off the
   twin C, but S5 6 × 1 is off S3 and S6 2 × 2 is off S4. It pins E to S5 and F to S6. The page then
   shows no contradiction, though either way of pinning the twins will give one.
7. **A double click on that button presses it twice.** In the ticket's case 6 it also pinned L and P,
   which were named only between the clicks.
8. **It pins whole twins to one divided chamber.** With C and D, and only S3, declared divided, both are
   pinned to it. Nothing says that they add up to twice its area.
9. **The suggested first pins can be guesses among like cells.** In bug 1's tomb they're C1 to C1, C2 or
   C3, each with "83 rooms are paired". The hall, which is certain, isn't offered.
10. **One wall can decide the turn, and so swap twins.** If A–B is the only vote and is miscopied as north
    for south, C and D are "Matched" the wrong way round, with nothing to settle. So too are numbered
    cells, if each account misses a different one.
11. **Unmeasured rooms can hide a tie.** With C and S3 measured, and D and S4 not, both pairs are
    "Matched", though C could be S4. An unmeasured third room beside twins has "No match", and its doorway
    is "Not found in the scan".
12. **A passage that must be missing isn't highlighted among twins.** With C and D in the notes and only S3
    in the scan, the page says "0 more in one account only". Conversely, if both accounts have twins and
    D is miscopied as 9 × 3, B–D is "Not found in the scan".
13. **A rough first pin stops everything.** If A is 2 × 1 and S1 is 2.4 × 1.2, the unit is 1.200 m and
    rooms that agree exactly have "No match". Nothing points to the pin.
