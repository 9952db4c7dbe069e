# Old Tomb Plan Matched

A century ago, an excavator recorded finds under room letters that nobody uses now, in a unit that
nobody wrote down. This page matches those rooms to a modern scan by their doorways and proportions,
estimates the unit, and gives a concordance of rooms, finds and doorways. It has no server, and keeps
one survey in the browser.

It's written in Stet, whose pages are experimental, and has only been tried in Chromium. To start it,
run `stet run --watch` with Node 22.15 or later, and open the address that it prints.

## Matching a tomb

A *room* is in the old notes, a *chamber* is in the scan, and a *space* is either. You *pin* a pair that
you're sure of, and the page *matches* the rest. It opens on an invented tomb, where **Watch it spread**
replays the matching. To enter a tomb of your own, follow these steps.

1. Choose **Start over**, and then **With an empty survey**.
2. In the tab **Old rooms** below the plans, choose **Paste rows** and add these. Each row has a name,
   a length, a width and the rooms that its doorways lead to.

       A, 4, 2, B
       B, 16, 12, C; D; E
       C, 8, 6
       D, 8, 6
       E, 12, 4, F
       F, 2, 2

3. Paste these into **Scanned chambers**. Their sizes are in metres.

       S1, 2.10, 1.05, S2
       S2, 8.40, 6.30, S3; S4; S5
       S3, 4.20, 3.15
       S4, 4.18, 3.15
       S5, 6.30, 2.10

4. Paste these into **Finds**.

       1, Wine jar, E
       2, Headrest, C

5. Choose room A on the old plan, pick S1 under **Pin to any chamber**, and press **Pin**.

The page says that one old unit is 0.525 m, close to the royal cubit, and that 3 of 6 rooms are paired.
The **Concordance** begins with these columns.

| Old room | Scanned chamber  | Status    |
|----------|------------------|-----------|
| A        | S1               | Pinned    |
| B        | S2               | Matched   |
| C        | perhaps S3 or S4 | Ambiguous |
| D        | perhaps S3 or S4 | Ambiguous |
| E        | S5               | Matched   |
| F        |                  | No match  |

The wine jar is from S5, the headrest is from "perhaps S3 or S4", and the doorway from E to F is "Not
found in the scan". Now choose room C and pin it to S3. D is then matched to S4, and both finds are placed.

A space's panel also shows its evidence, and lets you rule a pair out or declare a chamber divided. With
no panel open, **To settle** lists what's doubtful. **Download** gives the results as CSV, or the survey as
a file to open again. **Start over** can also clear just your decisions, and asks first if there's one to
lose, unless the survey is the untouched example.

## What is proved, and what is only tested

The claims are in site/src/rules, and use the words that [the rules](#the-rules) define. These are proved
for every survey.

- **Each chamber has at most one old partner, unless you declare a division.** A file that breaks this
  is refused, and the compiler checks that only a declaration divides a chamber. Matching overrules no pin,
  and a room's status never passes a match off as your pin.
- **Rooms that fit equally well stay ambiguous.** No candidate is overlooked, and each is scored as the
  rules say. With all the other pairs in place, a match beats every other candidate and every near miss
  for its room or its chamber. It also passes the checks for unmeasured rivals and for rivals behind
  ambiguous rooms, as far as unbeaten options lead. This holds because every match is checked on every
  run, and held back if it fails. A tomb that's too tangled keeps just its pins.
- **No good option is left out.** Two unpaired spaces that are in reach and agree in size are an option,
  unless you've ruled them out or another such pair beats them. So is a near miss that ties with a
  candidate which beats all the others. Every option is in reach and agrees in size, or else is a near miss
  that shares a space with a candidate or another near miss.
- **Every room and every find has its row,** in the table and in the download. A paired one names its
  chamber, and an ambiguous one is marked so and names all of its options. Every chamber with no match has
  a row in the table.
- **A pair that you've ruled out is never made or offered,** whether as an option, a suggested division,
  a first pin or a choice for pinning by hand.
- **Pin the only options is given just the pairs that its rule names,** so it never chooses between rooms
  that need the same chamber. Pinning them adds those pins, and changes no other decision, space or find.
- **Every doorway has a row with the verdict that the rules give it,** in both accounts and with divided
  chambers. The download has every doorway too. Both it and the list to settle name every doorway that
  contradicts or is out of place, even between pins, and call no other doorway either. A pair's evidence
  has just those of its doorways that are out of place.
- **A missing wall or number never puts a doorway out of place.** There's a turn exactly when one has
  more than half of the votes.
- **No edit leaves a survey that would be refused on reload.** Its decisions and finds name only spaces
  that it has, no pair is both pinned and ruled out, every place belongs to a doorway, and its file reads
  back the same. That a new decision or find names spaces that exist is checked on every call.

The rest is only tested, much of it on generated tombs and against slow models.

- The proofs take the old unit, the votes and the percentage by which two floors differ as given. Tests
  check those, and that places change no answer if there's no turn.
- Tests check that good matches get made at all, that poor options are dropped, and that none is dropped
  if a reasonable answer uses it. They check that a match keeps its lead without the matches just past it
  and behind beaten options, that a held-back match and its rival are both options, that a near miss is an
  option only then, and that a ruled-out pair is no rival.
- Tests check that neither the order of entry nor turning all the notes' walls changes the answer, and that
  swapping the accounts only mirrors it. Like wings stay ambiguous, and faultless, fully measured notes
  never lose a room's true chamber, even with places left out.
- Tests check that a doorway isn't called missing just because the matching stopped short of it, and that
  a wing is when the other account has no way into it.
- Tests check when a tomb is too tangled, and that any other gets the answer that it would with no limit.
  They also cover the suggested divisions and first pins, and which walls' numbers are named as ignored.
- The proofs stop at the views, so all that the page draws is only tested. That includes the top figures,
  the sketches, a room's finds, and that **Pin the only options** names, pins and undoes one list. In the
  downloads too, it includes the words "Pinned" and "Matched", the concordance's sizes and find numbers,
  the doorways' columns "In the other account" and "Place", and the words for a verdict other than
  "Contradiction" and "Out of place".
- Pasting, the other edits, storage and undo are only tested.

Nothing proves that the page finishes its work, or how soon, or that it never panics.

## The rules

The rules are alike for both accounts. The owner has confirmed the 15% and the 3 points below, but none of
the figures has been tried on a real tomb.

### Pasting

- Cells are parted by tabs or commas. The columns are name, length, width, doorways and note, or for finds
  number, description and room.
- A first row that starts with "name", or for finds "number", is a heading. It's skipped if each of its
  other cells is blank or begins with that column's own heading, in any case. Otherwise the paste is refused.
- Commas and semicolons both part a row's doorways. A doorway may have a place, as in `D @ east 2`,
  `D @ east` or `D@E2`. A name that's in the paste or already entered stays whole, even with a comma, a
  semicolon or an @ in it.
- Like an edit, a paste leaves what it doesn't mention. It adds doorways, and never removes one.
- One bad row refuses the whole paste, and the page names its line. A row is bad if it repeats an earlier
  one's name or number, if a length or a place can't be read, if it gives a doorway two places, if it
  disagrees with another row about a wall, or if a quoted cell looks like several run together.
- A cell or a doorway's name that isn't blank needs a letter or a digit, in any script, so ditto marks and
  dashes are refused. A space that's already entered under such a name can still be named.
- A row for a space is refused if, among the commas that part its cells, one has a space after it and
  another stands between two digits, as in `A, 4,25, 2,5`. Write 4.25, or use tabs.

### Matches and options

- An unpaired room and chamber are a *candidate* if they open off an existing pair, aren't ruled out, and
  have long and short walls that agree within 15%. A space that wasn't measured counts as 15% off.
- Each doorway to an existing pair adds 10 points to that percentage, once, if it would contradict or be out
  of place. Each that leads on to a space which the other account lacks adds 6.
- Pairs for the same room or chamber are *rivals*, and one *beats* another if it's more than 3 points better.
  A candidate is matched only if it beats all its rival candidates. Otherwise the rooms are **ambiguous**,
  and so is what fits behind them. The pairs that they could still make are their *options*.
- A pair is *in reach* if doorways lead to it, through pairs and options, without going back through its own
  room or chamber. So a row of like cells is never matched backward along itself. Such a pair can be an
  option at any depth, even by a way round a loop, and never takes away an option that's nearer in.
- A pair is left out of the options if its room or chamber has choices that beat it, and enough of them to
  go round.
- The old unit is the median of what the paired chambers' floor areas give.

Once the matching is done, each match is checked again, both with and without the matches just past it. So
an annex that was matched because its room was can't decide between that room and a rival. A match is held
back, and stays ambiguous, if it no longer beats the other candidates or if it has one of these rivals. That
rival is then an option too.

- It fails to beat a rival that opens off an option. That has to be an option without the match, and be
  reached from a pin without the rival's own room or chamber.
- An unmeasured space would otherwise have no match, could take the place of its room or chamber, and has
  doorways that cost no more points there. That space may lie behind ambiguous rooms.
- It fails to beat a *near miss*, which is a pair that would be a candidate but is more than 15% and at most
  18% off. A near miss is never matched. What fits behind it is an option too, and those pairs are weighed
  only against each other.

### Places and the turn

- A doorway's *place* is its wall, which is north, east, south or west, and the opposite from the other
  side. It may also have a number at each end, counted from the left as you face that wall from inside. A
  form or a pasted row gives the place in its own space. Changing or clearing a wall clears the numbers at
  both ends.
- Old north may be any of the scan's four directions, so the page first matches without places. Each old
  doorway whose ends are then paired, and that has a wall in both accounts, votes for a quarter **turn**. If
  one has more than half of the votes, the page matches afresh with it. Otherwise places count for nothing.
- One missed cell shifts a whole row. So a wall's numbers count only if all its doorways are numbered,
  exactly 1 to n in both accounts with the same n, and never in a divided chamber. **To settle** names each
  paired room's wall whose numbers are ignored, if both accounts have some there.
- The sketches follow walls and numbers where they can, with the scan's north up. With no turn, the notes
  have their own north up. A wall outranks the form's "On the sketch, it runs", which is never evidence.

### A doorway's verdict

A space's *counterparts* are those that it's paired with or, if it's ambiguous, could be.

- A doorway between two paired spaces is **in both** if the other account joins a partner of each end.
  Otherwise it **contradicts**, unless it's inside a divided chamber.
- With a turn, a doorway that both accounts have is **out of place** instead if its walls disagree after
  turning, or its numbers disagree at either end. That's no contradiction. Where a division makes one
  scanned doorway several old ones, it's out of place if any of them is.
- A doorway from an ambiguous space to a paired or ambiguous one is **undecided** if the other account joins
  a counterpart of each end. Otherwise it's **not found**.
- A *way in* is a doorway from a paired or ambiguous space to one with no match. It's undecided if a
  counterpart of the first has a doorway to a space with no match, of any size, that isn't ruled out as the
  second's partner. Otherwise it's not found.
- Spaces with no match that are joined by doorways form a group. The doorways inside it are not found if it
  has at least one way in, and every way in is not found. Otherwise they're undecided.

### Pinning the only options

- **Pin the only options** pins each ambiguous room that has just one option, even if that chamber is one of
  several for another room. The pairs are counted and named beside it, in the concordance's order, and with
  none there's no button.
- Rooms whose only option is the same chamber are left out, unless you've declared that chamber divided.
- One press goes by the options as they stand, and asks no question. Its pins are ordinary ones, and one Undo
  takes them all back. The page then matches afresh, and may offer the button again.

### When the work runs out

The page counts its work in steps and reads no clock, so every computer gives the same answer. Each edit
starts the count again.

- Until a pair is pinned, it tries each of the three largest rooms in each chamber of its shape, and offers
  the three *first pins* that pair the most rooms. If their scoring and searching pass 2 million steps, it
  offers none and says why. A hall or a catacomb of 40 like cells gets first pins and one of 80 doesn't,
  while 150 rooms of all sizes do.
- Where like cells form loops, checking a match takes many searches for a way round. One that finds a way
  counts a sixth of the number of spaces, and one that doesn't counts each pair that it went through. Past
  2.5 million steps the tomb is **too tangled**, and **To settle** says so.
- A tomb that's too tangled gets no match at all, since the checks might have held any of them back. Only
  the pins are paired, the unit and the turn come from those, and the other rooms get their options as usual.
  More pins among the like cells can end it.

## Limits

### Entering and keeping a survey

- Floors are rectangles, measured to two decimal places, and heights aren't compared. One old room can't be
  several chambers, so enter those as one.
- The names of spaces ignore case, so a and A are one room. A paste replaces rooms and finds, and makes up a
  room for each unknown doorway's name, without saying which.
- A paste reads a first row such as "No." as data, a word such as "ditto" as a name, and `A,4,25,2,5` as five
  cells.
- The form reads 4,250 as 4250, splits a typed doorway's name at its comma, and runs two lines of a
  description together.
- Undo keeps the last 200 changes, and forgets them on a reload or when another tab changes the survey. That
  tab's change also closes any open form, as opening another survey does.
- Deleting a room leaves its finds with none. Pinning a room elsewhere, or withdrawing a division, can drop
  pins unasked.
- The downloads put an apostrophe before numbers such as 007, so that a spreadsheet won't change them.

### Answers that can mislead

- A rough first pin can stop the spread or give a wrong match. With an unmeasured pin, only shapes are
  compared. Suggested first pins can be guesses among like cells.
- A half-declared division skews the unit. If two pins disagree about the unit, it may fall halfway between
  them, and swapping the accounts can then change the answer.
- A chamber is no option for a room if rooms that beat it need it. B may fit S2, S3 and S4 alike, but it's
  only "perhaps S2" if the twins C and D fit S3 and S4 exactly.
- A near miss is an option only where it holds a match back. So a room has no match if its one chamber is
  15.3% off, and that chamber isn't listed for a room that's ambiguous anyway.
- Holding a match back can move the unit. If its near miss is then more than 18% off, that's no option, and
  the room has no match if its own chamber is then more than 15% off.
- A room can be ambiguous with one option, and its rival isn't always on show. **Pin the only options** pins
  it all the same, so read the list first. It can pin a near miss, whole twins to one divided chamber, or
  pairs that can't all be right together.
- Where like cells form loops, as in a grid, a cell could be nearly any other, and its list is long.
- One wall can decide the turn, and a wrong wall can swap twins with nothing looking out of place. Numbers
  mislead too, if each account misses a different cell of one wall.
- A place counts only at a doorway to an existing pair, so walls behind twins don't tell those twins apart.
- Two different side rooms off one hall, one in each account, leave their doorways undecided. To settle that,
  pin one to the other, and then choose **Rule out**.
- A miscopied twin's doorway is "Not found" until the other twin is pinned, though both accounts have it.
- A sketch draws a space off just one of its doorways, so one that closes a loop may not be in its wall.

### Time

A paste, an edit or a reload took about this long in Chromium. All but the first of these tombs have a pin,
and a *rough* scan has sizes and doorways missing.

| Tomb                                                      | Seconds  | Too tangled |
|-----------------------------------------------------------|----------|-------------|
| No pin: halls, corridors, grids or catacombs of up to 300 | under 4  |             |
| 300 rooms with few options, or 120 numbered cells         | 1        |             |
| 300 like cells off one hall, or in a grid                 | 2 to 3   |             |
| 300 rooms with walls in both accounts                     | 1 to 7   |             |
| Two joined rows of 150, or a hall of 100 and a row of 200 | 15       |             |
| Catacombs of 150 like cells with loops                    | up to 2  |             |
| The same, against a rough scan                            | up to 7  | one in ten  |
| Catacombs of 300                                          | up to 12 |             |
| The same, against a rough scan                            | up to 30 | most        |

## The code

    stet test                         # the page's tests need Chromium
    stet prove
    stet build && slow/timings.mjs    # times large tombs in Chromium, which takes minutes
    stet release                      # writes the site to site/dist

In site/src, desk.stet holds the open survey and views/ draws it. rules/ and drawing/ have no state or views.
The matching starts in rules/reconcile.stet, which has its claims, and a paste starts in rules/pasting.stet.
fit.stet and verdicts.stet state the rules above for the proofs, and never run.

The page uses Stet's look, data table, zoomable, undo, uploads, icons, dialogs, toasts, tabs, menus,
tooltips, shortcuts and MultiSelect. It leaves three parts that might have fitted:

- extra/panes, since the plans should stay the same size as each other, and stack on a phone.
- The data table's editing grid, since a room's name, sides and doorways are checked together.
- SearchableSelect, since most tombs have few enough rooms for a plain select.
