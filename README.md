# Old Tomb Plan Matched

A century ago, an excavator recorded finds under room letters that nobody uses now, in a unit that
nobody wrote down. This page matches those rooms to a modern scan by their doorways and proportions,
estimates the unit, and gives a concordance of rooms, finds and doorways.

It's written in Stet, whose pages are experimental, and has only been tried in Chromium. It has no
server, and keeps one survey in the browser.

    stet run --watch    # serves the page (needs Node 22.15 or later)
    stet test           # the page's tests need Chromium
    stet prove
    stet build && slow/timings.mjs    # times large tombs in Chromium, which takes minutes
    stet release        # writes the site to site/dist

## Using it

1. The page opens on an invented tomb with one pair pinned. **Watch it spread** replays the matching.
2. **To settle** lists what's doubtful. Choose a room on either plan to see its evidence, and to pin
   it, rule a pairing out, or declare a chamber divided. **Pin the only options** pins the ambiguous
   rooms that have just one option, in one go. Changes can be undone until you reload.
3. For your own tomb, **Start over** with an empty survey. Add rooms, chambers and finds in the tabs
   below the plans, or paste them from a spreadsheet. Then pin a pair that you're sure of.
4. Where you know which wall a doorway is in, give its place in the room's form, or paste it as
   `D @ east 2`, `D @ east` or `D@E2`. That tells like side rooms apart.
5. **Download** gives the results as CSV, or the whole survey as a file to open again.
6. To match the same rooms afresh, **Start over** with no decisions. It asks first if there's a pin, a
   ruling or a division to lose, unless the survey is the untouched example.

## How it matches

A *room* is in the old notes, and a *chamber* is in the scan. The rules are alike for both.

- A room and a chamber are candidates if they open off an existing pair, and their long and short
  walls agree within 15%. A space that wasn't measured counts as 15% off.
- Each doorway that would contradict an existing pair adds 10 points to that percentage. Each that
  leads on to a space which the other account lacks adds 6. Each to an existing pair that would be out
  of place (see below) adds 10, once.
- A pair is made only if it's more than 3 points better than every other candidate for its room or
  its chamber. Otherwise the rooms are **ambiguous**, and so is what fits behind them. The pairs that
  they could still make are their *options*.
- A pair behind ambiguous rooms can be an option at any depth, even if one of its spaces has an option
  nearer in. It's left out if it can be reached only by going back through its own room or chamber, so
  a row of like cells is never matched backward along itself. A pair that only a way round a loop leads
  to is still an option.
- A pair is also left out if its room or chamber has choices that are more than 3 points better, and
  enough of them to go round. A pair that's found further in never takes an option away.
- A pair that opens off an option is a rival too, scored like any other. A match must beat it by more
  than 3 points, or else both pairs are options. An option that's there only because of the match
  doesn't count: it has to be one without the match, and be reached from a pin without the rival's own
  room or chamber.
- A match is also held back if an unmeasured space would otherwise have no match, could take the place
  of its room or chamber, and has doorways that cost no more points there. That space may lie behind
  ambiguous rooms too. Both pairs are then options. Elsewhere an unmeasured space still counts as 15%
  off.
- A pair that's more than 15% off is never matched, but it's a rival to a match for its room or chamber if
  it's at most 18% off, opens off an existing pair, isn't ruled out, and its other space is unpaired. Such
  a *near miss* is scored like any other pair. Unless the match beats it by more than 3 points, both pairs
  are options, and so is what fits behind either. The pairs that open off the near miss are weighed only
  against each other.
- A match has to pass these tests once the matching is done, both with and without the matches just
  past it. So an annex that was matched because its room was can't decide between that room and a
  rival. A pair that fails stays ambiguous, even if it's then its room's only option.
- The old unit is the median of what the paired chambers' floor areas give.
- A doorway **contradicts** when both its ends are paired and the other account has no doorway there.

The owner has confirmed the 15% and the 3 points. None of the figures has been tried on a real tomb.

### First pins

Until a pair is pinned, the page tries each of the three largest rooms in each chamber of its shape, and
offers the three pins that pair the most rooms. It counts the work of scoring and searching as it goes
(effort.stet). If the trials pass a fixed limit it offers none, says why, and leaves you to pin by hand.
That depends on how alike the rooms are, and never on the computer. A hall or a catacomb of 40 like cells
gets its first pins and one of 80 doesn't, while 150 rooms of all sizes do.

### Tombs that are too tangled

Checking a match can mean working out all the options that there would be without it. Where like cells
form loops, each of those takes a search for a way round.

- The page counts these searches while it checks the matches. One that finds a way counts as a sixth of
  the number of rooms and chambers, and one that doesn't counts each pair that it went through.
- Past 2.5 million in all, the tomb is **too tangled**, and **To settle** says so. The page then makes no
  match at all, since any might be one that the checks would have held back. Only the pins are paired, the
  unit and the turn come from those, and the other rooms get their options by the usual rules.
- Every edit tries again, and more pins among the like cells can end it.
- No clock is read, so every computer gives the same answer.

### Pinning the only options

- Where **To settle** lists the ambiguous rooms, **Pin the only options** pins each that has just one
  option to it. The pairs are counted and named beside it, in the concordance's order. With none, there's
  no button.
- Rooms whose only option is the same chamber are left out, and stay ambiguous, since it can have just
  one of them and nothing says which. If you've declared that chamber divided, they're all pinned to it.
- A room isn't left out because its chamber is one of several options for another room.
- One press goes by the options as they stand. The page then matches afresh, and offers the button again
  if that leaves more for it to do.
- It asks no question, and leaves your earlier pins, rulings and divisions as they were. Its pins are
  ordinary ones, and one Undo takes them all back.

### Places, and the turn

- A doorway may have a wall: north, east, south or west. From the other side it's in the opposite wall.
  If it has one, it may also have a number at each end, counted from the left as you face that wall from
  inside. A form or a pasted row gives the place in its own space.
- A paste or an edit leaves what it doesn't mention, except that changing or clearing a wall clears its
  old numbers at both ends. A paste is refused if a place can't be read, if two rows disagree about a
  doorway's wall, or if one row gives it two places. A known name that contains @ stays a name.
- Old north may be any of the scan's four. The page first matches without places. Each old doorway whose
  ends are then paired, and that has a wall in both accounts, votes for a quarter **turn**. A turn needs
  more than half of the votes. With one, the page matches afresh from the pins. With none, places count
  for nothing.
- With a turn, a doorway that both accounts have is **out of place** if its walls disagree after turning,
  or its numbers disagree at either end. It's listed, but it isn't a contradiction. Where a division
  makes one scanned doorway several old ones, it's out of place if any of them is.
- One missed cell shifts a whole row. So numbers count only where all of that wall's doorways are
  numbered, exactly 1 to n in both accounts with the same n, and never in a divided chamber's walls.
  **To settle** names each paired room's wall whose numbers are ignored, if both accounts have some there.
- The sketches follow walls and numbers where they can, with the scan's north up. With no turn, the notes
  are drawn with their own north up. A wall outranks "On the sketch, it runs", which is never evidence.

### When a doorway is "Not found"

The rule is alike for both accounts. A space's *counterparts* are those that it's paired with or, if
it's ambiguous, could be.

- A *way in* is a doorway from a paired or ambiguous space to one with no match. It's **undecided** if
  a counterpart of the first has a doorway to a space with no match, of any size, that isn't ruled out
  as the second's partner. Otherwise it's **not found**.
- Spaces with no match that are joined by doorways form a group. The doorways inside it are not found
  if it has at least one way in, and every way in is not found. Otherwise they're undecided.
- A doorway from an ambiguous space to a paired or ambiguous one is undecided if the other account
  joins a counterpart of each end. Otherwise it's not found.

The rule has two limits:

- Two different side rooms off one hall, one in each account, leave their doorways undecided until a
  researcher rules that pair out. To do that, pin one to the other in its panel, and then choose
  **Rule out**.
- A doorway to an ambiguous space doesn't leave a way in undecided. So a miscopied twin's doorway is
  not found, though both accounts have it, until the other twin is pinned.

## The rules that it keeps

The claims are in site/src/rules. Those about matching and doorways are in the terms of fit.stet and
verdicts.stet, which state the rules above straight from the two accounts, and never run.

**Each scanned chamber has at most one old partner, unless you declare a division.** This is proved
of every pairing, whether pinned or worked out, and a file that breaks it is refused (pairing.stet).
It's also proved that matching divides no chamber and overrules no pin (matching.stet). The compiler
checks that only a declaration divides a chamber.

**The page's own match is never passed off as your pin.** This is proved of each room's status
(matching.stet). That the tables and downloads then say the right one of "Pinned" and "Matched" is only
tested.

**Rooms that fit equally well stay ambiguous, along with their finds.** Here one pair *beats* another
for the same room or chamber if it's more than 3 points better. These are proved (matching.stet,
evidence.stet, concordance.stet, spreadsheets.stet):

- No candidate is overlooked, and each is scored as "How it matches" says, places included.
- With all the other pairs in place, each match beats every other candidate for its room or its chamber.
- A match also beats each rival behind the rooms that would be ambiguous without it. And no unmeasured
  space is left with no match if it could take a match's place, with doorways that cost no more. The
  proof covers what can be reached through unbeaten options. What lies behind others is only tested.
- A match beats every near miss for its room or its chamber, so the 15% limit hides no tie. Where a
  candidate beats all the others but not a near miss, both are options.
- The page keeps the three rules above by checking every match on every run, and holding back any that
  fails. All of this holds in a tomb that's too tangled too, where just the pins are paired.
- A pair is *in reach* if doorways lead to it, through pairs and options, without going back through its
  own room or chamber. Every option is in reach and agrees in size, or else is a near miss that shares a
  space with a candidate or another near miss. Two unpaired spaces that are in reach and agree in size
  are an option, unless you've ruled them out or another such pair beats them.
- Every old room and every find has its row, in the table and in the downloaded file. A paired one
  names its chamber, and an ambiguous one is marked so and names all of its options. Every chamber with
  no match has a row in the table.

These are only tested:

- The old unit, the votes on the turn, and the percentage by which two floors differ. All the proofs
  take these as given.
- That good matches get made at all, and poor options dropped.
- That a match keeps its lead without the matches just past it, and that a match held back and its rival
  are both options in the other cases. That a near miss is an option only where it holds a match back.
- When a tomb is too tangled, that the page then says so, and that any other tomb gets the answer that it
  would with no limit. That a small tomb gets its first pins.
- On generated tombs, that the order of entry never changes the answer, and swapping the accounts only
  mirrors it (but see Limits). Two like wings stay ambiguous, even if one is behind twins or an unmeasured
  porch. Faultless notes never lose a room's true chamber, if every space was measured.
- On small puzzles, that no option is dropped if a reasonable answer uses it.

**A pair that you've ruled out is never made or offered, until you allow it again.** This is proved of
the pairs, the options, the suggested divisions and first pins, and the list for pinning by hand
(matching.stet, suggestions.stet). That it's no rival either, and that the suggestions are good ones,
is only tested.

**Pin the only options pins exactly the pairs that it named, and leaves your earlier decisions as they
were.** It's proved that the pairs are just those that the rule above gives, so it never chooses between
rooms that have only the same chamber to go to. It's also proved that pinning them adds those pins, and
changes no other pin, ruling, division, space or find (only_options.stet, survey.stet). Their order and
count, that the page names and pins that same list, and that one Undo takes them all back, are only
tested. The pairs aren't checked against each other's doorways, so they may not all be right together.

**Every doorway that contradicts a pairing is listed.** It's proved, for both accounts and with divided
chambers, that every doorway has a row with the verdict that the rules above give it (doorways.stet,
concordance.stet). So a doorway is "In both" exactly when the other account joins a partner of each end,
and it isn't out of place. It's also proved that the downloaded file has every doorway, and that both the
file and the list to settle name every contradiction and call nothing else one.

**Every doorway that's out of place is listed, even between pins.** It's proved that the verdict in both
accounts, the downloaded file, the list to settle and a pair's evidence have just the doorways that the
rule above puts out of place (placement.stet, doorways.stet, spreadsheets.stet). It's also proved that
there's a turn exactly when one has more than half of the votes (matching.stet). Three things are only
tested: that the votes come from the pairs made without places, that places change no answer if there's
no turn, and which walls' numbers are named as ignored.

**A missing wall or number never counts against a pair.** It's proved that a doorway is out of place only
if both accounts give it a wall and those differ after turning, or both give it a number at one end and
those differ. That faultless notes with places left out never lose a room's true chamber is only tested.

**Turning all the notes' walls by the same amount changes no match, option or verdict.** This is only
tested, on generated tombs.

**A doorway isn't called missing just because the matching stopped short of it, where the other account
also goes on.** This takes the matching as it stands, so it doesn't cover a wrong pair, or a miscopied
twin. **A room or wing is still highlighted as missing when the other account has no way into it.**
It's proved that a doorway is "Not found" exactly when the rule above says so (unmatched.stet). That
the rule achieves these two aims is tested on generated tombs, where every verdict is also compared
with a slow model.

**No edit leaves a survey that would be refused on reload.** It's proved of every survey that its pins,
rulings, divisions and finds name only spaces that it has, that no pair is both pinned and ruled out,
that every place belongs to a doorway, and that its file reads back the same (survey.stet,
account.stet). That a new decision or find names spaces that exist is checked on every call, and nothing
is saved if it doesn't. That each kind of edit does what it should is tested against a model, with
pasting among them.

**The proofs stop at the views.** That the page gives these rules the open survey, and draws what they
return, is only tested. So are:

- The top figures, the sketches, and the finds in a room's panel.
- The concordance's find numbers and sizes, and the doorways' columns "In the other account" and
  "Place", both on the page and in the downloads.
- The words for a doorway's verdict, except "Contradiction" and "Out of place" in the download.
- The reading of pasted text, the browser's storage, and undo.

Nothing proves that the page finishes its work, or how soon, or that it never panics.

## Limits

- A chamber is left out of a room's options if rooms that fit it clearly better need it. B may fit S2,
  S3 and S4 alike, but it's only "perhaps S2" if the twins C and D fit S3 and S4 exactly.
- A pair that's more than 15% off is an option only where it holds a match back. So a room has no match if
  its one chamber is 15.3% off. Nor is that chamber listed for a room that's ambiguous anyway, as a twin is
  or a room behind twins, even beside an option that's 14.9% off.
- Holding a match back changes the pairs that give the unit. If its near miss is then more than 18% off,
  that's no option, and the room has no match if its own chamber is then more than 15% off.
- A room can be ambiguous with one option. Its rival isn't always on show, since holding other matches
  back can put that rival out of reach, or give its space another partner. **Pin the only options**
  pins such a room like any other, so read its list first.
- If two pins disagree about the unit, the estimate may fall halfway between them. Swapping the accounts
  can then change the answer.
- A wrong wall can swap twins, and nothing need then look out of place.
- Numbers mislead if each account misses a different cell of one wall, since both then count to the
  same n.
- A place counts only at a doorway to an existing pair. So walls that lie behind twins don't tell those
  twins apart.
- The plans are sketches from doorways. Which side a room is drawn on is never evidence. A space is
  drawn off just one of its doorways, so one that closes a loop may not be in its wall.
- Floors are rectangles, measured to two decimal places. Heights aren't compared.
- A division is one chamber that was several old rooms. One old room can't be several chambers, so
  enter those as one chamber.
- A paste is refused if a cell or a doorway's name isn't blank, but has no letter or digit in any script,
  as with a ditto mark or a dash. A room or chamber that's already entered under such a name can still be
  named. The page can't tell a word such as "do." or "ditto" from a name, so write those out too.
- A paste's columns are name, length, width, doorways and note, or for finds number, description and room.
  A first row that starts with the cell "name", or for finds "number", is a heading. It's skipped if each
  of its other cells is blank or begins with that column's own heading, in any case. Otherwise the paste
  is refused, and the columns are never reordered.
- A paste is also refused if it has a quoted cell that looks like several run together.
- A paste of rooms or chambers is refused if, among the commas that part one row's cells, one has a
  space after it and another stands between two digits, as in `A, 4,25, 2,5`. With no spaces the page
  can't tell, and reads `A,4,25,2,5` as five cells. Write 4.25, or use tabs.
- Commas and semicolons both part a pasted row's doorways, except inside the name of a space that's
  in the paste or already entered. A pasted row adds doorways, and never removes one.
- Until a pair is pinned, each edit tries first pins again. A paste, an edit or a reload took 2 seconds
  for a hall of 40 like cells beside a corridor of 80, and the same for 100 beside 200. It took under 4
  for halls, corridors, grids and catacombs of 20 to 300 rooms.
- Where ambiguous like cells form loops, as in a grid or two rows with doorways between them, a cell
  could be nearly any other. That errs toward doubt, but the lists are long, and slow to work out.
- With a pin, 300 rooms take about a second, unless there are many thousands of options. It took 2 to 3
  seconds for 300 like cells off one hall, or in a grid. It took about 15 for two rows of 150 with a
  doorway across at every cell, and for a hall of 100 like cells beside a corridor of 200 rooms.
- With a pin, catacombs of 150 like cells with loops took at most 2 seconds. Against a rough scan, with
  sizes and doorways missing, they took at most 7, and about one in ten was too tangled. The options that are
  shown are always worked out in full, so catacombs of 300 took up to 12 seconds. Against a rough scan they
  took up to 30, and most were too tangled.
- Pinning the only options took about half a second for a row of 300 rooms.
- With walls in both accounts, the page matches twice. Six corridors of 20 numbered cells took under a
  second. About 300 rooms took 1 to 4 seconds, and 7 with all 300 cells off one corridor.
- When another tab changes the survey, this one forgets its undo steps, and closes the form for any
  room or find that's being edited. A form also closes when another survey is opened.

## The code

In site/src, rules/ has the matching and drawing/ has the plans' geometry, with no state or views in
either. desk.stet holds the open survey, and views/ draws it.

The page uses Stet's look, data table, zoomable, undo, uploads, icons, dialogs, toasts, tabs, menus,
tooltips, shortcuts and MultiSelect. It leaves three parts that might have fitted:

- extra/panes, since the plans should stay the same size as each other, and stack on a phone.
- The data table's editing grid, since a room's name, sides and doorways are checked together.
- SearchableSelect, since most tombs have few enough rooms for a plain select.
