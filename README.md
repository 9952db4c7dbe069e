# Old Tomb Plan Matched

A century ago, an excavator recorded finds under room letters that nobody uses now, in a unit that
nobody wrote down. This page matches those rooms to a modern scan by their doorways and proportions,
estimates the unit, and gives a concordance of rooms, finds and doorways.

It's written in Stet, whose pages are experimental, and has only been tried in Chromium. It has no
server, and keeps one survey in the browser.

    stet run --watch    # serves the page (needs Node 22.15 or later)
    stet test           # the page's tests need Chromium
    stet prove
    stet release        # writes the site to site/dist

## Using it

1. The page opens on an invented tomb with one pair pinned. **Watch it spread** replays the matching.
2. **To settle** lists what's doubtful. Choose a room on either plan to see its evidence, and to pin
   it, rule a pairing out, or declare a chamber divided. Changes can be undone until you reload.
3. For your own tomb, **Start over** with an empty survey. Add rooms, chambers and finds in the tabs
   below the plans, or paste them from a spreadsheet. Then pin a pair that you're sure of.
4. **Download** gives the results as CSV, or the whole survey as a file to open again.

## How it matches

A *room* is in the old notes, and a *chamber* is in the scan.

- A room and a chamber are candidates if they open off an existing pair, and their long and short
  walls agree within 15%. A space that wasn't measured counts as 15% off.
- Each doorway that would contradict an existing pair adds 10 points to that percentage. Each that
  leads on to a space which the other account lacks adds 6.
- A pair is made only if it's more than 3 points better than every other candidate for its room or
  its chamber. Otherwise the rooms are **ambiguous**, and so is what fits behind them.
- The old unit is the median of what the paired chambers' floor areas give.
- A doorway **contradicts** when both its ends are paired and the other account has no doorway there.

The owner has confirmed the 15% and the 3 points. None of the figures has been tried on a real tomb.

### When a doorway is "Not found"

The rule is alike for both accounts. A space's *counterparts* are those that it's paired with or, if
it's ambiguous, could be.

- A *way in* is a doorway from a paired or ambiguous space to one with no match. It's **undecided** if
  a counterpart of the first has a doorway to a space with no match, of any size, that isn't ruled out
  as the second's partner. Otherwise it's **not found**.
- Spaces with no match that are joined by doorways form a group. The doorways inside it are not found
  if it has at least one way in, and every way in is not found. Otherwise they're undecided.
- A doorway from an ambiguous space to a paired or ambiguous one is undecided if the other account
  joins a counterpart of each end. Otherwise it's not found.

The rule has a limit: two different side rooms off one hall, one in each account, leave their doorways
undecided until a researcher rules that pair out. To do that, pin one to the other in its panel, and
then choose **Rule out**.

**An open question:** should a doorway to an *ambiguous* space also leave a way in undecided? Today it
doesn't. So if one of two twin rooms is miscopied, the other could be either chamber, and the miscopied
room's doorway is not found, though both accounts have it. Pinning the other twin makes it undecided.

## The rules that it keeps

**Each scanned chamber has at most one old partner, unless you declare a division.** This is proved
of every pairing, whether pinned or worked out, and a file that breaks it is refused
(rules/pairing.stet). It's also proved that matching divides no chamber by itself. That it never
overrules a pin is proved with the help of a check that's made on every call (rules/spread.stet).

**Rooms that fit equally well stay ambiguous, along with their finds.** Each pair that the page makes
is checked again once all the others are in place, on every run. It's proved that no pair in the
answer has escaped that check, and that a candidate doesn't stand out if a rival is within 3 points
(rules/matching.stet, rules/spread.stet). It's proved that a find is called placed exactly when its
room is paired, and ambiguous exactly when its room is unpaired and still has options
(rules/concordance.stet). Finding the rivals, scoring them and listing a room's options are only
tested, as is the fact that good matches get made at all. On generated tombs, the order of entry never
changes the answer, and faultless notes never lose a room's true chamber.

**Every doorway that contradicts a pairing is listed.** It's proved, for both accounts and with
divided chambers, that a doorway is judged a contradiction exactly when it is one
(rules/doorways.stet). The other verdicts, and turning verdicts into rows, are only tested.

**A doorway isn't called missing just because the matching stopped short of it, where the other account
also goes on.** This takes the matching as it stands, so it doesn't cover a wrong pair, or the twins of
the open question above. **A room or wing is still highlighted as missing when the other account has no
way into it.** Both are tested on generated tombs, where every verdict is also compared with a slow
model of the rule. All that's proved is that the search behind a way in reaches the end of its group
(rules/unmatched.stet).

The unit, the suggestions, the sketches, pasting, files, undo and all that's drawn are only tested.

## Limits

- The plans are sketches from doorways. Which side a room is drawn on is never evidence.
- Floors are rectangles, measured to two decimal places. Heights and compass directions aren't
  compared.
- A division is one chamber that was several old rooms. One old room can't be several chambers, so
  enter those as one chamber.
- When another tab changes the survey, this one forgets its undo steps, and closes the form for any
  room or find that's being edited.

## The code

In site/src, rules/ has the matching and drawing/ has the plans' geometry, with no state or views in
either. desk.stet holds the open survey, and views/ draws it.

The page uses Stet's look, data table, zoomable, undo, uploads, icons, dialogs, toasts, tabs, menus,
tooltips, shortcuts and MultiSelect. It leaves three parts that might have fitted:

- extra/panes, since the plans should stay the same size as each other, and stack on a phone.
- The data table's editing grid, since a room's name, sides and doorways are checked together.
- SearchableSelect, since most tombs have few enough rooms for a plain select.
