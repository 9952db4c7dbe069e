import ./doorways { Verdict, check_doorways }
import ./example { example_survey }
import ./generated { Cell, plan_words }
import ./pairing { Side }
import ./tombs { corridors_of_cells, hall_tomb, pair, pasted_twice, tangled_tomb, tomb }

// Writes a paired room as "A=S1", an ambiguous one as "D?S4/S5", and any other as just its name.
fn outcome(survey: Survey, most_steps: Int = matching_steps) -> Text {
  matching = reconcile(survey, most_steps: most_steps)
  words = survey.notes.spaces.map((room, space) => {
    chambers =
      matching.counterparts(:notes, room).map(id => survey.scan.name(id)).sorted().join("/")
    match matching.status(:notes, room) {
      :pinned | :matched => "{space.name}={chambers}"
      :ambiguous => "{space.name}?{chambers}"
      :unmatched => space.name
    }
  })

  words.sorted().join(" ")
}

// Returns the verdicts that the doorways of both accounts get.
fn verdicts(survey: Survey) -> Set<Verdict> {
  matching = reconcile(survey)
  Set.of(Side.all.flat_map(side => check_doorways(survey, matching, side)).map(it => it.verdict))
}

test "the example is matched from any one true pair" {
  (room, chamber) = each(("A", "S1"), ("G", "S7"), ("N", "S11"))
  var survey = example_survey()
  survey.clear_decisions()
  survey.pin(pair(survey, room, chamber))
  expect outcome(survey) == "A=S1 B=S2 C=S3 D?S4/S5 E?S4/S5 F=S6 G=S7 H J K L=S8 M=S10 N=S11 P"
  expect reconcile(survey).unit.map(unit => unit.to_fixed(2)) == "0.58"
}

test "nothing is matched without a pin" {
  var survey = tomb("A=2x1 B=4x4 A-B", "S1=2x1 S2=4x4 S1-S2")
  survey.clear_decisions()
  expect outcome(survey) == "A B" and reconcile(survey).unit is none
  expect outcome(Survey()) == ""
}

test "a tie is ambiguous whichever account has the twins" {
  expect outcome(tomb("A=2x1 B=4x4 A-B", "S1=2x1 S2=4x4 S3=4x4 S1-S2 S1-S3")) == "A=S1 B?S2/S3"
  expect outcome(tomb("A=2x1 B=4x4 C=4x4 A-B A-C", "S1=2x1 S2=4x4 S1-S2")) == "A=S1 B?S2 C?S2"
}

test "a lead of 3% is a tie, and any more is a match" {
  notes = "A=2x1 B=10x4 A-B"
  expect outcome(tomb(notes, "S1=2x1 S2=10x4 S3=9.7x4 S1-S2 S1-S3")) == "A=S1 B?S2/S3"
  expect outcome(tomb(notes, "S1=2x1 S2=10x4 S3=9.69x4 S1-S2 S1-S3")) == "A=S1 B=S2"
}

test "what lies behind twins is ambiguous, until one decision settles them all" {
  var survey = tomb(
    "A=2x1 B=4x4 C=4x4 D=1x1 E=1x1 A-B A-C B-D C-E",
    "S1=2x1 S2=4x4 S3=4x4 S4=1x1 S5=1x1 S1-S2 S1-S3 S2-S4 S3-S5",
  )
  expect outcome(survey) == "A=S1 B?S2/S3 C?S2/S3 D?S4/S5 E?S4/S5"
  survey.pin(pair(survey, "D", "S5"))
  expect outcome(survey) == "A=S1 B=S3 C=S2 D=S5 E=S4"
}

test "two sets of twins of nearly one size aren't mixed up" {
  survey = tomb(
    "A=2x1 B=4x4 C=4x4 D=4x4.4 E=4x4.4 A-B A-C A-D A-E",
    "S1=2x1 S2=4x4 S3=4x4 S4=4x4.4 S5=4x4.4 S1-S2 S1-S3 S1-S4 S1-S5",
  )
  expect outcome(survey) == "A=S1 B?S2/S3 C?S2/S3 D?S4/S5 E?S4/S5"
}

test "twins that both prefer one chamber keep the other as an option" {
  survey = tomb("A=2x1 B=4x4 C=4x4 A-B A-C", "S1=2x1 S2=4x4 S3=4x4.4 S1-S2 S1-S3")
  expect outcome(survey) == "A=S1 B?S2/S3 C?S2/S3"
}

// README.md has this as a limit.
test "a chamber that fits as well as another is no option if better-fitting twins need it" {
  scan = "S1=2x1 S2=9.5x4 S3=10.5x4 S4=10.5x4 S1-S2 S1-S3 S1-S4"
  expect outcome(tomb("A=2x1 B=10x4 A-B", scan)) == "A=S1 B?S2/S3/S4"
  expect outcome(tomb("A=2x1 B=10x4 C=10.5x4 D=10.5x4 A-B A-C A-D", scan))
    == "A=S1 B?S2 C?S3/S4 D?S3/S4"
}

test "a chamber behind twins is an option for an equal room that's a doorway further on" {
  survey = tomb(
    "A=2x1 B=4x4 C=4x4 D=9x2 E=9x2 F=1x1 G=1x1 A-B A-C B-D C-E B-F D-G",
    "S1=2x1 S2=4x4 S3=4x4 S4=9x2 S5=9x2 S6=1x1 S1-S2 S1-S3 S2-S4 S3-S5 S2-S6 S3-S6 S4-S6",
  )
  expect outcome(survey) == "A=S1 B?S2/S3 C?S2/S3 D?S4 E?S5 F?S6 G?S6"
  expect verdicts(survey) == Set.of([Verdict.undecided])
}

test "a row of like cells is never matched backward along itself" {
  (notes, scan) =
    ("A=2x1 B=4x4 C=4x4 D=4x4 A-B B-C C-D", "S1=2x1 S2=4x4 S3=4x4 S4=4x4 S1-S2 S2-S3 S3-S4")
  expect outcome(tomb(notes, scan)) == "A=S1 B=S2 C=S3 D=S4"
  two_rows =
    tomb("{notes} E=4x4 F=4x4 G=4x4 A-E E-F F-G", "{scan} S5=4x4 S6=4x4 S7=4x4 S1-S5 S5-S6 S6-S7")
  expect outcome(two_rows) == "A=S1 B?S2/S5 C?S3/S6 D?S4/S7 E?S2/S5 F?S3/S6 G?S4/S7"
}

// B opens off the entrance, and E lies behind the twins C and D. S2 has a doorway to all three.
const room_behind_twins = "A=2x1 B=4x4 C=6x3 D=6x3 E=4x4 A-B A-C A-D C-E D-E"
const one_chamber_for_both = "S1=2x1 S2=4x4 S3=6x3 S4=6x3 S1-S2 S1-S3 S1-S4 S3-S2 S4-S2"

test "a rival behind twins holds a match back, in either account" {
  survey = tomb(room_behind_twins, one_chamber_for_both)
  expect outcome(survey) == "A=S1 B?S2 C?S3/S4 D?S3/S4 E?S2"
  expect verdicts(survey) == Set.of([Verdict.undecided])
  expect outcome(tomb(one_chamber_for_both, room_behind_twins)) == "S1=A S2?B/E S3?C/D S4?C/D"
}

test "settling the twins, or ruling the rival out, ends the doubt" {
  var survey = tomb(room_behind_twins, one_chamber_for_both)
  (chamber, settled) = each(("S3", "A=S1 B C=S3 D=S4 E=S2"), ("S4", "A=S1 B C=S4 D=S3 E=S2"))
  survey.pin(pair(survey, "C", chamber))
  expect outcome(survey) == settled

  survey = tomb(room_behind_twins, one_chamber_for_both)
  survey.rule_out(pair(survey, "E", "S2"))
  expect outcome(survey) == "A=S1 B=S2 C?S3/S4 D?S3/S4 E"
}

test "a room behind twins is no rival for a chamber that doesn't open off theirs" {
  scan = "S1=2x1 S2=4x4 S3=6x3 S4=6x3 S5=4x4 S1-S2 S1-S3 S1-S4 S3-S5 S4-S5"
  expect outcome(tomb(room_behind_twins, scan)) == "A=S1 B=S2 C?S3/S4 D?S3/S4 E?S5"
}

// B scores 120 and E scores 100, before the percentage by which E is off is added.
test "a match stands if it's more than 3 points better than a rival behind twins" {
  (floor, expected) =
    each(("4x3.8", "A=S1 B?S2 C?S3/S4 D?S3/S4 E?S2"), ("4x3.79", "A=S1 B=S2 C?S3/S4 D?S3/S4 E"))
  expect outcome(tomb(room_behind_twins.replace("E=4x4", "E={floor}"), one_chamber_for_both))
    == expected
}

test "a rival that holds a match back is an option, even if it has a better one" {
  survey = tomb(room_behind_twins, "{one_chamber_for_both} S5=4x4 S3-S5 S4-S5")
  expect outcome(survey) == "A=S1 B?S2 C?S3/S4 D?S3/S4 E?S2/S5"
}

test "twins that are reached only through a match bring no rival to it" {
  survey = tomb(
    "A=2x1 B=4x4.2 C=9x2 D=7x7 E=6x3 F=6x3 G=4x4 A-B B-C C-D D-E D-F E-G F-G",
    "S1=2x1 S2=4x4 S3=9x2 S4=7x7 S5=6x3 S6=6x3 S1-S2 S2-S3 S3-S4 S4-S5 S4-S6 S5-S2 S6-S2",
  )
  expect outcome(survey) == "A=S1 B=S2 C=S3 D=S4 E?S5/S6 F?S5/S6 G"
}

test "an unmeasured space that would have no match holds a match back, in either account" {
  survey = tomb("A=2x1 B={each("4x4", "4x4.5")} C A-B A-C", "S1=2x1 S2=4x4 S1-S2")
  expect outcome(survey) == "A=S1 B?S2 C?S2"
  expect verdicts(survey) == Set.of([Verdict.undecided])
  expect outcome(tomb("A=2x1 B=4x4 A-B", "S1=2x1 S2=4x4 S3 S1-S2 S1-S3")) == "A=S1 B?S2/S3"
}

test "an unmeasured room holds nothing back if it's ruled out, has a match, or has worse doorways" {
  (notes, scan) = ("A=2x1 B=4x4 C A-B A-C", "S1=2x1 S2=4x4 S1-S2")
  var survey = tomb(notes, scan)
  survey.rule_out(pair(survey, "C", "S2"))
  expect outcome(survey) == "A=S1 B=S2 C"
  expect outcome(tomb(notes, "{scan} S3=7x2 S1-S3")) == "A=S1 B=S2 C=S3"
  expect outcome(tomb(notes, "{scan} S3=7x2 S4=7x2 S1-S3 S1-S4")) == "A=S1 B=S2 C?S3/S4"
  expect outcome(tomb("{notes} D=7x2 B-D", "{scan} S3=7x2 S2-S3")) == "A=S1 B=S2 C D=S3"
}

test "an unmeasured room is a rival behind twins too, and to each match that it could replace" {
  expect outcome(tomb(room_behind_twins.replace("E=4x4", "E"), one_chamber_for_both))
    == "A=S1 B?S2 C?S3/S4 D?S3/S4 E?S2"
  survey = tomb("A=2x1 B=4x4 C=7x2 D A-B A-C A-D", "S1=2x1 S2=4x4 S3=7x2 S1-S2 S1-S3")
  expect outcome(survey) == "A=S1 B?S2 C?S3 D?S2/S3"
}

test "where there's no match to hold back, an unmeasured room still counts as 15% off" {
  survey = tomb("A=2x1 B=4x4 C=4x4 D A-B A-C A-D", "S1=2x1 S2=4x4 S3=4x4 S1-S2 S1-S3")
  expect outcome(survey) == "A=S1 B?S2/S3 C?S2/S3 D"
}

// C is 14.9% off S3, and 15.3% off S4.
const across_the_limit = "S3=4.7x3 S4=4.72x3"

test "a tie across the 15% limit is ambiguous, in either account" {
  chambers = across_the_limit.replace("4.72", each("4.72", "4.87"))
  expect outcome(hall_tomb("C", chambers)) == "A=S1 B=S2 C?S3/S4"
  expect outcome(hall_tomb(chambers, "C")) == "A=S1 B=S2 S3?C S4?C"
}

test "a pair over 15% off is no rival if it's beaten, ruled out, elsewhere or taken" {
  matched = "A=S1 B=S2 C=S3"
  expect outcome(hall_tomb("C", each("S3=4.7x3 S4=4.88x3", "S3=4.5x3 S4=4.72x3"))) == matched
  expect outcome(
    tomb("A=2x1 B=8x6 C=4x3 A-B B-C", "S1=2x1 S2=8x6 {across_the_limit} S1-S2 S2-S3 S1-S4")
  ) == matched

  var survey = hall_tomb("C", across_the_limit)
  survey.rule_out(pair(survey, "C", "S4"))
  expect outcome(survey) == matched

  survey = hall_tomb("C D=4.72x3", across_the_limit)
  survey.pin(pair(survey, "D", "S4"))
  expect outcome(survey) == "{matched} D=S4"
}

// C and S3 score 20.9 points, since only C has an annex.
test "a pair that's 18% off is a rival, and one that's any more isn't" {
  (length, expected) = each(("4.88", "C?S3/S4 E?S5"), ("4.89", "C=S3 E"))
  survey = tomb(
    "A=2x1 B=8x6 C=4x3 E=1x1 A-B B-C C-E",
    "S1=2x1 S2=8x6 S3=4.7x3 S4={length}x3 S5=1x1 S1-S2 S2-S3 S2-S4 S4-S5",
  )
  expect outcome(survey) == "A=S1 B=S2 {expected}"
}

test "what lies behind a tie across the limit could be behind either chamber" {
  survey = tomb(
    "A=2x1 B=8x6 C=4x3 E=1x1 A-B B-C C-E",
    "S1=2x1 S2=8x6 {across_the_limit} S5=1x1 S6=1x1 S1-S2 S2-S3 S2-S4 S3-S5 S4-S6",
  )
  expect outcome(survey) == "A=S1 B=S2 C?S3/S4 E?S5/S6"
}

// With C as S3, the unit would bring S4 within 15%.
test "a tie across the limit is shown, though the match would have moved the unit" {
  survey = tomb("A=2x1 C=4x3 A-C", "S1=2x1 {across_the_limit} S1-S3 S1-S4")
  expect outcome(survey) == "A=S1 C?S3/S4"
}

// With C as S3, the unit is 1.015 m. Without, it's 1 m, and S3 is 15.3% off too.
test "a match that a near miss holds back stays an option, though the unit then moves" {
  survey = tomb(
    "A=2x1 B=8x6 D=9x2 C=4x3 A-B B-C B-D",
    "S1=2.06x1.03 S2=8x6 S5=9x2 S3=4.72x3 S4=4.87x3 S1-S2 S2-S3 S2-S4 S2-S5",
  )
  expect outcome(survey) == "A=S1 B=S2 C?S3/S4 D=S5" and reconcile(survey).unit == 1.0
}

// README.md has this as a limit.
test "where there's no match to hold back, a pair over 15% off is no option" {
  expect outcome(hall_tomb("C", "S4=4.72x3")) == "A=S1 B=S2 C"
  expect outcome(hall_tomb("C D", across_the_limit)) == "A=S1 B=S2 C?S3 D?S3"
  expect outcome(hall_tomb("C", "{across_the_limit} S5=4.69x3")) == "A=S1 B=S2 C?S3/S5"
}

test "a match is taken back when an equal rival is reached by a longer way" {
  survey = tomb(
    "A=2x1 B=4x4 C=9x2 D=7x7 E=4x4 A-B A-C C-D D-E",
    "S1=2x1 S2=4x4 S3=9.5x1.9 S4=7x7 S1-S2 S1-S3 S3-S4 S4-S2",
  )
  expect outcome(survey) == "A=S1 B?S2 C=S3 D=S4 E?S2"
}

test "an annex that both rivals have doesn't keep the first of them matched" {
  var survey = tomb(
    "A=2x1 B=4x4 C=9x2 D=7x7 E=4x4 F=1x1 G=1x1 A-B A-C C-D D-E B-F E-G",
    "S1=2x1 S2=4x4 S3=9.5x1.9 S4=7x7 S5=1x1 S1-S2 S1-S3 S3-S4 S4-S2 S2-S5",
  )
  (room, chamber) = each(("A", "S1"), ("C", "S3"), ("D", "S4"))
  survey.clear_decisions()
  survey.pin(pair(survey, room, chamber))
  expect outcome(survey) == "A=S1 B?S2 C=S3 D=S4 E?S2 F?S5 G?S5"
}

test "a division lets the matches go on through it" {
  var survey = example_survey()
  store = pair(survey, "H", "S9")
  survey.declare_division(store.chamber, [store.room, pair(survey, "J", "S9").room])
  expect outcome(survey).contains(" H=S9 J=S9 K=S12 ")
}

test "an unmeasured pin spreads by proportions, and a unit is still found" {
  survey = tomb("A B=8x4 C=6x6 A-B A-C", "S1=2x1 S2=3x3 S3=4x2 S1-S2 S1-S3")
  expect outcome(survey) == "A=S1 B=S3 C=S2" and reconcile(survey).unit == 0.5
}

test "a pin of the wrong size doesn't spoil the spread from a good one" {
  var survey = tomb("A=2x1 B=4x4 C=1x1 A-B", "S1=2x1 S2=4x4 S3={each("9x9", "0.2x0.2")} S1-S2")
  survey.pin(pair(survey, "C", "S3"))
  expect outcome(survey) == "A=S1 B=S2 C=S3" and reconcile(survey).unit == 1.0
}

// If a tie were ever broken, it could only be by the order of entry.
test "the order in which spaces were entered makes no difference" (
  rooms: List<Cell>,
  chambers: List<Cell>,
) {
  var notes = plan_words(rooms), scan = plan_words(chambers)
  before = outcome(tomb(notes.join(" "), scan.join(" ")))
  notes[1..].reverse()
  expect outcome(tomb(notes.join(" "), scan.join(" "))) == before
  scan[1..].reverse()
  expect outcome(tomb(notes.join(" "), scan.join(" "))) == before
}

test "faultless notes in another unit never lose a room's true chamber" (cells: List<Cell>) {
  survey = tomb(plan_words(cells, scale: 4).join(" "), plan_words(cells).join(" "))
  matching = reconcile(survey)
  expect matching.unit == 0.25
  for room, _ in survey.notes.spaces { expect matching.counterparts(:notes, room).has(room) }
}

// Returns a generated plan as a wing that opens off `hall`, with `letter` before each number.
fn wing(cells: [Cell], letter: Str, hall: Str) -> Text {
  plan_words(cells)[1..].join(" ").replace("R0", hall).replace("R", letter)
}

fn wing_doors(cells: [Cell], letter: Str, hall: Str) -> Text {
  wing(cells, letter, hall).words().list().filter(word => word.has('-')).join(" ")
}

// The poorer the passage fits, the deeper the nearer wing is matched before the other is reached.
test "two like wings that could each be the one in the other account are ambiguous throughout" (
  cells: List<Cell>,
) {
  halls = "A=2x1 D=7x7 C-A C-D"
  two_wings = "{halls} C=10x2 {wing(cells, "X", "A")} {wing(cells, "Y", "D")}"
  far_doors = wing_doors(cells, "Z", "D")
  one_wing = "{halls} C={each("10", "9.5", "8.7")}x2 {wing(cells, "Z", "A")} {far_doors}"
  survey = if each(true, false) { tomb(two_wings, one_wing) } else { tomb(one_wing, two_wings) }

  matching = reconcile(survey)
  for side in Side.all {
    for id, space in survey.account(side).spaces {
      status = matching.status(side, id)
      if space.name is "A" | "C" | "D" {
        expect status is :pinned | :matched
      } else {
        expect status == :ambiguous
      }
    }
  }
}

test "a wing behind twins is as good a rival as one off the entrance, whatever its shape" (
  cells: List<Cell>,
) {
  halls = "A=2x1 C=6x3 D=6x3 A-C A-D"
  two_wings =
    "{halls} {wing(cells, "X", "A")} {wing(cells, "Y", "C")} {wing_doors(cells, "Y", "D")}"
  one_wing =
    "{halls} {wing(cells, "Z", "A")} {wing_doors(cells, "Z", "C")} {wing_doors(cells, "Z", "D")}"
  survey = if each(true, false) { tomb(two_wings, one_wing) } else { tomb(one_wing, two_wings) }

  matching = reconcile(survey)
  for side in Side.all {
    for id, space in survey.account(side).spaces {
      expect matching.status(side, id) == if space.name == "A" { :pinned } else { :ambiguous }
    }
  }
}

test "an unmeasured porch is as good a rival as a measured one, whatever like wings lie behind" (
  cells: List<Cell>,
) {
  one_wing = "A=2x1 B=4x4 A-B {wing(cells, "X", "B")}"
  two_wings = "{one_wing} C A-C {wing(cells, "Y", "C")}"
  survey = if each(true, false) { tomb(two_wings, one_wing) } else { tomb(one_wing, two_wings) }

  matching = reconcile(survey)
  for side in Side.all {
    for id, space in survey.account(side).spaces {
      expect matching.status(side, id) == if space.name == "A" { :pinned } else { :ambiguous }
    }
  }
}

test "two rows of 150 like cells are matched only depth for depth" {
  var plan = "A=2x1 A-L1 A-R1"
  for depth in 1..=150 {
    for row in ["L", "R"] {
      plan.add(" {row}{depth}=4x4")
      if depth > 1 { plan.add(" {row}{depth - 1}-{row}{depth}") }
    }
  }

  survey = tomb(plan, plan)
  options = reconcile(survey).options
  expect options.size == 600
  expect options.all(it => survey.notes.name(it.room)[1..] == survey.scan.name(it.chamber)[1..])
}

// README.md has this as a limit.
test "where like cells form loops, a way round gives a cell options at other depths" {
  cells = ["B", "C", "D", "E", "F", "G", "H", "J"].map(name => "{name}=4x4").join(" ")
  ladder = "A=2x1 {cells} A-B A-C B-C B-D C-E D-E D-F E-G F-G F-H G-J H-J"
  expect outcome(tomb(ladder, ladder))
    == "A=A B?B/C C?B/C D?D/E/F/G E?D/E/F/G F?D/E/F/G G?D/E/F/G H?H/J J?H/J"
}

// Writes the side rooms' outcome, and then the scan's name for old north with its votes.
fn side_rooms_and_turn(survey: Survey) -> Text {
  matching = reconcile(survey)
  rooms = outcome(survey).strip_prefix("A=S1 B=S2 ") else panic("the hall is paired")
  turn = matching.turn else return "{rooms}, no turn of {matching.votes.size}"
  north = place.Wall.north.turned(turn).name
  "{rooms}, {north} by {matching.votes.count(it => it == turn)} of {matching.votes.size}"
}

test "walls tell twins apart, wherever the excavator took north to be" {
  (rooms, way_in, expected) = each(
    ("C@e D@w", "@s", "C=S3 D=S4, north by 1 of 1"),
    ("C@n D@s", "@e", "C=S3 D=S4, east by 1 of 1"),
    ("C@e D@w", "@n", "C=S4 D=S3, south by 1 of 1"),
  )
  expect side_rooms_and_turn(hall_tomb(rooms, "S3@e S4@w", way_in: way_in)) == expected
}

test "twins stay ambiguous if one has no wall, or if there's no turn" {
  expect side_rooms_and_turn(hall_tomb("C@e D", "S3@e S4@w")) == "C?S3/S4 D?S3/S4, north by 1 of 1"
  expect side_rooms_and_turn(hall_tomb("C@e D@w F=9x2@n", "S3@e S4@w S6=9x2@s"))
    == "C?S3/S4 D?S3/S4 F=S6, no turn of 2"

  var survey = hall_tomb("C@e D@w", "S3@e S4@w", way_in: "")
  expect side_rooms_and_turn(survey) == "C?S3/S4 D?S3/S4, no turn of 0"
  survey.pin(pair(survey, "C", "S4"))
  expect side_rooms_and_turn(survey) == "C=S4 D=S3, south by 2 of 2"
}

const three_cells = "S3@e3 S4@e2 S5@e1"

test "numbers tell a row of cells apart, but never overrule a pin" {
  var survey = hall_tomb("C@e1 D@e2 E@e3", three_cells)
  expect outcome(survey) == "A=S1 B=S2 C=S5 D=S4 E=S3"
  survey.pin(pair(survey, "C", "S4"))
  expect outcome(survey) == "A=S1 B=S2 C=S4 D=S5 E=S3"
}

test "numbers are ignored unless both accounts have 1 to n, and in a divided chamber" {
  var survey = hall_tomb("C@e1 D@e2 E@e3", three_cells)
  survey.remove(:notes, pair(survey, "E", "S3").room)
  expect outcome(survey) == "A=S1 B=S2 C?S3/S4/S5 D?S3/S4/S5"

  any_of_three = "A=S1 B=S2 C?S3/S4/S5 D?S3/S4/S5 E?S3/S4/S5"
  expect outcome(hall_tomb("C@e1 D@e2 E@e{each("2", "4", "")}", three_cells)) == any_of_three
  survey = hall_tomb("C@e1 D@e2 E@e3", three_cells)
  hall = pair(survey, "B", "S2")
  survey.declare_division(hall.chamber, [hall.room])
  expect outcome(survey) == any_of_three
}

test "a room in another wall is no rival, even if it's unmeasured" {
  expect outcome(hall_tomb("C@e {each("D", "D?")}@w", "S3@e")) == "A=S1 B=S2 C=S3 D"
  expect outcome(hall_tomb("C@e D?", "S3@e")) == "A=S1 B=S2 C?S3 D?S3"
}

test "a room with no rival is matched, though it's out of place" {
  expect side_rooms_and_turn(hall_tomb("C@w F=9x2@s", "S3@e S6=9x2@s"))
    == "C=S3 F=S6, north by 2 of 3"
}

test "120 like cells off six corridors are each paired with the one in its place" {
  survey = tomb(corridors_of_cells(6, 10), corridors_of_cells(6, 10, is_reversed: true))
  pairs = reconcile(survey).pairing.pairs()
  var effort = Effort.unlimited()
  expect pairs.size == 128 and count_paired(survey, edit effort) == 128
  expect pairs.all(it => survey.notes.name(it.room) == survey.scan.name(it.chamber))
}

// The second review in REVIEWS.md has the script that printed these. Each takes under a second.
const catacombs = embed "catacombs/"

test "a catacomb of 150 like cells with loops is matched in good time, and loses no true chamber" {
  set_time_limit(20s)
  (name, paired, options) = each(
    ("seed_0.csv", 6, 13950),
    ("seed_4.csv", 4, 15736),
    ("seed_10.csv", 1, 18695),
    ("seed_38.csv", 2, 17576),
  )
  (_, rows) = catacombs.first_where(it => it.0 == name) else panic("there's no {name}")
  var survey = pasted_twice(rows.utf8_lossy())
  survey.pin(pair(survey, "R0", "R0"))

  matching = reconcile(survey)
  expect matching.pairing.partners.size == paired and matching.options.size == options
  for room, _ in survey.notes.spaces { expect matching.counterparts(:notes, room).has(room) }
}

test "a tomb keeps its matches until they take too many searches to check" {
  set_time_limit(120s)
  (side_rooms, paired, is_tangled) = each((2, 3, false), (4, 1, true))
  matching = reconcile(tangled_tomb(side_rooms))
  expect matching.pairing.partners.size == paired and matching.is_tangled == is_tangled
}

test "in a tomb that's too tangled, only the pins vote on the turn" {
  var survey = tomb(
    "{room_behind_twins} F=7x7 G=9x2 A-F@e A-G@n",
    "{one_chamber_for_both} S5=7x7 S6=9x2 S1-S5@s S1-S6@e",
  )
  survey.pin(pair(survey, "F", "S5"))
  in_doubt = "A=S1 B?S2 C?S3/S4 D?S3/S4 E?S2 F=S5"

  full = reconcile(survey)
  expect not full.is_tangled and full.turn == 1 and full.votes == [1, 1]
  expect outcome(survey) == "{in_doubt} G=S6"

  hurried = reconcile(survey, most_steps: 0)
  expect hurried.is_tangled and hurried.turn == 1 and hurried.votes == [1]
  expect outcome(survey, most_steps: 0) == "{in_doubt} G?S6"
}
