// What holds of the whole answer, whichever rule decides it.
import ./example { example_survey }
import ./generated { Cell, TwinnedSpace, plan_words, twinned }
import ./outcomes { outcome }
import ./pairing { Side }
import ./tombs { mirrored, pair, tomb }

test "the example is matched from any one true pair" {
  (room, chamber) = each(("A", "S1"), ("G", "S7"), ("N", "S11"))
  var survey = example_survey()
  survey.clear_decisions()
  survey.pin(pair(survey, room, chamber))
  expect outcome(survey) == "A=S1 B=S2 C=S3 D?S4/S5 E?S4/S5 F=S6 G=S7 H J K L=S8 M=S10 N=S11 P"
  expect reconcile(survey).unit.map(unit => unit.to_fixed(2)) == "0.58"
}

test "nothing is matched without a pin" {
  var survey = tomb("A=2x1 B=4x4 A-B", "S1=2x1 S2=4x4 S1-S2")
  survey.clear_decisions()
  expect outcome(survey) == "A B" and reconcile(survey).unit is none
  expect outcome(Survey()) == ""
}

test "a division lets the matches go on through it" {
  var survey = example_survey()
  store = pair(survey, "H", "S9")
  survey.declare_division(store.chamber, [store.room, pair(survey, "J", "S9").room])
  expect outcome(survey).contains(" H=S9 J=S9 K=S12 ")
}

// If a tie were ever broken, it could only be by the order of entry.
test "the order in which spaces were entered makes no difference" (
  rooms: List<Cell>,
  chambers: List<Cell>,
) {
  var notes = plan_words(rooms), scan = plan_words(chambers)
  before = outcome(tomb(notes.join(" "), scan.join(" ")))
  notes[1..].reverse()
  expect outcome(tomb(notes.join(" "), scan.join(" "))) == before
  scan[1..].reverse()
  expect outcome(tomb(notes.join(" "), scan.join(" "))) == before
}

test "the rules are alike for both accounts" (spaces: List<TwinnedSpace>) {
  survey = twinned(spaces, none)
  var swapped = Survey(notes: survey.scan, scan: survey.notes)
  swapped.pin(Pair { room: 0, chamber: 0 })
  (matching, mirror) = (reconcile(survey), reconcile(swapped))
  expect Set.of(matching.pairing.pairs()) == mirrored(mirror.pairing.pairs())
  expect Set.of(matching.options) == mirrored(mirror.options)
}

test "faultless notes in another unit never lose a room's true chamber" (cells: List<Cell>) {
  survey = tomb(plan_words(cells, scale: 4).join(" "), plan_words(cells).join(" "))
  matching = reconcile(survey)
  expect matching.unit == 0.25
  for room, _ in survey.notes.spaces { expect matching.counterparts(:notes, room).has(room) }
}

// Returns a generated plan as a wing that opens off `hall`, with `letter` before each number.
fn wing(cells: [Cell], letter: Str, hall: Str) -> Text {
  plan_words(cells)[1..].join(" ").replace("R0", hall).replace("R", letter)
}

fn wing_doors(cells: [Cell], letter: Str, hall: Str) -> Text {
  wing(cells, letter, hall).words().list().filter(word => word.has('-')).join(" ")
}

// The poorer the passage fits, the deeper the nearer wing is matched before the other is reached.
test "two like wings that could each be the one in the other account are ambiguous throughout" (
  cells: List<Cell>,
) {
  halls = "A=2x1 D=7x7 C-A C-D"
  two_wings = "{halls} C=10x2 {wing(cells, "X", "A")} {wing(cells, "Y", "D")}"
  far_doors = wing_doors(cells, "Z", "D")
  one_wing = "{halls} C={each("10", "9.5", "8.7")}x2 {wing(cells, "Z", "A")} {far_doors}"
  survey = if each(true, false) { tomb(two_wings, one_wing) } else { tomb(one_wing, two_wings) }

  matching = reconcile(survey)
  for side in Side.all {
    for id, space in survey.account(side).spaces {
      status = matching.status(side, id)
      if space.name is "A" | "C" | "D" {
        expect status is :pinned | :matched
      } else {
        expect status == :ambiguous
      }
    }
  }
}

test "a wing behind twins is as good a rival as one off the entrance, whatever its shape" (
  cells: List<Cell>,
) {
  halls = "A=2x1 C=6x3 D=6x3 A-C A-D"
  two_wings =
    "{halls} {wing(cells, "X", "A")} {wing(cells, "Y", "C")} {wing_doors(cells, "Y", "D")}"
  one_wing =
    "{halls} {wing(cells, "Z", "A")} {wing_doors(cells, "Z", "C")} {wing_doors(cells, "Z", "D")}"
  survey = if each(true, false) { tomb(two_wings, one_wing) } else { tomb(one_wing, two_wings) }

  matching = reconcile(survey)
  for side in Side.all {
    for id, space in survey.account(side).spaces {
      expect matching.status(side, id) == if space.name == "A" { :pinned } else { :ambiguous }
    }
  }
}

test "an unmeasured porch is as good a rival as a measured one, whatever like wings lie behind" (
  cells: List<Cell>,
) {
  one_wing = "A=2x1 B=4x4 A-B {wing(cells, "X", "B")}"
  two_wings = "{one_wing} C A-C {wing(cells, "Y", "C")}"
  survey = if each(true, false) { tomb(two_wings, one_wing) } else { tomb(one_wing, two_wings) }

  matching = reconcile(survey)
  for side in Side.all {
    for id, space in survey.account(side).spaces {
      expect matching.status(side, id) == if space.name == "A" { :pinned } else { :ambiguous }
    }
  }
}
