import ./account { Floor, Id, Space }
import ./example { example_survey }
import ./generated { Cell, plan_words }
import ./pairing { Pair }
import ./reconcile { reconcile }
import ./tombs { hall_tomb, pair, tomb }

fn judged(survey: Survey, verdict: Verdict) -> Text {
  matching = reconcile(survey)
  names = Side.all.flat_map(side => {
    account = survey.account(side)
    check_doorways(survey, matching, side)
      .filter(it => it.verdict == verdict)
      .map(it => "{account.name(it.door.from)}-{account.name(it.door.to)}")
  })

  names.join(" ")
}

test "each doorway of the example gets its verdict" {
  survey = example_survey()
  expect judged(survey, :contradicts) == "S8-S11"
  expect judged(survey, :missing) == "M-P K-M S2-S13"
  expect judged(survey, :undecided) == "C-D C-E G-H H-J J-K S3-S4 S3-S5 S7-S9 S9-S12"
  expect judged(survey, :agreed)
    == "A-B B-C C-F F-G G-L G-M M-N S1-S2 S2-S3 S3-S6 S6-S7 S7-S8 S7-S10 S10-S11"
}

test "a doorway inside a divided chamber is no contradiction, but one beyond it can be" {
  var survey = example_survey()
  store = pair(survey, "H", "S9")
  survey.declare_division(store.chamber, [store.room, pair(survey, "J", "S9").room])
  expect judged(survey, :partition) == "H-J"
  expect judged(survey, :contradicts) == "K-M S8-S11"
  expect judged(survey, :missing) == "M-P S2-S13"
}

test "pins that are the wrong way round are contradicted in both accounts" {
  var survey = tomb("A=2x1 B=4x4 C=3x3 A-B B-C", "S1=2x1 S2=4x4 S3=3x3 S1-S2 S2-S3")
  survey.pin(pair(survey, "B", "S3"))
  survey.pin(pair(survey, "C", "S2"))
  expect judged(survey, :contradicts) == "A-B S1-S2" and judged(survey, :agreed) == "B-C S2-S3"
}

test "a doorway between twins is missing if neither way round would have it" {
  survey = tomb("A=2x1 B=4x4 C=4x4 A-B A-C B-C", "S1=2x1 S2=4x4 S3=4x4 S1-S2 S1-S3")
  expect judged(survey, :missing) == "B-C"
}

test "nothing is called missing before the first pin" {
  var survey = tomb("A B A-B", "S1 S2 S1-S2")
  survey.clear_decisions()
  expect judged(survey, :undecided) == "A-B S1-S2"
}

// The two accounts have the same doorways, but B's length was miscopied.
const miscopied_notes = "A=4x2 B=6x2 C=8x7 D=3x2 A-B B-C C-D"
const true_scan = "S1=4x2 S2=9x2 S3=8x7 S4=3x2 S1-S2 S2-S3 S3-S4"

test "no doorway is missing where the matching stops and both accounts go on" {
  survey = tomb(miscopied_notes, true_scan)
  expect judged(survey, :missing) == ""
  expect judged(survey, :undecided) == "A-B B-C C-D S1-S2 S2-S3 S3-S4"
}

test "pinning the miscopied room finds every doorway, and ruling it out loses them all" {
  var survey = tomb(miscopied_notes, true_scan)
  survey.pin(pair(survey, "B", "S2"))
  pairing = reconcile(survey).pairing
  expect pairing.has(pair(survey, "C", "S3")) and pairing.has(pair(survey, "D", "S4"))
  expect judged(survey, :agreed) == "A-B B-C C-D S1-S2 S2-S3 S3-S4"

  survey.rule_out(pair(survey, "B", "S2"))
  expect judged(survey, :missing) == "A-B B-C C-D S1-S2 S2-S3 S3-S4"
}

test "a wing is missing from whichever account stops at the entrance" {
  expect judged(tomb(miscopied_notes, "S1=4x2"), :missing) == "A-B B-C C-D"
  expect judged(tomb("A=4x2", true_scan), :missing) == "S1-S2 S2-S3 S3-S4"
}

test "a group with no way in is undecided" {
  survey = tomb(miscopied_notes.replace(" A-B", ""), true_scan.replace(" S1-S2", ""))
  expect judged(survey, :undecided) == "B-C C-D S2-S3 S3-S4"
}

test "a way in from a twin is undecided if anything that the twin could be goes on" {
  survey = tomb(
    "A=4x2 B=4x4 C=4x4 D=3x2 E=3x2 A-B A-C B-D C-E",
    "S1=4x2 S2=4x4 S3=4x4 S4=5x2 S5=5x2 S1-S2 S1-S3 S2-S4 S3-S5",
  )
  matching = reconcile(survey)
  expect survey.notes.spaces.map((id, _) => matching.status(:notes, id))
    == [:pinned, :ambiguous, :ambiguous, :unmatched, :unmatched]
  expect judged(survey, :undecided) == "A-B A-C B-D C-E S1-S2 S1-S3 S2-S4 S3-S5"
}

test "unlike side rooms are undecided until each pair of them is ruled out" {
  var survey = tomb("A=4x2 B=3x3 A-B", "S1=4x2 S2=9x1 S3=7x7 S1-S2 S1-S3")
  expect judged(survey, :missing) == ""
  survey.rule_out(pair(survey, "B", "S3"))
  expect judged(survey, :missing) == "S1-S3"
  survey.rule_out(pair(survey, "B", "S2"))
  expect judged(survey, :missing) == "A-B S1-S2 S1-S3"
}

test "any part of a divided chamber may be the one that goes on" {
  var survey =
    tomb("A=4x2 B=3x3 C=3x3 D=1x1 A-B B-C {each("B", "C")}-D", "S1=4x2 S2=6x3 S3=9x1 S1-S2 S2-S3")
  store = pair(survey, "B", "S2")
  survey.declare_division(store.chamber, [store.room, pair(survey, "C", "S2").room])
  expect judged(survey, :undecided).ends_with("-D S2-S3") and judged(survey, :missing) == ""
}

// README.md has this as a limit.
test "a miscopied twin's way in is missing until the other twin is settled" {
  var survey = tomb("A=4x2 B=4x4 C=9x4 A-B A-C", "S1=4x2 S2=4x4 S3=4x4 S1-S2 S1-S3")
  expect judged(survey, :missing) == "A-C"
  survey.pin(pair(survey, "B", "S2"))
  expect judged(survey, :undecided) == "A-C S1-S3"
}

// In these generated tombs, a room's true chamber is the one with the same id.
test "miscopied sizes lose no doorway, unless they mislead the matching" (
  cells: List<Cell>,
  miscopied: List<u8>,
) {
  plan = plan_words(cells).join(" ")
  var survey = tomb(plan, plan)
  for choice in miscopied {
    room = Int(choice) % survey.notes.spaces.size
    survey.put_space(:notes, room, Space {
      name: "R{room}",
      floor: Floor { length: 90, width: 10 },
    })
  }

  matching = reconcile(survey)
  is_misled = Side.all.any(side => survey.account(side).spaces.any((id, _) => {
    matching.status(side, id) != :unmatched and not matching.counterparts(side, id).has(id)
  }))

  if not is_misled { expect judged(survey, :missing) == "" }
}

test "all of a wing is missing when the other account has no way into it" (
  cells: List<Cell>,
  cut: u8,
  side: Side,
) {
  whole = plan_words(cells).join(" ")
  front = plan_words(cells[..Int(cut) % (cells.size + 1)]).join(" ")
  var survey = if side == :notes { tomb(whole, front) } else { tomb(front, whole) }
  in_both = survey.account(side.other()).spaces.size
  for id in 0..in_both { survey.pin(Pair { room: id, chamber: id }) }
  for checked in check_doorways(survey, reconcile(survey), side) {
    expect checked.verdict == if checked.door.to < in_both { :agreed } else { :missing }
  }
}

test "a doorway is out of place in both accounts, even between pins, and is no contradiction" {
  var survey = hall_tomb("C@w F=9x2@s", "S3@e S6=9x2@s")
  if each(false, true) { survey.pin(pair(survey, "C", "S3")) }
  if each(false, true) { survey.pin(pair(survey, "B", "S2")) }
  expect judged(survey, :out_of_place) == "B-C S2-S3" and judged(survey, :contradicts) == ""
  expect judged(survey, :agreed) == "A-B B-F S1-S2 S2-S6"
}

test "a pin to the wrong cell of a row puts both cells out of place" {
  var survey = hall_tomb("C@e1 D@e2 E@e3", "S3@e3 S4@e2 S5@e1")
  expect judged(survey, :out_of_place) == ""
  survey.pin(pair(survey, "C", "S4"))
  expect judged(survey, :out_of_place) == "B-C B-D S2-S4 S2-S5"
}

test "with no turn nothing is out of place" {
  expect judged(hall_tomb("C@e D@w F=9x2@n", "S3@e S4@w S6=9x2@s"), :out_of_place) == ""
}

test "a side room in a wall where the scan has none is not found" {
  expect judged(hall_tomb("C@e {each("D", "D?")}@w", "S3@e"), :missing) == "B-D"
}

test "a divided chamber's doorway is out of place if that of any of its parts is" {
  var survey =
    tomb("A=4x2 B=3x3 C=3x3 D=1x1 A-B@s A-C@e A-D@w B-C@e", "S1=4x2 S2=6x3 S3=1x1 S1-S2@s S1-S3@w")
  survey.declare_division(1, [1, 2])
  expect judged(survey, :out_of_place) == "A-C S1-S2" and judged(survey, :partition) == "B-C"
}

// A slow model of the verdicts, from the words of the rule.
fn model_verdict(survey: Survey, matching: Matching, side: Side, a: Id, b: Id) -> Verdict {
  other = survey.account(side.other())
  (near, far) = (matching.counterparts(side, a), matching.counterparts(side, b))
  is_in_other = near.any(here => far.any(there => other.has_door(here, there)))
  match (matching.status(side, a), matching.status(side, b)) {
    (:unmatched, :unmatched) => model_group(survey, matching, side, a)
    (_, :unmatched) => model_way_in(survey, matching, side, a, b)
    (:unmatched, _) => model_way_in(survey, matching, side, b, a)
    (:ambiguous, _) | (_, :ambiguous) => if is_in_other { :undecided } else { :missing }
    else => if near == far { :partition } else if is_in_other { :agreed } else { :contradicts }
  }
}

fn model_way_in(survey: Survey, matching: Matching, side: Side, first: Id, second: Id) -> Verdict {
  for counterpart in matching.counterparts(side, first) {
    for next in survey.account(side.other()).neighbors(counterpart) {
      is_ruled_out =
        survey.ruled_out.any(it => it.on(side) == second and it.on(side.other()) == next)
      if matching.status(side.other(), next) == :unmatched and not is_ruled_out {
        return :undecided
      }
    }
  }

  :missing
}

fn model_group(survey: Survey, matching: Matching, side: Side, member: Id) -> Verdict {
  var group: List<Id> = [member], ways_in = List<Verdict>(), visited = 0
  while visited < group.size {
    inside = group[visited]
    visited += 1
    for next in survey.account(side).neighbors(inside) {
      if matching.status(side, next) != :unmatched {
        ways_in.push(model_way_in(survey, matching, side, next, inside))
      } else if not group.has(next) {
        group.push(next)
      }
    }
  }

  if not ways_in.is_empty() and ways_in.all(it => it == :missing) { :missing } else { :undecided }
}

data Choice { room: u8, chamber: u8 }

fn Choice.within(self, survey: Survey) -> Pair {
  Pair {
    room: Int(@room) % survey.notes.spaces.size,
    chamber: Int(@chamber) % survey.scan.spaces.size,
  }
}

test "every doorway gets the model's verdict, whatever has been decided" (
  rooms: List<Cell>,
  chambers: List<Cell>,
  cut_off: Choice?,
  pinned: Choice?,
  divided: Choice?,
  ruled_out: List<Choice>,
) {
  var survey = tomb(plan_words(rooms).join(" "), plan_words(chambers).join(" "))
  if cut_off.map(it => it.within(survey)) is some(spaces) {
    for side in Side.all { survey.disconnect(side, spaces.on(side)) }
  }

  for choice in ruled_out { survey.rule_out(choice.within(survey)) }
  survey.pin(Pair { room: 0, chamber: 0 })
  if pinned is some(choice) { survey.pin(choice.within(survey)) }
  if divided.map(it => it.within(survey)) is some(part) {
    survey.declare_division(part.chamber, [part.room])
  }

  matching = reconcile(survey)
  for side in Side.all {
    expect check_doorways(survey, matching, side)
      == survey.account(side).doors.map(door => Checked {
        door,
        verdict: model_verdict(survey, matching, side, door.from, door.to),
      })
  }
}
