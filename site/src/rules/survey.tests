import ./example { example_survey, id_of }
import ./generated { Few }
import ./tombs { pair }

test "pinning and ruling out each take the other back" {
  var survey = example_survey()
  entrance = pair(survey, "A", "S1")
  survey.rule_out(entrance)
  expect not survey.pins.has(entrance) and survey.ruled_out.has(entrance)
  survey.pin(entrance)
  expect survey == example_survey()
}

test "deleting a room keeps its finds, with no room" {
  var survey = example_survey()
  survey.remove(:notes, id_of(survey.notes, "D"))
  expect survey.finds.values().filter(it => it.room is none).map(it => it.number) == ["3", "4"]
  expect survey.finds.size == 12 and survey.scan == example_survey().scan
}

// This is written as a survey is, but has no claims to keep.
data Unchecked is Json {
  notes: Account,
  scan: Account,
  finds: Map<Id, Find>,
  pins: Pairing,
  ruled_out: Set<Pair>,
}

// A is pinned to S1, D has finds, S9 is divided, and B is ruled out as S13.
fn example_file() -> Unchecked {
  var survey = example_survey()
  survey.declare_division(id_of(survey.scan, "S9"), [])
  survey.rule_out(pair(survey, "B", "S13"))
  Unchecked {
    notes: survey.notes,
    scan: survey.scan,
    finds: survey.finds,
    pins: survey.pins,
    ruled_out: survey.ruled_out,
  }
}

test "a file that names a missing room or chamber is refused" {
  var file = example_file()
  expect read_survey(json.encode(file)) is not none
  name = each("A", "B", "D", "S1", "S9", "S13")
  edit account = if name.starts_with("S") { file.scan } else { file.notes }
  account.remove(id_of(account, name))
  expect read_survey(json.encode(file)) is none
}

test "a file that rules out its own pin, or isn't a survey, is refused" {
  var file = example_file()
  file.ruled_out.add(Pair { room: 0, chamber: 0 })
  expect read_survey(json.encode(file)) is none
  expect read_survey("\{}") is none
}

type Step = pin(Few, Few) | rule_out(Few, Few) | divide(Few, Few) | remove(Side, Few)

test "a survey reads back the same after any decisions and deletions" (steps: List<Step>) {
  var survey = example_survey()
  for step in steps {
    match step {
      :remove(side, id) => survey.remove(side, id)
      :pin(room, chamber) | :rule_out(room, chamber) | :divide(room, chamber)
        if not survey.has_both(Pair { room, chamber }) => {}
      :pin(room, chamber) => survey.pin(Pair { room, chamber })
      :rule_out(room, chamber) => survey.rule_out(Pair { room, chamber })
      :divide(room, chamber) => survey.declare_division(chamber, [room])
    }
  }

  expect read_survey(json.encode(survey)) == survey
}

test "places are read back, but a file is refused for a number below 1 or a place with no doorway" {
  var survey = tombs.tomb("A B C A-B", "S1")
  survey.set_place(:notes, 0, 1, Place { wall: :east, number: 7 })
  file = json.encode(survey)
  expect read_survey(file) == survey
  expect read_survey(file.replace(`"from_number":7`, `"from_number":0`)) is none
  expect read_survey(file.replace(`"to":1},{"wall"`, `"to":2},{"wall"`)) is none
}
