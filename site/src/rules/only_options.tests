import ./account { Floor, Space }
import ./concordance { room_rows }
import ./example { example_survey, id_of }
import ./generated { TwinnedSpace, twinned }
import ./reconcile { reconcile }
import ./tombs { behind_twins, pair, tomb }

fn offered(survey: Survey) -> Text {
  only_options(survey, reconcile(survey))
    .map(it => "{survey.notes.name(it.room)}={survey.scan.name(it.chamber)}")
    .join(" ")
}

test "rooms with one option are offered, and twins aren't" {
  survey = behind_twins("E=7x5 F=6x1 C-E D-E E-F", "S5=7x5 S6=6x1 S3-S5 S4-S5 S5-S6")
  expect offered(survey) == "E=S5 F=S6"
  expect offered(example_survey()) == "" and offered(Survey()) == ""
}

test "the pairs are in the concordance's order, even if a later room has an earlier id" {
  var survey = behind_twins("X Y F=6x1", "S5=7x5 S6=6x1 S3-S5 S4-S5 S5-S6")
  for name in ["X", "Y"] { survey.remove(:notes, id_of(survey.notes, name)) }
  late = survey.notes.unused_id()
  survey.put_space(:notes, late, Space { name: "E", floor: Floor { length: 7, width: 5 } })
  for name in ["C", "D", "F"] { survey.connect(:notes, late, id_of(survey.notes, name)) }
  expect late < id_of(survey.notes, "F") and offered(survey) == "F=S6 E=S5"
}

test "rooms that need the same chamber are left out, unless it's divided or one is ruled out" {
  var survey = behind_twins("E=7x5 F=6x1 G=6x1 C-E D-E E-F E-G", "S5=7x5 S6=6x1 S3-S5 S4-S5 S5-S6")
  expect offered(survey) == "E=S5"
  if each(false, true) {
    survey.declare_division(id_of(survey.scan, "S6"), [])
    expect offered(survey) == "E=S5 F=S6 G=S6"
  } else {
    survey.rule_out(pair(survey, "F", "S6"))
    expect offered(survey) == "E=S5 G=S6"
  }
}

test "a room is offered though its chamber is one of several options for another" {
  var survey = tomb("A=2x1 B=4x4 C=4x4 A-B A-C", "S1=2x1 S2=4x4 S3=4x4 S1-S2 S1-S3")
  survey.rule_out(pair(survey, "B", "S3"))
  expect reconcile(survey).counterparts(:notes, 2) == [1, 2] and offered(survey) == "B=S2"
}

// Reads the pairs off the concordance, as a researcher would.
fn read_off(survey: Survey) -> List<Pair> {
  rows = room_rows(survey, reconcile(survey))
  rows.filter_map(row => {
    name = try row.chamber.strip_prefix("perhaps ")
    chamber = try survey.scan.named(name)
    is_shared = rows.count(other => other.chamber == row.chamber) > 1
    if is_shared and not survey.pins.divided.has(chamber) { return none }
    Pair { room: row.id, chamber }
  })
}

test "the pairs are those that the concordance shows, and pinning them changes nothing else" (
  spaces: List<TwinnedSpace>,
  ruled_out: (u8, u8)?,
  divided: u8?,
) {
  var survey = twinned(spaces, ruled_out)
  if divided is some(it) {
    survey.declare_division(Int(it) % survey.scan.spaces.size, [])
  }

  pairs = only_options(survey, reconcile(survey))
  expect pairs == read_off(survey)

  var pinned = copy survey
  pinned.pin_all(pairs)
  expect pinned.pins.pairs() == survey.pins.pairs() + pairs
  for it in pairs { pinned.unpin(it.room) }
  expect pinned == survey
}
