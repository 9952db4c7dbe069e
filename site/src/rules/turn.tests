// How the turn, the walls and their numbers decide between like rooms.
import ./effort { Unmetered }
import ./outcomes { outcome }
import ./reconcile { count_paired, reconcile }
import ./tombs { corridors_of_cells, hall_tomb, pair, tomb }

// Writes the side rooms' outcome, and then the scan's name for old north with its votes.
fn side_rooms_and_turn(survey: Survey) -> Text {
  matching = reconcile(survey)
  rooms = outcome(survey).strip_prefix("A=S1 B=S2 ") else panic("the hall is paired")
  turn = matching.turn else return "{rooms}, no turn of {matching.votes.size}"
  north = place.Wall.north.turned(turn).name
  "{rooms}, {north} by {matching.votes.count(it => it == turn)} of {matching.votes.size}"
}

test "walls tell twins apart, wherever the excavator took north to be" {
  (rooms, way_in, expected) = each(
    ("C@e D@w", "@s", "C=S3 D=S4, north by 1 of 1"),
    ("C@n D@s", "@e", "C=S3 D=S4, east by 1 of 1"),
    ("C@e D@w", "@n", "C=S4 D=S3, south by 1 of 1"),
  )
  expect side_rooms_and_turn(hall_tomb(rooms, "S3@e S4@w", way_in: way_in)) == expected
}

test "twins stay ambiguous if one has no wall, or if there's no turn" {
  expect side_rooms_and_turn(hall_tomb("C@e D", "S3@e S4@w")) == "C?S3/S4 D?S3/S4, north by 1 of 1"
  expect side_rooms_and_turn(hall_tomb("C@e D@w F=9x2@n", "S3@e S4@w S6=9x2@s"))
    == "C?S3/S4 D?S3/S4 F=S6, no turn of 2"

  var survey = hall_tomb("C@e D@w", "S3@e S4@w", way_in: "")
  expect side_rooms_and_turn(survey) == "C?S3/S4 D?S3/S4, no turn of 0"
  survey.pin(pair(survey, "C", "S4"))
  expect side_rooms_and_turn(survey) == "C=S4 D=S3, south by 2 of 2"
}

const three_cells = "S3@e3 S4@e2 S5@e1"

test "numbers tell a row of cells apart, but never overrule a pin" {
  var survey = hall_tomb("C@e1 D@e2 E@e3", three_cells)
  expect outcome(survey) == "A=S1 B=S2 C=S5 D=S4 E=S3"
  survey.pin(pair(survey, "C", "S4"))
  expect outcome(survey) == "A=S1 B=S2 C=S4 D=S5 E=S3"
}

test "numbers are ignored unless both accounts have 1 to n, and in a divided chamber" {
  var survey = hall_tomb("C@e1 D@e2 E@e3", three_cells)
  survey.remove(:notes, pair(survey, "E", "S3").room)
  expect outcome(survey) == "A=S1 B=S2 C?S3/S4/S5 D?S3/S4/S5"

  any_of_three = "A=S1 B=S2 C?S3/S4/S5 D?S3/S4/S5 E?S3/S4/S5"
  expect outcome(hall_tomb("C@e1 D@e2 E@e{each("2", "4", "")}", three_cells)) == any_of_three
  survey = hall_tomb("C@e1 D@e2 E@e3", three_cells)
  hall = pair(survey, "B", "S2")
  survey.declare_division(hall.chamber, [hall.room])
  expect outcome(survey) == any_of_three
}

test "a room in another wall is no rival, even if it's unmeasured" {
  expect outcome(hall_tomb("C@e {each("D", "D?")}@w", "S3@e")) == "A=S1 B=S2 C=S3 D"
  expect outcome(hall_tomb("C@e D?", "S3@e")) == "A=S1 B=S2 C?S3 D?S3"
}

test "a room with no rival is matched, though it's out of place" {
  expect side_rooms_and_turn(hall_tomb("C@w F=9x2@s", "S3@e S6=9x2@s"))
    == "C=S3 F=S6, north by 2 of 3"
}

test "120 like cells off six corridors are each paired with the one in its place" {
  survey = tomb(corridors_of_cells(6, 10), corridors_of_cells(6, 10, is_reversed: true))
  pairs = reconcile(survey).pairing.pairs()
  var effort = Unmetered {}
  expect pairs.size == 128 and count_paired(survey, edit effort) == 128
  expect pairs.all(it => survey.notes.name(it.room) == survey.scan.name(it.chamber))
}
