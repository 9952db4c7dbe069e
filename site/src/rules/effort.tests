// Tombs that take a lot of work, and what's left when the work runs out.
import ./generated { TwinnedSpace, twinned }
import ./outcomes { outcome }
import ./pairing { Side }
import ./reconcile { reconcile }
import ./survey { Survey }
import ./tombs { one_chamber_for_both, pair, pasted_twice, room_behind_twins, tangled_tomb, tomb }

// catacombs/make.py printed these. Each takes under a second.
const catacombs = embed "catacombs/"

test "a catacomb of 150 like cells with loops is matched in good time, and loses no true chamber" {
  set_time_limit(20s)
  (name, paired, options) = each(
    ("seed_0.csv", 6, 13950),
    ("seed_4.csv", 4, 15736),
    ("seed_10.csv", 1, 18695),
    ("seed_38.csv", 2, 17576),
  )
  (_, rows) = catacombs.first_where(it => it.0 == name) else panic("there's no {name}")
  var survey = pasted_twice(rows.utf8_lossy())
  survey.pin(pair(survey, "R0", "R0"))

  matching = reconcile(survey)
  expect matching.pairing.partners.size == paired and matching.options.size == options
  for room, _ in survey.notes.spaces { expect matching.counterparts(:notes, room).has(room) }
}

test "a tomb keeps its matches until they take too many searches to check" {
  set_time_limit(120s)
  (side_rooms, paired, is_tangled) = each((2, 3, false), (4, 1, true))
  matching = reconcile(tangled_tomb(side_rooms))
  expect matching.pairing.partners.size == paired and matching.is_tangled == is_tangled
}

test "in a tomb that's too tangled, only the pins vote on the turn" {
  var survey = tomb(
    "{room_behind_twins} F=7x7 G=9x2 A-F@e A-G@n",
    "{one_chamber_for_both} S5=7x7 S6=9x2 S1-S5@s S1-S6@e",
  )
  survey.pin(pair(survey, "F", "S5"))
  in_doubt = "A=S1 B?S2 C?S3/S4 D?S3/S4 E?S2 F=S5"

  full = reconcile(survey)
  expect not full.is_tangled and full.turn == 1 and full.votes == [1, 1]
  expect outcome(survey) == "{in_doubt} G=S6"

  hurried = reconcile(survey, most_steps: 0)
  expect hurried.is_tangled and hurried.turn == 1 and hurried.votes == [1]
  expect outcome(survey, most_steps: 0) == "{in_doubt} G?S6"
}

// Returns the same tomb with its spaces and doorways entered last first.
fn entered_backward(survey: Survey) -> Survey {
  var other = Survey()
  for side in Side.all {
    account = survey.account(side)
    for id in account.spaces.keys().reversed() { other.put_space(side, id, account.spaces[id]) }
    for door in account.doors.keys().reversed() { other.connect(side, door.from, door.to) }
  }

  other.pin(Pair { room: 0, chamber: 0 })
  other
}

test "with little work allowed, a tomb gets its full answer or just its pins, in any order" (
  spaces: List<TwinnedSpace>,
  steps: u8,
) {
  survey = twinned(spaces, none)
  (full, hurried) = (reconcile(survey), reconcile(survey, most_steps: steps))
  expect not full.is_tangled
  if hurried.is_tangled { expect hurried.pairing == survey.pins } else { expect hurried == full }
  expect reconcile(entered_backward(survey), most_steps: steps).is_tangled == hurried.is_tangled
}
