import ./generated { TwinnedSpace, twinned }
import ./reconcile { reconcile }
import ./tombs { hall_and_corridor, pair, pasted_twice, tomb }

test "a division is offered only where the area and the way in both agree" {
  survey = tomb("A=8x6 B=4x4 C=4x6 A-B B-C", "S1=4x3 S2=2x5.5 S3=2x7 S4=2x5 S1-S2 S1-S3")
  expect likely_divisions(survey, reconcile(survey))
    == [Division { chamber: 1, rooms: [1, 2], area_gap: 91 }]
}

test "a division isn't offered once either of its rooms is ruled out as that chamber" {
  var survey = tomb("A=8x6 B=4x4 C=4x6 A-B B-C", "S1=4x3 S2=2x5.5 S1-S2")
  expect likely_divisions(survey, reconcile(survey)).size == 1
  survey.rule_out(pair(survey, each("B", "C"), "S2"))
  expect likely_divisions(survey, reconcile(survey)).is_empty()
}

test "the pin that spreads furthest is offered first" {
  var survey = tomb("A=8x4 B C A-B B-C", "S1=2x1 S2 S3=4x2 S4 S5 S6=6x3 S1-S2 S3-S4 S4-S5")
  survey.clear_decisions()
  expect likely_openings(survey) == [
    Opening { pair: pair(survey, "A", "S3"), paired: 3 },
    Opening { pair: pair(survey, "A", "S1"), paired: 2 },
  ]

  survey.rule_out(pair(survey, "A", "S3"))
  expect likely_openings(survey) == [Opening { pair: pair(survey, "A", "S1"), paired: 2 }]
}

test "a pin of the wrong shape is pointed out" {
  var survey = tomb("A=8x2 B=4x4", "S1=4x4 S2=4x4")
  survey.pin(pair(survey, "B", "S2"))
  expect strained_pins(survey, reconcile(survey)) == [pair(survey, "A", "S1")]
}

// Pins each of the three largest rooms to each chamber of its shape, and matches in full.
fn model_openings(survey: Survey) -> List<Opening> {
  measured = survey.notes.spaces.keys().filter_map(id => (id, try survey.notes.floor(id)))
  largest = measured.sorted_by(it => -it.1.length.units * it.1.width.units)
  var found = List<Opening>()
  for (room, floor) in largest[..3] {
    for chamber, space in survey.scan.spaces {
      if size_gap(floor, space.floor else continue, none) > 150 { continue }
      var pinned = copy survey
      pinned.pin(Pair { room, chamber })
      paired = reconcile(pinned).pairing.partners.size
      if paired > 1 { found.push(Opening { pair: Pair { room, chamber }, paired }) }
    }
  }

  found.sorted_by(it => -it.paired)[..min(found.size, 3)]
}

test "a small tomb gets its best first pins, and running out of work never gives others" (
  spaces: List<TwinnedSpace>,
  steps: u16,
) {
  var survey = twinned(spaces, none)
  survey.clear_decisions()
  best = model_openings(survey)
  expect likely_openings(survey) == best
  if likely_openings(survey, most_steps: steps) is some(offers) { expect offers == best }
}

test "40 rooms with many like cells are offered first pins, and 302 aren't" {
  set_time_limit(60s)
  expect likely_openings(pasted_twice(hall_and_corridor(13, 25)))?.size == 3

  var survey = pasted_twice(hall_and_corridor(100, 200))
  expect likely_openings(survey) is none
  survey.pin(pair(survey, "A", "A"))
  expect reconcile(survey).pairing.partners.size == 202
}
