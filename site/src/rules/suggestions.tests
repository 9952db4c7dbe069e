import ./matching { reconcile }
import ./tombs { pair, tomb }

test "a division is offered only where the area and the way in both agree" {
  survey = tomb("A=8x6 B=4x4 C=4x6 A-B B-C", "S1=4x3 S2=2x5.5 S3=2x7 S4=2x5 S1-S2 S1-S3")
  expect likely_divisions(survey, reconcile(survey))
    == [Division { chamber: 1, rooms: [1, 2], area_gap: 91 }]
}

test "a division isn't offered once either of its rooms is ruled out as that chamber" {
  var survey = tomb("A=8x6 B=4x4 C=4x6 A-B B-C", "S1=4x3 S2=2x5.5 S1-S2")
  expect likely_divisions(survey, reconcile(survey)).size == 1
  survey.rule_out(pair(survey, each("B", "C"), "S2"))
  expect likely_divisions(survey, reconcile(survey)).is_empty()
}

test "the pin that spreads furthest is offered first" {
  var survey = tomb("A=8x4 B C A-B B-C", "S1=2x1 S2 S3=4x2 S4 S5 S6=6x3 S1-S2 S3-S4 S4-S5")
  survey.clear_decisions()
  expect likely_openings(survey) == [
    Opening { pair: pair(survey, "A", "S3"), paired: 3 },
    Opening { pair: pair(survey, "A", "S1"), paired: 2 },
  ]

  survey.rule_out(pair(survey, "A", "S3"))
  expect likely_openings(survey) == [Opening { pair: pair(survey, "A", "S1"), paired: 2 }]
}

test "a pin of the wrong shape is pointed out" {
  var survey = tomb("A=8x2 B=4x4", "S1=4x4 S2=4x4")
  survey.pin(pair(survey, "B", "S2"))
  expect strained_pins(survey, reconcile(survey)) == [pair(survey, "A", "S1")]
}
