// Matches that are looked at again once the spread is done, and the unit that it starts from.
import ./outcomes { outcome }
import ./reconcile { reconcile }
import ./tombs { pair, tomb }

test "a match is taken back when an equal rival is reached by a longer way" {
  survey = tomb(
    "A=2x1 B=4x4 C=9x2 D=7x7 E=4x4 A-B A-C C-D D-E",
    "S1=2x1 S2=4x4 S3=9.5x1.9 S4=7x7 S1-S2 S1-S3 S3-S4 S4-S2",
  )
  expect outcome(survey) == "A=S1 B?S2 C=S3 D=S4 E?S2"
}

test "an annex that both rivals have doesn't keep the first of them matched" {
  var survey = tomb(
    "A=2x1 B=4x4 C=9x2 D=7x7 E=4x4 F=1x1 G=1x1 A-B A-C C-D D-E B-F E-G",
    "S1=2x1 S2=4x4 S3=9.5x1.9 S4=7x7 S5=1x1 S1-S2 S1-S3 S3-S4 S4-S2 S2-S5",
  )
  (room, chamber) = each(("A", "S1"), ("C", "S3"), ("D", "S4"))
  survey.clear_decisions()
  survey.pin(pair(survey, room, chamber))
  expect outcome(survey) == "A=S1 B?S2 C=S3 D=S4 E?S2 F?S5 G?S5"
}

test "an unmeasured pin spreads by proportions, and a unit is still found" {
  survey = tomb("A B=8x4 C=6x6 A-B A-C", "S1=2x1 S2=3x3 S3=4x2 S1-S2 S1-S3")
  expect outcome(survey) == "A=S1 B=S3 C=S2" and reconcile(survey).unit == 0.5
}

test "a pin of the wrong size doesn't spoil the spread from a good one" {
  var survey = tomb("A=2x1 B=4x4 C=1x1 A-B", "S1=2x1 S2=4x4 S3={each("9x9", "0.2x0.2")} S1-S2")
  survey.pin(pair(survey, "C", "S3"))
  expect outcome(survey) == "A=S1 B=S2 C=S3" and reconcile(survey).unit == 1.0
}
