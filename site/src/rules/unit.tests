import ./tombs { pair, tomb }

test "one miscopied room doesn't move the estimate" {
  var survey = tomb("A=4x2 B=60x6 C=2x8", "S1=2x1 S2=3x3 S3=4x1")
  survey.pin(pair(survey, "B", "S2"))
  survey.pin(pair(survey, "C", "S3"))
  expect estimate(survey, survey.pins) == 0.5
}

test "two samples are averaged" {
  var survey = tomb("A=4x2 B=3x3", "S1=2x1 S2=3x3")
  survey.pin(pair(survey, "B", "S2"))
  expect estimate(survey, survey.pins) == 0.75
}

test "a divided chamber counts once it has two rooms, by their total area" {
  var survey = tomb("A=4x2 B=4x6", "S1=2x4")
  survey.declare_division(0, [])
  expect estimate(survey, survey.pins) is none
  survey.pin(pair(survey, "B", "S1"))
  expect estimate(survey, survey.pins) == 0.5
}

test "an unmeasured room gives no estimate" {
  survey = tomb("A", "S1=2x4")
  expect estimate(survey, survey.pins) is none
}

expect recognize(0.53) == :royal_cubit and recognize(0.3) == :foot
expect recognize(0.55) is none
