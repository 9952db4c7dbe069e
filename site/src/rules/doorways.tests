import ./example { example_survey }
import ./matching { reconcile }
import ./tombs { pair, tomb }

fn judged(survey: Survey, verdict: Verdict) -> Text {
  matching = reconcile(survey)
  names = Side.all.flat_map(side => {
    account = survey.account(side)
    check_doorways(survey, matching, side)
      .filter(it => it.verdict == verdict)
      .map(it => "{account.name(it.door.from)}-{account.name(it.door.to)}")
  })

  names.join(" ")
}

test "each doorway of the example gets its verdict" {
  survey = example_survey()
  expect judged(survey, :contradicts) == "S8-S11"
  expect judged(survey, :missing) == "G-H H-J J-K M-P K-M S2-S13 S7-S9 S9-S12"
  expect judged(survey, :undecided) == "C-D C-E S3-S4 S3-S5"
  expect judged(survey, :agreed)
    == "A-B B-C C-F F-G G-L G-M M-N S1-S2 S2-S3 S3-S6 S6-S7 S7-S8 S7-S10 S10-S11"
}

test "a doorway inside a divided chamber is no contradiction, but one beyond it can be" {
  var survey = example_survey()
  store = pair(survey, "H", "S9")
  survey.declare_division(store.chamber, [store.room, pair(survey, "J", "S9").room])
  expect judged(survey, :partition) == "H-J"
  expect judged(survey, :contradicts) == "K-M S8-S11"
  expect judged(survey, :missing) == "M-P S2-S13"
}

test "pins that are the wrong way round are contradicted in both accounts" {
  var survey = tomb("A=2x1 B=4x4 C=3x3 A-B B-C", "S1=2x1 S2=4x4 S3=3x3 S1-S2 S2-S3")
  survey.pin(pair(survey, "B", "S3"))
  survey.pin(pair(survey, "C", "S2"))
  expect judged(survey, :contradicts) == "A-B S1-S2" and judged(survey, :agreed) == "B-C S2-S3"
}

test "a doorway between twins is missing if neither way round would have it" {
  survey = tomb("A=2x1 B=4x4 C=4x4 A-B A-C B-C", "S1=2x1 S2=4x4 S3=4x4 S1-S2 S1-S3")
  expect judged(survey, :missing) == "B-C"
}

test "nothing is called missing before the first pin" {
  var survey = tomb("A B A-B", "S1 S2 S1-S2")
  survey.clear_decisions()
  expect judged(survey, :undecided) == "A-B S1-S2"
}

// The two accounts have the same doorways, but B's length was miscopied.
const miscopied_notes = "A=4x2 B=6x2 C=8x7 D=3x2 A-B B-C C-D"
const true_scan = "S1=4x2 S2=9x2 S3=8x7 S4=3x2 S1-S2 S2-S3 S3-S4"

test "no doorway is missing where the matching stops and both accounts go on" {
  survey = tomb(miscopied_notes, true_scan)
  expect judged(survey, :missing) == ""
  expect judged(survey, :undecided) == "A-B B-C C-D S1-S2 S2-S3 S3-S4"
}
