import ./reconcile { reconcile }
import ./tombs { add_find, tomb }

test "each find names its room's chamber, or all that it could be" {
  var survey = tomb(
    "A=2x1 B=9x3 C=4x4 D=1x1 A-B A-C A-D",
    "S1=2x1 S2=4x4 S3=4x4 S4=4x4 S5=9x3 S1-S2 S1-S3 S1-S4 S1-S5",
  )
  for number, name in ["C", "A", "nowhere", "D", "B", "C"] {
    add_find(edit survey, "{number}", "", name)
  }

  rows = find_rows(survey, reconcile(survey))
  expect rows.map(it => "{it.number}|{it.room}|{it.chamber}|{it.status.label}") == [
    "0|C|perhaps S2, S3 or S4|Ambiguous",
    "1|A|S1|Pinned",
    "2|||No match",
    "3|D||No match",
    "4|B|S5|Matched",
    "5|C|perhaps S2, S3 or S4|Ambiguous",
  ]
}
