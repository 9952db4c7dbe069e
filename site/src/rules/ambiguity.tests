// Ties, and the options that they leave.
import ./doorways { Verdict }
import ./outcomes { outcome, verdicts }
import ./reconcile { reconcile }
import ./tombs { pair, tomb }

test "a tie is ambiguous whichever account has the twins" {
  expect outcome(tomb("A=2x1 B=4x4 A-B", "S1=2x1 S2=4x4 S3=4x4 S1-S2 S1-S3")) == "A=S1 B?S2/S3"
  expect outcome(tomb("A=2x1 B=4x4 C=4x4 A-B A-C", "S1=2x1 S2=4x4 S1-S2")) == "A=S1 B?S2 C?S2"
}

test "a lead of 3% is a tie, and any more is a match" {
  notes = "A=2x1 B=10x4 A-B"
  expect outcome(tomb(notes, "S1=2x1 S2=10x4 S3=9.7x4 S1-S2 S1-S3")) == "A=S1 B?S2/S3"
  expect outcome(tomb(notes, "S1=2x1 S2=10x4 S3=9.69x4 S1-S2 S1-S3")) == "A=S1 B=S2"
}

test "what lies behind twins is ambiguous, until one decision settles them all" {
  var survey = tomb(
    "A=2x1 B=4x4 C=4x4 D=1x1 E=1x1 A-B A-C B-D C-E",
    "S1=2x1 S2=4x4 S3=4x4 S4=1x1 S5=1x1 S1-S2 S1-S3 S2-S4 S3-S5",
  )
  expect outcome(survey) == "A=S1 B?S2/S3 C?S2/S3 D?S4/S5 E?S4/S5"
  survey.pin(pair(survey, "D", "S5"))
  expect outcome(survey) == "A=S1 B=S3 C=S2 D=S5 E=S4"
}

test "two sets of twins of nearly one size aren't mixed up" {
  survey = tomb(
    "A=2x1 B=4x4 C=4x4 D=4x4.4 E=4x4.4 A-B A-C A-D A-E",
    "S1=2x1 S2=4x4 S3=4x4 S4=4x4.4 S5=4x4.4 S1-S2 S1-S3 S1-S4 S1-S5",
  )
  expect outcome(survey) == "A=S1 B?S2/S3 C?S2/S3 D?S4/S5 E?S4/S5"
}

test "twins that both prefer one chamber keep the other as an option" {
  survey = tomb("A=2x1 B=4x4 C=4x4 A-B A-C", "S1=2x1 S2=4x4 S3=4x4.4 S1-S2 S1-S3")
  expect outcome(survey) == "A=S1 B?S2/S3 C?S2/S3"
}

// README.md has this as a limit.
test "a chamber that fits as well as another is no option if better-fitting twins need it" {
  scan = "S1=2x1 S2=9.5x4 S3=10.5x4 S4=10.5x4 S1-S2 S1-S3 S1-S4"
  expect outcome(tomb("A=2x1 B=10x4 A-B", scan)) == "A=S1 B?S2/S3/S4"
  expect outcome(tomb("A=2x1 B=10x4 C=10.5x4 D=10.5x4 A-B A-C A-D", scan))
    == "A=S1 B?S2 C?S3/S4 D?S3/S4"
}

test "a chamber behind twins is an option for an equal room that's a doorway further on" {
  survey = tomb(
    "A=2x1 B=4x4 C=4x4 D=9x2 E=9x2 F=1x1 G=1x1 A-B A-C B-D C-E B-F D-G",
    "S1=2x1 S2=4x4 S3=4x4 S4=9x2 S5=9x2 S6=1x1 S1-S2 S1-S3 S2-S4 S3-S5 S2-S6 S3-S6 S4-S6",
  )
  expect outcome(survey) == "A=S1 B?S2/S3 C?S2/S3 D?S4 E?S5 F?S6 G?S6"
  expect verdicts(survey) == Set.of([Verdict.undecided])
}

test "a row of like cells is never matched backward along itself" {
  (notes, scan) =
    ("A=2x1 B=4x4 C=4x4 D=4x4 A-B B-C C-D", "S1=2x1 S2=4x4 S3=4x4 S4=4x4 S1-S2 S2-S3 S3-S4")
  expect outcome(tomb(notes, scan)) == "A=S1 B=S2 C=S3 D=S4"
  two_rows =
    tomb("{notes} E=4x4 F=4x4 G=4x4 A-E E-F F-G", "{scan} S5=4x4 S6=4x4 S7=4x4 S1-S5 S5-S6 S6-S7")
  expect outcome(two_rows) == "A=S1 B?S2/S5 C?S3/S6 D?S4/S7 E?S2/S5 F?S3/S6 G?S4/S7"
}

test "two rows of 150 like cells are matched only depth for depth" {
  var plan = "A=2x1 A-L1 A-R1"
  for depth in 1..=150 {
    for row in ["L", "R"] {
      plan.add(" {row}{depth}=4x4")
      if depth > 1 { plan.add(" {row}{depth - 1}-{row}{depth}") }
    }
  }

  survey = tomb(plan, plan)
  options = reconcile(survey).options
  expect options.size == 600
  expect options.all(it => survey.notes.name(it.room)[1..] == survey.scan.name(it.chamber)[1..])
}

// README.md has this as a limit.
test "where like cells form loops, a way round gives a cell options at other depths" {
  cells = ["B", "C", "D", "E", "F", "G", "H", "J"].map(name => "{name}=4x4").join(" ")
  ladder = "A=2x1 {cells} A-B A-C B-C B-D C-E D-E D-F E-G F-G F-H G-J H-J"
  expect outcome(tomb(ladder, ladder))
    == "A=A B?B/C C?B/C D?D/E/F/G E?D/E/F/G F?D/E/F/G G?D/E/F/G H?H/J J?H/J"
}
