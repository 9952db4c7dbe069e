import ./account { Hundredths, Measure }
import ./tombs { pair, tomb }

const two_by_four = Floor { length: 2, width: 4 }

expect size_gap(two_by_four, Floor { length: 2, width: 1 }, 0.5) == 0
expect size_gap(two_by_four, Floor { length: 2.5, width: 1 }, 0.5) == 200
expect size_gap(two_by_four, Floor { length: 2, width: 0.9 }, 0.5) == 100
expect size_gap(two_by_four, Floor { length: 30, width: 60 }, none) == 0

fn floor_of(length: u16, width: u16) -> Floor {
  Floor {
    length: Measure(Hundredths.units(Int(length) + 1)),
    width: Measure(Hundredths.units(Int(width) + 1)),
  }
}

fn walls(floor: Floor) -> List<Int> { [floor.length.units, floor.width.units].sorted() }

// The claims take size_gap as given, so it's checked here in whole numbers, to a millionth.
test "a size gap is that of the worse pair of walls, to the nearest thousandth" (
  noted: (u16, u16),
  scanned: (u16, u16),
  choice: u8,
) {
  (room, chamber) = (floor_of(noted.0, noted.1), floor_of(scanned.0, scanned.1))
  centimetres = Int(choice) + 1
  gaps = [0, 1].map(i => {
    (converted, measured) = (walls(room)[i] * centimetres, walls(chamber)[i] * 100)
    1_000_000 * (converted - measured).abs() / max(converted, measured)
  })

  worse = max(gaps[0], gaps[1])
  expect (1000 * size_gap(room, chamber, F64(centimetres) / 100.0) - worse).abs() <= 500
}

fn offered(survey: Survey, turn: Turn? = none) -> List<Text> {
  Evidence(survey, survey.pins, 1.0, turn).candidates(survey.pins.pairs()).map(it => {
    "{survey.notes.name(it.pair.room)}={survey.scan.name(it.pair.chamber)} {it.misfit}"
  })
}

test "a candidate is behind a doorway in both accounts, and within 15% in size" {
  survey = tomb("A=1x1 B=10x5 C=10x5 A-B", "S1=1x1 S2=8.5x5 S3=8.49x5 S4=10x5 S1-S2 S1-S3")
  expect offered(survey) == ["B=S2 150"]
}

test "a pair that's ruled out isn't offered" {
  var survey = tomb("A=1x1 B A-B", "S1=1x1 S2=2x2 S3=9x9 S1-S2 S1-S3")
  expect offered(survey) == ["B=S2 150", "B=S3 150"]
  survey.rule_out(pair(survey, "B", "S2"))
  expect offered(survey) == ["B=S3 150"]
}

test "an annex that only one account has counts against a pair" {
  survey =
    tomb("A=1x1 B=4x4 C=4x4 D=2x1 A-B A-C B-D", "S1=1x1 S2=4x4 S3=4x4 S4=2x1 S1-S2 S1-S3 S3-S4")
  expect offered(survey) == ["B=S2 60", "B=S3 0", "C=S2 0", "C=S3 60"]
}

test "a doorway to a paired room counts against a pair if either account lacks it" {
  var survey =
    tomb("A=1x1 B=2x2 C=4x4 D=4x4 A-C A-D B-C", "S1=1x1 S2=2x2 S3=4x4 S4=4x4 S1-S3 S1-S4 S2-S4")
  survey.pin(pair(survey, "B", "S2"))
  expect offered(survey) == ["C=S3 100", "C=S4 0", "D=S3 0", "D=S4 100"]
}

test "a doorway that would be out of place adds 10 points once, however much of its place differs" {
  survey = tomb(
    "A=1x1 B=4x4 C=4x4 A-B@e1 A-C@e2 B-A@w1",
    "S1=1x1 S2=4x4 S3=4x4 S4=4x4 S1-S2@s1 S1-S3@s2 S1-S4@n1 S2-S1@n1 S4-S1@s1",
  )
  expect offered(survey, turn: 1)
    == ["B=S2 0", "B=S3 100", "B=S4 100", "C=S2 100", "C=S3 0", "C=S4 100"]
  expect offered(survey).all(it => it.ends_with(" 0"))
}

test "a number counts at the candidate's own end too, and so does each doorway to a pair" {
  var survey = tomb(
    "A=1x1 B=2x2 C=9x2 C-A@n1 C-B@n2",
    "S1=1x1 S2=2x2 S3=9x2 S4=9x2 S3-S1@n2 S3-S2@n1 S4-S1@n1 S4-S2@n2",
  )
  survey.pin(pair(survey, "B", "S2"))
  expect offered(survey, turn: 0) == ["C=S3 200", "C=S4 0"]
}
