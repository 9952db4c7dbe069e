// Ties across the 15% limit.
import ./outcomes { outcome }
import ./pairing { Side, all_pairs }
import ./reconcile { reconcile }
import ./survey { Survey }
import ./tombs { hall_tomb, overlap, pair, tomb }

// C is 14.9% off S3, and 15.3% off S4.
const across_the_limit = "S3=4.7x3 S4=4.72x3"

test "a tie across the 15% limit is ambiguous, in either account" {
  chambers = across_the_limit.replace("4.72", each("4.72", "4.87"))
  expect outcome(hall_tomb("C", chambers)) == "A=S1 B=S2 C?S3/S4"
  expect outcome(hall_tomb(chambers, "C")) == "A=S1 B=S2 S3?C S4?C"
}

test "a pair over 15% off is no rival if it's beaten, ruled out, elsewhere or taken" {
  matched = "A=S1 B=S2 C=S3"
  expect outcome(hall_tomb("C", each("S3=4.7x3 S4=4.88x3", "S3=4.5x3 S4=4.72x3"))) == matched
  expect outcome(
    tomb("A=2x1 B=8x6 C=4x3 A-B B-C", "S1=2x1 S2=8x6 {across_the_limit} S1-S2 S2-S3 S1-S4")
  ) == matched

  var survey = hall_tomb("C", across_the_limit)
  survey.rule_out(pair(survey, "C", "S4"))
  expect outcome(survey) == matched

  survey = hall_tomb("C D=4.72x3", across_the_limit)
  survey.pin(pair(survey, "D", "S4"))
  expect outcome(survey) == "{matched} D=S4"
}

// C and S3 score 20.9 points, since only C has an annex.
test "a pair that's 18% off is a rival, and one that's any more isn't" {
  (length, expected) = each(("4.88", "C?S3/S4 E?S5"), ("4.89", "C=S3 E"))
  survey = tomb(
    "A=2x1 B=8x6 C=4x3 E=1x1 A-B B-C C-E",
    "S1=2x1 S2=8x6 S3=4.7x3 S4={length}x3 S5=1x1 S1-S2 S2-S3 S2-S4 S4-S5",
  )
  expect outcome(survey) == "A=S1 B=S2 {expected}"
}

test "what lies behind a tie across the limit could be behind either chamber" {
  survey = tomb(
    "A=2x1 B=8x6 C=4x3 E=1x1 A-B B-C C-E",
    "S1=2x1 S2=8x6 {across_the_limit} S5=1x1 S6=1x1 S1-S2 S2-S3 S2-S4 S3-S5 S4-S6",
  )
  expect outcome(survey) == "A=S1 B=S2 C?S3/S4 E?S5/S6"
}

// With C as S3, the unit would bring S4 within 15%.
test "a tie across the limit is shown, though the match would have moved the unit" {
  survey = tomb("A=2x1 C=4x3 A-C", "S1=2x1 {across_the_limit} S1-S3 S1-S4")
  expect outcome(survey) == "A=S1 C?S3/S4"
}

// With C as S3, the unit is 1.015 m. Without, it's 1 m, and S3 is 15.3% off too.
test "a match that a near miss holds back stays an option, though the unit then moves" {
  survey = tomb(
    "A=2x1 B=8x6 D=9x2 C=4x3 A-B B-C B-D",
    "S1=2.06x1.03 S2=8x6 S5=9x2 S3=4.72x3 S4=4.87x3 S1-S2 S2-S3 S2-S4 S2-S5",
  )
  expect outcome(survey) == "A=S1 B=S2 C?S3/S4 D=S5" and reconcile(survey).unit == 1.0
}

// README.md has this as a limit.
test "where there's no match to hold back, a pair over 15% off is no option" {
  expect outcome(hall_tomb("C", "S4=4.72x3")) == "A=S1 B=S2 C"
  expect outcome(hall_tomb("C D", across_the_limit)) == "A=S1 B=S2 C?S3 D?S3"
  expect outcome(hall_tomb("C", "{across_the_limit} S5=4.69x3")) == "A=S1 B=S2 C?S3/S5"
}

// In centimetres. Against one another these are a few points off, or a few either side of 15%.
const lengths = [400, 405, 450, 468, 470, 472, 476, 487, 489, 555]

data SideRoom { length: u8, only_in: Side }

fn side_rooms(all: [SideRoom], side: Side) -> List<Int> {
  all[..min(all.size, 5)]
    .filter(it => it.only_in == side)
    .map(it => lengths[Int(it.length) % lengths.size])
}

fn written(centimetres: [Int]) -> Text {
  List
    .filled_by(
      centimetres.size,
      i => "R{i}={centimetres[i] / 100}.{(centimetres[i] % 100).zero_pad(2)}x3",
    )
    .join(" ")
}

// Side rooms of one hall are scored by their sizes alone, so this needs nothing from the code.
fn side_room_gap(survey: Survey, pair: Pair) -> Int? {
  if min(pair.room, pair.chamber) < 2 { return none }
  room = (try survey.notes.floor(pair.room)).length.units
  chamber = (try survey.scan.floor(pair.chamber)).length.units
  (2000 * (room - chamber).abs() / max(room, chamber) + 1) / 2
}

test "sizes on both sides of the 15% limit are matched only with a clear lead" (
  all: List<SideRoom>,
) {
  survey = hall_tomb(written(side_rooms(all, :notes)), written(side_rooms(all, :scan)))
  matching = reconcile(survey)
  if matching.unit != 1.0 { return }

  (paired, options) = (matching.pairing.pairs(), matching.options)
  gaps = Map.of_pairs(
    all_pairs(survey.notes.spaces.keys(), survey.scan.spaces.keys())
      .filter_map(pair => (pair, try side_room_gap(survey, pair)))
  )

  for pair, gap in gaps {
    is_free = paired.all(it => it == pair or not overlap(it, pair))
    rivals = gaps.keys().filter(rival => {
      rival != pair
        and overlap(rival, pair)
        and gaps[rival] <= min(gap + 30, 180)
        and paired.all(it => it == pair or not overlap(it, rival))
    })

    if paired.has(pair) { expect gap <= 150 and rivals == [] }
    if options.has(pair) and gap > 150 {
      expect gap <= 180 and rivals.any(it => gaps[it] <= 150 and options.has(it))
    }

    // Only the limit keeps this pair's rivals from being candidates.
    if is_free and gap <= 150 and not rivals.is_empty() and rivals.all(it => gaps[it] > 150) {
      expect options.has(pair) and rivals.all(it => options.has(it))
    }
  }
}
