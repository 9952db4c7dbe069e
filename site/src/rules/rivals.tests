// Rivals that lie behind ambiguous rooms, and unmeasured ones.
import ./doorways { Verdict }
import ./effort { Unmetered }
import ./evidence { Candidate, size_gap }
import ./generated { TwinnedSpace, twinned }
import ./outcomes { outcome, verdicts }
import ./reconcile { reconcile }
import ./tombs { one_chamber_for_both, overlap, pair, room_behind_twins, tomb }

test "a rival behind twins holds a match back, in either account" {
  survey = tomb(room_behind_twins, one_chamber_for_both)
  expect outcome(survey) == "A=S1 B?S2 C?S3/S4 D?S3/S4 E?S2"
  expect verdicts(survey) == Set.of([Verdict.undecided])
  expect outcome(tomb(one_chamber_for_both, room_behind_twins)) == "S1=A S2?B/E S3?C/D S4?C/D"
}

test "settling the twins, or ruling the rival out, ends the doubt" {
  var survey = tomb(room_behind_twins, one_chamber_for_both)
  (chamber, settled) = each(("S3", "A=S1 B C=S3 D=S4 E=S2"), ("S4", "A=S1 B C=S4 D=S3 E=S2"))
  survey.pin(pair(survey, "C", chamber))
  expect outcome(survey) == settled

  survey = tomb(room_behind_twins, one_chamber_for_both)
  survey.rule_out(pair(survey, "E", "S2"))
  expect outcome(survey) == "A=S1 B=S2 C?S3/S4 D?S3/S4 E"
}

test "a room behind twins is no rival for a chamber that doesn't open off theirs" {
  scan = "S1=2x1 S2=4x4 S3=6x3 S4=6x3 S5=4x4 S1-S2 S1-S3 S1-S4 S3-S5 S4-S5"
  expect outcome(tomb(room_behind_twins, scan)) == "A=S1 B=S2 C?S3/S4 D?S3/S4 E?S5"
}

// B scores 120 and E scores 100, before the percentage by which E is off is added.
test "a match stands if it's more than 3 points better than a rival behind twins" {
  (floor, expected) =
    each(("4x3.8", "A=S1 B?S2 C?S3/S4 D?S3/S4 E?S2"), ("4x3.79", "A=S1 B=S2 C?S3/S4 D?S3/S4 E"))
  expect outcome(tomb(room_behind_twins.replace("E=4x4", "E={floor}"), one_chamber_for_both))
    == expected
}

test "a rival that holds a match back is an option, even if it has a better one" {
  survey = tomb(room_behind_twins, "{one_chamber_for_both} S5=4x4 S3-S5 S4-S5")
  expect outcome(survey) == "A=S1 B?S2 C?S3/S4 D?S3/S4 E?S2/S5"
}

test "twins that are reached only through a match bring no rival to it" {
  survey = tomb(
    "A=2x1 B=4x4.2 C=9x2 D=7x7 E=6x3 F=6x3 G=4x4 A-B B-C C-D D-E D-F E-G F-G",
    "S1=2x1 S2=4x4 S3=9x2 S4=7x7 S5=6x3 S6=6x3 S1-S2 S2-S3 S3-S4 S4-S5 S4-S6 S5-S2 S6-S2",
  )
  expect outcome(survey) == "A=S1 B=S2 C=S3 D=S4 E?S5/S6 F?S5/S6 G"
}

test "an unmeasured space that would have no match holds a match back, in either account" {
  survey = tomb("A=2x1 B={each("4x4", "4x4.5")} C A-B A-C", "S1=2x1 S2=4x4 S1-S2")
  expect outcome(survey) == "A=S1 B?S2 C?S2"
  expect verdicts(survey) == Set.of([Verdict.undecided])
  expect outcome(tomb("A=2x1 B=4x4 A-B", "S1=2x1 S2=4x4 S3 S1-S2 S1-S3")) == "A=S1 B?S2/S3"
}

test "an unmeasured room holds nothing back if it's ruled out, has a match, or has worse doorways" {
  (notes, scan) = ("A=2x1 B=4x4 C A-B A-C", "S1=2x1 S2=4x4 S1-S2")
  var survey = tomb(notes, scan)
  survey.rule_out(pair(survey, "C", "S2"))
  expect outcome(survey) == "A=S1 B=S2 C"
  expect outcome(tomb(notes, "{scan} S3=7x2 S1-S3")) == "A=S1 B=S2 C=S3"
  expect outcome(tomb(notes, "{scan} S3=7x2 S4=7x2 S1-S3 S1-S4")) == "A=S1 B=S2 C?S3/S4"
  expect outcome(tomb("{notes} D=7x2 B-D", "{scan} S3=7x2 S2-S3")) == "A=S1 B=S2 C D=S3"
}

test "an unmeasured room is a rival behind twins too, and to each match that it could replace" {
  expect outcome(tomb(room_behind_twins.replace("E=4x4", "E"), one_chamber_for_both))
    == "A=S1 B?S2 C?S3/S4 D?S3/S4 E?S2"
  survey = tomb("A=2x1 B=4x4 C=7x2 D A-B A-C A-D", "S1=2x1 S2=4x4 S3=7x2 S1-S2 S1-S3")
  expect outcome(survey) == "A=S1 B?S2 C?S3 D?S2/S3"
}

test "where there's no match to hold back, an unmeasured room still counts as 15% off" {
  survey = tomb("A=2x1 B=4x4 C=4x4 D A-B A-C A-D", "S1=2x1 S2=4x4 S3=4x4 S1-S2 S1-S3")
  expect outcome(survey) == "A=S1 B?S2/S3 C?S2/S3 D"
}

// The rest compares generated tombs with slow models of README.md's rules. The models borrow the
// candidates, their scores and the options, which are proved.

// Walks out from `starts` through `steps`, but never through the goal's own room or chamber.
fn can_walk_to(survey: Survey, starts: [Pair], steps: [Pair], goal: Pair) -> Bool {
  var walked: List<Pair> = starts, done = 0
  while done < walked.size {
    here = walked[done]
    done += 1
    for next in steps + [goal] {
      if not survey.notes.has_door(here.room, next.room) { continue }
      if not survey.scan.has_door(here.chamber, next.chamber) { continue }
      if next == goal { return true }
      if not overlap(next, goal) and not walked.has(next) { walked.push(next) }
    }
  }

  false
}

test "a pair at any depth is an option, unless it lies backward or a rival beats it" (
  spaces: List<TwinnedSpace>,
  ruled_out: (u8, u8)?,
) {
  survey = twinned(spaces, ruled_out)
  matching = reconcile(survey)
  (paired, options) = (matching.pairing.pairs(), matching.options)
  reached = Evidence(survey, matching.pairing, matching.unit, matching.turn)
    .candidates(paired + options)
    .filter(it => can_walk_to(survey, paired, options, it.pair))

  expect options.all(option => reached.any(it => it.pair == option))
  expect Set.of(options).size == options.size
  unbeaten = reached.filter(it => {
    not reached.any(rival => overlap(rival.pair, it.pair) and rival.misfit + 30 < it.misfit)
  })

  expect unbeaten.map(it => it.pair).filter(pair => not options.has(pair)) == []
}

// Returns the rivals of a match that can be walked to from the pin, through the other pairs and the
// options that there are without it. They're scored with those other pairs in place.
fn rivals_of(survey: Survey, matching: Matching, made: Pair) -> List<Candidate> {
  others = matching.pairing.without(made.room)
  evidence = Evidence(survey, others, matching.unit, matching.turn)
  var effort = Unmetered {}
  steps = others.pairs() + open_options(evidence, Set(), edit effort)
  evidence.candidates(steps).filter(it => {
    it.pair != made
      and overlap(it.pair, made)
      and can_walk_to(survey, survey.pins.pairs(), steps, it.pair)
  })
}

test "no room is matched while a rival behind ambiguous rooms fits as well" (
  spaces: List<TwinnedSpace>,
  ruled_out: (u8, u8)?,
) {
  survey = twinned(spaces, ruled_out)
  matching = reconcile(survey)
  for made in matching.pairing.pairs().filter(it => not survey.pins.has(it)) {
    misfit = Evidence(survey, matching.pairing.without(made.room), matching.unit, matching.turn)
      .misfit(made)
    expect rivals_of(survey, matching, made).filter(it => it.misfit <= misfit + 30) == []
  }
}

// What's left of a pair's score without its size.
fn doorway_points(survey: Survey, unit: F64?, it: Candidate) -> Int {
  room = survey.notes.floor(it.pair.room) else return it.misfit - 150
  chamber = survey.scan.floor(it.pair.chamber) else return it.misfit - 150
  it.misfit - size_gap(room, chamber, unit)
}

test "no unmeasured space is left with no match while its doorways suit a match's place as well" (
  spaces: List<TwinnedSpace>,
  ruled_out: (u8, u8)?,
) {
  survey = twinned(spaces, ruled_out)
  matching = reconcile(survey)
  for made in matching.pairing.pairs().filter(it => not survey.pins.has(it)) {
    misfit = Evidence(survey, matching.pairing.without(made.room), matching.unit, matching.turn)
      .misfit(made)
    points = doorway_points(survey, matching.unit, Candidate { pair: made, misfit })
    for rival in rivals_of(survey, matching, made) {
      side = if rival.pair.room == made.room { Side.scan } else { :notes }
      id = rival.pair.on(side)
      if survey.account(side).floor(id) is none and matching.status(side, id) == :unmatched {
        expect doorway_points(survey, matching.unit, rival) > points
      }
    }
  }
}
