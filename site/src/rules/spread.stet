// Spreads matches outward from the pinned pairs, a doorway at a time.
import ./account { Id }
import ./effort { Effort }
import ./evidence { Candidate, Evidence, tie_margin }
import ./fit { are_rivals }
import ./pairing { Pair, Pairing }
import ./place { Turn }
import ./survey { Survey }

// `rounds` says when each room was matched, counting from 1. It leaves out the pinned ones.
pub data Spread { pairing: Pairing, rounds: Map<Id, Int> = Map() }

// Returns the matches that open off this one in both accounts, and weren't made before it.
fn Spread.just_past(self, survey: Survey, pair: Pair) -> List<Pair> {
  round = @rounds.get(pair.room) else panic("the spread made this pair")
  @pairing.pairs().filter(next => {
    @rounds.get(next.room) is some(made)
      and made >= round
      and survey.notes.has_door(pair.room, next.room)
      and survey.scan.has_door(pair.chamber, next.chamber)
  })
}

// Returns the two pairings that a match is judged against. The first has all the other pairs. The
// second lacks the matches just past it too, since those may have been made only because it was,
// and would then outvote a rival that's as good.
pub fn Spread.backdrops(self, survey: Survey, pair: Pair) -> List<Pairing> {
  claim result.size == 2 and identical(result[0], @pairing.without(pair.room))

  others = @pairing.without(pair.room)
  var nearer = copy others
  for next in @just_past(survey, pair) { nearer.release_room(next.room) }
  [others, nearer]
}

pub spec fn respects_pins(pairing: Pairing, pins: Pairing) -> Bool {
  identical(pairing.divided, pins.divided)
    and every room, chamber in pins.partners { pairing.partners.get(room) == chamber }
}

// A pair that's `withheld` is never made, though it still counts as a rival to others.
pub fn spread_from_pins(
  survey: Survey,
  unit: F64?,
  turn: Turn?,
  withheld: [Pair],
  edit effort: any Effort,
) -> Spread {
  claim if succeeds {
    respects_pins(result.pairing, survey.pins)
      and (every pair in survey.ruled_out { not result.pairing.has(pair) })
      and every room, _ in result.pairing.partners {
        result.rounds.has(room) != survey.pins.partners.has(room)
      }
  }

  var pairing = survey.pins, rounds = Map<Id, Int>()

  // Each round matches at least one room.
  for round in 1..=survey.notes.spaces.size {
    invariant respects_pins(pairing, survey.pins)
    invariant every it in survey.ruled_out { not pairing.has(it) }
    invariant every room, _ in pairing.partners {
      rounds.has(room) != survey.pins.partners.has(room)
    }

    evidence = Evidence(survey, pairing, unit, turn)
    candidates = evidence.candidates(pairing.pairs())
    effort.count_scoring_if_first_pin(evidence, candidates.map(it => it.pair))
    chosen = surest(candidates, withheld)
    if chosen.is_empty() { break }

    // So the pins are safe, even without the check below.
    prove every it in chosen {
      not survey.pins.is_paired(:notes, it.room)
        and not survey.pins.is_paired(:scan, it.chamber)
        and not survey.ruled_out.has(it)
    }

    for pair in chosen {
      if pairing.partners.has(pair.room) or pairing.is_taken(pair.chamber) {
        panic("candidates are unpaired, and two that stand out share no space")
      }

      pairing.join(pair)
      rounds[pair.room] = round
    }
  }

  Spread { pairing, rounds }
}

// The best fits go first, since each match adds evidence about the poorer ones.
fn surest(candidates: [Candidate], withheld: [Pair]) -> List<Pair> {
  claim every pair in result {
    any it in candidates { it.pair == pair }
  }

  clear = standing_out(candidates).filter(it => not withheld.has(it.pair))
  best = clear.map(it => it.misfit).min() else return []
  clear.filter(it => it.misfit <= best + tie_margin).map(it => it.pair)
}

pub spec fn beats_rivals(candidate: Candidate, all: [Candidate]) -> Bool {
  every it in all {
    not are_rivals(it.pair, candidate.pair) or it.misfit > candidate.misfit + 30
  }
}

// There can be many thousands, so only each room's best is compared with all the rest.
pub fn standing_out(all: [Candidate]) -> List<Candidate> {
  claim every it in result { all.has(it) }
  claim every it in all {
    if beats_rivals(it, all) {
      any kept in result { kept.pair == it.pair }
    }
  }

  var best = Map<Id, Candidate>()
  for at, it in all {
    invariant every room, known in best { all.has(known) and known.pair.room == room }
    invariant every done in all[..at] {
      best.get(done.pair.room) is some(known) and known.misfit <= done.misfit
    }

    if best.get(it.pair.room) is not some(known) or it.misfit < known.misfit {
      best[it.pair.room] = it
    }
  }

  all.filter(it => best.get(it.pair.room)?.pair == it.pair and stands_out(it, all))
}

// Whether this fits clearly better than every other use of its room or its chamber.
pub fn stands_out(candidate: Candidate, all: [Candidate]) -> Bool {
  // A coin is never tossed between two that fit equally well, and the worse of two never wins.
  claim result == beats_rivals(candidate, all)

  all.all(other => {
    is_rival =
      (other.pair.room == candidate.pair.room) != (other.pair.chamber == candidate.pair.chamber)
    not is_rival or other.misfit > candidate.misfit + tie_margin
  })
}
