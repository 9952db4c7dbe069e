// A near miss is a pair that's just too far off to be matched. It may still fit as well as one that
// isn't, and then it holds that match back, and is an option itself.
import ./evidence { Candidate, Evidence, tie_margin }
import ./pairing { Pair }
import ./spread { beats_rivals, standing_out }

// Returns the near misses among these pairs that `pair` doesn't beat for its room or its chamber.
pub fn tying_near_misses(evidence: Evidence, pair: Pair, among: [Pair]) -> List<Pair> {
  claim every miss: Pair {
    result.has(miss) == (among.has(miss) and evidence.facts().ties_across_limit(pair, miss))
  }

  tie = evidence.misfit(pair) + tie_margin
  among.filter(it => {
    it != pair and it.overlaps(pair) and evidence.is_near_miss(it) and evidence.misfit(it) <= tie
  })
}

// Returns the near misses that hold a match back. They aren't weighed against the other options, so
// they never take one away.
pub fn near_miss_options(evidence: Evidence, disputed: Set<Pair>) -> List<Pair> {
  spec facts = evidence.facts()
  claim every it in result { facts.is_near_rival(it) }
  claim facts.keeps_near_misses(result)

  // There's seldom one, and the candidates are slow to score.
  misses = all_near_misses(evidence)
  if misses.is_empty() { return [] }

  candidates = evidence.candidates(evidence.pairing.pairs())
  prove every it in candidates {
    facts.is_candidate(it.pair) and it.misfit == facts.misfit(it.pair)
  }

  prove every it in candidates {
    if facts.is_clear_choice(it.pair) { beats_rivals(it, candidates) }
  }

  clear_choices = standing_out(candidates)
  prove every pair: Pair {
    if facts.is_clear_choice(pair) {
      any it in clear_choices { it.pair == pair }
    }
  }

  var tying = List<Pair>()
  for at, choice in clear_choices {
    invariant every it in tying { facts.is_near_rival(it) }
    invariant every done in clear_choices[..at] {
      every miss: Pair {
        if facts.ties_across_limit(done.pair, miss) { tying.has(miss) }
      }
    }

    tying.extend(tying_near_misses(evidence, choice.pair, misses))
  }

  Set.of(tying + still_disputed(evidence, candidates, misses, disputed)).keys()
}

// Holding a match back can move the unit, so that its near miss no longer ties with it, or both are
// near misses. This returns the near misses from such disputes, for as long as the other pair is
// still a candidate or a near miss.
fn still_disputed(
  evidence: Evidence,
  candidates: [Candidate],
  misses: [Pair],
  disputed: Set<Pair>,
) -> List<Pair> {
  spec facts = evidence.facts()
  proved require every it in candidates { facts.is_candidate(it.pair) }
  proved require every it in misses { facts.is_near_miss(it) }
  claim every it in result { facts.is_near_rival(it) }

  in_dispute = (candidates.map(it => it.pair) + misses).filter(it => disputed.has(it))
  prove every it in in_dispute { facts.is_candidate(it) or facts.is_near_miss(it) }
  misses.filter(
    miss => disputed.has(miss) and in_dispute.any(it => it != miss and it.overlaps(miss))
  )
}

fn all_near_misses(evidence: Evidence) -> List<Pair> {
  spec facts = evidence.facts()
  claim every it: Pair { result.has(it) == facts.is_near_miss(it) }

  paired = evidence.pairing.pairs()
  around = paired.flat_map(known => evidence.around(known))
  prove every known in paired {
    every it in evidence.around(known) { around.has(it) }
  }

  prove every room, chamber in facts.pairing.partners { paired.has(Pair { room, chamber }) }
  prove every it: Pair {
    if facts.is_near_miss(it) { around.has(it) }
  }

  around.filter(it => evidence.is_near_miss(it))
}
