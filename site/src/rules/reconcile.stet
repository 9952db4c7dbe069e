// Works out the whole answer for a survey. Its claims are the rules that every answer keeps.
import ./account { Id }
import ./effort { Effort, MatchingEffort, matching_steps }
import ./fit { Facts, joined }
import ./matching { Matching }
import ./pairing { Pair }
import ./place { Turn }
import ./rivals { has_all_stranded, keeps_all_leads }
import ./settling { Settled, just_pins, settle }
import ./spread { respects_pins }
import ./survey { Survey }
import ./turn { majority, votes_for_turn }

// What's known when this room's match is judged, with all the answer's other pairs in place.
spec fn all_but(room: Id, survey: Survey, matching: Matching) -> Facts {
  pairing = matching.pairing.without(room)
  Facts { survey, pairing, unit: matching.unit, turn: matching.turn }
}

pub fn reconcile(survey: Survey, most_steps: Int = matching_steps) -> Matching {
  // No pin is overruled, and no chamber is divided but those that a researcher declared.
  claim respects_pins(result.pairing, survey.pins)

  // The page never passes its own match off as a researcher's pin, or the other way round.
  claim every room, _ in result.pairing.partners {
    result.status(:notes, room) == if survey.pins.partners.has(room) { :pinned } else { :matched }
  }

  // There's a turn exactly when one has more than half of the votes.
  claim every turn: Turn {
    (result.turn == turn) == (2 * result.votes.count(it => it == turn) > result.votes.size)
  }

  // A pair that a researcher has ruled out is never made, and is never an option.
  claim every pair in survey.ruled_out {
    not result.pairing.has(pair) and not result.options.has(pair)
  }

  // Every pair that the page made by itself is clearly better than its rivals, with all the other
  // pairs in place.
  claim every room, chamber in result.pairing.partners {
    survey.pins.partners.has(room)
      or all_but(room, survey, result).is_clear_choice(Pair { room, chamber })
  }

  // It's also clearly better than every rival behind the rooms that would be ambiguous without it.
  claim every room, chamber in result.pairing.partners {
    survey.pins.partners.has(room)
      or all_but(room, survey, result).leads_at_every_depth(Pair { room, chamber })
  }

  // The 15% limit hides no tie: it's clearly better than every rival that's just past that, too.
  claim every room, chamber in result.pairing.partners {
    survey.pins.partners.has(room)
      or all_but(room, survey, result).leads_near_misses(Pair { room, chamber })
  }

  // No unmeasured space is left with no match if it could take a match's place, and its doorways
  // would cost no more there.
  claim every room, chamber in result.pairing.partners {
    survey.pins.partners.has(room)
      or all_but(room, survey, result).leads_the_unmeasured(Pair { room, chamber }, result)
  }

  // A candidate that wasn't paired is an option, unless a rival is more than 3 points better. So a
  // room keeps all the chambers that fit it best, but for any that another room fits clearly
  // better.
  spec facts = Facts { survey, pairing: result.pairing, unit: result.unit, turn: result.turn }
  claim facts.keeps_best(result.options)

  // The same goes for each step behind those options, among the spaces with no option nearer in.
  claim any layers: List<List<Pair>> {
    facts.are_layers(layers) and every it in joined(layers[1..]) { result.options.has(it) }
  }

  // At any depth, a pair is left out only if a rival beats it, or it can't be reached without going
  // back through its own room or chamber. No option is reached only that way, and none is over 15%
  // off unless it's a near miss that has a rival.
  claim facts.are_options(result.options)

  // A near miss that ties with what would be a match is an option too.
  claim facts.keeps_near_misses(result.options)

  // Giving up never leaves a match that hasn't been checked.
  claim if result.is_tangled { identical(result.pairing, survey.pins) }

  var effort = MatchingEffort { steps_left: most_steps }
  var is_tangled = false
  (settled, votes) = settle_with_turn(survey, edit effort) catch _ {
    is_tangled = true
    give_up(survey)
  }

  attempt = settled.attempt
  matching = Matching {
    pairing: attempt.spread.pairing,
    rounds: attempt.spread.rounds,
    options: settled.options(survey),
    unit: attempt.unit,
    turn: attempt.turn,
    votes,
    is_tangled,
  }

  prove attempt.turn == majority(matching.votes) and attempt.is_clear(survey)
  prove attempt.facts(survey).leaves(matching.options)

  // The matches were judged against every unmeasured space that this answer leaves with no match.
  prove every room, _ in matching.pairing.partners {
    survey.pins.partners.has(room)
      or has_all_stranded(settled.stranded, survey, matching.pairing, matching.options)
  }

  prove every room, chamber in matching.pairing.partners {
    pair = Pair { room, chamber }
    if not survey.pins.partners.has(room) {
      attempt.beside(survey, pair).leads_at_every_depth(pair)
        and attempt.beside(survey, pair).leads_the_unmeasured(pair, matching)
        and attempt.beside(survey, pair).leads_near_misses(pair)
    }
  } by {
    keeps_all_leads(
      attempt.beside(survey, Pair { room, chamber }),
      Pair { room, chamber },
      settled.stranded,
      matching,
    )
  }

  matching
}

// Returns just how many rooms `reconcile` pairs, which is quicker.
pub fn count_paired(survey: Survey, edit effort: any Effort) -> Int {
  settle_with_turn(survey, edit effort).0.attempt.spread.pairing.partners.size
}

// Matches without places, lets those pairs' doorways vote on the turn, and matches again with it.
fn settle_with_turn(survey: Survey, edit effort: any Effort) -> (Settled, List<Turn>) {
  claim if succeeds { result.0.is_sound(survey, majority(result.1)) }

  // A survey with no walls to compare isn't matched twice.
  votes: List<Turn> = if survey.notes.has_places() and survey.scan.has_places() {
    votes_for_turn(survey, settle(survey, none, edit effort).attempt.spread.pairing)
  } else {
    []
  }

  (settle(survey, majority(votes), edit effort), votes)
}

// Any match might be one that the unfinished checks would have held back, so none is kept, and only
// the pins vote.
fn give_up(survey: Survey) -> (Settled, List<Turn>) {
  claim result.0.is_sound(survey, majority(result.1))
  claim identical(result.0.attempt.spread.pairing, survey.pins)

  votes = votes_for_turn(survey, survey.pins)
  (just_pins(survey, majority(votes)), votes)
}
