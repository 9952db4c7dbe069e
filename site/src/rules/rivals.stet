// Looks for the rivals of a match that aren't candidates, since they lie behind ambiguous rooms.
import ./ambiguity { open_options }
import ./evidence { Evidence, tie_margin }
import ./fit { Facts, are_rivals }
import ./pairing { Pair, Pairing, all_pairs }
import ./reach { still_reached }
import ./routes { Routes }
import ./survey { Survey }

// Returns the rivals that fit as well as `pair` with just the `others` in place. A route to one has
// to start at a pin and keep off the space that they share, so it can't owe anything to the match.
pub fn overlooked_rivals(
  survey: Survey,
  others: Pairing,
  unit: F64?,
  pair: Pair,
  disputed: Set<Pair>,
) -> List<Pair> {
  spec facts = Facts { survey, pairing: others, unit }
  claim if result.is_empty() { facts.leads_at_every_depth(pair) }

  evidence = Evidence(survey, others, unit)
  misfit = evidence.misfit(pair)
  sharing = all_pairs(survey.notes.spaces.keys(), [pair.chamber])
    + all_pairs([pair.room], survey.scan.spaces.keys())
  close = sharing.filter(
    it => it != pair and evidence.is_open(it) and evidence.misfit(it) <= misfit + tie_margin
  )

  prove every rival: Pair {
    if facts.has_both(rival) and are_rivals(rival, pair) { sharing.has(rival) }
  }

  prove every rival in sharing {
    if rival != pair and facts.is_open(rival) and facts.misfit(rival) <= facts.misfit(pair) + 30 {
      close.has(rival)
    }
  }

  // There's seldom one, and the options are slow to find.
  if close.is_empty() { return [] }

  var routes = Routes(evidence, survey.pins.pairs())
  options = open_options(evidence, others.pairs(), disputed)
  _ = routes.add(others.pairs())
  _ = routes.add(options)
  proof still_reached(
    facts,
    survey.pins.pairs(),
    others.pairs() + options,
    routes.starts.keys(),
    routes.steps,
  )
  prove every it: Pair {
    facts.is_reached(survey.pins.pairs(), others.pairs() + options, it) or facts.is_out_of_play(it)
  }

  reached = close.filter(it => routes.reach(it))
  prove every it in close { reached.has(it) or facts.is_out_of_play(it) }
  reached
}
