// Looks for the rivals of a match that a comparison of the candidates' scores overlooks: those that
// lie behind ambiguous rooms, those that score badly only for want of a measurement, and those that
// are just too far off to be candidates.
import ./account { Id }
import ./ambiguity { open_options }
import ./effort { Effort }
import ./evidence { Evidence, tie_margin }
import ./fit { Facts, are_rivals }
import ./matching { Matching }
import ./near_misses { tying_near_misses }
import ./pairing { Pair, Pairing, Side, all_pairs }
import ./reach { still_reached }
import ./routes { Routes }
import ./survey { Survey }

// The unmeasured spaces that have no match.
pub type Stranded = Set<(Side, Id)>

pub spec fn has_all_stranded(
  stranded: Stranded,
  survey: Survey,
  pairing: Pairing,
  options: [Pair],
) -> Bool {
  every side: Side {
    every id, space in survey.account(side).spaces {
      if space.floor is none
          and not pairing.is_paired(side, id)
          and every it in options { it.on(side) != id } {
        stranded.has((side, id))
      }
    }
  }
}

pub fn stranded_spaces(survey: Survey, pairing: Pairing, options: [Pair]) -> Stranded {
  claim has_all_stranded(result, survey, pairing, options)

  spaces = unmeasured(survey)
  found = spaces.filter(((side, id)) => {
    pairing.partners_of(side, id).is_empty() and options.all(it => it.on(side) != id)
  })

  prove every side: Side, id: Id {
    if spaces.has((side, id))
        and not pairing.is_paired(side, id)
        and every it in options { it.on(side) != id } {
      found.has((side, id))
    }
  }

  found
}

fn unmeasured(survey: Survey) -> Set<(Side, Id)> {
  claim every side: Side {
    every id, space in survey.account(side).spaces {
      space.floor is not none or result.has((side, id))
    }
  }

  rooms = survey.notes.spaces.keys().filter(id => survey.notes.floor(id) is none)
  chambers = survey.scan.spaces.keys().filter(id => survey.scan.floor(id) is none)
  Set.of(rooms.map(id => (Side.notes, id)) + chambers.map(id => (Side.scan, id)))
}

// Returns the rivals that fit as well as `pair`. The evidence has just the other pairs in place.
pub fn overlooked_rivals(
  evidence: Evidence,
  pair: Pair,
  stranded: Stranded,
  disputed: Set<Pair>,
  edit effort: any Effort,
) -> List<Pair> {
  spec facts = evidence.facts()
  claim if succeeds and result.is_empty() { outdoes_all(facts, pair, stranded) }

  survey = evidence.survey
  sharing = all_pairs(survey.notes.spaces.keys(), [pair.chamber])
    + all_pairs([pair.room], survey.scan.spaces.keys())
  prove every rival: Pair {
    if facts.has_both(rival) and are_rivals(rival, pair) { sharing.has(rival) }
  }

  effort.count_scoring_if_first_pin(evidence, sharing)
  misses = tying_near_misses(evidence, pair, sharing)

  prove if misses.is_empty() { facts.leads_near_misses(pair) }

  as_good_anywhere = as_good(evidence, pair, sharing, stranded)
  prove every rival: Pair {
    if fits_as_well(facts, rival, pair, stranded) { as_good_anywhere.has(rival) }
  }

  misses + in_play(evidence, as_good_anywhere, disputed, edit effort)
}

// Returns the open pairs among these that fit as well as `pair`, wherever they lie.
fn as_good(evidence: Evidence, pair: Pair, sharing: [Pair], stranded: Stranded) -> List<Pair> {
  claim every rival in sharing {
    if fits_as_well(evidence.facts(), rival, pair, stranded) { result.has(rival) }
  }

  (misfit, doorway_cost) = (evidence.misfit(pair), evidence.doorway_cost(pair))
  sharing.filter(it => {
    if it == pair or not evidence.is_open(it) { return false }
    if evidence.misfit(it) <= misfit + tie_margin { return true }
    is_stranded = stranded.has((:notes, it.room)) or stranded.has((:scan, it.chamber))
    is_stranded and evidence.doorway_cost(it) <= doorway_cost
  })
}

// Returns those of these rivals that a route leads to. It has to start at a pin, and keeps off the
// space that the rival shares with the match, so it can't owe anything to that match.
fn in_play(
  evidence: Evidence,
  rivals: [Pair],
  disputed: Set<Pair>,
  edit effort: any Effort,
) -> List<Pair> {
  spec facts = evidence.facts()
  claim if succeeds {
    every it in rivals { result.has(it) or facts.is_out_of_play(it) }
  }

  // There's seldom one, and the options are slow to find.
  if rivals.is_empty() { return [] }

  (survey, others) = (evidence.survey, evidence.pairing)
  var routes = Routes(evidence, survey.pins.pairs())
  options = open_options(evidence, disputed, edit effort)
  _ = routes.add(others.pairs())
  _ = routes.add(options)
  proof still_reached(
    facts,
    survey.pins.pairs(),
    others.pairs() + options,
    routes.starts.keys(),
    routes.steps,
  )

  var reached = List<Pair>()
  for rival in rivals {
    if routes.reach(rival, edit effort) { reached.push(rival) }
  }

  reached
}

spec fn fits_as_well(facts: Facts, rival: Pair, pair: Pair, stranded: Stranded) -> Bool {
  is_stranded = stranded.has((:notes, rival.room)) or stranded.has((:scan, rival.chamber))
  facts.has_both(rival)
    and are_rivals(rival, pair)
    and facts.is_open(rival)
    and (facts.misfit(rival) <= facts.misfit(pair) + 30
      or (is_stranded and facts.doorway_cost(rival) <= facts.doorway_cost(pair)))
}

pub spec fn outdoes_all(facts: Facts, pair: Pair, stranded: Stranded) -> Bool {
  opaque

  facts.leads_near_misses(pair) and every rival: Pair {
    if fits_as_well(facts, rival, pair, stranded) { facts.is_out_of_play(rival) }
  }
}

// A match with no overlooked rival keeps all three of fit.stet's rules.
pub proof fn keeps_all_leads(facts: Facts, pair: Pair, stranded: Stranded, matching: Matching) {
  require outdoes_all(facts, pair, stranded)
    and has_all_stranded(stranded, facts.survey, matching.pairing, matching.options)
  claim facts.leads_at_every_depth(pair) and facts.leads_the_unmeasured(pair, matching)
  claim facts.leads_near_misses(pair)
}
