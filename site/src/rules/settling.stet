// Spreads the matches again and again, until every one that's left passes its checks.
import ./ambiguity { open_options }
import ./effort { Effort, Unmetered }
import ./evidence { Evidence }
import ./fit { Facts }
import ./pairing { Pair }
import ./place { Turn }
import ./rivals { Stranded, has_all_stranded, outdoes_all, overlooked_rivals, stranded_spaces }
import ./spread { Spread, respects_pins, spread_from_pins, stands_out }
import ./survey { Survey }
import ./unit { estimate, samples }

// One spread from the pins, with the unit that it gives. `disputed` has the matches that were held
// back from it for an overlooked rival, and those rivals.
pub data Attempt { spread: Spread, unit: F64?, turn: Turn?, disputed: Set<Pair> }

// An attempt whose matches have all passed their checks, with the unmeasured spaces that they were
// checked against. The options are slow to find, so they're known only if the checks needed them.
pub data Settled { attempt: Attempt, stranded: Stranded, known_options: List<Pair>? }

// A rival may come to light only after a pair was made, as when it's reached by another way round.
// So each pair is looked at again at the end, and the spread is repeated without those that fail.
pub fn settle(survey: Survey, turn: Turn?, edit effort: any Effort) -> Settled {
  claim if succeeds { result.is_sound(survey, turn) }

  first_unit = trial_unit(survey, turn, edit effort)
  var withheld = List<Pair>(), disputed = Set<Pair>()
  loop {
    spread = spread_from_pins(survey, first_unit, turn, withheld, edit effort)
    attempt = Attempt { spread, unit: estimate(survey, spread.pairing), turn, disputed }
    matches = spread.pairing.pairs().filter(pair => not survey.pins.partners.has(pair.room))
    if matches.is_empty() {
      return Settled { attempt, stranded: Set(), known_options: none }
    }

    // What's ambiguous is known only once every match has beaten the other candidates.
    unclear = attempt.unclear_choices(survey, matches, edit effort)
    withheld.extend(unclear)
    if not unclear.is_empty() { continue }

    (stranded, known_options) = attempt.find_stranded(survey, edit effort)
    disputes = attempt.disputes(survey, matches, stranded, edit effort)
    if disputes.is_empty() {
      prove every room, chamber in spread.pairing.partners {
        survey.pins.partners.has(room) or matches.has(Pair { room, chamber })
      }

      return Settled { attempt, stranded, known_options }
    }

    for it in disputes {
      withheld.push(it.pair)
      disputed.extend([it.pair] + it.rivals)
    }
  }
}

// With no match there's nothing to check, so this takes no effort.
pub fn just_pins(survey: Survey, turn: Turn?) -> Settled {
  claim result.is_sound(survey, turn) and identical(result.attempt.spread.pairing, survey.pins)

  spread = Spread { pairing: survey.pins }
  attempt = Attempt { spread, unit: estimate(survey, survey.pins), turn, disputed: Set() }
  Settled { attempt, stranded: Set(), known_options: none }
}

// The options that are shown are always worked out in full, even in a tomb that's too tangled.
pub fn Settled.options(self, survey: Survey) -> List<Pair> fails nothing {
  claim if @known_options is some(known) {
    result == known
  } else {
    @attempt.facts(survey).leaves(result)
  }

  var effort = Unmetered {}
  @known_options else @attempt.find_options(survey, edit effort)
}

fn Attempt.find_options(self, survey: Survey, edit effort: any Effort) -> List<Pair> {
  claim if succeeds { @facts(survey).leaves(result) }

  open_options(Evidence(survey, @spread.pairing, @unit, @turn), @disputed, edit effort)
}

// Returns the unmeasured spaces that have no match, and the options if it took those to tell.
fn Attempt.find_stranded(self, survey: Survey, edit effort: any Effort) -> (Stranded, List<Pair>?) {
  claim if succeeds {
    has_all_stranded(result.0, survey, @spread.pairing, result.1 else [])
  }

  claim if succeeds and result.1 is some(options) { @facts(survey).leaves(options) }

  // Most tombs have no unmeasured space that's unpaired.
  if stranded_spaces(survey, @spread.pairing, []).is_empty() { return (Set(), none) }

  options = @find_options(survey, edit effort)
  (stranded_spaces(survey, @spread.pairing, options), options)
}

// Returns the matches that wouldn't be chosen again from among the candidates.
fn Attempt.unclear_choices(
  self,
  survey: Survey,
  matches: [Pair],
  edit effort: any Effort,
) -> List<Pair> {
  claim if succeeds and result.is_empty() {
    every pair in matches { @beside(survey, pair).is_clear_choice(pair) }
  }

  var found = List<Pair>()
  for pair in matches {
    // Skipping a backdrop that repeats the other would change which tombs get first pins.
    for others in @spread.backdrops(survey, pair) {
      if is_clear_choice(Evidence(survey, others, @unit, @turn), pair, edit effort) { continue }
      found.push(pair)
      break
    }
  }

  found
}

fn is_clear_choice(evidence: Evidence, pair: Pair, edit effort: any Effort) -> Bool {
  spec facts = evidence.facts()
  claim if succeeds { result == facts.is_clear_choice(pair) }

  candidates = evidence.candidates(evidence.pairing.pairs())
  effort.count_scoring_if_first_pin(evidence, candidates.map(it => it.pair))
  prove every it in candidates {
    facts.is_candidate(it.pair) and it.misfit == facts.misfit(it.pair)
  }

  prove every other: Pair {
    if facts.is_candidate(other) {
      any it in candidates { it.pair == other }
    }
  }

  candidates.any(it => it.pair == pair and stands_out(it, candidates))
}

// A match, and the rivals that the candidates' scores overlooked.
data Dispute { pair: Pair, rivals: List<Pair> }

fn Attempt.disputes(
  self,
  survey: Survey,
  matches: [Pair],
  stranded: Stranded,
  edit effort: any Effort,
) -> List<Dispute> {
  claim if succeeds and result.is_empty() {
    every pair in matches { outdoes_all(@beside(survey, pair), pair, stranded) }
  }

  var found = List<Dispute>()
  for pair in matches {
    rivals = @rivals_of(survey, pair, stranded, edit effort)
    if not rivals.is_empty() { found.push(Dispute { pair, rivals }) }
  }

  found
}

fn Attempt.rivals_of(
  self,
  survey: Survey,
  pair: Pair,
  stranded: Stranded,
  edit effort: any Effort,
) -> List<Pair> {
  claim if succeeds and result.is_empty() { outdoes_all(@beside(survey, pair), pair, stranded) }

  // This check can take searches, so it isn't made twice where nothing lies just past the match.
  var backdrops = @spread.backdrops(survey, pair), rivals = List<Pair>()
  if backdrops[1].partners.size == backdrops[0].partners.size { backdrops.truncate(1) }
  for at, others in backdrops {
    invariant if at > 0 and rivals.is_empty() { outdoes_all(@beside(survey, pair), pair, stranded) }

    evidence = Evidence(survey, others, @unit, @turn)
    rivals += overlooked_rivals(evidence, pair, stranded, @disputed, edit effort)
  }

  rivals
}

// One pinned room is a rough guide to the unit, and several may disagree. So this tries what each
// suggests, and takes its estimate from the trial that matches the most rooms.
fn trial_unit(survey: Survey, turn: Turn?, edit effort: any Effort) -> F64? {
  var guesses = List<F64?>(), previous = 0.0
  for sample in samples(survey, survey.pins) {
    if sample.metres < previous * 1.05 { continue }
    guesses.push(sample.metres)
    previous = sample.metres
  }

  if guesses.is_empty() { guesses.push(none) }
  trials = guesses.map(guess => spread_from_pins(survey, guess, turn, [], edit effort).pairing)
  estimate(survey, try trials.max_by(trial => trial.partners.size))
}

pub spec fn Attempt.facts(self, survey: Survey) -> Facts {
  Facts { survey, pairing: @spread.pairing, unit: @unit, turn: @turn }
}

// What's known when this pair is judged with all the others in place.
pub spec fn Attempt.beside(self, survey: Survey, pair: Pair) -> Facts {
  Facts { survey, pairing: @spread.pairing.without(pair.room), unit: @unit, turn: @turn }
}

// Whether the attempt keeps to the researchers' decisions, and each of its own matches beats the
// other candidates.
pub spec fn Attempt.is_clear(self, survey: Survey) -> Bool {
  respects_pins(@spread.pairing, survey.pins)
    and (every pair in survey.ruled_out { not @spread.pairing.has(pair) })
    and every room, chamber in @spread.pairing.partners {
      pair = Pair { room, chamber }
      @spread.rounds.has(room) != survey.pins.partners.has(room)
        and (survey.pins.partners.has(room) or @beside(survey, pair).is_clear_choice(pair))
    }
}

// Whether none of the attempt's own matches has an overlooked rival, and none was checked without
// one of the stranded spaces.
pub spec fn Settled.is_undisputed(self, survey: Survey) -> Bool {
  pairing = @attempt.spread.pairing
  every room, chamber in pairing.partners {
    pair = Pair { room, chamber }
    survey.pins.partners.has(room)
      or (outdoes_all(@attempt.beside(survey, pair), pair, @stranded)
        and has_all_stranded(@stranded, survey, pairing, @known_options else []))
  }
}

pub spec fn Settled.is_sound(self, survey: Survey, turn: Turn?) -> Bool {
  @attempt.turn == turn
    and @attempt.is_clear(survey)
    and @is_undisputed(survey)
    and if @known_options is some(options) { @attempt.facts(survey).leaves(options) }
}
