// Spreads the matches again and again, until every one that's left passes its checks.
import ./ambiguity { open_options }
import ./effort { Effort, Unmetered }
import ./evidence { Evidence }
import ./fit { Facts }
import ./matching { Matching }
import ./pairing { Pair, Pairing }
import ./place { Turn }
import ./rivals { Stranded, has_all_stranded, outdoes_all, overlooked_rivals, stranded_spaces }
import ./spread { Spread, respects_pins, spread_from_pins, stands_out }
import ./survey { Survey }
import ./unit { estimate, samples }

// `disputed` has the matches that an overlooked rival has held back, and those rivals. The options
// are slow to find, so they're here only if the checks needed them.
pub data Attempt {
  spread: Spread,
  unit: F64?,
  turn: Turn?,
  disputed: Set<Pair>,
  options: List<Pair>? = none,
  stranded: Stranded,
}

// Until the options are known, any unmeasured space that's unpaired may have no match.
pub fn Attempt.new(
  survey: Survey,
  take spread: Spread,
  turn: Turn?,
  take disputed: Set<Pair>,
) -> Attempt {
  (unit, stranded) = (estimate(survey, spread.pairing), stranded_spaces(survey, spread.pairing, []))
  Attempt { spread, unit, turn, disputed, stranded }
}

pub spec fn Attempt.facts(self, survey: Survey) -> Facts {
  Facts { survey, pairing: @spread.pairing, unit: @unit, turn: @turn }
}

fn Attempt.find_options(self, survey: Survey, edit effort: any Effort) -> List<Pair> {
  claim if succeeds { @facts(survey).leaves(result) }

  evidence = Evidence(survey, @spread.pairing, @unit, @turn)
  open_options(evidence, @disputed, edit effort)
}

pub fn Attempt.matching(self, survey: Survey) -> Matching fails nothing {
  claim identical(result.pairing, @spread.pairing) and identical(result.rounds, @spread.rounds)
  claim identical(result.unit, @unit) and result.turn == @turn
  claim if @options is some(known) {
    result.options == known
  } else {
    @facts(survey).leaves(result.options)
  }

  var effort = Unmetered {}
  options = @options else @find_options(survey, edit effort)
  Matching { pairing: @spread.pairing, rounds: @spread.rounds, options, unit: @unit, turn: @turn }
}

// What's known when this pair is judged with all the others in place.
pub spec fn Attempt.beside(self, survey: Survey, pair: Pair) -> Facts {
  Facts { survey, pairing: @spread.pairing.without(pair.room), unit: @unit, turn: @turn }
}

// Whether the attempt keeps to the researchers' decisions, and each of its own matches beats the
// other candidates.
pub spec fn Attempt.is_clear(self, survey: Survey) -> Bool {
  respects_pins(@spread.pairing, survey.pins)
    and (every pair in survey.ruled_out { not @spread.pairing.has(pair) })
    and every room, chamber in @spread.pairing.partners {
      pair = Pair { room, chamber }
      @spread.rounds.has(room) != survey.pins.partners.has(room)
        and (survey.pins.partners.has(room) or @beside(survey, pair).is_clear_choice(pair))
    }
}

// Whether none of the attempt's own matches has an overlooked rival.
pub spec fn Attempt.is_undisputed(self, survey: Survey) -> Bool {
  every room, chamber in @spread.pairing.partners {
    pair = Pair { room, chamber }
    survey.pins.partners.has(room) or outdoes_all(@beside(survey, pair), pair, @stranded)
  }
}

pub spec fn Attempt.is_settled(self, survey: Survey, turn: Turn?) -> Bool {
  @turn == turn
    and @is_clear(survey)
    and @is_undisputed(survey)
    and has_all_stranded(@stranded, survey, @spread.pairing, @options else [])
    and if @options is some(options) { @facts(survey).leaves(options) }
}

// A rival may come to light only after a pair was made, as when it's reached by another way round.
// So each pair is looked at again at the end, and the spread is repeated without those that fail.
pub fn settle(survey: Survey, turn: Turn?, edit effort: any Effort) -> Attempt {
  claim if succeeds { result.is_settled(survey, turn) }

  unit = trial_unit(survey, turn, edit effort)
  var withheld = List<Pair>(), disputed = Set<Pair>()
  loop {
    spread = spread_from_pins(survey, unit, turn, withheld, edit effort)
    var attempt = Attempt(survey, spread, turn, disputed)
    made = spread.pairing.pairs().filter(pair => not survey.pins.partners.has(pair.room))
    contested = attempt.contested(survey, made, edit effort)
    withheld.extend(contested)

    // What's ambiguous is known only once every pair has beaten the other candidates.
    if not contested.is_empty() { continue }

    // Most tombs have no unmeasured space left over, and so no need of the options yet.
    if not made.is_empty() and not attempt.stranded.is_empty() {
      options = attempt.find_options(survey, edit effort)
      attempt.stranded = stranded_spaces(survey, spread.pairing, options)
      attempt.options = options
    }

    disputes = attempt.disputes(survey, made, edit effort)
    if disputes.is_empty() {
      prove every room, chamber in spread.pairing.partners {
        survey.pins.partners.has(room) or made.has(Pair { room, chamber })
      }

      return attempt
    }

    for it in disputes {
      withheld.push(it.pair)
      disputed.extend([it.pair] + it.rivals)
    }
  }
}

// Returns the matches that wouldn't be chosen again, both with and without the matches that lie
// just past them. Those may have been made only because they were, and would then outvote a rival
// that's as good.
fn Attempt.contested(self, survey: Survey, made: [Pair], edit effort: any Effort) -> List<Pair> {
  claim if succeeds and result.is_empty() {
    every pair in made { @beside(survey, pair).is_clear_choice(pair) }
  }

  var found = List<Pair>()
  for pair in made {
    holds_up = is_unrivalled(
      survey,
      @spread.pairing.without(pair.room),
      @unit,
      @turn,
      pair,
      edit effort,
    ) and is_unrivalled(survey, @spread.short_of(survey, pair), @unit, @turn, pair, edit effort)
    if not holds_up { found.push(pair) }
  }

  found
}

data Dispute { pair: Pair, rivals: List<Pair> }

// Looks for each match's overlooked rivals, again with and without the matches just past it.
fn Attempt.disputes(self, survey: Survey, made: [Pair], edit effort: any Effort) -> List<Dispute> {
  claim if succeeds and result.is_empty() {
    every pair in made { outdoes_all(@beside(survey, pair), pair, @stranded) }
  }

  var found = List<Dispute>()
  for pair in made {
    (others, nearer) = (@spread.pairing.without(pair.room), @spread.short_of(survey, pair))
    var rivals =
      overlooked_rivals(survey, others, @unit, @turn, pair, @stranded, @disputed, edit effort)
    if nearer.partners.size < others.partners.size {
      rivals += overlooked_rivals(
        survey,
        nearer,
        @unit,
        @turn,
        pair,
        @stranded,
        @disputed,
        edit effort,
      )
    }

    if not rivals.is_empty() { found.push(Dispute { pair, rivals }) }
  }

  found
}

fn is_unrivalled(
  survey: Survey,
  others: Pairing,
  unit: F64?,
  turn: Turn?,
  pair: Pair,
  edit effort: any Effort,
) -> Bool {
  spec facts = Facts { survey, pairing: others, unit, turn }
  claim if succeeds { result == facts.is_clear_choice(pair) }

  evidence = Evidence(survey, others, unit, turn)
  candidates = evidence.candidates(others.pairs())
  effort.count_scoring_if_first_pin(evidence, candidates.map(it => it.pair))
  prove every it in candidates {
    facts.is_candidate(it.pair) and it.misfit == facts.misfit(it.pair)
  }

  prove every other: Pair {
    if facts.is_candidate(other) {
      any it in candidates { it.pair == other }
    }
  }

  candidates.any(it => it.pair == pair and stands_out(it, candidates))
}

// One pinned room is a rough guide to the unit, and several may disagree. So this tries what each
// suggests, and takes its estimate from the trial that matches the most rooms.
fn trial_unit(survey: Survey, turn: Turn?, edit effort: any Effort) -> F64? {
  var guesses = List<F64?>(), previous = 0.0
  for sample in samples(survey, survey.pins) {
    if sample.metres < previous * 1.05 { continue }
    guesses.push(sample.metres)
    previous = sample.metres
  }

  if guesses.is_empty() { guesses.push(none) }
  trials = guesses.map(guess => spread_from_pins(survey, guess, turn, [], edit effort).pairing)
  estimate(survey, try trials.max_by(trial => trial.partners.size))
}
