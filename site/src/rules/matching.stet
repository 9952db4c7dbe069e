// The whole answer: which rooms are paired, which are ambiguous, and how long the old unit was.
import ./account { Id }
import ./ambiguity { open_options }
import ./effort { Effort, matching_steps }
import ./evidence { Evidence }
import ./fit { Facts, joined }
import ./pairing { Pair, Pairing, Side }
import ./place { Turn }
import ./rivals {
  Stranded, has_all_stranded, keeps_all_leads, outdoes_all, overlooked_rivals, stranded_spaces,
}
import ./spread { Spread, respects_pins, spread_from_pins, stands_out }
import ./survey { Survey }
import ./turn { majority, votes_for_turn }
import ./unit { estimate, samples }

// `options` has the pairs that ambiguous spaces could still make. `unit` is in metres. `turn`
// brings the notes' walls round to the scan's, and `votes` has all that were cast, for it or not.
// `is_tangled` means that the matches took too much work to check, so that none was made.
pub data Matching {
  pairing: Pairing,
  rounds: Map<Id, Int>,
  options: List<Pair>,
  unit: F64?,
  turn: Turn?,
  votes: List<Turn> = [],
  is_tangled: Bool = false,
}

pub fn reconcile(survey: Survey, most_steps: Int = matching_steps) -> Matching {
  // No pin is overruled, and no chamber is divided but those that a researcher declared.
  claim respects_pins(result.pairing, survey.pins)

  // The page never passes its own match off as a researcher's pin, or the other way round.
  claim every room, _ in result.pairing.partners {
    result.status(:notes, room) == if survey.pins.partners.has(room) { :pinned } else { :matched }
  }

  // There's a turn exactly when one has more than half of the votes.
  claim every turn: Turn {
    (result.turn == turn) == (2 * result.votes.count(it => it == turn) > result.votes.size)
  }

  // A pair that a researcher has ruled out is never made, and is never an option.
  claim every pair in survey.ruled_out {
    not result.pairing.has(pair) and not result.options.has(pair)
  }

  // Every pair that the page made by itself is clearly better than its rivals, with all the other
  // pairs in place.
  claim every room, chamber in result.pairing.partners {
    others = Facts {
      survey,
      pairing: result.pairing.without(room),
      unit: result.unit,
      turn: result.turn,
    }

    survey.pins.partners.has(room) or others.is_clear_choice(Pair { room, chamber })
  }

  // It's also clearly better than every rival behind the rooms that would be ambiguous without it.
  claim every room, chamber in result.pairing.partners {
    others = Facts {
      survey,
      pairing: result.pairing.without(room),
      unit: result.unit,
      turn: result.turn,
    }

    survey.pins.partners.has(room) or others.leads_at_every_depth(Pair { room, chamber })
  }

  // The 15% limit hides no tie: it's clearly better than every rival that's just past that, too.
  claim every room, chamber in result.pairing.partners {
    others = Facts {
      survey,
      pairing: result.pairing.without(room),
      unit: result.unit,
      turn: result.turn,
    }

    survey.pins.partners.has(room) or others.leads_near_misses(Pair { room, chamber })
  }

  // No unmeasured space is left with no match if it could take a match's place, and its doorways
  // would cost no more there.
  claim every room, chamber in result.pairing.partners {
    others = Facts {
      survey,
      pairing: result.pairing.without(room),
      unit: result.unit,
      turn: result.turn,
    }

    survey.pins.partners.has(room) or others.leads_the_unmeasured(Pair { room, chamber }, result)
  }

  // A candidate that wasn't paired is an option, unless a rival is more than 3 points better. So a
  // room keeps all the chambers that fit it best, but for any that another room fits clearly
  // better.
  spec facts = Facts { survey, pairing: result.pairing, unit: result.unit, turn: result.turn }
  claim facts.keeps_best(result.options)

  // The same goes for each step behind those options, among the spaces with no option nearer in.
  claim any layers: List<List<Pair>> {
    facts.are_layers(layers) and every it in joined(layers[1..]) { result.options.has(it) }
  }

  // At any depth, a pair is left out only if a rival beats it, or it can't be reached without going
  // back through its own room or chamber. No option is reached only that way, and none is over 15%
  // off unless it's a near miss that has a rival.
  claim facts.are_options(result.options)

  // A near miss that ties with what would be a match is an option too.
  claim facts.keeps_near_misses(result.options)

  // Giving up never leaves a match that hasn't been checked.
  claim if result.is_tangled { identical(result.pairing, survey.pins) }

  var effort = Effort { steps_left: most_steps }
  var is_tangled = false
  (settled, votes) = settle_with_turn(survey, edit effort) catch _ {
    is_tangled = true
    just_pins(survey)
  }

  matching = Matching { ..settled.matching(survey), votes, is_tangled }
  prove settled.turn == majority(matching.votes) and settled.is_clear(survey)
  prove settled.is_undisputed(survey)
  prove settled.facts(survey).leaves(matching.options)

  // The matches were judged against every unmeasured space that this answer leaves with no match.
  prove has_all_stranded(settled.stranded, survey, matching.pairing, matching.options)
  prove every room, chamber in matching.pairing.partners {
    pair = Pair { room, chamber }
    if not survey.pins.partners.has(room) {
      settled.beside(survey, pair).leads_at_every_depth(pair)
        and settled.beside(survey, pair).leads_the_unmeasured(pair, matching)
        and settled.beside(survey, pair).leads_near_misses(pair)
    }
  } by {
    keeps_all_leads(
      settled.beside(survey, Pair { room, chamber }),
      Pair { room, chamber },
      settled.stranded,
      matching,
    )
  }

  matching
}

// Returns just how many rooms `reconcile` pairs, which is quicker.
pub fn count_paired(survey: Survey, edit effort: Effort) -> Int {
  settle_with_turn(survey, edit effort).0.spread.pairing.partners.size
}

// Matches without places, lets those pairs' doorways vote on the turn, and matches again with it.
fn settle_with_turn(survey: Survey, edit effort: Effort) -> (Attempt, List<Turn>) {
  claim if succeeds { result.0.is_settled(survey, majority(result.1)) }

  // A survey with no walls to compare isn't matched twice.
  votes: List<Turn> = if survey.notes.has_places() and survey.scan.has_places() {
    votes_for_turn(survey, settle(survey, none, edit effort).spread.pairing)
  } else {
    []
  }

  (settle(survey, majority(votes), edit effort), votes)
}

// Any match might be one that the unfinished checks would have held back, so none is kept.
fn just_pins(survey: Survey) -> (Attempt, List<Turn>) {
  claim result.0.is_settled(survey, majority(result.1))
  claim identical(result.0.spread.pairing, survey.pins)

  votes = votes_for_turn(survey, survey.pins)
  (Attempt(survey, Spread { pairing: survey.pins }, majority(votes), Set()), votes)
}

// `disputed` has the matches that an overlooked rival has held back, and those rivals. The options
// are slow to find, so they're here only if the checks needed them.
data Attempt {
  spread: Spread,
  unit: F64?,
  turn: Turn?,
  disputed: Set<Pair>,
  options: List<Pair>? = none,
  stranded: Stranded,
}

// Until the options are known, any unmeasured space that's unpaired may have no match.
fn Attempt.new(
  survey: Survey,
  take spread: Spread,
  turn: Turn?,
  take disputed: Set<Pair>,
) -> Attempt {
  (unit, stranded) = (estimate(survey, spread.pairing), stranded_spaces(survey, spread.pairing, []))
  Attempt { spread, unit, turn, disputed, stranded }
}

spec fn Attempt.facts(self, survey: Survey) -> Facts {
  Facts { survey, pairing: @spread.pairing, unit: @unit, turn: @turn }
}

fn Attempt.find_options(self, survey: Survey, edit effort: Effort) -> List<Pair> {
  claim if succeeds { @facts(survey).leaves(result) }

  evidence = Evidence(survey, @spread.pairing, @unit, @turn)
  open_options(evidence, @spread.pairing.pairs(), @disputed, edit effort)
}

fn Attempt.matching(self, survey: Survey) -> Matching {
  claim identical(result.pairing, @spread.pairing) and identical(result.rounds, @spread.rounds)
  claim identical(result.unit, @unit) and result.turn == @turn
  claim if @options is some(known) {
    result.options == known
  } else {
    @facts(survey).leaves(result.options)
  }

  var effort = Effort.unlimited()
  options = @options else (@find_options(survey, edit effort) catch _ { panic("it has no limit") })
  Matching { pairing: @spread.pairing, rounds: @spread.rounds, options, unit: @unit, turn: @turn }
}

// What's known when this pair is judged with all the others in place.
spec fn Attempt.beside(self, survey: Survey, pair: Pair) -> Facts {
  Facts { survey, pairing: @spread.pairing.without(pair.room), unit: @unit, turn: @turn }
}

// Whether the attempt keeps to the researchers' decisions, and each of its own matches beats the
// other candidates.
spec fn Attempt.is_clear(self, survey: Survey) -> Bool {
  respects_pins(@spread.pairing, survey.pins)
    and (every pair in survey.ruled_out { not @spread.pairing.has(pair) })
    and every room, chamber in @spread.pairing.partners {
      pair = Pair { room, chamber }
      @spread.rounds.has(room) != survey.pins.partners.has(room)
        and (survey.pins.partners.has(room) or @beside(survey, pair).is_clear_choice(pair))
    }
}

// Whether none of the attempt's own matches has an overlooked rival.
spec fn Attempt.is_undisputed(self, survey: Survey) -> Bool {
  every room, chamber in @spread.pairing.partners {
    pair = Pair { room, chamber }
    survey.pins.partners.has(room) or outdoes_all(@beside(survey, pair), pair, @stranded)
  }
}

spec fn Attempt.is_settled(self, survey: Survey, turn: Turn?) -> Bool {
  @turn == turn
    and @is_clear(survey)
    and @is_undisputed(survey)
    and has_all_stranded(@stranded, survey, @spread.pairing, @options else [])
    and if @options is some(options) { @facts(survey).leaves(options) }
}

// A rival may come to light only after a pair was made, as when it's reached by another way round.
// So each pair is looked at again at the end, and the spread is repeated without those that fail.
fn settle(survey: Survey, turn: Turn?, edit effort: Effort) -> Attempt {
  claim if succeeds { result.is_settled(survey, turn) }

  unit = trial_unit(survey, turn, edit effort)
  var withheld = List<Pair>(), disputed = Set<Pair>()
  loop {
    spread = spread_from_pins(survey, unit, turn, withheld, edit effort)
    var attempt = Attempt(survey, spread, turn, disputed)
    made = spread.pairing.pairs().filter(pair => not survey.pins.partners.has(pair.room))
    contested = attempt.contested(survey, made, edit effort)
    withheld.extend(contested)

    // What's ambiguous is known only once every pair has beaten the other candidates.
    if not contested.is_empty() { continue }

    // Most tombs have no unmeasured space left over, and so no need of the options yet.
    if not made.is_empty() and not attempt.stranded.is_empty() {
      options = attempt.find_options(survey, edit effort)
      attempt.stranded = stranded_spaces(survey, spread.pairing, options)
      attempt.options = options
    }

    disputes = attempt.disputes(survey, made, edit effort)
    if disputes.is_empty() {
      prove every room, chamber in spread.pairing.partners {
        survey.pins.partners.has(room) or made.has(Pair { room, chamber })
      }

      return attempt
    }

    for it in disputes {
      withheld.push(it.pair)
      disputed.extend([it.pair] + it.rivals)
    }
  }
}

// Returns the matches that wouldn't be chosen again, both with and without the matches that lie
// just past them. Those may have been made only because they were, and would then outvote a rival
// that's as good.
fn Attempt.contested(self, survey: Survey, made: [Pair], edit effort: Effort) -> List<Pair> {
  claim if succeeds and result.is_empty() {
    every pair in made { @beside(survey, pair).is_clear_choice(pair) }
  }

  var found = List<Pair>()
  for pair in made {
    holds_up = is_unrivalled(
      survey,
      @spread.pairing.without(pair.room),
      @unit,
      @turn,
      pair,
      edit effort,
    ) and is_unrivalled(survey, @spread.short_of(survey, pair), @unit, @turn, pair, edit effort)
    if not holds_up { found.push(pair) }
  }

  found
}

data Dispute { pair: Pair, rivals: List<Pair> }

// Looks for each match's overlooked rivals, again with and without the matches just past it.
fn Attempt.disputes(self, survey: Survey, made: [Pair], edit effort: Effort) -> List<Dispute> {
  claim if succeeds and result.is_empty() {
    every pair in made { outdoes_all(@beside(survey, pair), pair, @stranded) }
  }

  var found = List<Dispute>()
  for pair in made {
    (others, nearer) = (@spread.pairing.without(pair.room), @spread.short_of(survey, pair))
    var rivals =
      overlooked_rivals(survey, others, @unit, @turn, pair, @stranded, @disputed, edit effort)
    if nearer.partners.size < others.partners.size {
      rivals += overlooked_rivals(
        survey,
        nearer,
        @unit,
        @turn,
        pair,
        @stranded,
        @disputed,
        edit effort,
      )
    }

    if not rivals.is_empty() { found.push(Dispute { pair, rivals }) }
  }

  found
}

fn is_unrivalled(
  survey: Survey,
  others: Pairing,
  unit: F64?,
  turn: Turn?,
  pair: Pair,
  edit effort: Effort,
) -> Bool {
  spec facts = Facts { survey, pairing: others, unit, turn }
  claim if succeeds { result == facts.is_clear_choice(pair) }

  evidence = Evidence(survey, others, unit, turn)
  candidates = evidence.candidates(others.pairs())
  effort.score(evidence, candidates.map(it => it.pair))
  prove every it in candidates {
    facts.is_candidate(it.pair) and it.misfit == facts.misfit(it.pair)
  }

  prove every other: Pair {
    if facts.is_candidate(other) {
      any it in candidates { it.pair == other }
    }
  }

  candidates.any(it => it.pair == pair and stands_out(it, candidates))
}

// One pinned room is a rough guide to the unit, and several may disagree. So this tries what each
// suggests, and takes its estimate from the trial that matches the most rooms.
fn trial_unit(survey: Survey, turn: Turn?, edit effort: Effort) -> F64? {
  var guesses = List<F64?>(), previous = 0.0
  for sample in samples(survey, survey.pins) {
    if sample.metres < previous * 1.05 { continue }
    guesses.push(sample.metres)
    previous = sample.metres
  }

  if guesses.is_empty() { guesses.push(none) }
  trials = guesses.map(guess => spread_from_pins(survey, guess, turn, [], edit effort).pairing)
  estimate(survey, try trials.max_by(trial => trial.partners.size))
}

pub table Status | label: Str {
  pinned         | "Pinned"
  matched        | "Matched"
  ambiguous      | "Ambiguous"
  unmatched      | "No match"
}

// What the claims mean by a space with no match, and by a space's counterpart.
pub spec fn Matching.is_unmatched(self, side: Side, id: Id) -> Bool {
  not @pairing.is_paired(side, id) and every option in @options { option.on(side) != id }
}

pub spec fn Matching.could_be(self, side: Side, id: Id, other: Id) -> Bool {
  pair = side.pair(id, other)
  if @pairing.is_paired(side, id) { @pairing.has(pair) } else { @options.has(pair) }
}

// Returns what a space is paired with, or else all that it could be.
pub fn Matching.counterparts(self, side: Side, id: Id) -> List<Id> {
  claim every other: Id { result.has(other) == @could_be(side, id, other) }
  claim result.is_empty() == @is_unmatched(side, id)

  partners = @pairing.partners_of(side, id)
  if not partners.is_empty() { return partners.sorted() }
  @options.filter(pair => pair.on(side) == id).map(pair => pair.on(side.other()))
}

pub fn Matching.status(self, side: Side, id: Id) -> Status {
  claim (result is :pinned | :matched) == @pairing.is_paired(side, id)
  claim if side == :notes and @pairing.partners.has(id) { (result == :matched) == @rounds.has(id) }
  claim (result == :unmatched) == @is_unmatched(side, id)

  if @pairing.pairs().first_where(it => it.on(side) == id) is some(pair) {
    return if @rounds.has(pair.room) { :matched } else { :pinned }
  }

  if @options.any(pair => pair.on(side) == id) { :ambiguous } else { :unmatched }
}
