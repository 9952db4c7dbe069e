// Weighs the candidates for each room and chamber, to decide which are worth keeping as options.
import ./account { Id }
import ./evidence { Candidate, tie_margin }
import ./pairing { Pair, Side }

// The candidates, grouped by each of the two spaces that they would use.
pub type Choices {
  pub readonly all: ProofOnly<List<Candidate>> = proof_only([]),
  by_room: Map<Id, List<Candidate>> = Map(),
  by_chamber: Map<Id, List<Candidate>> = Map(),
}
  claim every room, group in @by_room {
    every it in group { @all.has(it) and it.pair.room == room }
  }
  claim every chamber, group in @by_chamber {
    every it in group { @all.has(it) and it.pair.chamber == chamber }
  }

pub fn Choices.new() -> Choices { Choices {} }

pub fn Choices.add(edit self, candidates: [Candidate]) {
  claim @all == old @all + candidates

  @all = proof_only(@all + candidates)
  for candidate in candidates {
    @by_room.get_or_insert(candidate.pair.room, []).push(candidate)
    @by_chamber.get_or_insert(candidate.pair.chamber, []).push(candidate)
  }
}

// Returns the candidates that use this one's space on the given side.
fn Choices.sharing(self, side: Side, candidate: Candidate) -> [Candidate] {
  match side {
    :notes => @by_room.get(candidate.pair.room) else panic("every room was grouped")
    :scan => @by_chamber.get(candidate.pair.chamber) else panic("every chamber was grouped")
  }
}

pub fn Choices.is_beaten(self, candidate: Candidate) -> Bool {
  Side.all.any(
    side => @sharing(side, candidate).any(it => it.misfit + tie_margin < candidate.misfit)
  )
}

pub spec fn has_better_rival(all: [Candidate], candidate: Candidate) -> Bool {
  any rival in all {
    (rival.pair.room == candidate.pair.room or rival.pair.chamber == candidate.pair.chamber)
      and rival.misfit + 30 < candidate.misfit
  }
}

// Weighs these candidates only against each other, and returns those that are worth keeping.
pub fn plausible(all: [Candidate]) -> List<Pair> {
  claim every pair in result {
    any it in all { it.pair == pair }
  }

  claim every it in all { result.has(it.pair) or has_better_rival(all, it) }

  var choices = Choices()
  choices.add(all)
  choices.worth_keeping(all)
}

// Returns those of these candidates whose room and chamber can't do better among all the choices.
pub fn Choices.worth_keeping(self, candidates: [Candidate]) -> List<Pair> {
  claim every pair in result {
    any it in candidates { it.pair == pair }
  }

  claim every it in candidates { result.has(it.pair) or has_better_rival(@all, it) }

  var answers = Answers(), kept = List<Pair>()
  for it in candidates {
    if not @can_do_better(:notes, it, edit answers)
        and not @can_do_better(:scan, it, edit answers) {
      kept.push(it.pair)
    }
  }

  kept
}

// Whether a space's best few choices go round, by the space and how many they are. That's slow to
// work out, and the same whichever candidate they beat.
type Answers = Map<(Side, Id, Int), Bool>

// Whether the candidate's space on this side has clearly better choices, and enough of them to go
// round all who have as good a claim.
fn Choices.can_do_better(self, side: Side, candidate: Candidate, edit answers: Answers) -> Bool {
  claim if result { has_better_rival(@all, candidate) }

  better = @sharing(side, candidate).filter(it => it.misfit + tie_margin < candidate.misfit)
  if better.is_empty() { return false }

  best_few = (side, candidate.pair.on(side), better.size)
  answer = answers.get(best_few) else @go_round(side, better)
  answers[best_few] = answer
  answer
}

fn Choices.go_round(self, side: Side, better: [Candidate]) -> Bool {
  var claimants = Set<Id>()
  for choice in better {
    for rival in @sharing(side.other(), choice) {
      if rival.misfit <= choice.misfit + tie_margin { claimants.add(rival.pair.on(side)) }
    }

    if claimants.size > better.size { return false }
  }

  true
}
