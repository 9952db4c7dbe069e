// Works out what's still possible for the rooms that the spread couldn't decide.
import ./account { Id }
import ./evidence { Candidate, Evidence, tie_margin }
import ./pairing { Pair, Side }

// Whatever lies behind an ambiguous room is ambiguous too, so this goes on through their doorways.
pub fn open_options(evidence: Evidence, paired: [Pair]) -> List<Pair> {
  claim every option in result { evidence.facts().is_open(option) }

  var options = List<Pair>(), layer = plausible(evidence.candidates(paired))
  while not layer.is_empty() {
    invariant every pair in options { evidence.facts().is_open(pair) }
    invariant every pair in layer { evidence.facts().is_open(pair) }

    options.extend(layer)
    rooms = Set.of(options.map(it => it.room))
    chambers = Set.of(options.map(it => it.chamber))
    deeper = evidence.candidates(layer)
      .filter(it => not rooms.has(it.pair.room) and not chambers.has(it.pair.chamber))
    layer = plausible(deeper)
  }

  options.sorted_by(it => (it.room, it.chamber))
}

// The candidates, grouped by each of the two spaces that they would use.
type Choices {
  by_room: Map<Id, List<Candidate>> = Map(),
  by_chamber: Map<Id, List<Candidate>> = Map(),
}

// Returns the candidates that use this one's space on the given side.
fn Choices.sharing(self, side: Side, candidate: Candidate) -> [Candidate] {
  match side {
    :notes => @by_room.get(candidate.pair.room) else panic("every room was grouped")
    :scan => @by_chamber.get(candidate.pair.chamber) else panic("every chamber was grouped")
  }
}

fn plausible(all: [Candidate]) -> List<Pair> {
  claim every pair in result {
    any it in all { it.pair == pair }
  }

  var choices = Choices {}
  for candidate in all {
    choices.by_room.get_or_insert(candidate.pair.room, []).push(candidate)
    choices.by_chamber.get_or_insert(candidate.pair.chamber, []).push(candidate)
  }

  all.filter(it => not Side.all.any(side => choices.can_do_better(side, it))).map(it => it.pair)
}

// Whether the candidate's space on this side has clearly better choices, and enough of them to go
// round all who have as good a claim.
fn Choices.can_do_better(self, side: Side, candidate: Candidate) -> Bool {
  better = @sharing(side, candidate).filter(it => it.misfit + tie_margin < candidate.misfit)
  var claimants = Set<Id>()
  for choice in better {
    for rival in @sharing(side.other(), choice) {
      if rival.misfit <= choice.misfit + tie_margin { claimants.add(rival.pair.on(side)) }
    }

    if claimants.size > better.size { return false }
  }

  not better.is_empty()
}
