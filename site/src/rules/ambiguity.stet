// Works out what's still possible for the rooms that the spread couldn't decide.
import ./account { Id }
import ./evidence { Candidate, Evidence, tie_margin }
import ./fit { joined }
import ./pairing { Pair, Side }

// Whatever lies behind an ambiguous room is ambiguous too, so this goes on through their doorways.
pub fn open_options(evidence: Evidence, paired: [Pair]) -> List<Pair> {
  spec facts = evidence.facts()
  proved require paired == facts.pairing.pairs()
  claim every option in result { facts.is_open(option) }
  claim facts.keeps_best(result)
  claim any layers: List<List<Pair>> {
    facts.are_layers(layers) and is_permutation(result, joined(layers[1..]))
  }

  var options = List<Pair>(), layers: List<List<Pair>> = [copy paired]
  loop {
    invariant layers.size >= 1 and layers[0] == paired and options == joined(layers[1..])

    // Each layer was judged against just the ones before it, so a later one can't spoil it.
    invariant every depth in 1..layers.size {
      facts.keeps_ties(layers[depth - 1], joined(layers[1..depth]), layers[depth])
    }

    layer = next_layer(evidence, layers[layers.size - 1], options)
    options.extend(layer)
    layers.push(layer)
    if layer.is_empty() { break }
  }

  prove facts.are_layers(layers)
  prove facts.keeps_ties(paired, [], layers[1])
  prove every pair: Pair { facts.is_next(paired, [], pair) == facts.is_candidate(pair) }
  prove facts.keeps_best(layers[1])
  prove every pair in layers[1] { options.has(pair) }
  options.sorted_by(it => (it.room, it.chamber))
}

// A space stays in the first layer that has it, or else the search would walk back along its own
// path.
fn next_layer(evidence: Evidence, before: [Pair], earlier: [Pair]) -> List<Pair> {
  spec facts = evidence.facts()
  claim every pair in result { facts.is_open(pair) }
  claim facts.keeps_ties(before, earlier, result)

  rooms = Set.of(earlier.map(it => it.room))
  chambers = Set.of(earlier.map(it => it.chamber))
  fresh = evidence.candidates(before)
    .filter(it => not rooms.has(it.pair.room) and not chambers.has(it.pair.chamber))
  prove every it in fresh {
    facts.is_next(before, earlier, it.pair) and it.misfit == facts.misfit(it.pair)
  }

  prove every pair: Pair {
    if facts.is_next(before, earlier, pair) {
      any it in fresh { it.pair == pair }
    }
  }

  plausible(fresh)
}

// The candidates, grouped by each of the two spaces that they would use.
type Choices {
  by_room: Map<Id, List<Candidate>> = Map(),
  by_chamber: Map<Id, List<Candidate>> = Map(),
}

// Returns the candidates that use this one's space on the given side.
fn Choices.sharing(self, side: Side, candidate: Candidate) -> [Candidate] {
  match side {
    :notes => @by_room.get(candidate.pair.room) else panic("every room was grouped")
    :scan => @by_chamber.get(candidate.pair.chamber) else panic("every chamber was grouped")
  }
}

fn plausible(all: [Candidate]) -> List<Pair> {
  claim every pair in result {
    any it in all { it.pair == pair }
  }

  claim every it in all {
    result.has(it.pair) or any rival in all {
      (rival.pair.room == it.pair.room or rival.pair.chamber == it.pair.chamber)
        and rival.misfit + 30 < it.misfit
    }
  }

  var choices = Choices {}
  for candidate in all {
    invariant every room, group in choices.by_room {
      every it in group { all.has(it) and it.pair.room == room }
    }

    invariant every chamber, group in choices.by_chamber {
      every it in group { all.has(it) and it.pair.chamber == chamber }
    }

    choices.by_room.get_or_insert(candidate.pair.room, []).push(candidate)
    choices.by_chamber.get_or_insert(candidate.pair.chamber, []).push(candidate)
  }

  all.filter(it => not Side.all.any(side => choices.can_do_better(side, it))).map(it => it.pair)
}

// Whether the candidate's space on this side has clearly better choices, and enough of them to go
// round all who have as good a claim.
fn Choices.can_do_better(self, side: Side, candidate: Candidate) -> Bool {
  spec group = match side {
    :notes => @by_room.get(candidate.pair.room)
    :scan => @by_chamber.get(candidate.pair.chamber)
  }

  claim if result {
    group is some(others) and any it in others { it.misfit + 30 < candidate.misfit }
  }

  better = @sharing(side, candidate).filter(it => it.misfit + tie_margin < candidate.misfit)
  var claimants = Set<Id>()
  for choice in better {
    for rival in @sharing(side.other(), choice) {
      if rival.misfit <= choice.misfit + tie_margin { claimants.add(rival.pair.on(side)) }
    }

    if claimants.size > better.size { return false }
  }

  not better.is_empty()
}
