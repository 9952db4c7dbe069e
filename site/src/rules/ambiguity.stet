// Works out what's still possible for the rooms that the spread couldn't decide.
import ./evidence { Candidate, Evidence, tie_margin }
import ./pairing { Pair, Side }

// Whatever lies behind an ambiguous room is ambiguous too, so this goes on through their doorways.
pub fn open_options(evidence: Evidence, paired: [Pair]) -> List<Pair> {
  var options = List<Pair>(), layer = plausible(evidence.candidates(paired))
  while not layer.is_empty() {
    options.extend(layer)
    rooms = Set.of(options.map(it => it.room))
    chambers = Set.of(options.map(it => it.chamber))
    deeper = evidence.candidates(layer)
      .filter(it => not rooms.has(it.pair.room) and not chambers.has(it.pair.chamber))
    layer = plausible(deeper)
  }

  options.sorted_by(it => (it.room, it.chamber))
}

fn plausible(all: [Candidate]) -> List<Pair> {
  all
    .filter(it => not can_do_better(it, :notes, all) and not can_do_better(it, :scan, all))
    .map(it => it.pair)
}

// Whether the candidate's space on this side has clearly better choices, and enough of them to go
// round all who have as good a claim.
fn can_do_better(candidate: Candidate, side: Side, all: [Candidate]) -> Bool {
  id = candidate.pair.on(side)
  better = all.filter(it => it.misfit + tie_margin < candidate.misfit and it.pair.on(side) == id)
  claimants = better.flat_map(choice => {
    wanted = choice.pair.on(side.other())
    all.filter(it => it.pair.on(side.other()) == wanted and it.misfit <= choice.misfit + tie_margin)
  })

  not better.is_empty() and Set.of(claimants.map(it => it.pair.on(side))).size <= better.size
}
