// The whole answer: which rooms are paired, which are ambiguous, and how long the old unit was.
import ./account { Id }
import ./pairing { Pair, Pairing, Side }
import ./place { Turn }

// `options` has the pairs that ambiguous spaces could still make. `unit` is in metres. `turn`
// brings the notes' walls round to the scan's, and `votes` has all that were cast, for it or not.
// `is_tangled` means that the matches took too much work to check, so that none was made.
pub data Matching {
  pairing: Pairing,
  rounds: Map<Id, Int>,
  options: List<Pair>,
  unit: F64?,
  turn: Turn?,
  votes: List<Turn> = [],
  is_tangled: Bool = false,
}

pub table Status | label: Str {
  pinned         | "Pinned"
  matched        | "Matched"
  ambiguous      | "Ambiguous"
  unmatched      | "No match"
}

// What the claims mean by a space with no match, and by a space's counterpart.
pub spec fn Matching.is_unmatched(self, side: Side, id: Id) -> Bool {
  not @pairing.is_paired(side, id) and every option in @options { option.on(side) != id }
}

pub spec fn Matching.could_be(self, side: Side, id: Id, other: Id) -> Bool {
  pair = side.pair(id, other)
  if @pairing.is_paired(side, id) { @pairing.has(pair) } else { @options.has(pair) }
}

// Returns what a space is paired with, or else all that it could be.
pub fn Matching.counterparts(self, side: Side, id: Id) -> List<Id> {
  claim every other: Id { result.has(other) == @could_be(side, id, other) }
  claim result.is_empty() == @is_unmatched(side, id)

  partners = @pairing.partners_of(side, id)
  if not partners.is_empty() { return partners.sorted() }
  @options.filter(pair => pair.on(side) == id).map(pair => pair.on(side.other()))
}

pub fn Matching.status(self, side: Side, id: Id) -> Status {
  claim (result is :pinned | :matched) == @pairing.is_paired(side, id)
  claim if side == :notes and @pairing.partners.has(id) { (result == :matched) == @rounds.has(id) }
  claim (result == :unmatched) == @is_unmatched(side, id)

  if @pairing.pairs().first_where(it => it.on(side) == id) is some(pair) {
    return if @rounds.has(pair.room) { :matched } else { :pinned }
  }

  if @options.any(pair => pair.on(side) == id) { :ambiguous } else { :unmatched }
}
