// Weighs how well a room fits a chamber, given the pairs that have been made so far.
import ./account { Account, Floor, Id }
import ./pairing { Pair, Pairing, Side }
import ./survey { Survey }

// These are in thousandths of a wall's length, so 150 is 15%.
pub const size_tolerance = 150
pub const tie_margin = 30
const contradicting_door_cost = 100
const unexplained_door_cost = 60

// Returns how far apart the worse pair of walls is, in thousandths of the longer wall. With no unit
// the floors are brought to the same area, so that only their proportions count.
pub fn size_gap(room: Floor, chamber: Floor, unit: F64?) -> Int {
  scale = unit else (chamber.area() / room.area()).sqrt()
  max(
    gap(room.long_side() * scale, chamber.long_side()),
    gap(room.short_side() * scale, chamber.short_side()),
  )
}

pub fn gap(a: F64, b: F64) -> Int {
  (1000.0 * (a - b).abs() / max(a, b)).round().to_int_clamped(0, 1000)
}

// One account's doorways and partners, indexed by space.
type Index { exits: Map<Id, List<Id>> = Map(), partners: Map<Id, List<Id>> = Map() }

fn Index.new(account: Account, pairing: Pairing, side: Side) -> Index {
  var index = Index {}
  for door in account.doors {
    index.exits.get_or_insert(door.from, []).push(door.to)
    index.exits.get_or_insert(door.to, []).push(door.from)
  }

  for pair in pairing.pairs() {
    index.partners.get_or_insert(pair.on(side), []).push(pair.on(side.other()))
  }

  index
}

fn Index.unpaired_neighbors(self, id: Id) -> List<Id> {
  (@exits.get(id) else return []).filter(next => not @partners.has(next))
}

// Counts the doorways from `id` to paired spaces that `counterpart` lacks in the other account.
fn Index.contradictions(self, id: Id, other: Account, counterpart: Id) -> Int {
  (@exits.get(id) else return 0).count(next => {
    partners = @partners.get(next) else return false
    not partners.any(partner => other.has_door(counterpart, partner))
  })
}

pub type Evidence { survey: read Survey, unit: F64?, notes: Index, scan: Index }

pub fn Evidence.new(survey: Survey, pairing: Pairing, unit: F64?) -> Evidence {
  notes = Index(survey.notes, pairing, :notes)
  scan = Index(survey.scan, pairing, :scan)
  Evidence { survey, unit, notes, scan }
}

// A space that wasn't measured could be any size, but never beats a measured one on that.
fn Evidence.size_cost(self, pair: Pair) -> Int {
  room = @survey.notes.floor(pair.room) else return size_tolerance
  chamber = @survey.scan.floor(pair.chamber) else return size_tolerance
  size_gap(room, chamber, @unit)
}

// Returns the pairs that could lie one doorway beyond this one in both accounts.
pub fn Evidence.beyond(self, pair: Pair) -> List<Pair> {
  chambers = @scan.unpaired_neighbors(pair.chamber)
  @notes.unpaired_neighbors(pair.room)
    .flat_map(room => chambers.map(chamber => Pair { room, chamber }))
    .filter(next => @size_cost(next) <= size_tolerance and not @survey.ruled_out.has(next))
}

// Counts the doorways that lead on to a space for which the other account has nothing. This is what
// tells apart two rooms of one size, when only one of them has an annex.
fn Evidence.unexplained_doors(self, pair: Pair) -> Int {
  rooms = @notes.unpaired_neighbors(pair.room)
  chambers = @scan.unpaired_neighbors(pair.chamber)
  onward = @beyond(pair)
  explained = min(
    rooms.count(room => onward.any(next => next.room == room)),
    chambers.count(chamber => onward.any(next => next.chamber == chamber)),
  )

  rooms.size + chambers.size - 2 * explained
}

// A perfect fit is 0.
pub fn Evidence.misfit(self, pair: Pair) -> Int {
  contradictions = @notes.contradictions(pair.room, @survey.scan, pair.chamber)
    + @scan.contradictions(pair.chamber, @survey.notes, pair.room)

  @size_cost(pair)
    + contradicting_door_cost * contradictions
    + unexplained_door_cost * @unexplained_doors(pair)
}

pub data Candidate { pair: Pair, misfit: Int }

// Returns each pair that could lie one doorway beyond any of these, once.
pub fn Evidence.candidates(self, from: [Pair]) -> List<Candidate> {
  var seen = Set<Pair>(), found = List<Candidate>()
  for pair in from.flat_map(known => @beyond(known)) {
    if seen.has(pair) { continue }
    seen.add(pair)
    found.push(Candidate { pair, misfit: @misfit(pair) })
  }

  found
}
