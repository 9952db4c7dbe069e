// Weighs how well a room fits a chamber, given the pairs that have been made so far.
import ./account { Account, Floor, Id }
import ./fit { Facts, exits }
import ./pairing { Pair, Pairing, Side, all_pairs }
import ./place { Turn }
import ./placement { is_out_of_place }
import ./survey { Survey }

// These are in thousandths of a wall's length, so 150 is 15%.
pub const size_tolerance = 150
pub const tie_margin = 30
const near_miss_tolerance = 180
const contradicting_door_cost = 100
const misplaced_door_cost = 100
const unexplained_door_cost = 60

// Returns how far apart the worse pair of walls is, in thousandths of the longer wall. With no unit
// the floors are brought to the same area, so that only their proportions count.
pub fn size_gap(room: Floor, chamber: Floor, unit: F64?) -> Int {
  scale = unit else (chamber.area() / room.area()).sqrt()
  max(
    gap(room.long_side() * scale, chamber.long_side()),
    gap(room.short_side() * scale, chamber.short_side()),
  )
}

pub fn gap(a: F64, b: F64) -> Int {
  (1000.0 * (a - b).abs() / max(a, b)).round().to_int_clamped(0, 1000)
}

// One account's doorways and partners, indexed by space.
type Index { exits: Map<Id, List<Id>> = Map(), partners: Map<Id, List<Id>> = Map() }

spec fn listed(index: Map<Id, List<Id>>, id: Id) -> [Id] { index.get(id) else [] }

spec fn Index.describes(self, account: Account, pairing: Pairing, side: Side) -> Bool {
  (every id: Id { listed(@exits, id) == exits(account.doors.keys(), id) })
    and (every id: Id, next: Id { listed(@exits, id).has(next) == account.joins(id, next) })
    and (every id: Id, other: Id {
      listed(@partners, id).has(other) == pairing.has(side.pair(id, other))
    })
    and every id: Id { @partners.has(id) == pairing.is_paired(side, id) }
}

fn Index.new(account: Account, pairing: Pairing, side: Side) -> Index {
  claim result.describes(account, pairing, side)

  var index = Index {}
  doors = account.doors.keys()
  for at, door in doors {
    invariant index.partners.size == 0
    invariant every id: Id { listed(index.exits, id) == exits(doors[..at], id) }

    prove every id: Id {
      exits(doors[..at + 1], id) == exits(doors[..at], id) + exits([door], id)
    }

    index.exits.get_or_insert(door.from, []).push(door.to)
    index.exits.get_or_insert(door.to, []).push(door.from)
  }

  pairs = pairing.pairs()
  spec all_exits = index.exits
  for at, pair in pairs {
    invariant identical(index.exits, all_exits)
    invariant every id: Id, other: Id {
      listed(index.partners, id).has(other) == pairs[..at].has(side.pair(id, other))
    }

    invariant every id: Id {
      index.partners.has(id) == any it in pairs[..at] { it.on(side) == id }
    }

    index.partners.get_or_insert(pair.on(side), []).push(pair.on(side.other()))
  }

  index
}

fn Index.unpaired_neighbors(self, id: Id) -> List<Id> {
  claim every next: Id {
    result.has(next) == (listed(@exits, id).has(next) and not @partners.has(next))
  }

  claim result == listed(@exits, id).filter(next => not @partners.has(next))

  (@exits.get(id) else return []).filter(next => not @partners.has(next))
}

pub type Evidence {
  pub readonly survey: read Survey,
  pub readonly pairing: read Pairing,
  unit: F64?,
  turn: Turn?,
  notes: Index,
  scan: Index,
}
  claim @notes.describes(@survey.notes, @pairing, :notes)
  claim @scan.describes(@survey.scan, @pairing, :scan)

pub spec fn Evidence.facts(self) -> Facts {
  Facts { survey: @survey, pairing: @pairing, unit: @unit, turn: @turn }
}

pub fn Evidence.new(survey: Survey, pairing: Pairing, unit: F64?, turn: Turn?) -> Evidence {
  claim identical(result.facts(), Facts { survey, pairing, unit, turn })

  notes = Index(survey.notes, pairing, :notes)
  scan = Index(survey.scan, pairing, :scan)
  Evidence { survey, pairing, unit, turn, notes, scan }
}

// A space that wasn't measured could be any size, but never beats a measured one on that.
fn Evidence.size_cost(self, pair: Pair) -> Int {
  claim result == @facts().size_cost(pair)

  room = @survey.notes.floor(pair.room) else return size_tolerance
  chamber = @survey.scan.floor(pair.chamber) else return size_tolerance
  size_gap(room, chamber, @unit)
}

// Returns the pairs that could lie one doorway beyond this one in both accounts.
pub fn Evidence.beyond(self, pair: Pair) -> List<Pair> {
  claim every next: Pair { result.has(next) == @facts().leads_to(pair, next) }

  all_pairs(@notes.unpaired_neighbors(pair.room), @scan.unpaired_neighbors(pair.chamber))
    .filter(next => @size_cost(next) <= size_tolerance and not @survey.ruled_out.has(next))
}

// Returns all the pairs that are one doorway from this one in both accounts, open or not.
pub fn Evidence.around(self, pair: Pair) -> List<Pair> {
  claim every next: Pair { result.has(next) == @facts().adjoins(pair, next) }

  all_pairs(
    @notes.exits.get(pair.room) else return [],
    @scan.exits.get(pair.chamber) else return [],
  )
}

pub fn Evidence.count_around(self, pair: Pair) -> Int {
  (@notes.exits.get(pair.room)?.size else 0) * (@scan.exits.get(pair.chamber)?.size else 0)
}

pub fn Evidence.is_open(self, pair: Pair) -> Bool {
  claim result == @facts().is_open(pair)

  not @notes.partners.has(pair.room)
    and not @scan.partners.has(pair.chamber)
    and @size_cost(pair) <= size_tolerance
    and not @survey.ruled_out.has(pair)
}

// Such a pair is just too far off to be matched, but may fit as well as one that is.
pub fn Evidence.is_near_miss(self, pair: Pair) -> Bool {
  claim result == @facts().is_near_miss(pair)

  not @notes.partners.has(pair.room)
    and not @scan.partners.has(pair.chamber)
    and size_tolerance < @size_cost(pair) <= near_miss_tolerance
    and not @survey.ruled_out.has(pair)
    and @around(pair).any(it => @pairing.has(it))
}

fn Evidence.index(self, side: Side) -> read Index {
  if side == :notes { @notes } else { @scan }
}

// Returns the spaces that can't be walked to from any of the starts without going through this one,
// which is among them.
pub fn Evidence.behind(self, side: Side, id: Id, starts: Set<Pair>) -> Set<Id> {
  claim @facts().lie_behind(side, id, starts, result)

  var ahead = starts.keys().map(it => it.on(side)).filter(it => it != id), in_front = Set.of(ahead)
  while ahead.pop() is some(here) {
    invariant not in_front.has(id)
      and every it in starts { it.on(side) == id or in_front.has(it.on(side)) }
    invariant every it in in_front {
      ahead.has(it)
        or every next in listed(@index(side).exits, it) { next == id or in_front.has(next) }
    }

    fresh =
      (@index(side).exits.get(here) else continue).filter(it => it != id and not in_front.has(it))
    in_front.extend(fresh)
    ahead.extend(fresh)
  }

  prove every here: Id, next: Id {
    if @survey.account(side).joins(here, next) and in_front.has(next) {
      here == id or in_front.has(here)
    }
  }

  var spaces = Set.of(@survey.account(side).spaces.keys().filter(it => not in_front.has(it)))
  spaces.add(id)
  prove every it: Id {
    spaces.has(it) == (it == id or (@survey.account(side).spaces.has(it) and not in_front.has(it)))
  }

  spaces
}

// Counts the pair's doorways on this side that lead to a paired space, and that the other side
// lacks.
fn Evidence.contradictions(self, side: Side, pair: Pair) -> Int {
  claim result == @facts().contradictions(side, pair)

  neighbors = @index(side).exits.get(pair.on(side)) else return 0
  proof count_same(
    neighbors,
    next => @contradicts(side, pair, next),
    next => @facts().contradicts(side, pair, next),
  )
  neighbors.count(next => @contradicts(side, pair, next))
}

fn Evidence.contradicts(self, side: Side, pair: Pair, next: Id) -> Bool {
  claim result == @facts().contradicts(side, pair, next)

  partners = @index(side).partners.get(next) else return false
  prove every it: Id { partners.has(it) == @pairing.has(side.pair(next, it)) }
  not partners.any(it => @survey.account(side.other()).has_door(pair.on(side.other()), it))
}

// Counts the room's doorways to existing pairs that would be out of place.
fn Evidence.misplaced_doors(self, pair: Pair) -> Int {
  claim result == @facts().misplaced_doors(pair)

  if @turn is none { return 0 }
  neighbors = @notes.exits.get(pair.room) else return 0
  neighbors.count(room => @is_misplaced_to(pair, room))
}

fn Evidence.is_misplaced_to(self, pair: Pair, room: Id) -> Bool {
  claim result == @facts().is_misplaced_to(pair, room)

  chamber = @pairing.partners.get(room) else return false
  is_out_of_place(@survey, @turn, pair, Pair { room, chamber })
}

// Counts the doorways that lead on to a space for which the other account has nothing. This is what
// tells apart two rooms of one size, when only one of them has an annex.
fn Evidence.unexplained_doors(self, pair: Pair) -> Int {
  claim result == @facts().unexplained_doors(pair)

  rooms = @notes.unpaired_neighbors(pair.room)
  chambers = @scan.unpaired_neighbors(pair.chamber)
  onward = @beyond(pair)
  prove rooms == @facts().free_exits(:notes, pair)
  prove chambers == @facts().free_exits(:scan, pair)
  proof count_same(
    rooms,
    room => onward.any(next => next.room == room),
    room => @facts().is_explained(:notes, pair, room),
  )
  proof count_same(
    chambers,
    chamber => onward.any(next => next.chamber == chamber),
    chamber => @facts().is_explained(:scan, pair, chamber),
  )
  explained = min(
    rooms.count(room => onward.any(next => next.room == room)),
    chambers.count(chamber => onward.any(next => next.chamber == chamber)),
  )

  rooms.size + chambers.size - 2 * explained
}

// A perfect fit is 0.
pub fn Evidence.misfit(self, pair: Pair) -> Int {
  claim result == @facts().misfit(pair)

  contradictions = @contradictions(:notes, pair) + @contradictions(:scan, pair)

  @size_cost(pair)
    + contradicting_door_cost * contradictions
    + misplaced_door_cost * @misplaced_doors(pair)
    + unexplained_door_cost * @unexplained_doors(pair)
}

// Returns the part of a pair's misfit that its doorways give.
pub fn Evidence.doorway_cost(self, pair: Pair) -> Int {
  claim result == @facts().doorway_cost(pair)

  @misfit(pair) - @size_cost(pair)
}

pub data Candidate { pair: Pair, misfit: Int }

// Returns each pair that could lie one doorway beyond any of these, once.
pub fn Evidence.candidates(self, from: [Pair]) -> List<Candidate> {
  claim every it in result {
    it.misfit == @facts().misfit(it.pair)
      and any known in from { @facts().leads_to(known, it.pair) }
  }

  claim every known in from {
    every next: Pair {
      if @facts().leads_to(known, next) {
        any it in result { it.pair == next }
      }
    }
  }

  var seen = Set<Pair>(), found = List<Candidate>()
  reached = from.flat_map(known => @beyond(known))
  prove every known in from {
    every next in @beyond(known) { reached.has(next) }
  }

  for at, pair in reached {
    invariant every it in seen {
      any kept in found { kept.pair == it }
    }

    invariant every it in reached[..at] { seen.has(it) }
    invariant every it in found {
      reached.has(it.pair) and it.misfit == @facts().misfit(it.pair)
    }

    if seen.has(pair) { continue }
    seen.add(pair)
    found.push(Candidate { pair, misfit: @misfit(pair) })
  }

  found
}
