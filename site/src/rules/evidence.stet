// Weighs how well a room fits a chamber, given the pairs that have been made so far.
import ./account { Account, Door, Floor, Id }
import ./pairing { Pair, Pairing, Side, all_pairs }
import ./survey { Survey }

// These are in thousandths of a wall's length, so 150 is 15%.
pub const size_tolerance = 150
pub const tie_margin = 30
const contradicting_door_cost = 100
const unexplained_door_cost = 60

// Returns how far apart the worse pair of walls is, in thousandths of the longer wall. With no unit
// the floors are brought to the same area, so that only their proportions count.
pub fn size_gap(room: Floor, chamber: Floor, unit: F64?) -> Int {
  scale = unit else (chamber.area() / room.area()).sqrt()
  max(
    gap(room.long_side() * scale, chamber.long_side()),
    gap(room.short_side() * scale, chamber.short_side()),
  )
}

pub fn gap(a: F64, b: F64) -> Int {
  (1000.0 * (a - b).abs() / max(a, b)).round().to_int_clamped(0, 1000)
}

// One account's doorways and partners, indexed by space.
type Index { exits: Map<Id, List<Id>> = Map(), partners: Map<Id, List<Id>> = Map() }

spec fn lists(index: Map<Id, List<Id>>, id: Id, item: Id) -> Bool {
  index.get(id) is some(items) and items.has(item)
}

spec fn Index.describes(self, account: Account, pairing: Pairing, side: Side) -> Bool {
  (every id: Id, next: Id { lists(@exits, id, next) == account.joins(id, next) })
    and (every id: Id, other: Id {
      lists(@partners, id, other) == pairing.has(side.pair(id, other))
    })
    and every id: Id { @partners.has(id) == pairing.is_paired(side, id) }
}

fn Index.new(account: Account, pairing: Pairing, side: Side) -> Index {
  claim result.describes(account, pairing, side)

  var index = Index {}
  for door in account.doors {
    invariant index.partners.size == 0
    invariant every id: Id, next: Id {
      lists(index.exits, id, next)
        == (account.joins(id, next)
          and not _rest.has(Door { from: id, to: next })
          and not _rest.has(Door { from: next, to: id }))
    }

    index.exits.get_or_insert(door.from, []).push(door.to)
    index.exits.get_or_insert(door.to, []).push(door.from)
  }

  pairs = pairing.pairs()
  spec exits = index.exits
  for at, pair in pairs {
    invariant identical(index.exits, exits)
    invariant every id: Id, other: Id {
      lists(index.partners, id, other) == pairs[..at].has(side.pair(id, other))
    }

    invariant every id: Id {
      index.partners.has(id) == any it in pairs[..at] { it.on(side) == id }
    }

    index.partners.get_or_insert(pair.on(side), []).push(pair.on(side.other()))
  }

  index
}

fn Index.unpaired_neighbors(self, id: Id) -> List<Id> {
  claim every next: Id {
    result.has(next) == (lists(@exits, id, next) and not @partners.has(next))
  }

  (@exits.get(id) else return []).filter(next => not @partners.has(next))
}

// Counts the doorways from `id` to paired spaces that `counterpart` lacks in the other account.
fn Index.contradictions(self, id: Id, other: Account, counterpart: Id) -> Int {
  (@exits.get(id) else return 0).count(next => {
    partners = @partners.get(next) else return false
    not partners.any(partner => other.has_door(counterpart, partner))
  })
}

pub type Evidence {
  pub readonly survey: read Survey,
  pub readonly pairing: read Pairing,
  pub readonly unit: F64?,
  notes: Index,
  scan: Index,
}
  claim @notes.describes(@survey.notes, @pairing, :notes)
  claim @scan.describes(@survey.scan, @pairing, :scan)

pub fn Evidence.new(survey: Survey, pairing: Pairing, unit: F64?) -> Evidence {
  notes = Index(survey.notes, pairing, :notes)
  scan = Index(survey.scan, pairing, :scan)
  Evidence { survey, pairing, unit, notes, scan }
}

// A space that wasn't measured could be any size, but never beats a measured one on that.
fn Evidence.size_cost(self, pair: Pair) -> Int {
  room = @survey.notes.floor(pair.room) else return size_tolerance
  chamber = @survey.scan.floor(pair.chamber) else return size_tolerance
  size_gap(room, chamber, @unit)
}

// Whether both spaces are free, their sizes are within 15%, and nobody has ruled the pair out.
pub spec fn Evidence.is_open(self, pair: Pair) -> Bool {
  not @pairing.is_paired(:notes, pair.room)
    and not @pairing.is_paired(:scan, pair.chamber)
    and @size_cost(pair) <= 150
    and not @survey.ruled_out.has(pair)
}

pub spec fn opens_off(survey: Survey, known: Pair, next: Pair) -> Bool {
  survey.notes.joins(known.room, next.room) and survey.scan.joins(known.chamber, next.chamber)
}

// Returns the pairs that could lie one doorway beyond this one in both accounts.
pub fn Evidence.beyond(self, pair: Pair) -> List<Pair> {
  claim every next: Pair {
    result.has(next) == (@is_open(next) and opens_off(@survey, pair, next))
  }

  all_pairs(@notes.unpaired_neighbors(pair.room), @scan.unpaired_neighbors(pair.chamber))
    .filter(next => @size_cost(next) <= size_tolerance and not @survey.ruled_out.has(next))
}

// Counts the doorways that lead on to a space for which the other account has nothing. This is what
// tells apart two rooms of one size, when only one of them has an annex.
fn Evidence.unexplained_doors(self, pair: Pair) -> Int {
  rooms = @notes.unpaired_neighbors(pair.room)
  chambers = @scan.unpaired_neighbors(pair.chamber)
  onward = @beyond(pair)
  explained = min(
    rooms.count(room => onward.any(next => next.room == room)),
    chambers.count(chamber => onward.any(next => next.chamber == chamber)),
  )

  rooms.size + chambers.size - 2 * explained
}

// A perfect fit is 0.
pub fn Evidence.misfit(self, pair: Pair) -> Int {
  contradictions = @notes.contradictions(pair.room, @survey.scan, pair.chamber)
    + @scan.contradictions(pair.chamber, @survey.notes, pair.room)

  @size_cost(pair)
    + contradicting_door_cost * contradictions
    + unexplained_door_cost * @unexplained_doors(pair)
}

pub data Candidate { pair: Pair, misfit: Int }

// Returns each pair that could lie one doorway beyond any of these, once.
pub fn Evidence.candidates(self, from: [Pair]) -> List<Candidate> {
  claim every it in result {
    @is_open(it.pair)
      and it.misfit == @misfit(it.pair)
      and any known in from { opens_off(@survey, known, it.pair) }
  }

  claim every known in from {
    every next: Pair {
      if @is_open(next) and opens_off(@survey, known, next) {
        any it in result { it.pair == next }
      }
    }
  }

  var seen = Set<Pair>(), found = List<Candidate>()
  reached = from.flat_map(known => @beyond(known))
  prove every known in from {
    every next in @beyond(known) { reached.has(next) }
  }

  for at, pair in reached {
    invariant every it in seen {
      any kept in found { kept.pair == it }
    }

    invariant every it in reached[..at] { seen.has(it) }
    invariant every it in found { reached.has(it.pair) and it.misfit == @misfit(it.pair) }

    if seen.has(pair) { continue }
    seen.add(pair)
    found.push(Candidate { pair, misfit: @misfit(pair) })
  }

  found
}
