// Which old room is which scanned chamber. Throughout the code, a "room" is in the old notes and a
// "chamber" is in the scan.
import json { Json }
import ./account { Id }

pub data Pair { room: Id, chamber: Id }

pub fn all_pairs(rooms: [Id], chambers: [Id]) -> List<Pair> {
  claim every pair: Pair {
    result.has(pair) == (rooms.has(pair.room) and chambers.has(pair.chamber))
  }

  rooms.flat_map(room => chambers.map(chamber => Pair { room, chamber }))
}

pub table Side | noun: Str | title: Str {
  notes        | "room"    | "Old notes"
  scan         | "chamber" | "Scan"
}

pub fn Side.other(self) -> Side {
  if self == :notes { :scan } else { :notes }
}

// Pairs a space on this side with one on the other.
pub fn Side.pair(self, own: Id, other: Id) -> Pair {
  if self == :notes {
    Pair { room: own, chamber: other }
  } else {
    Pair { room: other, chamber: own }
  }
}

pub fn Pair.on(self, side: Side) -> Id {
  if side == :notes { @room } else { @chamber }
}

pub fn Pair.overlaps(self, other: Pair) -> Bool { @room == other.room or @chamber == other.chamber }

// `partners` gives each paired room's chamber, and `divided` has the chambers that a researcher has
// declared to be several old rooms.
pub type Pairing {
  pub readonly partners: Map<Id, Id> = Map(),
  pub readonly divided: Set<Id> = Set(),
}
  // Each scanned chamber has at most one old partner, unless it has been declared divided.
  // allow(slow-guard): even the largest tombs have only a few hundred rooms.
  claim every room, chamber in @partners {
    every other_room, other_chamber in @partners {
      room == other_room or chamber != other_chamber or @divided.has(chamber)
    }
  }

pub Pairing is Json

pub fn Pairing.new() -> Pairing { Pairing {} }

pub fn Pairing.has(self, pair: Pair) -> Bool { @partners.get(pair.room) == pair.chamber }
pub fn Pairing.is_taken(self, chamber: Id) -> Bool { @partners.any((_, other) => other == chamber) }

// What the claims mean by a paired space.
pub spec fn Pairing.is_paired(self, side: Side, id: Id) -> Bool {
  if side == :notes {
    @partners.has(id)
  } else {
    any _, chamber in @partners { chamber == id }
  }
}

pub fn Pairing.pairs(self) -> List<Pair> {
  claim every pair: Pair {
    result.has(pair) == (@partners.get(pair.room) == pair.chamber)
  }

  @partners.map((room, chamber) => Pair { room, chamber })
}

// Returns the spaces in the other account that this one is paired with.
pub fn Pairing.partners_of(self, side: Side, id: Id) -> List<Id> {
  claim every other: Id { result.has(other) == @has(side.pair(id, other)) }
  claim result.is_empty() == not @is_paired(side, id)
  claim if side == :notes and @partners.get(id) is some(chamber) { result == [chamber] }

  if side == :notes { return [@partners.get(id) else return []] }
  @pairs().filter(pair => pair.chamber == id).map(pair => pair.room)
}

// Unless the chamber is divided, the room takes the place of any partner that it had.
pub fn Pairing.join(edit self, pair: Pair) {
  claim @has(pair) and identical(@divided, old @divided)
  claim every room, chamber in old @partners {
    if room != pair.room and (chamber != pair.chamber or @divided.has(chamber)) {
      @partners.get(room) == chamber
    }
  }

  claim every room, chamber in @partners {
    room == pair.room or (old @partners).get(room) == chamber
  }

  if not @divided.has(pair.chamber) { @partners.retain((_, chamber) => chamber != pair.chamber) }
  @partners[pair.room] = pair.chamber
}

pub fn Pairing.release_room(edit self, room: Id) { @partners.retain((other, _) => other != room) }

pub fn Pairing.without(self, room: Id) -> Pairing {
  claim every other: Id {
    result.partners.get(other) == if other == room { none } else { @partners.get(other) }
  }

  var others = copy self
  others.release_room(room)
  others
}

pub fn Pairing.divide(edit self, chamber: Id) { @divided.add(chamber) }

// Leaves the chamber undivided, and with no partner.
pub fn Pairing.release_chamber(edit self, chamber: Id) {
  @partners.retain((_, other) => other != chamber)
  @divided.retain(other => other != chamber)
}
