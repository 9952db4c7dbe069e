// One description of the tomb, which is either the excavator's notes or the scan.
import json { Json }
import unicode
import ./place { Number, Place, Wall }

pub type Id = Int

pub type Hundredths = Decimal(2)

// A length in the account's own unit. The limit leaves room for notes that were kept in
// millimetres.
pub type Measure = Hundredths where 0 < it <= 1_000_000, "Enter a length from 0.01 to 1,000,000."

pub data Floor { length: Measure, width: Measure }

pub fn to_float(measure: Measure) -> F64 { F64(measure.units) / 100.0 }

// Two surveyors may disagree about which way is the length, so floors are compared by these.
pub fn Floor.long_side(self) -> F64 { to_float(max(@length, @width)) }
pub fn Floor.short_side(self) -> F64 { to_float(min(@length, @width)) }
pub fn Floor.area(self) -> F64 { @long_side() * @short_side() }

pub type Direction = up | right | down | left

// A room in the notes, or a chamber in the scan. It has no floor if nobody measured it.
// `direction` is where it's drawn from the space that leads to it, and is never evidence.
pub data Space { name: Text, floor: Floor? = none, note: Text = "", direction: Direction? = none }

// A doorway has no direction, so its ends are kept in order.
pub data Door { from: Id, to: Id }

pub fn door_between(a: Id, b: Id) -> Door { Door { from: min(a, b), to: max(a, b) } }

pub fn Door.other_end(self, end: Id) -> Id {
  if end == @from { @to } else { @from }
}

// `wall` is the one in the doorway's `from` space. It's kept once, so the two ends can't disagree.
data Placing { wall: Wall, from_number: Number? = none, to_number: Number? = none }

pub type Account {
  pub readonly spaces: Map<Id, Space> = Map(),
  pub readonly doors: Set<Door> = Set(),
  places: Map<Door, Placing> = Map(),
}
  // Every doorway joins two different spaces that exist.
  claim every door in @doors {
    door.from < door.to and @spaces.has(door.from) and @spaces.has(door.to)
  }
  // No place outlasts its doorway, to be taken for that of a later one.
  claim every door, _ in @places { @doors.has(door) }

pub Account is Json

pub fn Account.new() -> Account { Account {} }

pub fn Account.name(self, id: Id) -> Text { @spaces.get(id)?.name else "" }
pub fn Account.floor(self, id: Id) -> Floor? { (try @spaces.get(id)).floor }

pub fn Account.has_door(self, a: Id, b: Id) -> Bool {
  claim result == @joins(a, b)

  @doors.has(door_between(a, b))
}

pub fn Account.has_places(self) -> Bool { not @places.is_empty() }

// Returns the place in `id` of its doorway to `next`.
pub fn Account.place(self, id: Id, next: Id) -> Place? {
  claim result is none or @joins(id, next)

  placing = try @places.get(door_between(id, next))
  if id < next {
    return Place { wall: placing.wall, number: placing.from_number }
  }

  Place { wall: placing.wall.opposite(), number: placing.to_number }
}

// Returns the number, if any, of each doorway in this wall of the space.
pub fn Account.numbers_in(self, id: Id, wall: Wall) -> List<Number?> {
  claim result == @wall_numbers(id, wall)

  var found = List<Number?>()
  for door, placing in @places {
    if door.from == id and placing.wall == wall { found.push(placing.from_number) }
    if door.to == id and placing.wall.opposite() == wall { found.push(placing.to_number) }
  }

  found
}

pub fn Account.unused_id(self) -> Id { first_unused(@spaces) }

// What the claims mean by a doorway between two spaces, whichever way round it's kept.
pub spec fn Account.joins(self, a: Id, b: Id) -> Bool {
  @doors.has(Door { from: a, to: b }) or @doors.has(Door { from: b, to: a })
}

// What the claims mean by the numbers in a wall.
pub spec fn Account.wall_numbers(self, id: Id, wall: Wall) -> [Number?] {
  @places.keys().flat_map(door => {
    if (door.from == id or door.to == id)
        and @place(id, door.other_end(id)) is some(place)
        and place.wall == wall {
      [place.number]
    } else {
      []
    }
  })
}

pub fn first_unused<T>(records: Map<Id, T>) -> Id {
  var id = records.size
  while records.has(id) { id += 1 }
  id
}

// Case and spacing don't tell two names apart.
pub fn Account.named(self, name: Str) -> Id? {
  wanted = unicode.name_key(name)
  for id, space in @spaces {
    if unicode.name_key(space.name) == wanted { return id }
  }

  none
}

pub fn Account.neighbors(self, id: Id) -> List<Id> {
  var found = List<Id>()
  for door in @doors {
    if door.from == id { found.push(door.to) }
    if door.to == id { found.push(door.from) }
  }

  found.sorted()
}

pub fn Account.put(edit self, id: Id, space: Space) { @spaces[id] = space }

pub fn Account.connect(edit self, a: Id, b: Id) {
  if a != b and @spaces.has(a) and @spaces.has(b) { @doors.add(door_between(a, b)) }
}

// Sets or clears the place in `id` of its doorway to `next`.
pub fn Account.set_place(edit self, id: Id, next: Id, place: Place?) {
  require @has_door(id, next)
  claim identical(@spaces, old @spaces) and identical(@doors, old @doors)
  claim @place(id, next) == place

  // From the other side it's in the opposite wall, and keeps its number only if that's the same.
  spec far = old @place(next, id)
  claim @place(next, id)?.wall == place?.wall.opposite()
  claim @place(next, id)?.number
    == if @place(next, id)?.wall == far?.wall { far?.number } else { none }
  claim every a: Id, b: Id {
    door_between(a, b) == door_between(id, next) or @place(a, b) == old @place(a, b)
  }

  door = door_between(id, next)
  near = place else return @places.retain((other, _) => other != door)
  far_number = if @place(id, next)?.wall == near.wall { @place(next, id)?.number } else { none }
  @places[door] = if id < next {
    Placing { wall: near.wall, from_number: near.number, to_number: far_number }
  } else {
    Placing { wall: near.wall.opposite(), from_number: far_number, to_number: near.number }
  }
}

pub fn Account.disconnect(edit self, id: Id) {
  @places.retain((door, _) => door.from != id and door.to != id)
  @doors.retain(door => door.from != id and door.to != id)
}

pub fn Account.remove(edit self, id: Id) {
  @disconnect(id)
  @spaces.retain((other, _) => other != id)
}
