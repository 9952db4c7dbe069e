// Checks a room or a chamber that someone has typed, and records it.
import unicode
import ./account { Account, Direction, Floor, Id, Measure, Space }
import ./pairing { Side }
import ./place { Place }
import ./survey { Survey }

// `neighbors` has the names of the spaces that its doorways lead to. `places` says where those
// doorways are in this space, by each name's `name_key`.
pub data Entry {
  name: Text = "",
  length: Measure? = none,
  width: Measure? = none,
  neighbors: List<Text> = [],
  places: Map<Text, Place> = Map(),
  note: Text = "",
  direction: Direction? = none,
}

pub table Mistake | message: Str {
  no_name         | "Give it a name."
  name_taken      | "That name is already in use."
  one_side        | "Give both the length and the width, or neither."
  own_neighbor    | "A doorway has to lead somewhere else."
}

pub fn entry_for(source: Account, id: Id) -> Entry? {
  space = try source.spaces.get(id)
  Entry {
    name: space.name,
    length: space.floor?.length,
    width: space.floor?.width,
    neighbors: source.neighbors(id).map(it => source.name(it)),
    places: Map.of_pairs(source.neighbors(id).filter_map(it => {
      (unicode.name_key(source.name(it)), try source.place(id, it))
    })),
    note: space.note,
    direction: space.direction,
  }
}

pub fn Entry.checked_space(self) -> Space {
  name = unicode.trim(@name)
  if name.is_empty() { fail Mistake.no_name }
  if (@length is none) != (@width is none) { fail Mistake.one_side }
  if @neighbors.any(it => unicode.name_key(it) == unicode.name_key(name)) {
    fail Mistake.own_neighbor
  }

  floor: Floor? = if @length is some(length) and @width is some(width) {
    Floor { length, width }
  } else {
    none
  }

  Space { name, floor, note: unicode.trim(@note), direction: @direction }
}

// Replaces the space that has this id, or adds one if the id is none.
pub fn record(edit survey: Survey, side: Side, existing: Id?, entry: Entry) {
  claim if fails { identical(survey, old survey) }

  space = entry.checked_space()
  target = survey.account(side)
  holder = target.named(space.name)
  if holder is some(other) and other != existing {
    if existing is not none or not is_only_named(target, other) { fail Mistake.name_taken }
  }

  id = existing else holder else target.unused_id()
  before = copy target
  survey.put_space(side, id, space)
  if existing is not none { survey.disconnect(side, id) }
  connect_by_name(edit survey, side, id, entry.neighbors)
  for name in entry.neighbors {
    next = survey.account(side).named(name) else panic("it was just connected")
    place = entry.places.get(unicode.name_key(name))
    if existing is not none {
      // The entry doesn't mention the far end's number, so that's put back first.
      survey.set_place(side, next, id, before.place(next, id))
      survey.set_place(side, id, next, place)
    } else if place is some(given) {
      mention_place(edit survey, side, id, next, given)
    }
  }
}

// Such a space was made by naming it as a neighbor. Adding it fills it in, and keeps its doorways.
fn is_only_named(source: Account, id: Id) -> Bool {
  source.spaces.get(id) == Space { name: source.name(id) }
}

// A name that's new becomes an unmeasured space, so that a tomb can be entered in any order.
pub fn connect_by_name(edit survey: Survey, side: Side, id: Id, neighbors: [Text]) {
  for name in neighbors {
    known = survey.account(side).named(name)
    neighbor = known else survey.account(side).unused_id()
    if known is none {
      survey.put_space(side, neighbor, Space { name: unicode.trim(name) })
    }

    survey.connect(side, id, neighbor)
  }
}

// A place with no number leaves the doorway's number as it was, unless it's in another wall.
pub fn mention_place(edit survey: Survey, side: Side, id: Id, next: Id, place: Place) {
  known = survey.account(side).place(id, next)
  if place.number is none and known?.wall == place.wall { return }
  survey.set_place(side, id, next, place)
}
