// Everything that the team has entered or decided. Matches are worked out from this, and never
// saved.
import json { Json }
import ./account { Account, Id, first_unused }
import ./pairing { Pair, Pairing, Side }

// `room` is none if the notes don't say where it was found, or that room has been deleted.
pub data Find { number: Text, description: Text, room: Id? = none }

pub data Survey {
  title: Text = "Untitled tomb",
  notes: Account,
  scan: Account,
  finds: Map<Id, Find> = Map(),
  pins: Pairing = Pairing(),
  ruled_out: Set<Pair> = Set(),
}

pub Survey is Json

pub fn Survey.new() -> Survey { Survey { notes: Account(), scan: Account() } }

pub fn Survey.account(self, side: Side) -> edit Account {
  if side == :notes { @notes } else { @scan }
}

// Replaces the find that has this id, or adds one if the id is none.
pub fn Survey.put_find(edit self, id: Id?, find: Find) {
  @finds[id else first_unused(@finds)] = find
}

pub fn Survey.find_numbered(self, number: Str) -> Id? {
  @finds.keys().first_where(id => @finds.get(id)?.number == number)
}

pub fn Survey.pin(edit self, pair: Pair) {
  @allow(pair)
  @pins.join(pair)
}

pub fn Survey.rule_out(edit self, pair: Pair) {
  if @pins.has(pair) { @pins.release_room(pair.room) }
  @ruled_out.add(pair)
}

pub fn Survey.allow(edit self, pair: Pair) { @ruled_out.retain(other => other != pair) }

// Declares that the excavator counted this chamber as several rooms, and pins those to it.
pub fn Survey.declare_division(edit self, chamber: Id, rooms: [Id]) {
  @pins.divide(chamber)
  for room in rooms { @pin(Pair { room, chamber }) }
}

// Nothing says which of several rooms should keep the chamber, so they're all unpinned.
pub fn Survey.withdraw_division(edit self, chamber: Id) {
  rooms = @pins.partners_of(:scan, chamber)
  @pins.release_chamber(chamber)
  if rooms is [room] { @pin(Pair { room, chamber }) }
}

pub fn Survey.clear_decisions(edit self) {
  @pins = Pairing()
  @ruled_out = Set()
}

// Nothing may go on naming the space, since a later one can be given its id.
pub fn Survey.remove(edit self, side: Side, id: Id) {
  @account(side).remove(id)
  @ruled_out.retain(pair => pair.on(side) != id)
  if side == :scan { return @pins.release_chamber(id) }

  @pins.release_room(id)
  for _, edit find in @finds {
    if find.room == id { find.room = none }
  }
}

// Reads a saved survey. It's none if the text is anything else, or names a space that it lacks.
pub fn read_survey(text: Str) -> Survey? {
  survey = try json.try_decode<Survey>(text)
  if survey.is_consistent() { survey } else { none }
}

fn Survey.is_consistent(self) -> Bool {
  @pins.pairs().all(pair => @has_both(pair) and not @ruled_out.has(pair))
    and @ruled_out.all(pair => @has_both(pair))
    and @pins.divided.all(chamber => @scan.spaces.has(chamber))
    and @finds.all((_, find) => find.room.map(room => @notes.spaces.has(room)) else true)
}

fn Survey.has_both(self, pair: Pair) -> Bool {
  @notes.spaces.has(pair.room) and @scan.spaces.has(pair.chamber)
}
