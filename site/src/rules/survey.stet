// Everything that the team has entered or decided. Matches are worked out from this, and never
// saved.
import json { Json }
import ./account { Account, Id, Space, first_unused }
import ./pairing { Pair, Pairing, Side }
import ./place { Place }

// `room` is none if the notes don't say where it was found, or that room has been deleted.
pub data Find { number: Text, description: Text, room: Id? = none }

pub type Survey {
  pub title: Text = "Untitled tomb",
  pub readonly notes: Account,
  pub readonly scan: Account,
  pub readonly finds: Map<Id, Find> = Map(),
  pub readonly pins: Pairing = Pairing(),
  pub readonly ruled_out: Set<Pair> = Set(),
}
  // No decision or find names a space that the survey lacks, and no pair is both pinned and ruled
  // out. Every edit has to keep this, and a file that breaks it is refused.
  claim every room, chamber in @pins.partners {
    @notes.spaces.has(room)
      and @scan.spaces.has(chamber)
      and not @ruled_out.has(Pair { room, chamber })
  }
  claim every pair in @ruled_out {
    @notes.spaces.has(pair.room) and @scan.spaces.has(pair.chamber)
  }
  claim every chamber in @pins.divided { @scan.spaces.has(chamber) }
  claim every _, find in @finds {
    if find.room is some(room) { @notes.spaces.has(room) }
  }

pub Survey is Json

pub fn Survey.new(take notes: Account = Account(), take scan: Account = Account()) -> Survey {
  Survey { notes, scan }
}

pub fn Survey.account(self, side: Side) -> read Account {
  if side == :notes { @notes } else { @scan }
}

fn Survey.has_both(self, pair: Pair) -> Bool {
  @notes.spaces.has(pair.room) and @scan.spaces.has(pair.chamber)
}

pub fn Survey.put_space(edit self, side: Side, id: Id, space: Space) {
  if side == :notes { @notes.put(id, space) } else { @scan.put(id, space) }
}

pub fn Survey.connect(edit self, side: Side, a: Id, b: Id) {
  if side == :notes { @notes.connect(a, b) } else { @scan.connect(a, b) }
}

pub fn Survey.set_place(edit self, side: Side, id: Id, next: Id, place: Place?) {
  if side == :notes { @notes.set_place(id, next, place) } else { @scan.set_place(id, next, place) }
}

pub fn Survey.disconnect(edit self, side: Side, id: Id) {
  if side == :notes { @notes.disconnect(id) } else { @scan.disconnect(id) }
}

// Replaces the find that has this id, or adds one if the id is none.
pub fn Survey.put_find(edit self, id: Id?, find: Find) {
  require find.room is not some(room) or @notes.spaces.has(room)

  @finds[id else first_unused(@finds)] = find
}

pub fn Survey.remove_find(edit self, id: Id) { @finds.retain((other, _) => other != id) }

pub fn Survey.find_numbered(self, number: Str) -> Id? {
  @finds.keys().first_where(id => @finds.get(id)?.number == number)
}

pub fn Survey.pin(edit self, pair: Pair) {
  require @has_both(pair)
  claim @pins.has(pair) and identical(@pins.divided, old @pins.divided)
  claim every other in old @ruled_out { other == pair or @ruled_out.has(other) }

  @allow(pair)
  @pins.join(pair)
}

// Whether these can all be pinned without undoing a decision, or one another.
pub spec fn Survey.has_room_for(self, pairs: [Pair]) -> Bool {
  every pair in pairs {
    @has_both(pair)
      and not @ruled_out.has(pair)
      and not @pins.is_paired(:notes, pair.room)
      and not @pins.is_paired(:scan, pair.chamber)
      and every other in pairs {
        other == pair
          or (other.room != pair.room
            and (other.chamber != pair.chamber or @pins.divided.has(pair.chamber)))
      }
  }
}

pub fn Survey.pin_all(edit self, pairs: [Pair]) {
  claim if (old self).has_room_for(pairs) {
    (every pair: Pair {
      @pins.has(pair) == (pairs.has(pair) or (old @pins).has(pair))
    }) and @ruled_out == old @ruled_out
  }

  claim identical(@pins.divided, old @pins.divided)
  claim identical(@notes, old @notes) and identical(@scan, old @scan)
  claim identical(@finds, old @finds) and @title == old @title

  for at, pair in pairs {
    invariant if (old self).has_room_for(pairs) {
      (every it: Pair {
        @pins.has(it) == (pairs[..at].has(it) or (old @pins).has(it))
      }) and @ruled_out == old @ruled_out
    }

    @pin(pair)
  }
}

pub fn Survey.unpin(edit self, room: Id) { @pins.release_room(room) }

pub fn Survey.rule_out(edit self, pair: Pair) {
  require @has_both(pair)
  claim @ruled_out.has(pair) and every other in old @ruled_out { @ruled_out.has(other) }

  if @pins.has(pair) { @unpin(pair.room) }
  @ruled_out.add(pair)
}

pub fn Survey.allow(edit self, pair: Pair) { @ruled_out.retain(other => other != pair) }

// Declares that the excavator counted this chamber as several rooms, and pins those to it.
pub fn Survey.declare_division(edit self, chamber: Id, rooms: [Id]) {
  require @scan.spaces.has(chamber)

  @pins.divide(chamber)
  for room in rooms { @pin(Pair { room, chamber }) }
}

// Nothing says which of several rooms should keep the chamber, so they're all unpinned.
pub fn Survey.withdraw_division(edit self, chamber: Id) {
  rooms = @pins.partners_of(:scan, chamber)
  @pins.release_chamber(chamber)
  if rooms is [room] { @pin(Pair { room, chamber }) }
}

pub fn Survey.has_decisions(self) -> Bool {
  @pins.partners.size > 0 or @pins.divided.size > 0 or @ruled_out.size > 0
}

pub fn Survey.clear_decisions(edit self) {
  @pins = Pairing()
  @ruled_out = Set()
}

// Nothing may go on naming the space, since a later one can be given its id.
pub fn Survey.remove(edit self, side: Side, id: Id) {
  @ruled_out.retain(pair => pair.on(side) != id)
  if side == :scan {
    @pins.release_chamber(id)
    return @scan.remove(id)
  }

  @pins.release_room(id)
  for _, edit find in @finds {
    if find.room == id { find.room = none }
  }

  @notes.remove(id)
}

// Reads a saved survey. It's none if the text is anything else, or breaks a survey's claims.
pub fn read_survey(text: Str) -> Survey? { json.try_decode<Survey>(text) }

// Whatever has been done to a survey, it's the same after it's saved and read again.
pub proof fn reads_back(survey: Survey) { claim read_survey(json.encode(survey)) == survey }
