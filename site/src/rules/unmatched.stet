// The doorways of spaces with no match. Having none doesn't show that the other account lacks a
// space, since one miscopied length stops the matching where both accounts go on.
//
// A "way in" is a doorway from a paired or ambiguous space to one with no match, and a "group" is
// the spaces with no match that doorways join to each other.
import ./account { Door, Id }
import ./matching { Matching }
import ./pairing { Side }
import ./survey { Survey }
import ./verdicts { Reading }

// Returns the ways in that the other account can't have, and the doorways inside each group that
// only those lead into.
pub fn missing_past_matches(survey: Survey, matching: Matching, side: Side) -> Set<Door> {
  spec reading = Reading { survey, matching, side }
  claim every door: Door { result.has(door) == reading.is_lost(door) }

  doors = survey.account(side).doors
  unmatched = unmatched_spaces(survey, matching, side)
  unmatched_in_other = unmatched_spaces(survey, matching, side.other())

  ways_in = doors.filter(door => unmatched.has(door.from) != unmatched.has(door.to))
  prove every door: Door { ways_in.has(door) == reading.is_way_in(door) }
  var undecided = Set<Door>()
  for way in ways_in {
    invariant every door: Door {
      undecided.has(door) == (reading.is_undecided_way_in(door) and not _rest.has(door))
    }

    inside = if unmatched.has(way.to) { way.to } else { way.from }
    goes_on =
      other_goes_on(survey, matching, side, way.other_end(inside), inside, unmatched_in_other)
    prove goes_on == reading.is_undecided_way_in(way)
    if goes_on { undecided.add(way) }
  }

  prove every door: Door { undecided.has(door) == reading.is_undecided_way_in(door) }

  inner = doors.filter(door => unmatched.has(door.from) and unmatched.has(door.to))
  prove every door: Door { inner.has(door) == reading.is_inner(door) }
  proof same_groups(reading, inner)
  prove every id: Id {
    is_behind(ways_in, inner, id)
      == any way: Door { reading.is_way_in(way) and reading.leads_into(way, id) }
  }

  prove every id: Id {
    is_behind(undecided, inner, id) == any way: Door {
      reading.is_undecided_way_in(way) and reading.leads_into(way, id)
    }
  }

  with_all_behind(ways_in, inner).difference(with_all_behind(undecided, inner))
}

// Whether a counterpart of `outside` has a doorway to one of the `free` spaces that `inside` might
// be.
fn other_goes_on(
  survey: Survey,
  matching: Matching,
  side: Side,
  outside: Id,
  inside: Id,
  free: Set<Id>,
) -> Bool {
  proved require every id: Id {
    free.has(id)
      == (survey.account(side.other()).spaces.has(id) and matching.is_unmatched(side.other(), id))
  }

  claim result == Reading { survey, matching, side }.other_goes_on(outside, inside)

  other = survey.account(side.other())
  allowed = free.filter(next => not survey.ruled_out.has(side.pair(inside, next)))
  prove every counterpart: Id, next: Id {
    if other.joins(counterpart, next) {
      allowed.has(next)
        == (matching.is_unmatched(side.other(), next)
          and not survey.ruled_out.has(side.pair(inside, next)))
    }
  }

  counterparts = matching.counterparts(side, outside)
  counterparts.any(counterpart => allowed.any(next => other.has_door(counterpart, next)))
}

proof fn same_groups(reading: Reading, inner: Set<Door>) {
  require every door: Door { inner.has(door) == reading.is_inner(door) }
  claim every a: Id, b: Id { are_linked(inner, a, b) == reading.are_grouped(a, b) }
}

fn unmatched_spaces(survey: Survey, matching: Matching, side: Side) -> Set<Id> {
  claim every id: Id {
    result.has(id) == (survey.account(side).spaces.has(id) and matching.is_unmatched(side, id))
  }

  Set.of(survey.account(side).spaces.keys().filter(id => matching.status(side, id) == :unmatched))
}

spec fn is_closed(doors: Set<Door>, region: Set<Id>) -> Bool {
  every door in doors { region.has(door.from) == region.has(door.to) }
}

// Whether these doorways lead from one space to the other.
spec fn are_linked(doors: Set<Door>, a: Id, b: Id) -> Bool {
  every region: Set<Id> {
    if is_closed(doors, region) { region.has(a) == region.has(b) }
  }
}

spec fn is_behind(ways_in: Set<Door>, inner: Set<Door>, id: Id) -> Bool {
  any way in ways_in {
    are_linked(inner, way.from, id) or are_linked(inner, way.to, id)
  }
}

// Returns these ways in, and the `inner` doorways of the groups that they lead into.
fn with_all_behind(ways_in: Set<Door>, inner: Set<Door>) -> Set<Door> {
  // A group is followed to its end, however deep it goes, and no other group is touched.
  claim every door: Door {
    result.has(door)
      == (ways_in.has(door) or (inner.has(door) and is_behind(ways_in, inner, door.from)))
  }

  var reached = Set.of(ways_in.map(it => it.from)).union(Set.of(ways_in.map(it => it.to)))
  while inner.keys().first_where(it => reached.has(it.from) != reached.has(it.to)) is some(door) {
    invariant every it in ways_in { reached.has(it.from) and reached.has(it.to) }
    invariant every id in reached { is_behind(ways_in, inner, id) }

    prove every id: Id {
      are_linked(inner, id, door.from) == are_linked(inner, id, door.to)
    }

    reached.add(door.from)
    reached.add(door.to)
  }

  prove is_closed(inner, reached)
  inner.filter(door => reached.has(door.from)).union(ways_in)
}
