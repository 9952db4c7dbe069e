// The doorways of spaces with no match. Having none doesn't show that the other account lacks a
// space, since one miscopied length stops the matching where both accounts go on.
//
// A "way in" is a doorway from a paired or ambiguous space to one with no match, and a "group" is
// the spaces with no match that doorways join to each other.
import ./account { Door, Id }
import ./matching { Matching }
import ./pairing { Side }
import ./survey { Survey }

// Returns the ways in that the other account can't have, and the doorways inside each group that
// only those lead into.
pub fn missing_past_matches(survey: Survey, matching: Matching, side: Side) -> Set<Door> {
  doors = survey.account(side).doors
  other = survey.account(side.other())
  unmatched = unmatched_spaces(survey, matching, side)
  unmatched_in_other = unmatched_spaces(survey, matching, side.other())

  ways_in = doors.filter(door => unmatched.has(door.from) != unmatched.has(door.to))
  undecided = ways_in.filter(door => {
    inside = if unmatched.has(door.to) { door.to } else { door.from }
    allowed = unmatched_in_other.filter(next => not survey.ruled_out.has(side.pair(inside, next)))
    counterparts = matching.counterparts(side, door.other_end(inside))
    counterparts.any(counterpart => allowed.any(next => other.has_door(counterpart, next)))
  })

  inner = doors.filter(door => unmatched.has(door.from) and unmatched.has(door.to))
  with_all_behind(ways_in, inner).difference(with_all_behind(undecided, inner))
}

fn unmatched_spaces(survey: Survey, matching: Matching, side: Side) -> Set<Id> {
  Set.of(survey.account(side).spaces.keys().filter(id => matching.status(side, id) == :unmatched))
}

// Returns these ways in, and the `inner` doorways of the groups that they lead into.
fn with_all_behind(ways_in: Set<Door>, inner: Set<Door>) -> Set<Door> {
  // A group is followed to its end, however deep it goes.
  claim every door in ways_in { result.has(door) }
  claim every door in result {
    every next in inner {
      if [next.from, next.to].any(end => end == door.from or end == door.to) { result.has(next) }
    }
  }

  var reached = Set.of(ways_in.map(it => it.from)).union(Set.of(ways_in.map(it => it.to)))
  while inner.keys().first_where(it => reached.has(it.from) != reached.has(it.to)) is some(door) {
    invariant every it in ways_in { reached.has(it.from) and reached.has(it.to) }

    reached.add(door.from)
    reached.add(door.to)
  }

  inner.filter(door => reached.has(door.from)).union(ways_in)
}
