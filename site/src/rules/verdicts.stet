// What the claims mean by each of a doorway's verdicts, in README.md's terms. None of this runs.
import ./account { Door, Id }
import ./matching { Matching }
import ./pairing { Side }
import ./survey { Survey }

// One account's doorways, as they're read against the other's.
pub spec data Reading { survey: Survey, matching: Matching, side: Side }

pub spec fn Reading.has_partner(self, id: Id, partner: Id) -> Bool {
  @matching.pairing.has(@side.pair(id, partner))
}

pub spec fn Reading.other_joins(self, a: Id, b: Id) -> Bool {
  @survey.account(@side.other()).joins(a, b)
}

pub spec fn Reading.has_paired_ends(self, door: Door) -> Bool {
  @matching.pairing.is_paired(@side, door.from) and @matching.pairing.is_paired(@side, door.to)
}

// The other account has a doorway between a partner of each end.
pub spec fn Reading.is_in_both(self, door: Door) -> Bool {
  any near: Id, far: Id {
    @has_partner(door.from, near) and @has_partner(door.to, far) and @other_joins(near, far)
  }
}

// Both ends are parts of one chamber.
pub spec fn Reading.is_partition(self, door: Door) -> Bool {
  any whole: Id {
    @has_partner(door.from, whole) and @has_partner(door.to, whole)
  }
}

pub spec fn Reading.is_contradiction(self, door: Door) -> Bool {
  @has_paired_ends(door) and not @is_in_both(door) and not @is_partition(door)
}
