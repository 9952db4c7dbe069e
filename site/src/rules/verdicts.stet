// What the claims mean by each of a doorway's verdicts, in README.md's terms. None of this runs.
import ./account { Door, Id }
import ./doorways { Verdict }
import ./fit { is_misplaced }
import ./matching { Matching }
import ./pairing { Side }
import ./survey { Survey }

// One account's doorways, as they're read against the other's.
pub spec data Reading { survey: Survey, matching: Matching, side: Side }

pub spec fn Reading.has_partner(self, id: Id, partner: Id) -> Bool {
  @matching.pairing.has(@side.pair(id, partner))
}

pub spec fn Reading.other_joins(self, a: Id, b: Id) -> Bool {
  @survey.account(@side.other()).joins(a, b)
}

pub spec fn Reading.has_paired_ends(self, door: Door) -> Bool {
  @matching.pairing.is_paired(@side, door.from) and @matching.pairing.is_paired(@side, door.to)
}

// The other account has a doorway between a partner of each end.
pub spec fn Reading.is_in_both(self, door: Door) -> Bool {
  any near: Id, far: Id {
    @has_partner(door.from, near) and @has_partner(door.to, far) and @other_joins(near, far)
  }
}

// The other account has it between a partner of each end, but in another place.
pub spec fn Reading.is_out_of_place(self, door: Door) -> Bool {
  any near: Id, far: Id {
    @has_partner(door.from, near)
      and @has_partner(door.to, far)
      and is_misplaced(
        @survey,
        @matching.turn,
        @side.pair(door.from, near),
        @side.pair(door.to, far),
      )
  }
}

// Both ends are parts of one chamber.
pub spec fn Reading.is_partition(self, door: Door) -> Bool {
  any whole: Id {
    @has_partner(door.from, whole) and @has_partner(door.to, whole)
  }
}

pub spec fn Reading.is_contradiction(self, door: Door) -> Bool {
  @has_paired_ends(door) and not @is_in_both(door) and not @is_partition(door)
}

pub spec fn Reading.is_unmatched(self, id: Id) -> Bool { @matching.is_unmatched(@side, id) }

// The other account has a doorway between a counterpart of each end.
pub spec fn Reading.could_be_in_both(self, door: Door) -> Bool {
  any near: Id, far: Id {
    @matching.could_be(@side, door.from, near)
      and @matching.could_be(@side, door.to, far)
      and @other_joins(near, far)
  }
}

pub spec fn Reading.is_way_in(self, door: Door) -> Bool {
  @survey.account(@side).doors.has(door) and @is_unmatched(door.from) != @is_unmatched(door.to)
}

pub spec fn Reading.is_inner(self, door: Door) -> Bool {
  @survey.account(@side).doors.has(door) and @is_unmatched(door.from) and @is_unmatched(door.to)
}

// A counterpart of `outside` has a doorway to a space with no match, which `inside` might be.
pub spec fn Reading.other_goes_on(self, outside: Id, inside: Id) -> Bool {
  any counterpart: Id, next: Id {
    @matching.could_be(@side, outside, counterpart)
      and @other_joins(counterpart, next)
      and @matching.is_unmatched(@side.other(), next)
      and not @survey.ruled_out.has(@side.pair(inside, next))
  }
}

pub spec fn Reading.is_undecided_way_in(self, door: Door) -> Bool {
  @is_way_in(door)
    and if @is_unmatched(door.to) {
      @other_goes_on(door.from, door.to)
    } else {
      @other_goes_on(door.to, door.from)
    }
}

// No inner doorway leads out of the region.
pub spec fn Reading.is_sealed(self, region: Set<Id>) -> Bool {
  every door: Door {
    if @is_inner(door) { region.has(door.from) == region.has(door.to) }
  }
}

// Two spaces are in one group if every sealed region has both or neither.
pub spec fn Reading.are_grouped(self, a: Id, b: Id) -> Bool {
  every region: Set<Id> {
    if @is_sealed(region) { region.has(a) == region.has(b) }
  }
}

pub spec fn Reading.leads_into(self, way: Door, id: Id) -> Bool {
  @are_grouped(way.from, id) or @are_grouped(way.to, id)
}

// It's a way in that the other account can't have, or it's in a group that only such ways lead
// into.
pub spec fn Reading.is_lost(self, door: Door) -> Bool {
  opaque

  if @is_inner(door) {
    (any way: Door { @is_way_in(way) and @leads_into(way, door.from) }) and every way: Door {
      not (@is_undecided_way_in(way) and @leads_into(way, door.from))
    }
  } else {
    @is_way_in(door) and not @is_undecided_way_in(door)
  }
}

pub spec fn Reading.is_not_found(self, door: Door) -> Bool {
  if @is_unmatched(door.from) or @is_unmatched(door.to) {
    @is_lost(door)
  } else {
    not @has_paired_ends(door) and not @could_be_in_both(door)
  }
}

pub spec fn Reading.deserves(self, door: Door, verdict: Verdict) -> Bool {
  opaque

  (verdict == :contradicts) == @is_contradiction(door)
    and (verdict == :out_of_place) == @is_out_of_place(door)
    and (verdict == :agreed) == (@is_in_both(door) and not @is_out_of_place(door))
    and (verdict == :partition) == @is_partition(door)
    and (verdict == :missing) == @is_not_found(door)
}
