// What the claims mean by a candidate and by how well it fits. These are README.md's rules, read
// straight from the accounts. This never runs, and has its own copy of each figure, so that a slip
// in evidence.stet can't change both.
import ./account { Account, Door, Id }
import ./evidence { size_gap }
import ./matching { Matching }
import ./pairing { Pair, Pairing, Side }
import ./place { Number, Turn, Wall }
import ./survey { Survey }

// `pairing` has the pairs that are taken as known. With no turn, places count for nothing.
pub spec data Facts { survey: Survey, pairing: Pairing, unit: F64?, turn: Turn? }

// Returns where those of these doorways that a space has lead to.
pub spec fn exits(doors: [Door], id: Id) -> [Id] {
  doors
    .filter(door => door.from == id or door.to == id)
    .map(door => if door.from == id { door.to } else { door.from })
}

pub spec fn Facts.size_cost(self, pair: Pair) -> Int {
  room = @survey.notes.spaces.get(pair.room)?.floor else return 150
  chamber = @survey.scan.spaces.get(pair.chamber)?.floor else return 150
  size_gap(room, chamber, @unit)
}

// Whether both spaces are free, their sizes are within 15%, and nobody has ruled the pair out.
pub spec fn Facts.is_open(self, pair: Pair) -> Bool {
  not @pairing.is_paired(:notes, pair.room)
    and not @pairing.is_paired(:scan, pair.chamber)
    and @size_cost(pair) <= 150
    and not @survey.ruled_out.has(pair)
}

// Whether the two pairs are one doorway apart in both accounts.
pub spec fn Facts.adjoins(self, a: Pair, b: Pair) -> Bool {
  @survey.notes.joins(a.room, b.room) and @survey.scan.joins(a.chamber, b.chamber)
}

pub spec fn Facts.leads_to(self, known: Pair, next: Pair) -> Bool {
  @is_open(next) and @adjoins(known, next)
}

// Counts the pair's doorways on this side that lead to a paired space, and that the other side
// lacks.
pub spec fn Facts.contradictions(self, side: Side, pair: Pair) -> Int {
  exits(@survey.account(side).doors.keys(), pair.on(side))
    .count(next => @contradicts(side, pair, next))
}

pub spec fn Facts.contradicts(self, side: Side, pair: Pair, next: Id) -> Bool {
  @pairing.is_paired(side, next) and every partner: Id {
    if @pairing.has(side.pair(next, partner)) {
      not @survey.account(side.other()).joins(pair.on(side.other()), partner)
    }
  }
}

pub spec fn are_one_to(n: Int, numbers: [Number?]) -> Bool {
  numbers.size == n and every k in 1..=n {
    any it in numbers { it is some(number) and number == k }
  }
}

// Whether the numbers in this wall of the room count against those in that wall of the chamber.
pub spec fn are_comparable(survey: Survey, pair: Pair, noted: Wall, scanned: Wall) -> Bool {
  opaque

  n = survey.notes.wall_numbers(pair.room, noted).size
  not survey.pins.divided.has(pair.chamber)
    and are_one_to(n, survey.notes.wall_numbers(pair.room, noted))
    and are_one_to(n, survey.scan.wall_numbers(pair.chamber, scanned))
}

// Whether the doorway's walls disagree after turning, or its numbers do at the near end.
pub spec fn differs_at(survey: Survey, turn: Turn, near: Pair, far: Pair) -> Bool {
  noted = survey.notes.place(near.room, far.room) else return false
  scanned = survey.scan.place(near.chamber, far.chamber) else return false
  if (Int(noted.wall) + turn) % 4 != Int(scanned.wall) { return true }
  are_comparable(survey, near, noted.wall, scanned.wall)
    and noted.number is not none
    and scanned.number is not none
    and noted.number != scanned.number
}

// Whether both accounts have a doorway between these pairs, and it's out of place.
pub spec fn is_misplaced(survey: Survey, turn: Turn?, a: Pair, b: Pair) -> Bool {
  opaque

  turn is some(by)
    and survey.notes.joins(a.room, b.room)
    and survey.scan.joins(a.chamber, b.chamber)
    and (differs_at(survey, by, a, b) or differs_at(survey, by, b, a))
}

// Counts the pair's doorways to existing pairs that would be out of place, each once.
pub spec fn Facts.misplaced_doors(self, pair: Pair) -> Int {
  exits(@survey.notes.doors.keys(), pair.room).count(room => @is_misplaced_to(pair, room))
}

pub spec fn Facts.is_misplaced_to(self, pair: Pair, room: Id) -> Bool {
  @pairing.partners.get(room) is some(chamber)
    and is_misplaced(@survey, @turn, pair, Pair { room, chamber })
}

pub spec fn Facts.free_exits(self, side: Side, pair: Pair) -> [Id] {
  exits(@survey.account(side).doors.keys(), pair.on(side))
    .filter(next => not @pairing.is_paired(side, next))
}

pub spec fn Facts.is_explained(self, side: Side, pair: Pair, next: Id) -> Bool {
  any onward: Pair { onward.on(side) == next and @leads_to(pair, onward) }
}

// Counts the pair's doorways to free spaces, less those that something in the other account could
// be.
pub spec fn Facts.unexplained_doors(self, pair: Pair) -> Int {
  rooms = @free_exits(:notes, pair)
  chambers = @free_exits(:scan, pair)
  explained = min(
    rooms.count(room => @is_explained(:notes, pair, room)),
    chambers.count(chamber => @is_explained(:scan, pair, chamber)),
  )

  rooms.size + chambers.size - 2 * explained
}

// This is in tenths of a point.
pub spec fn Facts.misfit(self, pair: Pair) -> Int {
  opaque

  @size_cost(pair)
    + 100 * (@contradictions(:notes, pair) + @contradictions(:scan, pair))
    + 100 * @misplaced_doors(pair)
    + 60 * @unexplained_doors(pair)
}

pub spec fn Facts.doorway_cost(self, pair: Pair) -> Int { @misfit(pair) - @size_cost(pair) }

pub spec fn Facts.is_candidate(self, pair: Pair) -> Bool {
  any room, chamber in @pairing.partners { @leads_to(Pair { room, chamber }, pair) }
}

pub spec fn are_rivals(a: Pair, b: Pair) -> Bool {
  a != b and (a.room == b.room or a.chamber == b.chamber)
}

// Whether this is a candidate, and more than 3 points better than any other for its room or
// chamber.
pub spec fn Facts.is_clear_choice(self, pair: Pair) -> Bool {
  @is_candidate(pair) and every rival: Pair {
    if are_rivals(rival, pair) and @is_candidate(rival) { @misfit(rival) > @misfit(pair) + 30 }
  }
}

// Whether this would be a candidate, but that it's between 15% and 18% off.
pub spec fn Facts.is_near_miss(self, pair: Pair) -> Bool {
  not @pairing.is_paired(:notes, pair.room)
    and not @pairing.is_paired(:scan, pair.chamber)
    and 150 < @size_cost(pair) <= 180
    and not @survey.ruled_out.has(pair)
    and any room, chamber in @pairing.partners { @adjoins(Pair { room, chamber }, pair) }
}

// Whether `miss` is a near miss for this pair's room or chamber, which it doesn't beat.
pub spec fn Facts.ties_across_limit(self, pair: Pair, miss: Pair) -> Bool {
  are_rivals(miss, pair) and @is_near_miss(miss) and @misfit(miss) <= @misfit(pair) + 30
}

pub spec fn Facts.leads_near_misses(self, pair: Pair) -> Bool {
  opaque

  every miss: Pair { not @ties_across_limit(pair, miss) }
}

// Whether this is a near miss for the room or the chamber of a candidate, or of another near miss.
pub spec fn Facts.is_near_rival(self, miss: Pair) -> Bool {
  opaque

  @is_near_miss(miss) and any pair: Pair {
    are_rivals(miss, pair) and (@is_candidate(pair) or @is_near_miss(pair))
  }
}

// Whether these options have each near miss that keeps a clear choice from being matched.
pub spec fn Facts.keeps_near_misses(self, options: [Pair]) -> Bool {
  opaque

  every pair: Pair, miss: Pair {
    if @is_clear_choice(pair) and @ties_across_limit(pair, miss) { options.has(miss) }
  }
}

// Whether the pair opens off the layer before, and neither of its spaces is in any earlier layer.
pub spec fn Facts.is_next(self, before: [Pair], earlier: [Pair], pair: Pair) -> Bool {
  (any known in before { @leads_to(known, pair) })
    and every it in earlier { it.room != pair.room and it.chamber != pair.chamber }
}

// Whether the layer has only pairs that come next, and lacks one only if a rival that comes next
// too is more than 3 points better.
pub spec fn Facts.keeps_ties(self, before: [Pair], earlier: [Pair], layer: [Pair]) -> Bool {
  opaque

  (every pair in layer { @is_next(before, earlier, pair) }) and every pair: Pair {
    if @is_next(before, earlier, pair) and not layer.has(pair) {
      any rival: Pair {
        are_rivals(rival, pair)
          and @is_next(before, earlier, rival)
          and @misfit(rival) + 30 < @misfit(pair)
      }
    }
  }
}

pub spec fn joined(layers: [List<Pair>]) -> [Pair] { layers.flat_map(layer => layer) }

// The first layer is the pairs that were made, and each of the others is a doorway further on. They
// end only when nothing is left.
pub spec fn Facts.are_layers(self, layers: [List<Pair>]) -> Bool {
  layers.size >= 2
    and layers[0] == @pairing.pairs()
    and layers[layers.size - 1].is_empty()
    and every depth in 1..layers.size {
      @keeps_ties(layers[depth - 1], joined(layers[1..depth]), layers[depth])
    }
}

// Whether each candidate is among these options, unless a rival is more than 3 points better.
pub spec fn Facts.keeps_best(self, options: [Pair]) -> Bool {
  every pair: Pair {
    if @is_candidate(pair) and not options.has(pair) {
      any rival: Pair {
        are_rivals(rival, pair) and @is_candidate(rival) and @misfit(rival) + 30 < @misfit(pair)
      }
    }
  }
}

pub spec fn Facts.opens_off(self, steps: [Pair], pair: Pair) -> Bool {
  any step in steps { @adjoins(step, pair) }
}

// Unlike a plain List, this may have any number of pairs.
pub spec data Region { pairs: List<Pair> }

// Whether a walk back from the goal through these steps can't leave the region, except by way of
// the goal's own room or chamber.
pub spec fn Facts.fences(self, region: Region, steps: [Pair], goal: Pair) -> Bool {
  region.pairs.has(goal) and every here in region.pairs {
    every step in steps {
      if @adjoins(step, here) and step.room != goal.room and step.chamber != goal.chamber {
        region.pairs.has(step)
      }
    }
  }
}

// Whether the steps lead from one of the starts to the goal, without going through its own room or
// chamber. They do unless some region fences the goal off from all the starts.
pub spec fn Facts.is_reached(self, starts: [Pair], steps: [Pair], goal: Pair) -> Bool {
  opaque

  every region: Region {
    if @fences(region, steps, goal) {
      any start in starts { region.pairs.has(start) }
    }
  }
}

// Whether the only way from the starts into these spaces is through the one with this id.
pub spec fn Facts.lie_behind(self, side: Side, id: Id, starts: Set<Pair>, spaces: Set<Id>) -> Bool {
  spaces.has(id)
    and (every start in starts { start.on(side) == id or not spaces.has(start.on(side)) })
    and every here: Id, next: Id {
      if here != id and spaces.has(here) and @survey.account(side).joins(here, next) {
        spaces.has(next)
      }
    }
}

// Whether this is an open pair that can be reached from the pairs through these options.
pub spec fn Facts.is_in_reach(self, options: [Pair], pair: Pair) -> Bool {
  @is_open(pair) and @is_reached(@pairing.pairs(), @pairing.pairs() + options, pair)
}

pub spec fn Facts.may_be_options(self, options: [Pair]) -> Bool {
  every pair in options { @is_in_reach(options, pair) or @is_near_rival(pair) }
}

// Whether the options are all in reach or near rivals, and lack a pair that's in reach only if a
// rival in reach is more than 3 points better.
pub spec fn Facts.are_options(self, options: [Pair]) -> Bool {
  opaque

  @may_be_options(options) and every pair: Pair {
    if @is_in_reach(options, pair) and not options.has(pair) {
      any rival: Pair {
        are_rivals(rival, pair)
          and @is_in_reach(options, rival)
          and @misfit(rival) + 30 < @misfit(pair)
      }
    }
  }
}

// All that's claimed of the options that a pairing leaves.
pub spec fn Facts.leaves(self, options: [Pair]) -> Bool {
  opaque

  (every option in options { @is_open(option) or @is_near_miss(option) })
    and @keeps_best(options)
    and @keeps_near_misses(options)
    and @are_options(options)
    and any layers: List<List<Pair>> {
      @are_layers(layers) and every it in joined(layers[1..]) { options.has(it) }
    }
}

// Whether no route from a pin leads to this rival, through the pairs and the options that they
// leave.
pub spec fn Facts.is_out_of_play(self, rival: Pair) -> Bool {
  opaque

  any options: List<Pair> {
    @are_options(options)
      and not @is_reached(@survey.pins.pairs(), @pairing.pairs() + options, rival)
  }
}

pub spec fn Facts.has_both(self, pair: Pair) -> Bool {
  @survey.notes.spaces.has(pair.room) and @survey.scan.spaces.has(pair.chamber)
}

// Whether this is more than 3 points better than every rival, even behind ambiguous rooms.
pub spec fn Facts.leads_at_every_depth(self, pair: Pair) -> Bool {
  opaque

  every rival: Pair {
    if @has_both(rival)
        and are_rivals(rival, pair)
        and @is_open(rival)
        and @misfit(rival) <= @misfit(pair) + 30 {
      @is_out_of_play(rival)
    }
  }
}

// Whether this one's doorways cost fewer points than those of every unmeasured space that could
// take its room's or chamber's place, and that has no match.
pub spec fn Facts.leads_the_unmeasured(self, pair: Pair, matching: Matching) -> Bool {
  opaque

  every rival: Pair, side: Side {
    if @has_both(rival)
        and are_rivals(rival, pair)
        and @is_open(rival)
        and @survey.account(side).floor(rival.on(side)) is none
        and matching.is_unmatched(side, rival.on(side))
        and @doorway_cost(rival) <= @doorway_cost(pair) {
      @is_out_of_play(rival)
    }
  }
}
