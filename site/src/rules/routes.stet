// Finds whether a pair can be reached without going back through its own room or chamber.
import ./account { Id }
import ./effort { Effort }
import ./evidence { Evidence }
import ./fit { Facts, Region }
import ./pairing { Pair, Side }

// A route begins at one of the `starts`, and goes only through `steps`. `ways_in` gives the steps
// that each pair opens off, in the order that they were added. `behind` gives what lies behind each
// space of the open pairs among them.
pub type Routes {
  pub readonly evidence: read Evidence,
  pub readonly starts: Set<Pair>,
  pub readonly steps: ProofOnly<List<Pair>> = proof_only([]),
  ways_in: Map<Pair, List<Pair>> = Map(),
  behind: Map<(Side, Id), Set<Id>> = Map(),
}
  claim every space, spaces in @behind {
    @evidence.facts().lie_behind(space.0, space.1, @starts, spaces)
  }
  claim every pair: Pair, step: Pair {
    listed(@ways_in, pair).has(step) == (@steps.has(step) and @evidence.facts().adjoins(step, pair))
  }

spec fn listed(ways_in: Map<Pair, List<Pair>>, pair: Pair) -> [Pair] { ways_in.get(pair) else [] }

pub fn Routes.new(evidence: Evidence, starts: [Pair]) -> Routes {
  Routes { evidence, starts: Set.of(starts) }
}

// Returns the pairs that open off these steps, and off no earlier one.
pub fn Routes.add(edit self, steps: [Pair]) -> List<Pair> {
  spec facts = old @evidence.facts()
  claim identical(@evidence.facts(), facts) and identical(@starts, old @starts)
  claim @steps == old @steps + steps
  claim every pair: Pair {
    if facts.opens_off(@steps, pair) { result.has(pair) or facts.opens_off(old @steps, pair) }
  }

  var met = List<Pair>()
  for at, step in steps {
    invariant every pair: Pair, it: Pair {
      listed(@ways_in, pair).has(it)
        == ((@steps.has(it) or steps[..at].has(it)) and facts.adjoins(it, pair))
    }

    invariant every pair: Pair {
      listed(@ways_in, pair).is_empty() or met.has(pair) or facts.opens_off(@steps, pair)
    }

    link(edit @ways_in, step, @evidence.around(step), edit met)
  }

  for pair in met.filter(it => @evidence.is_open(it)) {
    for side in Side.all {
      space = (side, pair.on(side))
      if not @behind.has(space) {
        @behind[space] = @evidence.behind(side, pair.on(side), @starts)
      }
    }
  }

  @steps = proof_only(@steps + steps)
  met
}

fn link(edit ways_in: Map<Pair, List<Pair>>, step: Pair, around: [Pair], edit met: List<Pair>) {
  claim every pair: Pair, it: Pair {
    listed(ways_in, pair).has(it)
      == (listed(old ways_in, pair).has(it) or (it == step and around.has(pair)))
  }

  claim every pair: Pair {
    met.has(pair)
      == ((old met).has(pair) or (around.has(pair) and listed(old ways_in, pair).is_empty()))
  }

  for at, next in around {
    invariant every pair: Pair, it: Pair {
      listed(ways_in, pair).has(it)
        == (listed(old ways_in, pair).has(it) or (it == step and around[..at].has(pair)))
    }

    invariant every pair: Pair {
      listed(ways_in, pair).is_empty()
        == (listed(old ways_in, pair).is_empty() and not around[..at].has(pair))
    }

    invariant every pair: Pair {
      met.has(pair)
        == ((old met).has(pair)
          or (around[..at].has(pair) and listed(old ways_in, pair).is_empty()))
    }

    edit ways = ways_in.get_or_insert(next, [])
    if ways.is_empty() { met.push(next) }
    ways.push(step)
  }
}

// How soon a way is found depends on the order of entry, which mustn't change an answer. So a
// search that finds one counts a flat rate, of one step for this many rooms and chambers.
const spaces_per_step = 6

// A search that finds no way counts each pair that it went through.
pub fn Routes.reach(self, goal: Pair, edit effort: any Effort) -> Bool {
  claim if succeeds {
    result == @evidence.facts().is_reached(@starts.keys(), @steps, goal)
  }

  var visited = Set<Pair>()
  is_reached = @search(goal, edit visited)
  spaces = @evidence.survey.notes.spaces.size + @evidence.survey.scan.spaces.size
  effort.count_search(if is_reached { spaces / spaces_per_step } else { visited.size })
  is_reached
}

// Most searches end within this many pairs, and one that goes on is usually blocked near the
// starts. So it then tries from that end, and again whenever it has gone so many times as far,
// which keeps those tries to a share of its work. Both figures affect the count of steps.
const first_patience = 128
const patience_growth = 4

// This searches back from the goal, and tries the earliest steps first, as they're nearest a start.
// It keeps out of what lies behind the goal's room and chamber, which may be most of the tomb.
fn Routes.search(self, goal: Pair, edit visited: Set<Pair>) -> Bool {
  spec facts = @evidence.facts()
  proved require visited.is_empty()
  claim result == facts.is_reached(@starts.keys(), @steps, goal)

  rooms = @behind.get((:notes, goal.room)) else Set.of([goal.room])
  chambers = @behind.get((:scan, goal.chamber)) else Set.of([goal.chamber])
  prove facts.lie_behind(:notes, goal.room, @starts, rooms)
  prove facts.lie_behind(:scan, goal.chamber, @starts, chambers)
  var ahead: List<Pair> = [goal], patience = first_patience
  while ahead.pop() is some(here) {
    invariant visited.has(goal) or ahead == [goal]
    invariant every it in visited { not @starts.has(it) }
    invariant every it in visited {
      every step in listed(@ways_in, it) {
        rooms.has(step.room) or chambers.has(step.chamber) or visited.has(step) or ahead.has(step)
      }
    }

    invariant every region: Region {
      if facts.fences(region, @steps, goal) {
        every it in ahead {
          region.pairs.has(it) or rooms.has(it.room) or chambers.has(it.chamber)
        }
      }
    }

    if here != goal and (rooms.has(here.room) or chambers.has(here.chamber)) { continue }
    if @starts.has(here) { return true }
    if not visited.add(here) { continue }

    if visited.size == patience {
      if @is_shut_out(goal, patience) { return false }
      patience *= patience_growth
    }

    ahead.extend((@ways_in.get(here) else continue).reversed())
  }

  prove every here in visited {
    every step in @steps {
      if facts.adjoins(step, here) { listed(@ways_in, here).has(step) }
    }
  }

  spec region = Region {
    pairs: visited.keys() + @steps.filter(
      it => not it.overlaps(goal) and (rooms.has(it.room) or chambers.has(it.chamber))
    ),
  }

  prove every here in @steps {
    every step in @steps {
      if facts.adjoins(step, here) and not here.overlaps(goal) {
        (not rooms.has(here.room) or rooms.has(step.room))
          and (not chambers.has(here.chamber) or chambers.has(step.chamber))
      }
    }
  }

  prove every it: Pair {
    region.pairs.has(it)
      == (visited.has(it)
        or (@steps.has(it)
          and not it.overlaps(goal)
          and (rooms.has(it.room) or chambers.has(it.chamber))))
  }

  prove every here in visited {
    every step in @steps {
      if facts.adjoins(step, here) and not step.overlaps(goal) { region.pairs.has(step) }
    }
  }

  prove facts.fences(region, @steps, goal)
  prove every it in @starts { not region.pairs.has(it) }
  false
}

// Whether a search from the starts ends without coming to the goal. It gives up after `limit`
// steps. It can walk outward by `ways_in`, since a doorway goes both ways: the steps that a pair
// opens off are also the steps that open off it.
fn Routes.is_shut_out(self, goal: Pair, limit: Int) -> Bool {
  spec facts = @evidence.facts()
  proved require not @starts.has(goal)
  claim if result { not facts.is_reached(@starts.keys(), @steps, goal) }

  var ahead = @starts.keys().filter(it => not it.overlaps(goal)), found = Set.of(ahead)
  while ahead.pop() is some(here) {
    invariant not found.has(goal) and every it in @starts { it.overlaps(goal) or found.has(it) }
    invariant every it in found {
      ahead.has(it) or every next in listed(@ways_in, it) { next.overlaps(goal) or found.has(next) }
    }

    if found.size > limit { return false }
    fresh =
      (@ways_in.get(here) else continue).filter(it => not it.overlaps(goal) and not found.has(it))
    found.extend(fresh)
    ahead.extend(fresh)
  }

  if (@ways_in.get(goal) else []).any(it => found.has(it)) { return false }

  prove every here in found {
    every step in @steps {
      if facts.adjoins(here, step) { listed(@ways_in, here).has(step) }
    }
  }

  spec region = Region {
    pairs: [goal] + @steps.filter(it => not it.overlaps(goal) and not found.has(it)),
  }

  prove facts.fences(region, @steps, goal)
  prove every it in @starts { not region.pairs.has(it) }
  true
}
