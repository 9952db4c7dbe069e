// Finds whether a pair can be reached without going back through its own room or chamber.
import ./evidence { Evidence }
import ./pairing { Pair }

// A route begins at one of the `starts`, and goes only through `steps`. `ways_in` gives the steps
// that each pair opens off, in the order that they were added.
pub type Routes {
  pub readonly evidence: read Evidence,
  pub readonly starts: Set<Pair>,
  pub readonly steps: ProofOnly<List<Pair>> = proof_only([]),
  ways_in: Map<Pair, List<Pair>> = Map(),
}
  claim every pair: Pair, step: Pair {
    listed(@ways_in, pair).has(step) == (@steps.has(step) and @evidence.facts().adjoins(step, pair))
  }

spec fn listed(ways_in: Map<Pair, List<Pair>>, pair: Pair) -> [Pair] { ways_in.get(pair) else [] }

pub fn Routes.new(evidence: Evidence, starts: [Pair]) -> Routes {
  Routes { evidence, starts: Set.of(starts) }
}

// Returns the pairs that open off these steps, and off no earlier one.
pub fn Routes.add(edit self, steps: [Pair]) -> List<Pair> {
  spec facts = old @evidence.facts()
  claim identical(@evidence.facts(), facts) and identical(@starts, old @starts)
  claim @steps == old @steps + steps
  claim every pair: Pair {
    if facts.opens_off(@steps, pair) { result.has(pair) or facts.opens_off(old @steps, pair) }
  }

  var met = List<Pair>()
  for at, step in steps {
    invariant every pair: Pair, it: Pair {
      listed(@ways_in, pair).has(it)
        == ((@steps.has(it) or steps[..at].has(it)) and facts.adjoins(it, pair))
    }

    invariant every pair: Pair {
      listed(@ways_in, pair).is_empty() or met.has(pair) or facts.opens_off(@steps, pair)
    }

    link(edit @ways_in, step, @evidence.around(step), edit met)
  }

  @steps = proof_only(@steps + steps)
  met
}

fn link(edit ways_in: Map<Pair, List<Pair>>, step: Pair, around: [Pair], edit met: List<Pair>) {
  claim every pair: Pair, it: Pair {
    listed(ways_in, pair).has(it)
      == (listed(old ways_in, pair).has(it) or (it == step and around.has(pair)))
  }

  claim every pair: Pair {
    met.has(pair)
      == ((old met).has(pair) or (around.has(pair) and listed(old ways_in, pair).is_empty()))
  }

  for at, next in around {
    invariant every pair: Pair, it: Pair {
      listed(ways_in, pair).has(it)
        == (listed(old ways_in, pair).has(it) or (it == step and around[..at].has(pair)))
    }

    invariant every pair: Pair {
      listed(ways_in, pair).is_empty()
        == (listed(old ways_in, pair).is_empty() and not around[..at].has(pair))
    }

    invariant every pair: Pair {
      met.has(pair)
        == ((old met).has(pair)
          or (around[..at].has(pair) and listed(old ways_in, pair).is_empty()))
    }

    edit ways = ways_in.get_or_insert(next, [])
    if ways.is_empty() { met.push(next) }
    ways.push(step)
  }
}

// This searches back from the goal, and tries the earliest steps first, as they're nearest a start.
pub fn Routes.reach(self, goal: Pair) -> Bool {
  spec facts = @evidence.facts()
  claim result == facts.is_reached(@starts.keys(), @steps, goal)

  var ahead: List<Pair> = [goal], visited = Set<Pair>()
  while ahead.pop() is some(here) {
    invariant visited.has(goal) or ahead.has(goal)
    invariant every it in visited { not @starts.has(it) }
    invariant every it in visited {
      every step in listed(@ways_in, it) {
        step.room == goal.room
          or step.chamber == goal.chamber
          or visited.has(step)
          or ahead.has(step)
      }
    }

    invariant every region: List<Pair> {
      if facts.fences(region, @steps, goal) {
        every it in ahead { region.has(it) }
      }
    }

    if @starts.has(here) { return true }
    if not visited.add(here) { continue }
    ways = @ways_in.get(here) else continue
    ahead.extend(ways.filter(it => it.room != goal.room and it.chamber != goal.chamber).reversed())
  }

  prove every here in visited {
    every step in @steps {
      if facts.adjoins(step, here) { listed(@ways_in, here).has(step) }
    }
  }

  prove facts.fences(visited.keys(), @steps, goal)
  false
}
