// Lemmas about which pairs are in reach. None of this runs.
import ./fit { Facts, Region, joined }
import ./pairing { Pair }

// More steps never put a pair out of reach, and their order makes no difference.
pub proof fn still_reached(
  facts: Facts,
  starts: [Pair],
  steps: [Pair],
  more_starts: [Pair],
  more_steps: [Pair],
) {
  require (every it in starts { more_starts.has(it) }) and every it in steps { more_steps.has(it) }
  claim every goal: Pair {
    if facts.is_reached(starts, steps, goal) { facts.is_reached(more_starts, more_steps, goal) }
  }
}

pub proof fn still_in_reach(facts: Facts, options: [Pair], more: [Pair]) {
  require every it in options { more.has(it) }
  claim every pair: Pair {
    if facts.is_in_reach(options, pair) { facts.is_in_reach(more, pair) }
  }
}

pub proof fn same_options(facts: Facts, options: [Pair], reordered: [Pair]) {
  require facts.are_options(options) and every it: Pair { options.has(it) == reordered.has(it) }
  claim facts.are_options(reordered)

  still_in_reach(facts, options, reordered)
  still_in_reach(facts, reordered, options)
}

// No layer uses a space of an earlier one, so the way back through them is always clear.
pub proof fn layers_in_reach(facts: Facts, layers: [List<Pair>]) {
  require facts.are_layers(layers)
  claim every it in joined(layers[1..]) { facts.is_in_reach(joined(layers[1..]), it) }

  steps = layers[0] + joined(layers[1..])
  prove every depth in 1..layers.size {
    every goal in layers[depth] { facts.is_in_reach(joined(layers[1..]), goal) }
  } by {
    prove facts.keeps_ties(layers[depth - 1], joined(layers[1..depth]), layers[depth])
    prove every region: Region {
      if facts.fences(region, steps, goal) {
        any start in layers[0] { region.pairs.has(start) }
      }
    } by {
      walk_back(facts, layers, depth, goal, region, goal)
    }
  }
}

proof fn walk_back(
  facts: Facts,
  layers: [List<Pair>],
  depth: Int,
  goal: Pair,
  region: Region,
  here: Pair,
) {
  require facts.are_layers(layers) and 1 <= depth < layers.size and layers[depth].has(here)
  require facts.is_open(goal)
  require every it in joined(layers[1..depth]) {
    it.room != goal.room and it.chamber != goal.chamber
  }

  require facts.fences(region, layers[0] + joined(layers[1..]), goal) and region.pairs.has(here)
  claim any start in layers[0] { region.pairs.has(start) }

  prove facts.is_next(layers[depth - 1], joined(layers[1..depth]), here)

  known = layers[depth - 1].first_where(it => facts.adjoins(it, here)) else return
  if depth > 1 { walk_back(facts, layers, depth - 1, goal, region, known) }
}

pub proof fn opens_off_if_in_reach(facts: Facts, options: [Pair]) {
  claim every pair: Pair {
    if facts.is_in_reach(options, pair) { facts.opens_off(facts.pairing.pairs() + options, pair) }
  } by {
    prove facts.opens_off(facts.pairing.pairs() + options, pair)
      or facts.fences(Region { pairs: [pair] }, facts.pairing.pairs() + options, pair)
  }
}
