// Works out what's still possible for the rooms that the spread couldn't decide.
import ./choices { Choices, has_better_rival, plausible }
import ./effort { Effort }
import ./evidence { Candidate, Evidence }
import ./fit { Facts, joined }
import ./near_misses { near_miss_options }
import ./pairing { Pair }
import ./reach {
  layers_in_reach, opens_off_if_in_reach, same_options, still_in_reach, still_reached,
}
import ./routes { Routes }

// Whatever lies behind an ambiguous room is ambiguous too, so this goes on through their doorways.
// The nearest options come first, and no pair that's found later takes one away. `disputed` has the
// matches that were held back for an overlooked rival, and those rivals.
pub fn open_options(
  evidence: Evidence,
  disputed: Set<Pair>,
  edit effort: any Effort,
) -> List<Pair> {
  spec facts = evidence.facts()
  claim if succeeds { facts.leaves(result) }

  paired = evidence.pairing.pairs()
  nearest = nearest_options(evidence, paired)
  effort.count_scoring_if_first_pin(evidence, nearest)
  misses = near_miss_options(evidence, disputed)
  proof still_in_reach(facts, nearest, nearest + misses)

  // The doorway back to a near miss counts against every pair behind it, so those are weighed only
  // against each other.
  behind_misses = plausible(evidence.candidates(misses))
  protected = disputed.union(Set.of(behind_misses))
  var options = with_further(evidence, paired, nearest + misses, protected, edit effort)
  spec unsorted = options
  options.sort_by(it => (it.room, it.chamber))
  proof same_options(facts, unsorted, options)
  options
}

// Adds the pairs at any depth, even those whose spaces have an option nearer in. A `protected`
// pair is added wherever it's in reach, even if a rival beats it.
fn with_further(
  evidence: Evidence,
  paired: [Pair],
  nearest: [Pair],
  protected: Set<Pair>,
  edit effort: any Effort,
) -> List<Pair> {
  spec facts = evidence.facts()
  proved require paired == facts.pairing.pairs()
  proved require facts.may_be_options(nearest)
  claim if succeeds {
    facts.are_options(result) and every it in nearest { result.has(it) }
  }

  var options = Set.of(nearest), routes = Routes(evidence, paired), choices = Choices()
  var met = routes.add(paired + nearest), left_out = List<Candidate>()
  proof still_in_reach(facts, nearest, options.keys())
  loop {
    invariant go_through(routes, facts, options)
    invariant every it in nearest { options.has(it) }
    invariant facts.may_be_options(options.keys())
    invariant are_scored(facts, options.keys(), choices.all)
      and are_scored(facts, options.keys(), left_out)
    invariant every pair: Pair {
      if facts.is_open(pair) and facts.opens_off(routes.steps, pair) {
        options.has(pair) or met.has(pair) or any it in left_out { it.pair == pair }
      }
    }

    spec before = options.keys()
    effort.count_scoring_if_first_pin(evidence, met)
    (found, cut_off) = sift(routes, options, met, edit effort)
    choices.add(found)
    left_out = (left_out + found).filter(it => not options.has(it.pair))

    // A pair that's beaten waits until nothing else is left, since what's found meanwhile may need
    // its rival's space.
    var added =
      left_out.filter(it => protected.has(it.pair) or not choices.is_beaten(it)).map(it => it.pair)
    if added.is_empty() { added = choices.worth_keeping(left_out) }
    prove are_scored(facts, before, choices.all) and are_scored(facts, before, left_out)
    prove every pair: Pair {
      if facts.is_open(pair) and facts.opens_off(routes.steps, pair) {
        options.has(pair) or cut_off.has(pair) or any it in left_out { it.pair == pair }
      }
    }

    prove every it in added { facts.is_in_reach(before, it) }
    if added.is_empty() {
      proof opens_off_if_in_reach(facts, before)
      prove every pair: Pair {
        if facts.is_in_reach(before, pair) and not before.has(pair) {
          any it in left_out { it.pair == pair }
        }
      }

      prove every it in left_out { has_better_rival(choices.all, it) }
      return options.keys()
    }

    options.extend(added)
    proof still_in_reach(facts, before, options.keys())

    // These may be a new way round to a pair that was cut off.
    met = cut_off + routes.add(added)
  }
}

// Scores those of these pairs that are in reach, and also returns the open ones that are cut off.
fn sift(
  routes: Routes,
  options: Set<Pair>,
  met: [Pair],
  edit effort: any Effort,
) -> (List<Candidate>, List<Pair>) {
  spec facts = routes.evidence.facts()
  proved require go_through(routes, facts, options)
  proved require facts.may_be_options(options.keys())
  claim if succeeds { are_scored(facts, options.keys(), result.0) }
  claim if succeeds {
    every it in result.1 { not facts.is_in_reach(options.keys(), it) }
  }

  claim if succeeds {
    every pair in met {
      if facts.is_open(pair) {
        result.1.has(pair) or any it in result.0 { it.pair == pair }
      }
    }
  }

  spec paired = facts.pairing.pairs()
  proof still_reached(facts, routes.starts.keys(), routes.steps, paired, paired + options.keys())
  proof still_reached(facts, paired, paired + options.keys(), routes.starts.keys(), routes.steps)
  var found = List<Candidate>(), cut_off = List<Pair>()
  for at, pair in met {
    invariant are_scored(facts, options.keys(), found)
    invariant every it in cut_off { not facts.is_in_reach(options.keys(), it) }
    invariant every done in met[..at] {
      if facts.is_open(done) {
        cut_off.has(done) or any it in found { it.pair == done }
      }
    }

    if not routes.evidence.is_open(pair) { continue }
    if options.has(pair) or routes.reach(pair, edit effort) {
      found.push(Candidate { pair, misfit: routes.evidence.misfit(pair) })
    } else {
      cut_off.push(pair)
    }
  }

  (found, cut_off)
}

// Whether the routes start at the pairs, and go through just those and these options.
spec fn go_through(routes: Routes, facts: Facts, options: Set<Pair>) -> Bool {
  identical(routes.evidence.facts(), facts) and every it: Pair {
    routes.starts.has(it) == facts.pairing.has(it)
      and routes.steps.has(it) == (facts.pairing.has(it) or options.has(it))
  }
}

spec fn are_scored(facts: Facts, options: [Pair], candidates: [Candidate]) -> Bool {
  every it in candidates {
    facts.is_in_reach(options, it.pair) and it.misfit == facts.misfit(it.pair)
  }
}

// Returns the options that each space has at the first step that gives it any.
fn nearest_options(evidence: Evidence, paired: [Pair]) -> List<Pair> {
  spec facts = evidence.facts()
  proved require paired == facts.pairing.pairs()
  claim every option in result { facts.is_in_reach(result, option) }
  claim facts.keeps_best(result)
  claim any layers: List<List<Pair>> { facts.are_layers(layers) and result == joined(layers[1..]) }

  var options = List<Pair>(), layers: List<List<Pair>> = [copy paired]
  loop {
    invariant layers.size >= 1 and layers[0] == paired and options == joined(layers[1..])

    // Each layer was judged against just the ones before it, so a later one can't spoil it.
    invariant every depth in 1..layers.size {
      facts.keeps_ties(layers[depth - 1], joined(layers[1..depth]), layers[depth])
    }

    layer = next_layer(evidence, layers[layers.size - 1], options)
    options.extend(layer)
    layers.push(layer)
    if layer.is_empty() { break }
  }

  proof layers_in_reach(facts, layers)
  prove facts.keeps_ties(paired, [], layers[1])
  prove every pair: Pair { facts.is_next(paired, [], pair) == facts.is_candidate(pair) }
  prove facts.keeps_best(layers[1])
  options
}

// A space stays in the first layer that has it, or else the search would walk back along its own
// path.
fn next_layer(evidence: Evidence, before: [Pair], earlier: [Pair]) -> List<Pair> {
  spec facts = evidence.facts()
  claim every pair in result { facts.is_open(pair) }
  claim facts.keeps_ties(before, earlier, result)

  rooms = Set.of(earlier.map(it => it.room))
  chambers = Set.of(earlier.map(it => it.chamber))
  fresh = evidence.candidates(before)
    .filter(it => not rooms.has(it.pair.room) and not chambers.has(it.pair.chamber))
  prove every it in fresh {
    facts.is_next(before, earlier, it.pair) and it.misfit == facts.misfit(it.pair)
  }

  prove every pair: Pair {
    if facts.is_next(before, earlier, pair) {
      any it in fresh { it.pair == pair }
    }
  }

  plausible(fresh)
}
