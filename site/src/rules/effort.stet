// Counts work as it's done, so that the page can give up before it freezes. No clock is read, so
// every computer gives up at the same point. A million steps take one or two seconds in a browser.
// Changing any figure here changes which tombs are too tangled, or which get first pins.
import ./evidence { Evidence }
import ./pairing { Pair }

pub type TooMuchWork {}

// The matching reports its work to one of the three meters below.
pub trait Effort {
  type Failure
  count_search(edit self, steps: Int) fails Self.Failure

  // Only first pins pay for scoring, since they repeat it hundreds of times.
  count_scoring_if_first_pin(edit self, evidence: Evidence, pairs: [Pair]) fails Self.Failure {}
}

// What the checks on one survey's matches may take.
pub const matching_steps = 2_500_000

pub data MatchingEffort { steps_left: Int }

pub MatchingEffort is Effort {
  Failure = TooMuchWork

  fn count_search(edit self, steps: Int) { spend(edit @steps_left, steps) }
}

// What all the first pins that are tried may take together. It's less, so none that's offered
// leaves the tomb too tangled.
pub const opening_steps = 2_000_000

pub data OpeningEffort { steps_left: Int }

pub OpeningEffort is Effort {
  Failure = TooMuchWork

  fn count_search(edit self, steps: Int) { spend(edit @steps_left, steps) }

  fn count_scoring_if_first_pin(edit self, evidence: Evidence, pairs: [Pair]) {
    spend(edit @steps_left, scoring_steps(evidence, pairs))
  }
}

// This is for work that has to be finished however long it takes, so it can't fail.
pub data Unmetered {}

pub Unmetered is Effort {
  fn count_search(edit self, steps: Int) fails nothing {}
}

fn spend(edit steps_left: Int, steps: Int) {
  if steps > steps_left { fail TooMuchWork {} }
  steps_left -= steps
}

// A step is the work of taking a search through one pair. These are rough rates of exchange, so
// that a step of scoring takes about as long. Looking at a space or a doorway is quicker than a
// step, and comparing two scores is far quicker.
const lookups_per_step = 5
const comparisons_per_step = 100

// Working out one pair's score takes about half a step.
const comparisons_per_score = 50

// Returns the work of gathering this evidence, and of scoring these pairs with it.
fn scoring_steps(evidence: Evidence, pairs: [Pair]) -> Int {
  (notes, scan) = (evidence.survey.notes, evidence.survey.scan)
  size = notes.spaces.size + scan.spaces.size + notes.doors.size + scan.doors.size
  doorways = (evidence.pairing.pairs() + pairs).sum(it => evidence.count_around(it))

  // Each pair is also compared with the others for its room or its chamber.
  rivals = F64(pairs.size).sqrt().to_int_clamped(0, size)
  comparisons = pairs.size * (comparisons_per_score + rivals)
  (size + doorways) / lookups_per_step + comparisons / comparisons_per_step
}
