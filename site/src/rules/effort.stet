// Counts work as it's done, so that the page can give up before it freezes. No clock is read, so
// every computer gives up at the same point. A million steps take one or two seconds in a browser.
import ./evidence { Evidence }
import ./pairing { Pair }

pub type TooMuchWork {}

// Searches always count. Scoring counts only for first pins, which repeat it hundreds of times.
pub data Effort { steps_left: Int, counts_scoring: Bool = false }

// What the checks on one survey's matches may take.
pub const matching_steps = 2_500_000

// What all the first pins that are tried may take together. It's less, so none that's offered
// leaves the tomb too tangled.
pub const opening_steps = 2_000_000

pub fn Effort.unlimited() -> Effort { Effort { steps_left: Int.max_value() } }

pub fn Effort.spend(edit self, steps: Int) {
  if steps > @steps_left { fail TooMuchWork {} }
  @steps_left -= steps
}

// Counts the work of gathering this evidence, and of scoring these pairs with it.
pub fn Effort.score(edit self, evidence: Evidence, pairs: [Pair]) {
  if not @counts_scoring { return }

  (notes, scan) = (evidence.survey.notes, evidence.survey.scan)
  size = notes.spaces.size + scan.spaces.size + notes.doors.size + scan.doors.size
  doorways = (evidence.pairing.pairs() + pairs).sum(it => evidence.count_around(it))

  // Each pair is also compared with the others for its room or its chamber.
  rivals = F64(pairs.size).sqrt().to_int_clamped(0, size)
  @spend((size + doorways) / 5 + pairs.size * (50 + rivals) / 100)
}
