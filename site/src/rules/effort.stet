// Counts work as it's done, so that the page can give up before it freezes. No clock is read, so
// every computer gives up at the same point. A million steps take one or two seconds in a browser.
pub type TooMuchWork {}

pub data Effort { steps_left: Int }

// What the checks on one survey's matches may take.
pub const matching_steps = 3_000_000

pub fn Effort.unlimited() -> Effort { Effort { steps_left: Int.max_value() } }

pub fn Effort.spend(edit self, steps: Int) {
  if steps > @steps_left { fail TooMuchWork {} }
  @steps_left -= steps
}
