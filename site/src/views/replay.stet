// Plays the spread back on the plans, a round at a time.
import icons { Icon }
import ../desk { Spot }

// The latest round that the plans show, where 0 is just the pins. It's none when they show it all.
var round: Int? = none

task advance {
  run while @round is not none

  loop {
    await sleep(1100ms)
    last = desk.matches.rounds.values().max() else 0
    @round = if @round is some(shown) and shown < last { shown + 1 } else { none }
  }
}

// Whether a replay is under way, and hasn't come to this space.
pub fn is_waiting(spot: Spot) -> Bool {
  shown = @round else return false
  pair =
    desk.matches.pairing.pairs().first_where(it => it.on(spot.side) == spot.id) else return true
  (desk.matches.rounds.get(pair.room) else 0) > shown
}

fn caption(shown: Int) -> Text {
  pairs = desk.matches.pairing.pairs()
    .filter(pair => (desk.matches.rounds.get(pair.room) else 0) == shown)
    .map(pair => "{desk.current.notes.name(pair.room)} is {desk.current.scan.name(pair.chamber)}")
  "{if shown == 0 { "Pinned" } else { "Step {shown}" }}: {pairs.join(", ")}"
}

// `children` is shown beside the button while nothing is playing.
pub view Replay(children: view()) {
  <div class="replay">
    <button
      class="primary small"
      disabled={@round is none and desk.matches.rounds.size == 0}
      on.click={@round = if @round is none { 0 } else { none }}
    >
      if @round is none {
        <Icon name={icons.play}/>"Watch it spread"
      } else {
        <Icon name={icons.square}/>"Stop"
      }
    </button>
    if @round is some(shown) { <p role="status">{caption(shown)}</p> } else { children() }
  </div>
}
