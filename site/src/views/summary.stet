// The figures along the top of the page.
import ../desk
import ../rules/doorways { Verdict }
import ../rules/matching { Status }
import ../rules/place { Wall }
import ../rules/unit { recognize }
import ../rules/wording { unit_text }

fn rooms_with(status: Status) -> Int {
  desk.current.notes.spaces.count((id, _) => desk.matches.status(:notes, id) == status)
}

fn finds_with(status: Status) -> Int {
  desk.current.finds.count(
    (_, find) => find.room is some(id) and desk.matches.status(:notes, id) == status
  )
}

fn doorways_with(verdict: Verdict) -> Int {
  (desk.old_doorways + desk.scanned_doorways).count(it => it.verdict == verdict)
}

pub view Summary() {
  <dl class="summary">
    <div id="unit-figure">
      <dt>"One old unit"</dt>
      if desk.matches.unit is some(metres) {
        <dd class="figure">{unit_text(metres)}</dd>
        <dd>
          {
            recognize(metres).map(known => "Close to the {known.label}")
              else "No unit that this page knows"
          }
        </dd>
      } else {
        <dd class="figure">"Unknown"</dd>
        <dd>"Pin a measured pair"</dd>
      }
    </div>
    <div id="turn-figure">
      votes = desk.matches.votes
      <dt>"Old north"</dt>
      if desk.matches.turn is some(turn) {
        <dd class="figure">"Scan’s {Wall.north.turned(turn).name}"</dd>
        <dd>"By {votes.count(it => it == turn)} of {votes.size} votes"</dd>
      } else {
        <dd class="figure">"Unknown"</dd>
        <dd>
          if votes.is_empty() {
            "No doorway has voted"
          } else {
            "No majority of {votes.size} votes"
          }
        </dd>
      }
    </div>
    <div id="room-figure">
      <dt>"Rooms paired"</dt>
      <dd class="figure">
        "{desk.matches.pairing.partners.size} of {desk.current.notes.spaces.size}"
      </dd>
      <dd>"{rooms_with(:ambiguous)} ambiguous, {rooms_with(:unmatched)} with no match"</dd>
    </div>
    <div id="find-figure">
      placed = finds_with(:pinned) + finds_with(:matched)
      ambiguous = finds_with(:ambiguous)
      <dt>"Finds placed"</dt>
      <dd class="figure">"{placed} of {desk.current.finds.size}"</dd>
      <dd>"{ambiguous} ambiguous, {desk.current.finds.size - placed - ambiguous} unplaced"</dd>
    </div>
    <div id="door-figure">
      <dt>"Contradicting doorways"</dt>
      <dd class="figure">"{doorways_with(:contradicts)}"</dd>
      <dd>"{doorways_with(:missing)} more in one account only"</dd>
    </div>
  </dl>
}
