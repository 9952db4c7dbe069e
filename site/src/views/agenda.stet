// What's left for a researcher to settle. It's shown while no room is selected.
import widgets/toasts
import ../desk { Spot }
import ../rules/account { Id }
import ../rules/doorways { contradicted }
import ../rules/matching { Status }
import ../rules/only_options { only_options }
import ../rules/pairing { Pair, Side }
import ../rules/placement { ignored_numbers, misplaced }
import ../rules/suggestions { likely_divisions, likely_openings, strained_pins }
import ../rules/wording { names, percent }
import ./pinning

pub view Agenda() {
  if desk.current.pins.partners.size == 0 {
    <FirstPin/>
  } else {
    <h2>"To settle"</h2>
    <p class="hint">"Choose any room on a plan to see its evidence, or to overrule it."</p>
    if desk.matches.pairing.partners.size == desk.current.notes.spaces.size {
      <p class="slip" data-tone="matched">"Every old room has its chamber."</p>
    }
    <ul class="agenda">
      <Tangled/>
      <StrainedPins/>
      <NoTurn/>
      <IgnoredNumbers/>
      <Ambiguous/>
      <Divisions/>
      for side in Side.all { <Contradictions side={side}/> }
      <OutOfPlace/>
      <Unmatched/>
    </ul>
  }
}

fn spaces_with(side: Side, status: Status) -> List<Id> {
  desk.current.account(side).spaces.keys().filter(id => desk.matches.status(side, id) == status)
}

view FirstPin() {
  <h2>"Pin a first pair"</h2>
  if Side.all.any(side => desk.current.account(side).spaces.size == 0) {
    <p>"First enter the old rooms and the scanned chambers, with each plan’s Add button."</p>
    <p>"If they’re in a spreadsheet, paste them into the tables below."</p>
    return
  }
  <p>
    "Choose a room that you’re sure of, such as the entrance, and pin it to its chamber. Matches spread from there."
  </p>

  openings = likely_openings(desk.current)

  if openings is none {
    <p class="hint">
      "No first pins are suggested, since trying them on a tomb this large would freeze the page."
    </p>
  }
  <ul class="agenda">
    for opening in openings else [] {
      room = desk.current.notes.name(opening.pair.room)
      chamber = desk.current.scan.name(opening.pair.chamber)
      <li class="slip" data-tone="pinned">
        <p>"If {room} is {chamber}, {opening.paired} rooms are paired."</p>
        <div class="row">
          <button class="small" on.click={pinning.pin(opening.pair)}>
            "Pin {room} to {chamber}"
          </button>
        </div>
      </li>
    }
  </ul>
}

view Tangled() {
  if not desk.matches.is_tangled { return }

  <li class="slip" data-tone="ambiguous">
    <h3>"This tomb is too tangled to check its matches"</h3>
    <p>
      "Its like rooms form so many loops that checking would freeze the page. So only your pins are paired, and more rooms are left ambiguous. Pin some of those, and it tries again."
    </p>
  </li>
}

view StrainedPins() {
  for pair in strained_pins(desk.current, desk.matches) key pair.room {
    <li class="slip" data-tone="contradicts">
      <h3>
        "{desk.current.notes.name(pair.room)} is a poor fit for {desk.current.scan.name(pair.chamber)}"
      </h3>
      <p>"They’re pinned, but their sizes disagree."</p>
      <div class="row"><SpaceButtons side={:notes} ids={[pair.room]}/></div>
    </li>
  }
}

view NoTurn() {
  has_walls = Side.all.any(side => desk.current.account(side).has_places())

  if desk.matches.turn is not none or not has_walls { return }

  <li class="slip" data-tone="ambiguous">
    <h3>"The walls aren’t used until old north is known"</h3>
    <p>
      if desk.matches.votes.is_empty() {
        "Give a doorway between two paired rooms its wall in both accounts, or pin both ends of one that has them."
      } else {
        "The doorways between paired rooms disagree, and no turn has more than half of their votes. Check their walls and the pins, or give more of them a wall in both accounts."
      }
    </p>
  </li>
}

view IgnoredNumbers() {
  for wall in ignored_numbers(desk.current, desk.matches) key (wall.pair.room, wall.noted) {
    room = desk.current.notes.name(wall.pair.room)
    chamber = desk.current.scan.name(wall.pair.chamber)
    <li class="slip" data-tone="ambiguous">
      <h3>"The numbers in {room}’s {wall.noted.name} wall are ignored"</h3>
      <p>
        if desk.current.pins.divided.has(wall.pair.chamber) {
          "{chamber} is divided, and numbers never count in a divided chamber’s walls."
        } else {
          "They count only if its doorways and those in {chamber}’s {wall.scanned.name} wall are all numbered, from 1 up to the same number, with no gap or repeat."
        }
      </p>
      <div class="row">
        for side in Side.all { <SpaceButtons side={side} ids={[wall.pair.on(side)]}/> }
      </div>
    </li>
  }
}

view Ambiguous() {
  rooms = spaces_with(:notes, :ambiguous)

  if rooms.is_empty() { return }

  <li class="slip" data-tone="ambiguous">
    <h3>"{rooms.size.with_noun("room is", "rooms are")} ambiguous"</h3>
    <p>"No pairing stands out, so the finds stay in doubt."</p>
    <OnlyOptions/>
    <div class="row"><SpaceButtons side={:notes} ids={rooms}/></div>
  </li>
}

// The button comes before both lists, so that neither can push it out of sight.
view OnlyOptions() {
  pairs = only_options(desk.current, desk.matches)

  if pairs.is_empty() { return }

  named =
    pairs.map(it => "{desk.current.notes.name(it.room)} to {desk.current.scan.name(it.chamber)}")

  <div class="only-options">
    <button class="small" aria-describedby="only-options" on.click={pin_together(pairs)}>
      "Pin the only options"
    </button>
    <p id="only-options">"{pairs.size.with_noun("pair", "pairs")}: {named.join(", ")}"</p>
  </div>
}

fn pin_together(pairs: [Pair]) {
  desk.change(it => it.pin_all(pairs))
  toasts.show("Pinned {pairs.size.with_noun("room", "rooms")}. Undo takes it back.")
}

view Divisions() {
  for division in likely_divisions(desk.current, desk.matches)
      key (division.chamber, division.rooms) {
    chamber = desk.current.scan.name(division.chamber)
    <li class="slip" data-tone="pinned">
      <h3>"Are {names(desk.current.notes, division.rooms, "and")} together {chamber}?"</h3>
      <p>
        "Their areas add up to within {percent(division.area_gap)}. A wall between them may have gone."
      </p>
      <div class="row">
        <button
          class="small"
          on.click={desk.change(it => it.declare_division(division.chamber, division.rooms))}
        >
          "Declare {chamber} divided"
        </button>
      </div>
    </li>
  }
}

view Contradictions(side: Side) {
  for door in contradicted(desk.current, desk.matches, side) key (door.from, door.to) {
    ends = [door.from, door.to]
    joins = if side == :notes { "notes join" } else { "scan joins" }
    <li class="slip" data-tone="contradicts">
      <h3>"Only the {joins} {names(desk.current.account(side), ends, "and")}"</h3>
      <div class="row"><SpaceButtons side={side} ids={ends}/></div>
    </li>
  }
}

view OutOfPlace() {
  for doorway in misplaced(desk.current, desk.matches) key (doorway.near.room, doorway.far.room) {
    ends = [doorway.near.room, doorway.far.room]
    <li class="slip" data-tone="out_of_place">
      <h3>"The doorway between {names(desk.current.notes, ends, "and")} is out of place"</h3>
      <p>{doorway.both_places(desk.current, desk.matches.turn)}</p>
      <div class="row"><SpaceButtons side={:notes} ids={ends}/></div>
    </li>
  }
}

view Unmatched() {
  if Side.all.all(side => spaces_with(side, :unmatched).is_empty()) { return }

  <li class="slip" data-tone="unmatched">
    <h3>"No match in the other account"</h3>
    <div class="row">
      for side in Side.all {
        <SpaceButtons side={side} ids={spaces_with(side, :unmatched)}/>
      }
    </div>
  </li>
}

view SpaceButtons(side: Side, ids: [Id]) {
  for id in ids {
    name = desk.current.account(side).name(id)
    <button
      class="small"
      aria-label="Look at {side.noun} {name}"
      on.click={desk.select(Spot { side, id })}
    >
      if side == :notes { "Room {name}" } else { {name} }
    </button>
  }
}
