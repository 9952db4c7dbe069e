// One pairing that has been made or could be, with the two floors drawn one over the other.
import icons { Icon }
import ../desk
import ../rules/account { Floor }
import ../rules/evidence { size_gap, size_tolerance }
import ../rules/pairing { Pair }
import ../rules/placement { misplaced_at }
import ../rules/wording { percent }
import ./pinning

pub view PairSlip(pair: Pair) {
  room = desk.current.notes.name(pair.room)
  chamber = desk.current.scan.name(pair.chamber)
  status = desk.matches.status(:notes, pair.room)

  <li class="slip pair" data-tone={status.name}>
    if desk.current.pins.divided.has(pair.chamber) and status == :pinned {
      <h3>"{room} is part of {chamber}"</h3>
    } else {
      <h3>"{room} {if status == :ambiguous { "could be" } else { "is" }} {chamber}"</h3>
      <Comparison pair={pair}/>
    }
    for doorway in misplaced_at(desk.current, desk.matches, pair) key doorway.far.room {
      <p class="danger">
        "The doorway to {desk.current.notes.name(doorway.far.room)} is out of place, which counts against this pair. "
        {doorway.both_places(desk.current, desk.matches.turn)}
      </p>
    }
    <div class="row">
      if status == :pinned {
        <button
          class="small"
          aria-label="Unpin {room}"
          on.click={desk.change(it => it.unpin(pair.room))}
        >
          <Icon name={icons.pin_off}/>"Unpin"
        </button>
      } else {
        <button class="small" aria-label="Pin {room} to {chamber}" on.click={pinning.pin(pair)}>
          <Icon name={icons.pin}/>"Pin"
        </button>
      }
      <button
        class="small ghost"
        aria-label="Rule out {room} as {chamber}"
        on.click={desk.change(it => it.rule_out(pair))}
      >
        <Icon name={icons.ban}/>"Rule out"
      </button>
    </div>
  </li>
}

view Comparison(pair: Pair) {
  if desk.current.notes.floor(pair.room) is some(room)
      and desk.current.scan.floor(pair.chamber) is some(chamber) {
    gap = size_gap(room, chamber, desk.matches.unit)
    <p class.danger={gap > size_tolerance}>"Walls differ by up to {percent(gap)}."</p>
    <Overlay room={room} chamber={chamber}/>
  } else {
    <p>"With no measurements to compare, this rests on doorways alone."</p>
  }
}

view Overlay(room: Floor, chamber: Floor) {
  unit = desk.matches.unit else return
  scale = 60.0 / max(room.long_side() * unit, chamber.long_side())

  <svg
    viewBox="-32 -32 64 64"
    role="img"
    aria-label="The old outline, dashed, over the scanned floor"
  >
    <Centered class="scanned" floor={chamber} scale={scale}/>
    <Centered class="noted" floor={room} scale={scale * unit}/>
  </svg>
}

view Centered(floor: Floor, scale: F64, ...rect) {
  (width, height) = (floor.long_side() * scale, floor.short_side() * scale)
  <rect x={-width / 2.0} y={-height / 2.0} width={width} height={height} .../>
}
