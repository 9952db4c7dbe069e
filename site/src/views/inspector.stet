// The selected room or chamber: what it's paired with, why, and how to decide otherwise.
import icons { Icon }
import ../desk { Spot }
import ../rules/account { Id }
import ../rules/concordance { verdict_text }
import ../rules/suggestions { pinnable }
import ../rules/wording { converted_text, floor_text, names }
import ./pair_slip { PairSlip }
import ./pinning
import ./space_form

pub view Inspector(spot: Spot) {
  space = desk.current.account(spot.side).spaces.get(spot.id) else return
  status = desk.matches.status(spot.side, spot.id)

  <header class="row">
    <h2>"{if spot.side == :notes { "Room" } else { "Chamber" }} {space.name}"</h2>
    <span class="badge" data-tone={status.name}>{status.label}</span>
    <button
      class="ghost icon small end"
      aria-label="Edit this {spot.side.noun}"
      data-tip="Edit"
      on.click={space_form.open(spot.side, spot.id)}
    >
      <Icon name={icons.pencil}/>
    </button>
    <button class="ghost icon small" aria-label="Close" on.click={desk.select(none)}>
      <Icon name={icons.x}/>
    </button>
  </header>
  <div id="particulars">
    if not space.note.is_empty() { <p>{space.note}</p> }
    <p class="hint">
      {floor_text(space.floor, spot.side)}
      if spot.side == :notes and space.floor is some(floor) and desk.matches.unit is some(unit) {
        " ≈ {converted_text(floor, unit)}"
      }
    </p>
  </div>
  <p id="reason">{reason(spot)}</p>
  <ul>
    for other in desk.matches.counterparts(spot.side, spot.id) {
      <PairSlip pair={spot.paired_with(other)}/>
    }
    <RuledOut spot={spot}/>
  </ul>
  <PinByHand spot={spot}/>
  if spot.side == :scan { <DivisionSwitch chamber={spot.id}/> }
  <Doorways spot={spot}/>
  <Finds spot={spot}/>
}

fn reason(spot: Spot) -> Text {
  own = desk.current.account(spot.side)
  paired =
    own.neighbors(spot.id).filter(id => desk.matches.status(spot.side, id) is :pinned | :matched)
  other = spot.side.other().noun

  match desk.matches.status(spot.side, spot.id) {
    :pinned => "A researcher pinned this, and matches spread from it."
    :matched => "By its doorways and its size, no other {other} fits as well."
    :ambiguous => "The evidence doesn’t single out one pairing. Pin one if you know more."
    :unmatched if paired.is_empty() =>
      "The matches haven’t reached it, since nothing next to it is paired."
    :unmatched => "It opens off {names(own, paired, "and")}, but no free {other} there fits it."
  }
}

view RuledOut(spot: Spot) {
  for pair in desk.current.ruled_out.filter(it => it.on(spot.side) == spot.id)
      key pair.on(spot.side.other()) {
    name = desk.current.account(spot.side.other()).name(pair.on(spot.side.other()))
    <li class="row">
      <span class="hint">"{name} is ruled out."</span>
      <button class="small link" on.click={desk.change(it => it.allow(pair))}>
        "Allow {name} again"
      </button>
    </li>
  }
}

view PinByHand(spot: Spot) {
  var choice: Id? = none
  live others = pinnable(desk.current, spot.side, spot.id)
  live can_pin = @choice is some(id) and @others.has(id)

  fn submit() {
    if @can_pin and @choice.take() is some(id) { pinning.pin(spot.paired_with(id)) }
  }

  <form class="by-hand" on.submit={submit()}>
    <select aria-label="Pin by hand to" value={edit @choice}>
      <option value="">"Pin to any {spot.side.other().noun}…"</option>
      for id in @others {
        space = desk.current.account(spot.side.other()).spaces.get(id) else continue
        <option value="{id}">"{space.name} ({floor_text(space.floor, spot.side.other())})"</option>
      }
    </select>
    <button disabled={not @can_pin}>"Pin"</button>
  </form>
}

view DivisionSwitch(chamber: Id) {
  <label>
    <input
      type="checkbox"
      role="switch"
      checked={desk.current.pins.divided.has(chamber)}
      on.change={desk.change(it => if checked {
        it.declare_division(chamber, [])
      } else {
        it.withdraw_division(chamber)
      })}
    />
    "Divided into several old rooms"
  </label>
}

view Doorways(spot: Spot) {
  own = desk.doorways_in(spot.side).filter(it => it.door.from == spot.id or it.door.to == spot.id)

  if own.is_empty() { return }

  <h3>"Its doorways"</h3>
  <ul class="exits">
    for checked in own {
      far_end = checked.door.other_end(spot.id)
      <li>
        "To {desk.current.account(spot.side).name(far_end)} "
        <span class="badge" data-tone={checked.verdict.name}>
          {verdict_text(checked.verdict, spot.side)}
        </span>
      </li>
    }
  </ul>
}

view Finds(spot: Spot) {
  found = desk.finds_at(spot)

  if found.is_empty() { return }

  is_doubtful = spot.side == :scan and desk.matches.status(:scan, spot.id) == :ambiguous

  <h3>
    if is_doubtful { "Finds that may be from here" } else { "Finds from here" }
  </h3>
  <ul class="finds">
    for i, find in found key i { <li><b>{find.number}</b>" {find.description}"</li> }
  </ul>
}
