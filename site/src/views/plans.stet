// The two plans, side by side.
import icons { Icon }
import extra/zoomable { Zoomable }
import ../desk { Spot }
import ../drawing/geometry { Outline }
import ../drawing/layout { Layout, lay_out, sheet_height, sheet_width }
import ../rules/doorways { Checked }
import ../rules/matching { Status }
import ../rules/pairing { Side }
import ../rules/place { Turn }
import ./replay { Replay, is_waiting }
import ./space_form

pub view Plans() {
  <section class="plans" aria-label="Plans">
    for side in Side.all { <Plan side={side}/> }
    <Replay><Legend/></Replay>
  </section>
}

view Legend() {
  <ul class="legend" aria-label="Legend">
    for status in Status.all {
      <li class="room-key" data-tone={status.name}>{status.label}</li>
    }
    <li class="door-key" data-tone="contradicts">"Contradicting doorway"</li>
    <li class="door-key" data-tone="out_of_place">"Doorway out of place"</li>
    <li class="door-key" data-tone="missing">"Passage in one account only"</li>
    <li class="door-key" data-tone="undecided">"Undecided doorway"</li>
    <li class="find-key">"Find, hollow if ambiguous"</li>
  </ul>
}

view Plan(side: Side) {
  // The notes are turned so that the scan's north is up on both plans.
  live turn: Turn = if side == :notes { desk.matches.turn else 0 } else { 0 }
  live sketch = lay_out(desk.current.account(side), turned_by: @turn)

  <figure class="plan {side.name}">
    <figcaption>
      <h2>{side.title}</h2>
      <span>"{@sketch.outlines.size.with_noun(side.noun, "{side.noun}s")}, as a sketch"</span>
      <button
        class="ghost small"
        aria-label="Add a {side.noun} to the plan"
        on.click={space_form.open(side, none)}
      >
        <Icon name={icons.plus}/>"Add"
      </button>
    </figcaption>
    <Zoomable label="{side.title} plan">
      <svg
        viewBox="0 0 {sheet_width} {sheet_height}"
        style.--line="{(@sketch.wall / 6.0).clamp(0.4, 1.5)}px"
        role="group"
        aria-label="{side.title} {side.noun}s"
      >
        for id in desk.current.account(side).spaces.keys() {
          outline = @sketch.outlines.get(id) else continue
          <Room spot={Spot { side, id }} outline={outline}/>
        }
        for checked in desk.doorways_in(side) {
          <Doorway side={side} checked={checked} sketch={@sketch}/>
        }
        if @sketch.outlines.size == 0 {
          <text class="blank" x="50%" y="50%">"No {side.noun}s yet"</text>
        } else {
          <ScaleBar side={side} sketch={@sketch}/>
        }
        if desk.current.account(side).has_places() { <NorthArrow turn={@turn}/> }
      </svg>
    </Zoomable>
  </figure>
}

view Room(spot: Spot, outline: Outline) {
  live name = desk.current.account(spot.side).name(spot.id)
  live status = desk.matches.status(spot.side, spot.id)
  live counterparts = desk.matches.counterparts(spot.side, spot.id)
  live is_selected = desk.selected == spot
  live is_counterpart =
    desk.selected is some(other) and other.side != spot.side and @counterparts.has(other.id)

  fn toggle() {
    desk.select(if @is_selected { none } else { spot })
  }

  <g
    class="room"
    class.waiting={is_waiting(spot)}
    class.counterpart={@is_counterpart}
    data-tone={@status.name}
    role="button"
    tabindex="0"
    aria-label="{spot.side.title} {spot.side.noun} {@name}"
    aria-pressed={@is_selected}
    on.click={toggle()}
    on.keydown.enter={toggle()}
    on.keydown.space.prevent={toggle()}
  >
    <title>"{@name}: {@status.label}"</title>
    <rect x={outline.left()} y={outline.top()} width={outline.width} height={outline.height}/>
    <Lettering spot={spot} outline={outline}/>
    <FindDots count={desk.finds_at(spot).size} outline={outline}/>
  </g>
}

// A space's name, and its partner's below that if there's room.
view Lettering(spot: Spot, outline: Outline) {
  name = desk.current.account(spot.side).name(spot.id)
  size = min(14.0, min(outline.height * 0.55, 1.2 * outline.width / F64(max(name.char_count(), 1))))
  partners = desk.matches.pairing.partners_of(spot.side, spot.id)
  alias = partners.map(id => desk.current.account(spot.side.other()).name(id)).join("+")
  has_alias = outline.height >= 42.0 and 0.0 < 6.0 * F64(alias.char_count()) < outline.width

  <text
    class="name"
    x={outline.x}
    y={outline.y - (if has_alias { 6.0 } else { 1.0 })}
    font-size={size}
  >
    {name}
  </text>
  if has_alias {
    <text class="alias" x={outline.x} y={outline.y + 6.0}>{alias}</text>
  }
}

// There's a dot for each find, as far as the wall has room for them.
view FindDots(count: Int, outline: Outline) {
  shown = min(count, (outline.width / 7.0).to_int_clamped(1, 20))

  for i in 0..shown {
    <circle
      class="find"
      cx={outline.x + 3.5 * F64(2 * i + 1 - shown)}
      cy={outline.bottom() - 4.5}
      r="2.2"
    />
  }
}

view Doorway(side: Side, checked: Checked, sketch: Layout) {
  near = sketch.outlines.get(checked.door.from) else return
  far = sketch.outlines.get(checked.door.to) else return
  from = near.threshold_toward(far)
  to = far.threshold_toward(near)

  // A doorway between rooms that were drawn apart is thin, since it may have to cross others.
  is_short = (to.x - from.x).hypot(to.y - from.y) < 1.5 * sketch.wall

  <line
    class="doorway"
    class.waiting={[checked.door.from, checked.door.to].any(id => is_waiting(Spot { side, id }))}
    class.long={not is_short}
    data-tone={checked.verdict.name}
    x1={from.x}
    y1={from.y}
    x2={to.x}
    y2={to.y}
    stroke-width={if is_short { sketch.wall.clamp(2.0, 12.0) } else { sketch.wall.clamp(1.0, 4.0) }}
  />
}

view ScaleBar(side: Side, sketch: Layout) {
  length = sketch.bar_length()
  number = length.to_fixed(if length < 1.0 { 3 } else { 0 })

  <g class="scale-bar">
    <path d="M16 26 v5 h{length * sketch.scale} v-5"/>
    <text x="16" y="19">
      if side == :scan {
        "{number} m"
      } else if desk.matches.unit is some(unit) {
        "{number} units ≈ {(length * unit).to_fixed(1)} m"
      } else {
        "{number} units"
      }
    </text>
  </g>
}

// Points to the account's own north.
view NorthArrow(turn: Turn) {
  <g class="north" transform="translate({sheet_width - 28.0} 28)">
    <path d="M-6 -9 L0 -19 L6 -9 z" transform="rotate({90 * turn})"/>
    <text>"N"</text>
  </g>
}
