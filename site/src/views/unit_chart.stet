// Shows what each paired chamber says about the old unit, as a dot beside the estimate.
import ../desk
import ../rules/unit { KnownUnit, recognize, samples }
import ../rules/wording { names, unit_text }

pub view UnitChart() {
  if desk.matches.unit is some(metres) {
    <p class="hint">
      "Each paired chamber gives a length for the old unit, from its floor area in the two accounts. "
      "The estimate is their median. A dot far from the line may be a wrong pairing, or a miscopied figure."
    </p>
    <div class="unit">
      <Dots estimate={metres}/>
      <KnownUnits estimate={metres}/>
    </div>
  } else {
    <p class="empty">
      "Pin a room and a chamber that were both measured, and the old unit is estimated here."
    </p>
  }
}

view Dots(estimate: F64) {
  all = samples(desk.current, desk.matches.pairing)

  // The axis reaches at least 3% each way, so that close agreement looks close.
  farthest = all.map(it => (it.metres - estimate).abs()).max_by(it => it.ordered_bits()) else 0.0
  reach = max(0.03 * estimate, farthest)

  <ul class="dots" aria-label="The unit by each chamber">
    <li class="axis"><b>"Estimate: {unit_text(estimate)}"</b></li>
    for sample in all {
      rooms = names(desk.current.notes, desk.matches.counterparts(:scan, sample.chamber), "and")
      place = 50.0 + 45.0 * (sample.metres - estimate) / reach
      <li data-tone={desk.matches.status(:scan, sample.chamber).name}>
        <span class="sampled">"{rooms} as {desk.current.scan.name(sample.chamber)}"</span>
        <span class="track"><span class="dot" style.left="{place.round_to(1)}%"></span></span>
        <span class="number">{unit_text(sample.metres)}</span>
      </li>
    }
  </ul>
}

view KnownUnits(estimate: F64) {
  <dl aria-label="Units that an excavator might have used">
    for known in KnownUnit.all {
      <div class.nearest={recognize(estimate) == known}>
        <dt>{known.label}</dt>
        <dd class="number">{unit_text(known.metres)}</dd>
      </div>
    }
  </dl>
}
