// Checks what lies behind ambiguous rooms against slow models of README.md's rules, on generated
// tombs. The models borrow the candidates, their scores and the options, which are proved.
import ./evidence { Candidate, Evidence, size_gap }
import ./generated { TwinnedSpace, twinned }
import ./matching { Matching }
import ./pairing { Pair, Side, all_pairs }
import ./reconcile { reconcile }
import ./survey { Survey }
import ./tombs { hall_tomb, mirrored }

fn overlap(a: Pair, b: Pair) -> Bool { a.room == b.room or a.chamber == b.chamber }

// Walks out from `starts` through `steps`, but never through the goal's own room or chamber.
fn can_walk_to(survey: Survey, starts: [Pair], steps: [Pair], goal: Pair) -> Bool {
  var walked: List<Pair> = starts, done = 0
  while done < walked.size {
    here = walked[done]
    done += 1
    for next in steps + [goal] {
      if not survey.notes.has_door(here.room, next.room) { continue }
      if not survey.scan.has_door(here.chamber, next.chamber) { continue }
      if next == goal { return true }
      if not overlap(next, goal) and not walked.has(next) { walked.push(next) }
    }
  }

  false
}

test "a pair at any depth is an option, unless it lies backward or a rival beats it" (
  spaces: List<TwinnedSpace>,
  ruled_out: (u8, u8)?,
) {
  survey = twinned(spaces, ruled_out)
  matching = reconcile(survey)
  (paired, options) = (matching.pairing.pairs(), matching.options)
  reached = Evidence(survey, matching.pairing, matching.unit, matching.turn)
    .candidates(paired + options)
    .filter(it => can_walk_to(survey, paired, options, it.pair))

  expect options.all(option => reached.any(it => it.pair == option))
  expect Set.of(options).size == options.size
  unbeaten = reached.filter(it => {
    not reached.any(rival => overlap(rival.pair, it.pair) and rival.misfit + 30 < it.misfit)
  })

  expect unbeaten.map(it => it.pair).filter(pair => not options.has(pair)) == []
}

// Returns the rivals of a match that can be walked to from the pin, through the other pairs and the
// options that there are without it. They're scored with those other pairs in place.
fn rivals_of(survey: Survey, matching: Matching, made: Pair) -> List<Candidate> {
  others = matching.pairing.without(made.room)
  evidence = Evidence(survey, others, matching.unit, matching.turn)
  var effort = Effort.unlimited()
  steps = others.pairs() + open_options(evidence, others.pairs(), Set(), edit effort)
  evidence.candidates(steps).filter(it => {
    it.pair != made
      and overlap(it.pair, made)
      and can_walk_to(survey, survey.pins.pairs(), steps, it.pair)
  })
}

test "no room is matched while a rival behind ambiguous rooms fits as well" (
  spaces: List<TwinnedSpace>,
  ruled_out: (u8, u8)?,
) {
  survey = twinned(spaces, ruled_out)
  matching = reconcile(survey)
  for made in matching.pairing.pairs().filter(it => not survey.pins.has(it)) {
    misfit = Evidence(survey, matching.pairing.without(made.room), matching.unit, matching.turn)
      .misfit(made)
    expect rivals_of(survey, matching, made).filter(it => it.misfit <= misfit + 30) == []
  }
}

// What's left of a pair's score without its size.
fn doorway_points(survey: Survey, unit: F64?, it: Candidate) -> Int {
  room = survey.notes.floor(it.pair.room) else return it.misfit - 150
  chamber = survey.scan.floor(it.pair.chamber) else return it.misfit - 150
  it.misfit - size_gap(room, chamber, unit)
}

test "no unmeasured space is left with no match while its doorways suit a match's place as well" (
  spaces: List<TwinnedSpace>,
  ruled_out: (u8, u8)?,
) {
  survey = twinned(spaces, ruled_out)
  matching = reconcile(survey)
  for made in matching.pairing.pairs().filter(it => not survey.pins.has(it)) {
    misfit = Evidence(survey, matching.pairing.without(made.room), matching.unit, matching.turn)
      .misfit(made)
    points = doorway_points(survey, matching.unit, Candidate { pair: made, misfit })
    for rival in rivals_of(survey, matching, made) {
      side = if rival.pair.room == made.room { Side.scan } else { :notes }
      id = rival.pair.on(side)
      if survey.account(side).floor(id) is none and matching.status(side, id) == :unmatched {
        expect doorway_points(survey, matching.unit, rival) > points
      }
    }
  }
}

test "the rules are alike for both accounts" (spaces: List<TwinnedSpace>) {
  survey = twinned(spaces, none)
  var swapped = Survey(notes: survey.scan, scan: survey.notes)
  swapped.pin(Pair { room: 0, chamber: 0 })
  (matching, mirror) = (reconcile(survey), reconcile(swapped))
  expect Set.of(matching.pairing.pairs()) == mirrored(mirror.pairing.pairs())
  expect Set.of(matching.options) == mirrored(mirror.options)
}

// Returns the same tomb with its spaces and doorways entered last first.
fn entered_backward(survey: Survey) -> Survey {
  var other = Survey()
  for side in Side.all {
    account = survey.account(side)
    for id in account.spaces.keys().reversed() { other.put_space(side, id, account.spaces[id]) }
    for door in account.doors.keys().reversed() { other.connect(side, door.from, door.to) }
  }

  other.pin(Pair { room: 0, chamber: 0 })
  other
}

test "with little work allowed, a tomb gets its full answer or just its pins, in any order" (
  spaces: List<TwinnedSpace>,
  steps: u8,
) {
  survey = twinned(spaces, none)
  (full, hurried) = (reconcile(survey), reconcile(survey, most_steps: steps))
  expect not full.is_tangled
  if hurried.is_tangled { expect hurried.pairing == survey.pins } else { expect hurried == full }
  expect reconcile(entered_backward(survey), most_steps: steps).is_tangled == hurried.is_tangled
}

// In centimetres. Against one another these are a few points off, or a few either side of 15%.
const lengths = [400, 405, 450, 468, 470, 472, 476, 487, 489, 555]

data SideRoom { length: u8, only_in: Side }

fn side_rooms(all: [SideRoom], side: Side) -> List<Int> {
  all[..min(all.size, 5)]
    .filter(it => it.only_in == side)
    .map(it => lengths[Int(it.length) % lengths.size])
}

fn written(centimetres: [Int]) -> Text {
  List
    .filled_by(
      centimetres.size,
      i => "R{i}={centimetres[i] / 100}.{(centimetres[i] % 100).zero_pad(2)}x3",
    )
    .join(" ")
}

// Side rooms of one hall are scored by their sizes alone, so this needs nothing from the code.
fn side_room_gap(survey: Survey, pair: Pair) -> Int? {
  if min(pair.room, pair.chamber) < 2 { return none }
  room = (try survey.notes.floor(pair.room)).length.units
  chamber = (try survey.scan.floor(pair.chamber)).length.units
  (2000 * (room - chamber).abs() / max(room, chamber) + 1) / 2
}

test "sizes on both sides of the 15% limit are matched only with a clear lead" (
  all: List<SideRoom>,
) {
  survey = hall_tomb(written(side_rooms(all, :notes)), written(side_rooms(all, :scan)))
  matching = reconcile(survey)
  if matching.unit != 1.0 { return }

  (paired, options) = (matching.pairing.pairs(), matching.options)
  gaps = Map.of_pairs(
    all_pairs(survey.notes.spaces.keys(), survey.scan.spaces.keys())
      .filter_map(pair => (pair, try side_room_gap(survey, pair)))
  )

  for pair, gap in gaps {
    is_free = paired.all(it => it == pair or not overlap(it, pair))
    rivals = gaps.keys().filter(rival => {
      rival != pair
        and overlap(rival, pair)
        and gaps[rival] <= min(gap + 30, 180)
        and paired.all(it => it == pair or not overlap(it, rival))
    })

    if paired.has(pair) { expect gap <= 150 and rivals == [] }
    if options.has(pair) and gap > 150 {
      expect gap <= 180 and rivals.any(it => gaps[it] <= 150 and options.has(it))
    }

    // Only the limit keeps this pair's rivals from being candidates.
    if is_free and gap <= 150 and not rivals.is_empty() and rivals.all(it => gaps[it] > 150) {
      expect options.has(pair) and rivals.all(it => options.has(it))
    }
  }
}
