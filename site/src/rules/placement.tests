// Checks the rules about places on generated tombs, against slow models of README.md's words.
import ./account { Space }
import ./doorways { check_doorways }
import ./evidence { Evidence }
import ./generated { Few }
import ./pairing { Side }
import ./place { Place }
import ./reconcile { reconcile }
import ./tombs { mirrored }

// Most cells are alike, and open off one of the first few spaces, so that rows are common.
data PlacedCell { is_long: Bool, entered_from: Few, wall: Wall, also: (u8, Wall)? }

// Both accounts are faultless, and a room's true chamber is the one with the same id.
fn placed_tomb(cells: [PlacedCell]) -> Survey {
  var plan = "R0=2x1 R1=8x6 R0-R1@s"
  for i, cell in cells[..min(cells.size, 8)] {
    id = i + 2
    plan.add(" R{id}={if cell.is_long { "9x2" } else { "4x3" }}")
    plan.add(" R{(cell.entered_from + 1) % id}-R{id}@{cell.wall.name}")
    if cell.also is some((other, wall)) { plan.add(" R{Int(other) % id}-R{id}@{wall.name}") }
  }

  var account = tombs.account(plan)
  for id in account.spaces.keys() {
    for wall in Wall.all {
      for i, next in through(account, id, wall) {
        account.set_place(id, next, Place { wall, number: Number(i + 1) })
      }
    }
  }

  var survey = Survey(notes: account, scan: account)
  survey.pin(Pair { room: 0, chamber: 0 })
  survey
}

// Returns the spaces that the doorways in this wall lead to.
fn through(source: account.Account, id: Int, wall: Wall) -> List<Int> {
  source.neighbors(id).filter(next => source.place(id, next)?.wall == wall)
}

// Changes every place from both ends.
fn with_places(survey: Survey, side: Side, change: fn(Place) -> Place?) -> Survey {
  var changed = copy survey
  for door in survey.account(side).doors {
    for (id, next) in [(door.from, door.to), (door.to, door.from)] {
      changed.set_place(side, id, next, change(survey.account(side).place(id, next) else continue))
    }
  }

  changed
}

fn with_notes_turned(survey: Survey, turn: Turn) -> Survey {
  with_places(survey, :notes, it => Place { ..it, wall: it.wall.turned(turn) })
}

type Change =
  | no_wall
  | no_number
  | wall(Wall)
  | number(Few)
  | unmeasured
  | missed
  | pin(u8)
  | divide(u8)

// A change to one end of a doorway, or to the space there.
data Slip { side: Side, door: u8, is_far_end: Bool, change: Change }

fn with_slips(take survey: Survey, slips: [Slip]) -> Survey {
  for slip in slips[..min(slips.size, 5)] {
    side = slip.side
    (doors, others) =
      (survey.account(side).doors.keys(), survey.account(side.other()).spaces.keys())
    if doors.is_empty() { continue }
    door = doors[Int(slip.door) % doors.size]
    (id, next) = if slip.is_far_end { (door.to, door.from) } else { (door.from, door.to) }
    wall = survey.account(side).place(id, next)?.wall
    match slip.change {
      :no_wall => survey.set_place(side, id, next, none)
      :no_number => survey.set_place(side, id, next, wall.map(it => Place { wall: it }))
      :wall(wrong) => survey.set_place(side, id, next, Place { wall: wrong })
      :number(n) =>
        survey.set_place(side, id, next, wall.map(it => Place { wall: it, number: n + 1 }))
      :unmeasured => survey.put_space(side, id, Space { name: "R{id}" })
      :missed => if id != 0 { survey.remove(side, id) }
      :pin(other) => survey.pin(side.pair(id, others[Int(other) % others.size]))
      :divide(other) => {
        part = side.pair(id, others[Int(other) % others.size])
        survey.declare_division(part.chamber, [part.room])
      }
    }
  }

  survey
}

// Returns the pairs, the options and the verdicts.
fn answers(survey: Survey) -> (Set<Pair>, List<Pair>, List<doorways.Checked>) {
  matching = reconcile(survey)
  verdicts = Side.all.flat_map(side => check_doorways(survey, matching, side))
  (Set.of(matching.pairing.pairs()), matching.options, verdicts)
}

test "turning all the notes' walls by the same amount changes no match, option or verdict" (
  cells: List<PlacedCell>,
  slips: List<Slip>,
  turn: Turn,
) {
  survey = with_slips(placed_tomb(cells), slips)
  expect answers(with_notes_turned(survey, turn)) == answers(survey)
}

test "walls and numbers that are only missing lose no true chamber, and put nothing out of place" (
  cells: List<PlacedCell>,
  gaps: List<(Side, u8, Bool, Bool)>,
  turn: Turn,
) {
  slips = gaps.map(((side, door, is_far_end, keeps_wall)) => Slip {
    side,
    door,
    is_far_end,
    change: if keeps_wall { :no_number } else { :no_wall },
  })

  survey = with_notes_turned(with_slips(placed_tomb(cells), slips), turn)
  matching = reconcile(survey)
  for room, _ in survey.notes.spaces { expect matching.counterparts(:notes, room).has(room) }
  expect misplaced(survey, matching) == []
}

test "with every place given, every room has its true chamber" (
  cells: List<PlacedCell>,
  turn: Turn,
) {
  survey = with_notes_turned(placed_tomb(cells), turn)
  matching = reconcile(survey)
  for room, _ in survey.notes.spaces { expect matching.pairing.partners.get(room) == room }
}

// Only a chamber can be divided, so a tomb with a division has no mirror image.
test "places count alike in both accounts" (
  cells: List<PlacedCell>,
  slips: List<Slip>,
  turn: Turn,
) {
  undivided = slips.filter(it => it.change is not :divide(_))
  var survey = with_notes_turned(with_slips(placed_tomb(cells), undivided), turn)

  // Pins that disagree about the unit aren't mirrored even with no places, as README.md says.
  for pin in survey.pins.pairs() {
    if survey.notes.floor(pin.room) != survey.scan.floor(pin.chamber) { survey.unpin(pin.room) }
  }

  var swapped = Survey(notes: survey.scan, scan: survey.notes)
  for pin in mirrored(survey.pins.pairs()) { swapped.pin(pin) }
  (matching, mirror) = (reconcile(survey), reconcile(swapped))
  expect Set.of(matching.pairing.pairs()) == mirrored(mirror.pairing.pairs())
  expect Set.of(matching.options) == mirrored(mirror.options)
}

const clockwise = "north east south west north east south"

fn model_turned(wall: Wall, turn: Turn) -> Wall {
  names = clockwise.words().list()
  at = names.find(wall.name) else panic("every wall is named")
  Wall.from_name(names[at + turn]) else panic("every name is a wall")
}

test "the votes are those of the pairs made without places, and with no turn so are the answers" (
  cells: List<PlacedCell>,
  slips: List<Slip>,
  turn: Turn,
) {
  survey = with_notes_turned(with_slips(placed_tomb(cells), slips), turn)
  bare = with_places(with_places(survey, :notes, _ => none), :scan, _ => none)
  pairs = reconcile(bare).pairing.pairs()
  var votes = List<Turn>()
  for a in pairs {
    for b in pairs.filter(it => it.room > a.room) {
      noted = survey.notes.place(a.room, b.room) else continue
      scanned = survey.scan.place(a.chamber, b.chamber) else continue
      for by in 0..4 {
        if model_turned(noted.wall, by) == scanned.wall { votes.push(by) }
      }
    }
  }

  matching = reconcile(survey)
  expect matching.votes.sorted() == votes.sorted()
  expect matching.turn == votes.first_where(by => 2 * votes.count(it => it == by) > votes.size)
  if matching.turn is none { expect answers(survey) == answers(bare) }
}

// A doorway with no number is given as 0.
fn model_numbers(source: account.Account, id: Int, wall: Wall) -> List<Int> {
  through(source, id, wall).map(next => (source.place(id, next)?.number) else 0).sorted()
}

fn model_counts(survey: Survey, turn: Turn, pair: Pair, wall: Wall) -> Bool {
  noted = model_numbers(survey.notes, pair.room, wall)
  noted == List.filled_by(noted.size, i => i + 1)
    and noted == model_numbers(survey.scan, pair.chamber, model_turned(wall, turn))
    and not survey.pins.divided.has(pair.chamber)
}

fn model_is_out_of_place(survey: Survey, turn: Turn, a: Pair, b: Pair) -> Bool {
  [(a, b), (b, a)].any(((near, far)) => {
    noted = survey.notes.place(near.room, far.room) else return false
    scanned = survey.scan.place(near.chamber, far.chamber) else return false
    model_turned(noted.wall, turn) != scanned.wall
      or (model_counts(survey, turn, near, noted.wall) and noted.number != scanned.number)
  })
}

test "the doorways out of place, the ignored numbers and the points are the model's" (
  cells: List<PlacedCell>,
  slips: List<Slip>,
  by: Turn,
) {
  survey = with_notes_turned(with_slips(placed_tomb(cells), slips), by)
  matching = reconcile(survey)
  turn = matching.turn else return
  pairs = matching.pairing.pairs()
  wrong = pairs
    .flat_map(near => pairs.map(far => Misplaced { near, far }))
    .filter(
      it => it.near.room < it.far.room and model_is_out_of_place(survey, turn, it.near, it.far)
    )
  expect misplaced(survey, matching) == wrong
  for side in Side.all {
    judged = check_doorways(survey, matching, side).filter(it => it.verdict == :out_of_place)
    expect Set.of(judged.map(it => it.door))
      == Set.of(wrong.map(it => account.door_between(it.near.on(side), it.far.on(side))))
  }

  ignored = pairs.flat_map(pair => Wall.all.map(wall => (pair, wall))).filter(((pair, wall)) => {
    model_numbers(survey.notes, pair.room, wall).sum() > 0
      and model_numbers(survey.scan, pair.chamber, model_turned(wall, turn)).sum() > 0
      and not model_counts(survey, turn, pair, wall)
  })

  expect ignored_numbers(survey, matching).map(it => (it.pair, it.noted)) == ignored

  for made in pairs {
    others = matching.pairing.without(made.room)
    placed = Evidence(survey, others, matching.unit, turn)
    bare = Evidence(survey, others, matching.unit, none)
    for it in placed.candidates(others.pairs()) {
      count = others.pairs().count(known => model_is_out_of_place(survey, turn, it.pair, known))
      expect placed.doorway_cost(it.pair) == bare.doorway_cost(it.pair) + 100 * count
    }
  }
}
