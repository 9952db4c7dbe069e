import ../rules/example
import ../rules/generated { Cell, plan_words }
import ../rules/place { Place, Wall }
import ../rules/tombs

test "a hall is drawn to scale beyond its corridor, with a room on each side" {
  plan = tombs.account("A=4x2 B=2x6 C=2x2 D=2x2 E=2x2 F=2x2 A-B B-C B-D B-E E-F")
  layout = lay_out(plan)
  [corridor, hall, left, right, ahead, _] = layout.outlines.values() else panic("six rooms")
  expect corridor.height == 4.0 * layout.scale and hall.width == 6.0 * layout.scale
  expect (hall.top() - corridor.bottom()).is_near(layout.wall, 0.001)
  expect left.right() < hall.left() and right.left() > hall.right() and ahead.top() > hall.bottom()
  expect hall.threshold_toward(corridor).x == hall.x
  expect hall.threshold_toward(corridor).y == hall.top()
}

test "every space is on the sheet, and none covers another" (
  cells: List<Cell>,
  places: List<Place?>,
) {
  var plan =
    tombs.account("{plan_words(cells).join(" ")} {each("Loose", "Vast=1000000x0.01 R0-Vast")}")
  for i, door in plan.doors.keys() { plan.set_place(door.from, door.to, places.get(i) else break) }
  outlines = lay_out(plan).outlines
  expect outlines.size == plan.spaces.size
  for id, outline in outlines {
    expect outline.left() > 0.0 and outline.right() < sheet_width
    expect outline.top() > 0.0 and outline.bottom() < sheet_height
    expect outlines.all((other_id, other) => other_id == id or not outline.is_within(0.0, other))
  }
}

// Returns the names of these spaces, from left to right or else from top to bottom.
fn in_order(plan: Account, turned_by: Turn, names: Str, is_across: Bool) -> Text {
  outlines = lay_out(plan, turned_by: turned_by).outlines
  sorted = names.words().list().sorted_by(name => {
    outline = outlines[example.id_of(plan, name)]
    (if is_across { outline.x } else { outline.y }).ordered_bits()
  })

  sorted.join(" ")
}

test "a row is drawn along its wall, numbered from the left as it's faced from inside" {
  (wall, turn) = (each(Wall.all), Turn(each(0..4)))
  letter = wall.name[..1]
  plan = tombs.account("H=9x9 B=2x2 C=2x2 A=2x2 H-B@{letter}2 H-C@{letter}3 H-A@{letter}1")
  (is_across, row, outward) = match wall.turned(turn) {
    :north => (true, "A B C", "B H")
    :east => (false, "A B C", "H B")
    :south => (true, "C B A", "H B")
    :west => (false, "C B A", "B H")
  }

  expect in_order(plan, turn, "B C A", is_across) == row
  expect in_order(plan, turn, "H B", not is_across) == outward
}

test "rooms in the same wall as the way in take their places beside it" {
  plan = tombs.account("E=6x2 H=9x9 A=2x2 B=2x2 C=2x2 E-H@s H-A@n1 H-E@n2 H-B@n3 H-C@n4")
  expect in_order(plan, 0, "C B A E", true) == "A E B C"
  [_, hall, first, ..] = lay_out(plan).outlines.values() else panic("five rooms")
  expect (hall.top() - first.bottom()).is_near(lay_out(plan).wall, 0.001)
}

test "corridors with no wall given are drawn so that each has its cells along its own sides" {
  plan = tombs.account(tombs.corridors_of_cells(6, 4))
  layout = lay_out(plan)
  for door in plan.doors.filter(it => plan.place(it.from, it.to)?.number is not none) {
    (corridor, cell) = (layout.outlines[door.from], layout.outlines[door.to])
    is_east = plan.place(door.from, door.to)?.wall == :east
    gap = if is_east { cell.left() - corridor.right() } else { corridor.left() - cell.right() }
    expect gap.is_near(layout.wall, 0.001) and corridor.top() < cell.y < corridor.bottom()
  }
}

test "a doorway's wall outranks the way that its room was to run" {
  var plan = tombs.account("H=9x9 A H-A@e")
  plan.put(1, account.Space { name: "A", direction: :left })
  expect in_order(plan, 0, "A H", true) == "H A"
  plan.set_place(0, 1, none)
  expect in_order(plan, 0, "A H", true) == "A H"
}

expect lay_out(Account()).outlines.size == 0
expect Layout { outlines: Map(), scale: 15.0, wall: 1.0 }.bar_length() == 5.0
