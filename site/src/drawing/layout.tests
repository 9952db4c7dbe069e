import ../rules/tombs { Cell, plan_words }

test "a hall is drawn to scale beyond its corridor, with a room on each side" {
  plan = tombs.account("A=4x2 B=2x6 C=2x2 D=2x2 E=2x2 F=2x2 A-B B-C B-D B-E E-F")
  layout = lay_out(plan)
  [corridor, hall, left, right, ahead, _] = layout.outlines.values() else panic("six rooms")
  expect corridor.height == 4.0 * layout.scale and hall.width == 6.0 * layout.scale
  expect (hall.top() - corridor.bottom()).is_near(layout.wall, 0.001)
  expect left.right() < hall.left() and right.left() > hall.right() and ahead.top() > hall.bottom()
  expect hall.threshold_toward(corridor).x == hall.x
  expect hall.threshold_toward(corridor).y == hall.top()
}

test "every space is on the sheet, and none covers another" (cells: List<Cell>) {
  plan = tombs.account("{plan_words(cells).join(" ")} {each("Loose", "Vast=1000000x0.01 R0-Vast")}")
  outlines = lay_out(plan).outlines
  expect outlines.size == plan.spaces.size
  for id, outline in outlines {
    expect outline.left() > 0.0 and outline.right() < sheet_width
    expect outline.top() > 0.0 and outline.bottom() < sheet_height
    expect outlines.all((other_id, other) => other_id == id or not outline.is_within(0.0, other))
  }
}

expect lay_out(Account()).outlines.size == 0
expect Layout { outlines: Map(), scale: 15.0, wall: 1.0 }.bar_length() == 5.0
