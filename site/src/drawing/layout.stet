// Neither account has coordinates, so a plan is sketched by hanging each space off one that leads
// to it.
import ../rules/account { Account, Direction, Id, to_float }
import ../rules/place { Turn }
import ./geometry { Outline, bounds }

pub const sheet_width = 440.0
pub const sheet_height = 500.0
const sheet_margin = 22.0

// `scale` is how far one of the account's units reaches on the sheet, and `wall` is how far apart
// neighbors are drawn.
pub data Layout { outlines: Map<Id, Outline>, scale: F64, wall: F64 }

// The account's north is up, unless it's turned.
pub fn lay_out(account: Account, turned_by: Turn = 0) -> Layout {
  var sketch = Sketch {
    account,
    turned_by,
    parents: parents(account),
    typical_side: typical_side(account),
  }

  for id, parent in copy sketch.parents {
    if parent is none { sketch.place_entrance(id) }
    sketch.place_children(id)
  }

  sketch.fit_to_sheet()
}

// Returns the space that each is entered from, with parents before their children. People tend to
// list rooms as they walk through them, so the order of entry decides.
fn parents(account: Account) -> Map<Id, Id?> {
  var found = Map<Id, Id?>(), reached_from = Map<Id, Id>(), waiting = account.spaces.keys()
  while not waiting.is_empty() {
    id = waiting.remove(waiting.find_where(it => reached_from.has(it)) else 0)
    found[id] = reached_from.get(id)
    for neighbor in account.neighbors(id) {
      if not reached_from.has(neighbor) { reached_from[neighbor] = id }
    }
  }

  found
}

fn typical_side(account: Account) -> F64 {
  sides = account.spaces.values().filter_map(it => it.floor).map(it => min(it.length, it.width))
  to_float(sides.sorted().get(sides.size / 2) else return 1.0)
}

fn turn(heading: Direction, quarters: Int) -> Direction {
  Direction.all[(Int(heading) + quarters) % 4]
}

fn is_upright(heading: Direction) -> Bool { heading is :up | :down }

fn moved(outline: Outline, heading: Direction, distance: F64) -> Outline {
  match heading {
    :up => Outline { ..outline, y: outline.y - distance }
    :down => Outline { ..outline, y: outline.y + distance }
    :left => Outline { ..outline, x: outline.x - distance }
    :right => Outline { ..outline, x: outline.x + distance }
  }
}

fn extent(outline: Outline, heading: Direction) -> F64 {
  if is_upright(heading) { outline.height } else { outline.width }
}

// A plan that's being drawn, in the account's own unit.
type Sketch {
  account: read Account,
  turned_by: Turn,
  parents: Map<Id, Id?>,
  typical_side: F64,
  outlines: Map<Id, Outline> = Map(),
  headings: Map<Id, Direction> = Map(),
}

fn Sketch.wall(self) -> F64 { @typical_side / 4.0 }
fn Sketch.parent(self, id: Id) -> Id? { try @parents.get(id) }

// Returns the way that the wall of this doorway faces on the sheet.
fn Sketch.heading_to(self, id: Id, next: Id) -> Direction? {
  turn(:up, Int((try @account.place(id, next)).wall.turned(@turned_by)))
}

// Returns the spaces that are known to open off the wall that faces this way.
fn Sketch.through(self, id: Id, heading: Direction) -> List<Id> {
  if not @account.has_places() { return [] }
  @account.neighbors(id).filter(next => @heading_to(id, next) == heading)
}

fn Sketch.chosen_heading(self, id: Id) -> Direction? {
  if @parent(id) is some(parent) and @heading_to(parent, id) is some(heading) { return heading }
  (try @account.spaces.get(id)).direction
}

// A space's length runs the way that it's entered.
fn Sketch.shape(self, id: Id, heading: Direction) -> Outline {
  floor = @account.floor(id)
  length = floor.map(it => to_float(it.length)) else @typical_side
  width = floor.map(it => to_float(it.width)) else @typical_side
  if is_upright(heading) { return Outline { x: 0.0, y: 0.0, width, height: length } }
  Outline { x: 0.0, y: 0.0, width: length, height: width }
}

// A space that no doorway leads to starts afresh, to the right of the rest.
fn Sketch.place_entrance(edit self, id: Id) {
  heading = @chosen_heading(id) else :down
  shape = @shape(id, heading)
  edge = bounds(@outlines.values())?.right() else 0.0
  @place(id, moved(shape, :right, edge + 2.0 * @wall() + shape.width / 2.0), heading)
}

// Unless someone has chosen otherwise, the busiest child lies ahead and the rest take turns at each
// side.
fn Sketch.place_children(edit self, parent: Id) {
  ahead = copy (@headings.get(parent) else panic("a parent is placed first"))
  children = @parents.keys().filter(id => @parents.get(id) == some(some(parent)))
  busiest =
    children.filter(id => @chosen_heading(id) is none).max_by(id => @account.neighbors(id).size)

  var walls = Map<Direction, List<Id>>(), quarters = 3
  for child in children {
    if child != busiest { quarters = 4 - quarters }
    usual = if child == busiest { ahead } else { turn(ahead, quarters) }

    // A corridor with cells down its sides isn't entered from the side, if that can be helped.
    clear = [usual, ahead, turn(ahead, quarters)].first_where(
      heading => @through(child, turn(heading, 2)).is_empty()
    )
    walls.get_or_insert(@chosen_heading(child) else clear else usual, []).push(child)
  }

  for heading, edit row in walls {
    if @parent(parent) is some(outside) and @heading_to(parent, outside) == heading {
      row.push(outside)
    }

    // Seen from inside, a wall's numbers run clockwise. A row runs rightward or down the sheet.
    way = if heading is :up | :right { 1 } else { -1 }
    row.sort_by(id => way * (@account.place(parent, id)?.number else Int.max_value()))
    @place_row(parent, heading, row)
  }
}

// Centers a row of spaces along one of the parent's walls. If the space that leads to the parent is
// one of them, it stays where it is, and the rest line up beside it.
fn Sketch.place_row(edit self, parent: Id, heading: Direction, row: [Id]) {
  base = copy (@outlines.get(parent) else panic("a parent is placed first"))
  along = if is_upright(heading) { Direction.right } else { Direction.down }
  breadths = row.map(id => @breadth(id, heading, along) + @wall())
  var offset = -breadths.sum() / 2.0
  if row.find_where(id => @outlines.has(id)) is some(at) {
    placed = @outlines[row[at]]
    middle = if is_upright(heading) { placed.x - base.x } else { placed.y - base.y }
    offset = middle - breadths[at] / 2.0 - breadths[..at].sum()
  }

  for at, id in row {
    if not @outlines.has(id) {
      shape = Outline { ..@shape(id, heading), x: base.x, y: base.y }
      outside =
        moved(shape, heading, (extent(base, heading) + extent(shape, heading)) / 2.0 + @wall())
      @place(id, moved(outside, along, offset + breadths[at] / 2.0), heading)
    }

    offset += breadths[at]
  }
}

// Returns how much of a row a space takes, with room for any cells that are in its side walls.
fn Sketch.breadth(self, id: Id, heading: Direction, along: Direction) -> F64 {
  if @outlines.get(id) is some(placed) { return extent(placed, along) }

  var flank = 0.0
  for cell in @through(id, along) + @through(id, turn(along, 2)) {
    if @parent(cell) == id {
      flank = max(flank, @wall() + extent(@shape(cell, along), along))
    }
  }

  extent(@shape(id, heading), along) + 2.0 * flank
}

// Pushes the space farther out until it's clear of the others.
fn Sketch.place(edit self, id: Id, wanted: Outline, heading: Direction) {
  var outline = wanted
  while @outlines.values().first_where(it => it.is_within(@wall() / 2.0, outline))
      is some(obstacle) {
    outline = moved(
      outline,
      heading,
      max(@wall(), (extent(obstacle, heading) + extent(outline, heading)) / 16.0),
    )
  }

  @outlines[id] = outline
  @headings[id] = heading
}

fn Sketch.fit_to_sheet(self) -> Layout {
  all = bounds(@outlines.values()) else return Layout { outlines: Map(), scale: 1.0, wall: 1.0 }

  // A tomb of one or two rooms isn't blown up to fill the sheet.
  least = 5.0 * @typical_side
  scale = min(
    (sheet_width - 2.0 * sheet_margin) / max(all.width, least),
    (sheet_height - 2.0 * sheet_margin) / max(all.height, least),
  )

  var outlines = Map<Id, Outline>()
  for id, outline in @outlines {
    outlines[id] = Outline {
      x: sheet_width / 2.0 + (outline.x - all.x) * scale,
      y: sheet_height / 2.0 + (outline.y - all.y) * scale,
      width: outline.width * scale,
      height: outline.height * scale,
    }
  }

  Layout { outlines, scale, wall: @wall() * scale }
}

// Returns a round length for the scale bar, which takes up to a quarter of the sheet.
pub fn Layout.bar_length(self) -> F64 {
  most = sheet_width / 4.0 / @scale
  power = F64(10).pow(most.log10().floor())
  power * ([5.0, 2.0].first_where(step => step * power <= most) else 1.0)
}
