// Changes a survey as pasted rows say.
import unicode
import ./account { Account, Id, Space }
import ./entry { Entry, connect_by_name, mention_place }
import ./pairing { Side }
import ./pasted_doorways { Doorway, DoorwayReader }
import ./pasted_rows { BadRow, Row, Target, read_rows }
import ./place { Place }
import ./refusal { Refusal, refuse }
import ./survey { Find, Survey }

// Returns the survey with these rows added. A row for something that's already there updates it,
// and a blank cell leaves that part as it was.
pub fn with_pasted(take survey: Survey, target: Target, text: Str) -> Survey fails BadRow {
  rows = read_rows(text, target)
  match target {
    :spaces(side) => add_spaces(edit survey, side, rows)
    :finds => apply_rows(rows, target, row => merge_find(edit survey, read_find(row, survey.notes)))
  }

  survey
}

// Stops at the first row that's refused, and gives its line.
fn apply_rows(rows: [Row], target: Target, apply: fn(Row) fails Refusal) {
  var seen = Set<Text>()
  for row in rows {
    // Case and spacing tell two finds' numbers apart, but not two spaces' names.
    identity = if target is :finds { row.label } else { unicode.name_key(row.label) }
    if not seen.add(identity) {
      fail BadRow { line: row.line, message: "{row.label} is listed twice." }
    }

    apply(row) catch refusal { fail BadRow { line: row.line, message: refusal.message } }
  }
}

fn add_spaces(edit survey: Survey, side: Side, rows: [Row]) {
  entered_names = survey.account(side).spaces.values().map(it => it.name)
  reader = DoorwayReader(entered_names + rows.map(it => it.label))
  var given = GivenPlaces()
  apply_rows(rows, :spaces(side), row => {
    (space, doorways) = read_space(row, reader, survey.account(side))
    id = merge_space(edit survey, side, space)
    connect_by_name(edit survey, side, id, doorways.map(it => it.name))
    place_doorways(edit survey, side, id, doorways, edit given)
  })
}

fn read_space(row: Row, reader: DoorwayReader, entered: Account) -> (Space, List<Doorway>) {
  name = row.space_name(:name, entered)
  note = row.text(:note)
  doorways = row.doorways(reader, entered)
  typed = Entry {
    name,
    length: row.measure(:length),
    width: row.measure(:width),
    neighbors: doorways.map(it => it.name),
    note,
  }

  (typed.checked_space() catch mistake { refuse(mistake.message) }, doorways)
}

// Adds the space or updates the one of that name, and returns its id.
fn merge_space(edit survey: Survey, side: Side, take space: Space) -> Id {
  entered = survey.account(side)
  id = entered.named(space.name) else entered.unused_id()
  if entered.spaces.get(id) is some(known) {
    space.direction = known.direction
    if space.floor is none { space.floor = known.floor }
    if space.note.is_empty() { space.note = known.note }
  }

  survey.put_space(side, id, space)
  id
}

// The places that a paste has given so far, by the row's space and the one that its doorway leads
// to.
type GivenPlaces = Map<(Id, Id), Place>

fn place_doorways(
  edit survey: Survey,
  side: Side,
  id: Id,
  doorways: [Doorway],
  edit given: GivenPlaces,
) {
  for doorway in doorways {
    place = doorway.place else continue
    next = survey.account(side).named(doorway.name) else panic("it was just connected")
    refuse_other_place(given, survey.account(side), id, next, place)
    given[(id, next)] = place
    mention_place(edit survey, side, id, next, place)
  }
}

// A paste may not disagree with itself about a doorway, from either end.
fn refuse_other_place(given: GivenPlaces, source: Account, id: Id, next: Id, place: Place) {
  if given.get((next, id)) is some(far) and far.wall.opposite() != place.wall {
    refuse(
      "{source.name(next)}’s row puts this doorway in its {far.wall.name} wall, so it can’t be in {source.name(id)}’s {place.wall.name} wall."
    )
  }

  if given.get((id, next)) is some(earlier) and earlier != place {
    refuse("It gives the doorway to {source.name(next)} two places.")
  }
}

fn read_find(row: Row, notes: Account) -> Find {
  var find = Find { number: row.text(:number), description: row.text(:description) }
  room = row.space_name(:room, notes)
  if find.number.is_empty() { refuse("Give it a number.") }
  if not room.is_empty() {
    find.room = notes.named(room) else refuse("The notes have no room {room}.")
  }

  find
}

// Adds the find, or updates the one with that number.
fn merge_find(edit survey: Survey, take find: Find) {
  id = survey.find_numbered(find.number)
  if id is some(known_id) and survey.finds.get(known_id) is some(known) {
    if find.description.is_empty() { find.description = known.description }
    if find.room is none { find.room = known.room }
  }

  survey.put_find(id, find)
}
