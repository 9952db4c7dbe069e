// Reads rows that were copied from a spreadsheet, or typed with commas between the cells.
import csv
import unicode
import ./account { Account, Hundredths, Id, Measure }
import ./entry { Entry, connect_by_name, mention_place }
import ./pairing { Side }
import ./place { Place, read_place }
import ./survey { Find, Survey }

pub type Target = spaces(Side) | finds

pub data BadRow { line: Int, message: Text }

type Row { line: Int, cells: List<Text> }

fn Row.cell(self, column: Int) -> Text { @cells.get(column) else "" }
fn Row.mistake(self, message: Str) -> BadRow { BadRow { line: @line, message } }

pub fn Target.headings(self) -> List<Text> {
  match self {
    :spaces(_) => ["name", "length", "width", "doorways", "note"]
    :finds => ["number", "description", "room"]
  }
}

// Returns the survey with these rows added. A row for something that's already there updates it,
// and a blank cell leaves that part as it was.
pub fn with_pasted(take survey: Survey, target: Target, text: Str) -> Survey {
  rows = read_rows(text, target)
  var seen = Set<Text>()
  match target {
    :spaces(side) => {
      names = survey.account(side).spaces.values().map(it => it.name) + rows.map(it => it.cell(0))
      name_keys = Set.of(names.map(name => unicode.name_key(name)))
      var given = GivenPlaces()
      for row in rows {
        row.refuse_repeat(target, edit seen)
        add_space(edit survey, side, row, name_keys, edit given)
      }
    }
    :finds => for row in rows {
      row.refuse_repeat(target, edit seen)
      add_find(edit survey, row)
    }
  }

  survey
}

// Case and spacing tell two finds' numbers apart, but not two spaces' names.
fn Row.refuse_repeat(self, target: Target, edit seen: Set<Text>) {
  identity = if target is :finds { @cell(0) } else { unicode.name_key(@cell(0)) }
  if not seen.add(identity) { fail @mistake("{@cell(0)} is listed twice.") }
}

// Modifier letters are left out, since some ditto marks are filed among them.
fn is_letter_or_digit(c: Char) -> Bool {
  match unicode.category(c) {
    :uppercase_letter | :lowercase_letter | :titlecase_letter | :other_letter => true
    :decimal_number | :letter_number | :other_number => true
    else => false
  }
}

// A ditto mark or a dash stands for something that isn't in the cell.
fn Row.refuse_mark(self, text: Str) {
  if unicode.trim(text).is_empty() or text.chars.any(is_letter_or_digit) { return }
  fail @mistake("“{unicode.trim(text)}” has no letter or digit. Write it out, or leave it blank.")
}

// A form may have given a space such a name on purpose.
fn Row.refuse_mark_as_name(self, name: Str, entered: Account) {
  if not name.chars.any(is_letter_or_digit) and entered.named(name) is none { @refuse_mark(name) }
}

fn read_rows(text: Str, target: Target) -> List<Row> {
  headings = target.headings()
  separator: csv.Separator = if text.has('\t') { '\t' } else { ',' }
  repaired = csv.repair(text, separator, csv.Leniency { quotes: :allow_bare })
  var reader = csv.reader(repaired, separator), rows = List<Row>()
  var commas = Commas { text }
  loop {
    has_row = reader.next() catch e { fail misquoted(e.line) }
    if not has_row { return rows }
    if reader.row.any(cell => has_run_on(cell, separator)) { fail misquoted(reader.line) }

    row = Row { line: reader.line, cells: reader.row.map(cell => "{unicode.trim(cell)}") }
    if target is :spaces(_) and separator == ',' and commas.may_part_a_length(reader.row) {
      fail row.mistake(
        "A comma stands between two digits. Write 4.25 for 4,25, or use tabs between the cells."
      )
    }

    is_heading = rows.is_empty() and unicode.name_key(row.cell(0)) == headings[0]
    if is_heading { row.refuse_other_columns(headings) }
    if is_heading or row.cells.all(cell => cell.is_empty()) { continue }
    if row.cells.size > headings.size {
      fail row.mistake("It has more than {headings.size} cells.")
    }

    rows.push(row)
  }
}

// The rows are read by position, so their headings have to give the same columns.
fn Row.refuse_other_columns(self, headings: [Text]) {
  for column, cell in @cells {
    is_own = headings.get(column) is some(own) and unicode.name_key(cell).starts_with(own)
    if is_own or cell.is_empty() { continue }
    fail @mistake(
      "The heading “{cell}” doesn’t fit its column. The columns are {headings.join(", ")}, in that order."
    )
  }
}

fn misquoted(line: Int) -> BadRow {
  BadRow {
    line,
    message: "Check its quotation marks. If one is a ditto mark, write it out or leave it blank.",
  }
}

// Two stray quotation marks, such as ditto marks, read as one cell that holds all that's between
// them. A real cell has no tab, though it may be quoted for a comma in the middle of its one line.
fn has_run_on(cell: Str, separator: csv.Separator) -> Bool {
  if separator == '\t' or cell.has('\n') { return cell.has(separator) }
  cell.trim().starts_with(",") or cell.trim().ends_with(",")
}

// Follows the reader through the pasted text, since its cells don't show which of them were quoted.
// `after` is the place just past the last comma that was read.
type Commas { text: Str, after: Int = 0 }

fn Commas.pass_one(edit self) {
  @after += (@text[@after..].find(',') else panic("the reader adds no commas")) + 1
}

// Reads the next row's commas. Where one that parts its cells has a space after it, another that
// stands between two digits was probably meant as a decimal comma.
fn Commas.may_part_a_length(edit self, cells: [Text]) -> Bool {
  var is_spaced = false, parts_digits = false
  for column, cell in cells {
    if column > 0 {
      @pass_one()
      (previous, next) = (@text.bytes.get(@after - 2), @text.bytes.get(@after))
      if next == ' ' { is_spaced = true }
      if previous is some('0'..='9') and next is some('0'..='9') { parts_digits = true }
    }

    for _ in 0..cell.bytes.count(byte => byte == ',') { @pass_one() }
  }

  is_spaced and parts_digits
}

// A decimal comma is allowed, unless it could be marking thousands, as in 1,500.
fn Row.measure(self, column: Int) -> Measure? {
  text = @cell(column)
  if text.is_empty() { return none }
  @refuse_mark(text)

  not_a_length = @mistake("“{text}” isn’t a length such as 4.25.")
  if text.cut(',').1?.size == 3 { fail not_a_length }
  number = text.replace(",", ".").to_float() else fail not_a_length
  hundredths = (number * 100.0).round().to_int() else fail not_a_length
  Measure.of(Hundredths.units(hundredths)) else fail not_a_length
}

// Whether this is a name that's known, with or without a place after it.
fn has_known_name(doorway: Str, name_keys: Set<Text>) -> Bool {
  if name_keys.has(unicode.name_key(doorway)) { return true }
  (name, some(place)) = doorway.cut_last('@') else return false
  name_keys.has(unicode.name_key(name)) and not place.has(',') and not place.has(';')
}

// Splits a list at its commas and semicolons, but not at those inside a name that's known.
fn listed_doorways(list: Str, name_keys: Set<Text>) -> List<Text> {
  ends = List.filled_by(list.size, at => at).filter(at => list[at] is ',' | ';') + [list.size]
  var doorways = List<Text>(), start = 0
  while start < list.size {
    ahead = ends.filter(at => at >= start)
    end = ahead.last_where(at => has_known_name(list[start..at], name_keys)) else ahead[0]
    if not unicode.trim(list[start..end]).is_empty() { doorways.push(list[start..end]) }
    start = end + 1
  }

  doorways
}

// `name` is that of the space which it leads to.
data Doorway { name: Text, place: Place? = none }

fn Row.doorway(self, text: Str, name_keys: Set<Text>) -> Doorway {
  if name_keys.has(unicode.name_key(text)) { return Doorway { name: text } }
  (name, some(place)) = text.cut_last('@') else return Doorway { name: text }

  unreadable = @mistake("“{unicode.trim(text)}” isn’t a doorway with a place, such as D @ east 2.")
  if unicode.trim(name).is_empty() { fail unreadable }
  if name.has('@') and not name_keys.has(unicode.name_key(name)) { fail unreadable }
  Doorway { name, place: read_place(place) else fail unreadable }
}

fn Row.doorways(self, name_keys: Set<Text>, entered: Account) -> List<Doorway> {
  listed = listed_doorways(@cell(3), name_keys)
  if listed.is_empty() { @refuse_mark(@cell(3)) }
  listed.map(text => {
    @refuse_mark_as_name(text, entered)
    doorway = @doorway(text, name_keys)
    @refuse_mark_as_name(doorway.name, entered)
    doorway
  })
}

// The places that a paste has given so far, by the row's space and the one that its doorway leads
// to.
type GivenPlaces = Map<(Id, Id), Place>

fn add_space(
  edit survey: Survey,
  side: Side,
  row: Row,
  name_keys: Set<Text>,
  edit given: GivenPlaces,
) {
  row.refuse_mark_as_name(row.cell(0), survey.account(side))
  row.refuse_mark(row.cell(4))
  doorways = row.doorways(name_keys, survey.account(side))
  typed = Entry {
    name: row.cell(0),
    length: row.measure(1),
    width: row.measure(2),
    neighbors: doorways.map(it => it.name),
    note: row.cell(4),
  }

  var space = typed.checked_space() catch mistake { fail row.mistake(mistake.message) }

  target = survey.account(side)
  id = target.named(space.name) else target.unused_id()
  if target.spaces.get(id) is some(known) {
    space.direction = known.direction
    if space.floor is none { space.floor = known.floor }
    if space.note.is_empty() { space.note = known.note }
  }

  survey.put_space(side, id, space)
  connect_by_name(edit survey, side, id, typed.neighbors)
  for doorway in doorways {
    place = doorway.place else continue
    next = survey.account(side).named(doorway.name) else panic("it was just connected")
    name = survey.account(side).name(next)
    if given.get((next, id)) is some(far) and far.wall.opposite() != place.wall {
      fail row.mistake(
        "{name}’s row puts this doorway in its {far.wall.name} wall, so it can’t be in {space.name}’s {place.wall.name} wall."
      )
    }

    if given.put((id, next), place) is some(earlier) and earlier != place {
      fail row.mistake("It gives the doorway to {name} two places.")
    }

    mention_place(edit survey, side, id, next, place)
  }
}

fn add_find(edit survey: Survey, row: Row) {
  for column in [0, 1] { row.refuse_mark(row.cell(column)) }
  row.refuse_mark_as_name(row.cell(2), survey.notes)

  var find = Find { number: row.cell(0), description: row.cell(1) }
  if find.number.is_empty() { fail row.mistake("Give it a number.") }
  if not row.cell(2).is_empty() {
    find.room =
      survey.notes.named(row.cell(2)) else fail row.mistake("The notes have no room {row.cell(2)}.")
  }

  id = survey.find_numbered(find.number)
  if id is some(known_id) and survey.finds.get(known_id) is some(known) {
    if find.description.is_empty() { find.description = known.description }
    if find.room is none { find.room = known.room }
  }

  survey.put_find(id, find)
}
