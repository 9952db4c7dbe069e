import ./example { example_survey }
import ./tombs

fn pasted(text: Str) -> Account { with_pasted(Survey(), :spaces(:scan), text).scan }

test "rows may have a heading, decimal commas, and doorways to rooms that come later" {
  expected = tombs.account("A=4.25x2 B=3x1.13 C A-B A-C")
  expect pasted("A, 4.25, 2, B; C\n\nB, 3, 1.126, a") == expected
  expect pasted("Name\tLength\r\nA\t4,25\t2\tB, C\r\n\t\t\r\nB\t3\t1,13\r\n") == expected
}

test "a bad row is reported with its line" {
  bad = each(
    "B,x,2",
    "B,0,2",
    "B,-1,2",
    "B,1e99,2",
    "B,nan,2",
    "B,2",
    ",1,1",
    "a,2,2",
    "B,1,1,B",
    "B,1,1,,,x",
    `B,"1,500",2`,
    `B,"1`,
  )
  expect pasted("A,1,1\n{bad}") fails BadRow { line: 2, .. }
}

test "a row updates the room of that name, and keeps its pin, doorways and note" {
  before = example_survey()
  after = with_pasted(before, :spaces(:notes), "A, 8, 4\nB")
  expect after.notes.floor(0) == account.Floor { length: 8, width: 4 }
  expect after.notes.spaces.get(0)?.note == "Entrance stair"
  expect after.notes.spaces.get(1) == before.notes.spaces.get(1)
  expect after.notes.doors == before.notes.doors and after.pins == before.pins
}

test "finds are added or updated, and need a room that the notes have" {
  after = with_pasted(example_survey(), :finds, "13, Kohl pot, b\n3,,C\n4, Dates")
  expect after.finds.get(12) == Find { number: "13", description: "Kohl pot", room: 1 }
  expect after.finds.get(2) == Find { number: "3", description: "Wooden headrest", room: 2 }
  expect after.finds.get(3) == Find { number: "4", description: "Dates", room: 3 }
  expect with_pasted(after, :finds, "14, Comb, Z") fails BadRow { line: 1, .. }
}

test "two ditto marks don't run their rows together" {
  text = "13|Shabti|A\n14|\"|D\n15|\"|E".replace("|", each("\t", ","))
  expect with_pasted(example_survey(), :finds, text) fails BadRow {
    line: 2,
    message: "Check its quotation marks. If one is a ditto mark, write it out or leave it blank.",
  }
}

test "a cell may be quoted for its comma" {
  after = with_pasted(Survey(), :finds, "1,\"Pot, red\"")
  expect after.finds.values().map(it => it.description) == ["Pot, red"]
}

// What a register's cell may hold, as it's copied. The first three are sound in any paste.
table Written | text: Str              | is_sound: Bool {
  plain       | "Pot"                  | true
  inches      | "Rod of 12\""          | true
  two_lines   | "\"Box\nand its lid\"" | true
  ditto       | "\""                   | false
  unclosed    | "\"Bes figure"         | false
}

test "a paste is refused, or else every row becomes its own find in its own room" (
  rows: List<(Written, Bool)>,
) {
  separator = each("\t", ",")
  var text = ""
  for i, (description, is_ditto) in rows {
    room = if is_ditto { "\"" } else if i % 2 == 0 { "A" } else { "B" }
    text.add("{i}{separator}{description.text}{separator}{room}\n")
  }

  after = with_pasted(tombs.tomb("A B", "S1"), :finds, text) catch _ {
    expect rows.any(((description, is_ditto)) => is_ditto or not description.is_sound)
    return
  }

  expect after.finds.size == rows.size
  for i, find in after.finds.values() { expect find.number == "{i}" and find.room == i % 2 }
}

test "a doorway can lead to a room that has a comma in its name" {
  after = pasted("Hall, north\t4\t2\nB\t3\t3\tHall, north")
  expect after.spaces.values().map(it => it.name) == ["Hall, north", "B"]
  expect after.neighbors(1) == [0]
}

// Picks one of five names, or of five columns.
type OneOfFive = Int where 0 <= it <= 4

const odd_names: List<Text> = ["Hall", "Hall, north", "north", "Pit 2; upper", "12\" niche, left"]

// Names that a doorway may use are those of the rows, before or after it, and those entered
// already.
test "pasted doorways join just the spaces that they name" (doors: List<(OneOfFive, OneOfFive)>) {
  var expected = Account()
  for id, name in odd_names { expected.put(id, account.Space { name }) }
  for (from, to) in doors { expected.connect(from, to) }

  rows = expected.spaces.map((id, space) => {
    "{space.name}\t\t\t{expected.neighbors(id).map(it => expected.name(it)).join("; ")}"
  })

  is_row_by_row = each(false, true)
  var survey = Survey()
  if is_row_by_row {
    survey = with_pasted(survey, :spaces(:scan), odd_names.join("\t\n"))
  }

  for text in if is_row_by_row { rows } else { [rows.join("\n")] } {
    survey = with_pasted(survey, :spaces(:scan), text)
  }

  expect plan_of(survey.scan) == plan_of(expected)
}

fn plan_of(source: Account) -> Map<Text, Set<Text>> {
  Map.of(source.spaces.keys(), id => {
    (source.name(id), Set.of(source.neighbors(id).map(it => source.name(it))))
  })
}

test "finds 21a and 21A are two finds in one paste, but 21a twice is refused" {
  survey = tombs.tomb("A", "S1")
  after = with_pasted(survey, :finds, "21a, Lid, A\n21A, Jar, A")
  expect after.finds.values().map(it => "{it.number} {it.description}") == ["21a Lid", "21A Jar"]
  expect with_pasted(survey, :finds, "21a, Lid, A\n21a, Jar, A") fails BadRow {
    line: 2,
    message: "21a is listed twice.",
  }
}

const near_names: List<Text> = ["21a", "21A", "21 a", "21  a", "22"]

test "a paste is refused for a repeat just when its rows, pasted singly, would be one record" (
  first: OneOfFive,
  second: OneOfFive,
) {
  target = each(Target.finds, :spaces(:notes), :spaces(:scan))
  rows = [near_names[first], near_names[second]]
  var singly = Survey()
  for row in rows { singly = with_pasted(singly, target, row) }

  if singly.finds.size + singly.notes.spaces.size + singly.scan.spaces.size == 2 {
    expect with_pasted(Survey(), target, rows.join("\n")) == singly
  } else {
    expect with_pasted(Survey(), target, rows.join("\n")) fails BadRow { line: 2, .. }
  }
}

const decimal_comma =
  "A comma stands between two digits. Write 4.25 for 4,25, or use tabs between the cells."

test "decimal commas are refused where commas and spaces part the cells" {
  target = Target.spaces(each(Side.all))
  expect with_pasted(Survey(), target, "A, 4,25, 2,5") fails BadRow { line: 1, .. }
  expect with_pasted(Survey(), target, "B,1,1\n\nA, 4,25, 2,5, B, Stair") fails BadRow {
    line: 3,
    message: decimal_comma,
  }
}

test "a length is read from a decimal point, or from a decimal comma that parts no cells" {
  row = each("A, 4.25, 2.5", "A,4.25,2.5", "A\t4,25\t2,5", `A,"4,25","2,5", `)
  expect pasted(row) == tombs.account("A=4.25x2.5")
}

// The ways in which a length may be typed between commas.
table Typed | text: Str  | means: Str {
  whole     | "4"        | "4"
  point     | "4.25"     | "4.25"
  comma     | "4,25"     | "4.25"
  quoted    | "\"4,25\"" | "4.25"
}

test "a row is refused just when its cells are parted both at a spaced comma and between digits" {
  (name, length, width) = (each("A", "S1"), each(Typed.all), each(Typed.all))
  cells: List<Text> = [name, length.text, width.text, "", `"Pots, 1,200"`]
  var row = "{name}", is_spaced = false, joins_digits = length == :comma or width == :comma
  for i in 1..cells.size {
    // A quotation mark opens a cell only if it comes straight after the comma.
    gap = if cells[i].starts_with("\"") { "," } else { each(",", ", ") }
    meeting = "{row}{gap}{cells[i]}"[row.size - 1..]
    if gap == ", " { is_spaced = true }
    if meeting.size > 2 and meeting[0].is_digit() and meeting[2].is_digit() and gap == "," {
      joins_digits = true
    }

    row.add("{gap}{cells[i]}")
  }

  // The commas of the rows above, quoted or not, have no bearing on this one.
  text = "{each("Hall, 1, 1", "Hall,1,1,,\"Two, or\"", "Name, length")}\n{row}"
  if is_spaced and joins_digits {
    expect pasted(text) fails BadRow { line: 2, message: decimal_comma }
  } else if length != :comma and width != :comma {
    after = pasted(text)
    expect after.spaces.values().last()?.floor
      == tombs.account("A={length.means}x{width.means}").floor(0)
    expect after.doors.is_empty()
  }
}

test "a find's row may have a comma between two digits" {
  after = with_pasted(tombs.tomb("A", "S1"), :finds, "21,3 jars, A")
  expect after.finds.values() == [Find { number: "21", description: "3 jars", room: 0 }]
}

type Mark = Int where 0 <= it <= 7

test "no run of commas, quotation marks and line ends loses the reader's place" (
  marks: List<Mark>,
) {
  pieces: List<Text> = [",", ", ", "\"", "\n", "\r", "4", "é", "\u{feff}"]
  text = marks.map(mark => pieces[mark]).join("")
  _ = pasted("{text}\nZ, 4.25, 2.5") catch _ { return }
  expect pasted("{text}\nZ, 4,25, 2,5") fails BadRow { message: decimal_comma, .. }
}

// Returns each doorway's place from each end, as in "B-C east 1".
fn places_of(source: Account) -> List<Text> {
  source.spaces.keys().flat_map(id => source.neighbors(id).filter_map(next => {
    place = try source.place(id, next)
    "{source.name(id)}-{source.name(next)} {place.wall.name}{place.number.map(it => " {it}") else ""}"
  }))
}

const two_cells = "B, 8, 6, C @ east 1; D@e2\nC, 4, 3, B @ West"

test "a pasted doorway may have its place in that row's space" {
  expect places_of(pasted(two_cells)) == ["B-C east 1", "B-D east 2", "C-B west", "D-B west"]
  expect pasted(two_cells).spaces.values().map(it => it.name) == ["B", "C", "D"]
}

test "a later paste leaves what it doesn't mention, but a new wall clears both numbers" {
  survey = with_pasted(Survey(), :spaces(:notes), "{two_cells} 3")
  again = each("B, 8, 6, C", "B, 8, 6, C @ east", "C, 4, 3, B @ w", "B")
  expect with_pasted(survey, :spaces(:notes), again) == survey
  expect places_of(with_pasted(survey, :spaces(:notes), "B,,,C @ east 4").notes)
    == ["B-C east 4", "B-D east 2", "C-B west 3", "D-B west"]
  expect places_of(with_pasted(survey, :spaces(:notes), "C, 4, 3, B @ north").notes)
    == ["B-C south", "B-D east 2", "C-B north", "D-B west"]
}

test "a paste is refused if two rows disagree about a wall, or one row gives two places" {
  expect pasted(two_cells.replace("West", each("north", "east"))) fails BadRow { line: 2, .. }
  expect pasted("A\nB, 8, 6, C @ east 1; c @ {each("west 1", "east 2")}") fails BadRow {
    line: 2,
    message: "It gives the doorway to C two places.",
  }
}

test "a paste is refused if a place can't be read" {
  doorway = each("C @ eats", "C @ east 0", "C @", "@ east", "C @ 2", "C @ east @ west", "B @ east")
  expect pasted("B, 8, 6, {doorway}") fails BadRow { line: 1, .. }
}

test "a known name stays a name, though it has an @ or a comma" {
  names = "Pit@e2\t\nHall, north\t\nPit\t"
  row = "B\t\t\tPit @ south; pit@E2, Hall, north @ n 1; C"
  after = if each(true, false) {
    pasted("{row}\n{names}")
  } else {
    with_pasted(with_pasted(Survey(), :spaces(:scan), names), :spaces(:scan), row).scan
  }

  expect plan_of(after).get("B") == Set.of(["Pit", "Pit@e2", "Hall, north", "C"])
  expect places_of(after).sorted()
    == ["B-Hall, north north 1", "B-Pit south", "Hall, north-B south", "Pit-B north"]
  expect places_of(pasted("B,,,Pit@e2 @ west 4\nPit@e2")) == ["B-Pit@e2 west 4", "Pit@e2-B east"]
}

test "an account's places are pasted back as they were, whatever its names" (
  doors: List<(OneOfFive, OneOfFive, Place?)>,
) {
  var expected = Account()
  for id, name in odd_names { expected.put(id, account.Space { name }) }
  for (from, to, place) in doors.filter(it => it.0 != it.1) {
    expected.connect(from, to)
    expected.set_place(from, to, place)
  }

  rows = expected.spaces.map((id, space) => {
    doorways = expected.neighbors(id).map(next => {
      place = expected.place(id, next) else return expected.name(next)
      "{expected.name(next)} @ {place.wall.name} {place.number.map(it => "{it}") else ""}"
    })

    "{space.name}\t\t\t{doorways.join("; ")}"
  })

  after = pasted(rows.join("\n"))
  expect plan_of(after) == plan_of(expected)
  expect places_of(after).sorted() == places_of(expected).sorted()
}

// Here a bar stands for a tab, and a slash for a new line.
fn typed(text: Str) -> Text { text.replace(" / ", "\n").replace("|", "\t") }

// Returns why the paste is refused, with its line.
fn refusal(survey: Survey, target: Target, text: Str) -> Text {
  _ = with_pasted(survey, target, typed(text)) catch bad { return "{bad.line}: {bad.message}" }
  "It's accepted."
}

const write_it_out = "has no letter or digit. Write it out, or leave it blank."

test "a ditto mark or a dash isn't taken for a room" {
  (cell, mark) = each(
    ("”", "”"),
    ("\u{3003}", "\u{3003}"),
    ("''", "''"),
    (`""""`, `"`),
    ("-", "-"),
    ("B; ”", "”"),
    ("” @ east", "”"),
  )
  rows = "A|2|1 / B|8|6|A / C|4|3|B / D|4|3|{cell} / E|6|2|{cell}"
  expect refusal(Survey(), :spaces(:notes), rows) == "4: “{mark}” {write_it_out}"
}

test "a ditto mark isn't taken for a note or a description" {
  expect refusal(Survey(), :spaces(:notes), "A|2|1||Stair / B|8|6|A|”") == "2: “”” {write_it_out}"
  mark = each("”", "\u{200b}")
  expect refusal(example_survey(), :finds, "3|{mark}|D") == "1: “{mark}” {write_it_out}"
}

fn with_room_called(name: Str) -> Survey {
  var survey = Survey()
  entry.record(edit survey, :notes, none, Entry { name })
  survey
}

test "a mark among words is kept, and so is a name in any script, or one that's entered already" {
  lid = with_pasted(example_survey(), :finds, typed("13|Lid, 4” wide|D")).finds.get(12)
  expect lid == Find { number: "13", description: "Lid, 4” wide", room: 3 }
  expect pasted(typed("A|2|1 / ب|8|6|A")) == tombs.account("A=2x1 ب=8x6 A-ب")
  expect with_pasted(with_room_called("?"), :spaces(:notes), typed("B|8|6|?")).notes
    == tombs.account("? B=8x6 ?-B")
}

// Unicode files the first three as letters, though they're only typed as ditto marks.
const signs: List<Str> =
  "\u{2ba} \u{2ee} 々 ” „ » \u{3003} \u{2033} ' - \u{2014} ? . * = ↑ \u{200b}".words().list()

const letters: List<Str> = "x 7 é ب 墓 \u{3b1} \u{663} \u{2163} 𓂀".words().list()

// `letter` says which one is written among the signs, if any is.
data Scribble { first: u8, more: List<u8>, letter: u8? }

fn Scribble.text(self) -> Text {
  letter = @letter.map(it => letters[Int(it) % letters.size]) else ""
  more = @more.map(it => signs[Int(it) % signs.size]).join("")
  "{signs[Int(@first) % signs.size]}{letter}{more}"
}

// Every kind of cell that takes free text. The scribble goes in place of the #.
table Slot     | is_find: Bool | names_space: Bool | row: Str {
  name         | false         | true              | "#|4|3"
  doorway      | false         | true              | "Z|4|3|#"
  last_doorway | false         | true              | "Z|4|3|A; #"
  placed       | false         | true              | "Z|4|3|# @ east 2; A"
  note         | false         | false             | "Z|4|3|A|#"
  number       | true          | false             | "#|Pot|A"
  description  | true          | false             | "2|#|A"
  room         | true          | true              | "2|Pot|#"
}

test "any cell is refused just when it has no letter or digit, and names no space that's entered" (
  scribble: Scribble,
  side: Side,
  entered_in: Side?,
) {
  (slot, text, separator) = (each(Slot.all), scribble.text(), each("|", ","))
  var survey = tombs.tomb("A", "A")
  if entered_in is some(it) { entry.record(edit survey, it, none, Entry { name: text }) }

  target = if slot.is_find { Target.finds } else { :spaces(side) }
  is_entered = slot.names_space and entered_in == if slot.is_find { Side.notes } else { side }
  row = slot.row.replace("|", separator).replace("#", text)
  answer = refusal(survey, target, "1 / {row}")
  if scribble.letter is none and not is_entered {
    expect answer == "2: “{text}” {write_it_out}"

    // The first such line is named, though the mark is repeated below it.
    expect refusal(survey, target, "1 / {row} / {text}") == answer
  } else if slot != :room or is_entered {
    expect answer == "It's accepted."
  }
}

test "a mark is refused in place of a length, or of a whole list of doorways" {
  (row, mark) = each(("B|”|3", "”"), ("B|4|-", "-"), ("B|4|3|,,", ",,"), ("B|4|3|@", "@"))
  expect refusal(Survey(), :spaces(:scan), row) == "1: “{mark}” {write_it_out}"
}

const find_columns = "The columns are number, description, room, in that order."
const space_columns = "The columns are name, length, width, doorways, note, in that order."

test "headings that give other columns are refused" {
  expect refusal(example_survey(), :finds, "Number|Room / 3|E")
    == "1: The heading “Room” doesn’t fit its column. {find_columns}"
  expect refusal(Survey(), :spaces(:notes), "Name|Length|Width|Height / A|2|1|2.5")
    == "1: The heading “Height” doesn’t fit its column. {space_columns}"
}

test "headings that begin with the columns' own are skipped" {
  moved = with_pasted(example_survey(), :finds, typed("Number|Description|Room / 3||E"))
  expect moved.finds.get(2) == Find { number: "3", description: "Wooden headrest", room: 4 }
  after = pasted(typed("NAME|Length (cubits)|Width|Doorways to|Notes / A|2|1||Stair"))
  expect after.spaces.values().map(it => (it.name, it.note)) == [("A", "Stair")]
}

// What a sheet may have over a column.
table Heading | text: Str {
  blank       | " "
  length      | "LENGTH (cubits)"
  width       | "width"
  doorways    | "Doorways to"
  note        | "Notes"
  description | "Description of it"
  room        | "Room"
  height      | "Height"
  cut_short   | "Len"
  worded      | "Not the width"
  ditto       | "”"
}

// Each of `changes` replaces one of the right headings, or adds one past the last column.
test "a heading row is skipped just when it gives no other column" (
  changes: List<(OneOfFive, Heading)>,
) {
  (target, first, columns, row, order) = each(
    (
      Target.finds,
      "Number",
      [Heading.description, :room, :blank, :blank, :blank],
      "1|Pot|A",
      find_columns,
    ),
    (
      Target.spaces(:scan),
      "name",
      [Heading.length, :width, :doorways, :note, :blank],
      "B|2|1|A|Stair",
      space_columns,
    ),
  )
  var given = copy columns
  for (at, heading) in changes[..min(changes.size, 2)] { given[at] = heading }

  survey = tombs.tomb("A", "A")
  text = " / {first}|{given.map(it => it.text).join("|")} / {row}".replace("|", each("|", ","))
  wrong = [0, 1, 2, 3, 4].first_where(at => given[at] != :blank and given[at] != columns[at])
  if wrong is some(at) {
    expect refusal(survey, target, text)
      == "2: The heading “{given[at].text}” doesn’t fit its column. {order}"
  } else {
    expect with_pasted(survey, target, typed(text)) == with_pasted(survey, target, typed(row))
  }
}

test "the first bad row is the one named, whether it's unreadable or a repeat" {
  expect refusal(Survey(), :spaces(:notes), "A|x|1 / B|2|1 / b|2|1")
    == "1: “x” isn’t a length such as 4.25."
  expect refusal(Survey(), :spaces(:notes), "A|2|1 / B|2|1 / b|2|1") == "3: b is listed twice."
}

test "only the first row can be a heading" {
  expect with_pasted(Survey(), :spaces(:notes), typed("A|2|1 / Name|4|3|A")).notes
    == tombs.account("A=2x1 Name=4x3 A-Name")
}
