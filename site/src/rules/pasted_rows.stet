// Splits text into rows and cells, whether it was copied from a spreadsheet or typed with commas.
import csv
import unicode
import ./account { Account, Hundredths, Measure }
import ./pairing { Side }
import ./pasted_doorways { Doorway, DoorwayReader }
import ./refusal { refuse, refuse_mark, refuse_mark_as_name }

pub type Target = spaces(Side) | finds

// A column's heading is its name.
pub type Column = name | length | width | doorways | note | number | description | room

fn Target.columns(self) -> List<Column> {
  match self {
    :spaces(_) => [:name, :length, :width, :doorways, :note]
    :finds => [:number, :description, :room]
  }
}

pub fn Target.headings(self) -> List<Text> { @columns().map(it => "{it.name}") }

pub data BadRow { line: Int, message: Text }

// `label` is its first cell as it was typed. The cells themselves can be had only through the
// methods below, and each of those refuses a mark.
pub type Row { pub readonly line: Int, pub readonly label: Text, cells: Map<Column, Text> }

fn Row.cell(self, column: Column) -> Text { @cells.get(column) else "" }

pub fn Row.text(self, column: Column) -> Text {
  refuse_mark(@cell(column))
  @cell(column)
}

pub fn Row.space_name(self, column: Column, entered: Account) -> Text {
  refuse_mark_as_name(@cell(column), entered)
  @cell(column)
}

pub fn Row.doorways(self, reader: DoorwayReader, entered: Account) -> List<Doorway> {
  reader.read(@cell(:doorways), entered)
}

// A decimal comma is allowed, unless it could be marking thousands, as in 1,500.
pub fn Row.measure(self, column: Column) -> Measure? {
  text = @text(column)
  if text.is_empty() { return none }

  not_a_length = "“{text}” isn’t a length such as 4.25."
  if text.cut(',').1?.size == 3 { refuse(not_a_length) }
  number = text.replace(",", ".").to_float() else refuse(not_a_length)
  hundredths = (number * 100.0).round().to_int() else refuse(not_a_length)
  Measure.of(Hundredths.units(hundredths)) else refuse(not_a_length)
}

// Leaves out the heading and the blank rows.
pub fn read_rows(text: Str, target: Target) -> List<Row> {
  (columns, headings) = (target.columns(), target.headings())
  separator: csv.Separator = if text.has('\t') { '\t' } else { ',' }
  repaired = csv.repair(text, separator, csv.Leniency { quotes: :allow_bare })
  var reader = csv.reader(repaired, separator), rows = List<Row>()
  var commas = Commas { text }
  loop {
    has_row = reader.next() catch e { fail misquoted(e.line) }
    if not has_row { return rows }

    line = reader.line
    if reader.row.any(cell => has_run_on(cell, separator)) { fail misquoted(line) }
    if target is :spaces(_) and separator == ',' and commas.may_part_a_length(reader.row) {
      fail BadRow {
        line,
        message: "A comma stands between two digits. Write 4.25 for 4,25, or use tabs between the cells.",
      }
    }

    cells = reader.row.map(cell => "{unicode.trim(cell)}")
    if cells.all(cell => cell.is_empty()) { continue }
    if rows.is_empty() and unicode.name_key(cells[0]) == headings[0] {
      refuse_other_columns(line, cells, headings)
      continue
    }

    if cells.size > columns.size {
      fail BadRow { line, message: "It has more than {columns.size} cells." }
    }

    by_column = Map.of_pairs(List.filled_by(cells.size, at => (columns[at], cells[at])))
    rows.push(Row { line, label: cells[0], cells: by_column })
  }
}

// The rows are read by position, so their headings have to give the same columns.
fn refuse_other_columns(line: Int, cells: [Text], headings: [Text]) {
  for at, cell in cells {
    is_own = headings.get(at) is some(own) and unicode.name_key(cell).starts_with(own)
    if is_own or cell.is_empty() { continue }
    fail BadRow {
      line,
      message: "The heading “{cell}” doesn’t fit its column. The columns are {headings.join(", ")}, in that order.",
    }
  }
}

fn misquoted(line: Int) -> BadRow {
  BadRow {
    line,
    message: "Check its quotation marks. If one is a ditto mark, write it out or leave it blank.",
  }
}

// Two stray quotation marks, such as ditto marks, read as one cell that holds all that's between
// them. A real cell has no tab, though it may be quoted for a comma in the middle of its one line.
fn has_run_on(cell: Str, separator: csv.Separator) -> Bool {
  if separator == '\t' or cell.has('\n') { return cell.has(separator) }
  cell.trim().starts_with(",") or cell.trim().ends_with(",")
}

// Follows the reader through the pasted text, since its cells don't show which of them were quoted.
// `after` is the place just past the last comma that was read.
type Commas { text: Str, after: Int = 0 }

fn Commas.pass_one(edit self) {
  @after += (@text[@after..].find(',') else panic("the reader adds no commas")) + 1
}

// Reads the next row's commas. Where one that parts its cells has a space after it, another that
// stands between two digits was probably meant as a decimal comma.
fn Commas.may_part_a_length(edit self, cells: [Text]) -> Bool {
  var is_spaced = false, parts_digits = false
  for column, cell in cells {
    if column > 0 {
      @pass_one()
      (previous, next) = (@text.bytes.get(@after - 2), @text.bytes.get(@after))
      if next == ' ' { is_spaced = true }
      if previous is some('0'..='9') and next is some('0'..='9') { parts_digits = true }
    }

    for _ in 0..cell.bytes.count(byte => byte == ',') { @pass_one() }
  }

  is_spaced and parts_digits
}
