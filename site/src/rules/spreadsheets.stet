// The results as CSV files.
import csv
import ./account { Door }
import ./concordance { FindRow, door_rows, find_rows, locates, room_rows, verdict_text }
import ./matching { Matching, Status }
import ./pairing { Side }
import ./survey { Survey }
import ./verdicts { Reading }

pub table Report | label: Str {
  concordance    | "Concordance"
  finds          | "Finds"
  doorways       | "Doorways"
}

// Without this mark, Excel doesn't read the file as UTF-8.
const byte_order_mark = "\u{feff}"

// Whether a CSV reader finds just these lines in the file.
spec fn holds_lines(file: Str, lines: [List<Text>]) -> Bool {
  file.bytes.strip_prefix(byte_order_mark) is some(text)
    and csv.is_written_table(text, lines, ',', true)
}

pub fn Report.as_csv(self, survey: Survey, matching: Matching) -> Text {
  claim any lines: List<List<Text>> {
    holds_lines(result, lines)
      and (if self == :concordance { has_every_room(lines, survey, matching) })
      and (if self == :finds { has_every_find(lines, survey, matching) })
      and if self == :doorways { has_every_doorway(lines, survey, matching) }
  }

  lines = match self {
    :concordance => room_lines(survey, matching)
    :finds => find_lines(survey, matching)
    :doorways => door_lines(survey, matching)
  }

  byte_order_mark + written(lines)
}

fn written(lines: [List<Text>]) -> Text {
  proved require every line in lines { line.size > 0 }
  claim csv.is_written_table(result, lines, ',', true)

  var out = csv.Writer.for_people(',', List.filled(7, csv.ColumnFormat.words))
  for at, line in lines {
    // The text so far reads back as the lines so far.
    invariant csv.is_written_table(out.pending_text(), lines[..at], ',', true)

    spec before = out
    out.write_row(line)
    proof csv.written_table_grows(out.pending_text(), before.pending_text(), lines, at, out)
  }

  out.take_text()
}

// Whether each old room has a line, in order, that begins with its name, chamber and status.
spec fn has_every_room(lines: [List<Text>], survey: Survey, matching: Matching) -> Bool {
  lines.size > survey.notes.spaces.size and every i, id in survey.notes.spaces.keys() {
    lines[i + 1] is [room, chamber, label, ..]
      and room == survey.notes.name(id)
      and any status: Status {
        locates(survey, matching, id, chamber, status) and label == status.label
      }
  }
}

fn room_lines(survey: Survey, matching: Matching) -> List<List<Text>> {
  claim has_every_room(result, survey, matching)
  claim every line in result { line.size == 7 }

  heading: List<Text> = [
    "Old room", "Scanned chamber", "Status", "As noted", "Converted", "As scanned", "Finds",
  ]
  [heading] + room_rows(survey, matching).map(row => [
    row.room,
    row.chamber,
    row.status.label,
    row.old_size,
    row.converted_size,
    row.scanned_size,
    row.finds,
  ])
}

// Whether each find has a line, in order, with its room's chamber and status.
spec fn has_every_find(lines: [List<Text>], survey: Survey, matching: Matching) -> Bool {
  lines.size == 1 + survey.finds.size and every i, entry in survey.finds.entry_list() {
    any row: FindRow {
      row.reports(survey, matching, entry.value)
        and lines[i + 1] == [row.number, row.description, row.room, row.chamber, row.status.label]
    }
  }
}

fn find_lines(survey: Survey, matching: Matching) -> List<List<Text>> {
  claim has_every_find(result, survey, matching)
  claim every line in result { line.size == 5 }

  heading: List<Text> = ["Find", "Object", "Old room", "Scanned chamber", "Status"]
  [heading] + find_rows(survey, matching)
    .map(row => [row.number, row.description, row.room, row.chamber, row.status.label])
}

// Whether the line names this doorway and its account, and calls it a contradiction or out of place
// exactly if it is.
spec fn tells_of_doorway(
  line: [Text],
  survey: Survey,
  matching: Matching,
  side: Side,
  door: Door,
) -> Bool {
  own = survey.account(side)
  contradiction = if side == :notes {
    "Contradiction: not in the scan"
  } else {
    "Contradiction: not in the notes"
  }

  line.size == 5
    and line[0] == "{own.name(door.from)} – {own.name(door.to)}"
    and line[1] == (if side == :notes { "Old notes" } else { "Scan" })
    and (line[3] == contradiction) == Reading { survey, matching, side }.is_contradiction(door)
    and (line[3] == "Out of place") == Reading { survey, matching, side }.is_out_of_place(door)
}

spec fn has_every_doorway(lines: [List<Text>], survey: Survey, matching: Matching) -> Bool {
  lines.size == 1 + survey.notes.doors.size + survey.scan.doors.size and every side: Side {
    every door in survey.account(side).doors {
      any line in lines { tells_of_doorway(line, survey, matching, side, door) }
    }
  }
}

fn door_lines(survey: Survey, matching: Matching) -> List<List<Text>> {
  claim has_every_doorway(result, survey, matching)
  claim every line in result { line.size == 5 }

  heading: List<Text> = ["Doorway", "Recorded in", "In the other account", "Verdict", "Place"]
  [heading] + door_rows(survey, matching).map(row => [
    row.doorway,
    row.side.title,
    row.elsewhere,
    verdict_text(row.verdict, row.side),
    row.place,
  ])
}
