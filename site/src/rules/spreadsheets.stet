// The results as CSV files.
import csv
import ./concordance { door_rows, find_rows, room_rows, verdict_text }
import ./matching { Matching }
import ./survey { Survey }

pub table Report | label: Str {
  concordance    | "Concordance"
  finds          | "Finds"
  doorways       | "Doorways"
}

// Without this mark, Excel doesn't read the file as UTF-8.
const byte_order_mark = "\u{feff}"

pub fn Report.as_csv(self, survey: Survey, matching: Matching) -> Text {
  var out = csv.Writer.for_people(',', List.filled(7, csv.ColumnFormat.words))
  match self {
    :concordance => {
      out.write_row([
        "Old room", "Scanned chamber", "Status", "As noted", "Converted", "As scanned", "Finds",
      ])
      for row in room_rows(survey, matching) {
        out.write_row([
          row.room,
          row.chamber,
          row.status.label,
          row.old_size,
          row.converted_size,
          row.scanned_size,
          row.finds,
        ])
      }
    }
    :finds => {
      out.write_row(["Find", "Object", "Old room", "Scanned chamber", "Status"])
      for row in find_rows(survey, matching) {
        out.write_row([row.number, row.description, row.room, row.chamber, row.status.label])
      }
    }
    :doorways => {
      out.write_row(["Doorway", "Recorded in", "In the other account", "Verdict"])
      for row in door_rows(survey, matching) {
        out.write_row([
          row.doorway,
          row.side.title,
          row.elsewhere,
          verdict_text(row.verdict, row.side),
        ])
      }
    }
  }

  byte_order_mark + out.take_text()
}
