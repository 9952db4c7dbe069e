// The tombs that are built from a test's generated inputs.
import ./pairing { Pair, Side }
import ./survey { Survey }
import ./tombs { tomb }

// With so few values, generated things often tie or meet.
pub type Few = Int where 0 <= it <= 3

// These tombs have few sizes and many doorways to their first rooms, so that ties are common.
pub data Cell { length: Few, width: Few, entered_from: u8, also_from: u8? }

// Returns the words of a plan whose rooms are R0, R1 and so on, with R0 as its entrance.
pub fn plan_words(cells: [Cell], scale: Int = 1) -> List<Text> {
  var words: List<Text> = ["R0={20 * scale}x{10 * scale}"]
  for i, cell in cells[..min(cells.size, 10)] {
    room = i + 1
    words.push("R{room}={(20 + cell.length) * scale}x{(10 + 5 * (cell.width / 2)) * scale}")
    words.push("R{room}-R{Int(cell.entered_from) % room}")
    if cell.also_from is some(other) { words.push("R{room}-R{Int(other) % room}") }
  }

  words
}

pub table Shape | floor: Str {
  square        | "=4x4"
  near          | "=4x4.3"
  long          | "=6x3"
  unmeasured    | ""
}

// A space that's in one account or both. `is_behind_twins` gives it a doorway from each twin.
pub data TwinnedSpace {
  shape: Shape,
  only_in: Side?,
  entered_from: u8,
  also_from: u8?,
  is_behind_twins: Bool,
}

fn twinned_plan(spaces: [TwinnedSpace], side: Side) -> Text {
  var words = "R0=2x1 R1=6x3 R2=6x3 R0-R1 R0-R2"
  for i, space in spaces.filter(it => it.only_in != side.other()) {
    id = i + 3
    words.add(" R{id}{space.shape.floor}")
    if space.is_behind_twins {
      words.add(" R{id}-R1 R{id}-R2")
    } else {
      words.add(" R{id}-R{Int(space.entered_from) % id}")
    }

    if space.also_from is some(other) { words.add(" R{id}-R{Int(other) % id}") }
  }

  words
}

// Both accounts have twins off the entrance.
pub fn twinned(spaces: [TwinnedSpace], ruled_out: (u8, u8)?) -> Survey {
  few = spaces[..min(spaces.size, 8)]
  var survey = tomb(twinned_plan(few, :notes), twinned_plan(few, :scan))
  if ruled_out is some((room, chamber)) {
    survey.rule_out(Pair {
      room: 1 + Int(room) % (survey.notes.spaces.size - 1),
      chamber: 1 + Int(chamber) % (survey.scan.spaces.size - 1),
    })
  }

  survey
}
