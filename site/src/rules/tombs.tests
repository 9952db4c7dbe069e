// Small tombs for tests to share.
import ./account { Account, Floor, Hundredths, Measure, Space }
import ./example { account_of, id_of }
import ./pairing { Pair }
import ./pasting { with_pasted }
import ./survey { Find, Survey }

// Reads a plan such as "A=4x2 B=3x3 C A-B B-C@e2", in which C wasn't measured, and its doorway is
// the second in B's east wall.
pub fn account(plan: Str) -> Account {
  words = plan.words().list()
  spaces = words.filter(word => not word.has('-')).map(word => space(word))
  account_of(spaces, words.filter(word => word.has('-')).join(" "))
}

fn space(word: Str) -> Space {
  (name, some(sides)) = word.cut('=') else return Space { name: word }
  (length, some(width)) = sides.cut('x') else panic("a floor has two sides")
  Space { name, floor: Floor { length: measure(length), width: measure(width) } }
}

fn measure(text: Str) -> Measure {
  Measure(Hundredths.read(text) else panic("that's not a length"))
}

// The first room is pinned to the first chamber.
pub fn tomb(notes: Str, scan: Str) -> Survey {
  var survey = Survey(notes: account(notes), scan: account(scan))
  survey.pin(Pair { room: 0, chamber: 0 })
  survey
}

pub fn pair(survey: Survey, room: Str, chamber: Str) -> Pair {
  Pair { room: id_of(survey.notes, room), chamber: id_of(survey.scan, chamber) }
}

// The slow models use this, so that they don't share `Pair.overlaps` with the code.
pub fn overlap(a: Pair, b: Pair) -> Bool { a.room == b.room or a.chamber == b.chamber }

// Returns the pairs as they would be with the two accounts swapped.
pub fn mirrored(pairs: [Pair]) -> Set<Pair> {
  Set.of(pairs.map(it => Pair { room: it.chamber, chamber: it.room }))
}

// The find has no room if the notes have none of that name.
pub fn add_find(edit survey: Survey, number: Str, description: Str, room: Str) {
  survey.put_find(none, Find { number, description, room: survey.notes.named(room) })
}

// Returns a tomb with these side rooms off its hall B, and these off the scan's S2. They're written
// as in "C@e1 D F=9x2@s", and are 4 x 3 unless a size is given, or they end in "?" for unmeasured.
pub fn hall_tomb(rooms: Str, chambers: Str, way_in: Str = "@s") -> Survey {
  tomb(
    "A=2x1 B=8x6 A-B{way_in} {side_rooms("B", rooms)}",
    "S1=2x1 S2=8x6 S1-S2@s {side_rooms("S2", chambers)}",
  )
}

fn side_rooms(hall: Str, rooms: Str) -> Text {
  plans = rooms.words().list().map(word => {
    (room, place) = word.cut('@')
    (name, sides) = room.replace("?", "").cut('=')
    floor = if room.has('?') { "" } else { "={sides else "4x3"}" }
    "{name}{floor} {hall}-{name}{place.map(it => "@{it}") else ""}"
  })

  plans.join(" ")
}

// Returns a tomb whose hall has the twins C and D, or S3 and S4, with these plans behind them.
pub fn behind_twins(notes: Str, scan: Str) -> Survey {
  tomb(
    "A=2x1 B=8x6 C=4x3 D=4x3 A-B B-C B-D {notes}",
    "S1=2x1 S2=8x6 S3=4x3 S4=4x3 S1-S2 S2-S3 S2-S4 {scan}",
  )
}

// B opens off the entrance, and E lies behind the twins C and D. S2 has a doorway to all three.
pub const room_behind_twins = "A=2x1 B=4x4 C=6x3 D=6x3 E=4x4 A-B A-C A-D C-E D-E"
pub const one_chamber_for_both = "S1=2x1 S2=4x4 S3=6x3 S4=6x3 S1-S2 S1-S3 S1-S4 S3-S2 S4-S2"

// Returns the plan of an entrance, a hall, and corridors of different lengths with cells down both
// sides. A corridor K1's cells are K1e1, K1w1 and so on, and `is_reversed` enters them last first.
pub fn corridors_of_cells(corridors: Int, cells_a_side: Int, is_reversed: Bool = false) -> Text {
  var words: List<Text> = ["Entrance=8x5", "Hall=16x15", "Entrance-Hall@s"]
  for k in 0..corridors {
    words.push("K{k}={20 + 5 * k}x2.5 Hall-K{k}")
    for wall in ["e", "w"] {
      for number in 1..=cells_a_side {
        words.push("K{k}{wall}{number}=3x2.5 K{k}-K{k}{wall}{number}@{wall}{number}")
      }
    }
  }

  if is_reversed { words[1..].reverse() }
  words.join(" ")
}

// Returns a survey with no pin, and these rows as both its old rooms and its chambers.
pub fn pasted_twice(rows: Str) -> Survey {
  with_pasted(with_pasted(Survey(), :spaces(:notes), rows), :spaces(:scan), rows)
}

// Returns a tomb with two rows of 75 like cells that are joined at every cell, and up to four side
// rooms that fit poorly. Each side room has an exact chamber too, which no doorway leads to. It
// takes a search of all the cells' options to find that out.
pub fn tangled_tomb(side_rooms: Size) -> Survey {
  var notes = "A=2x1 L0=4x4 R0=4x4 A-L0 A-R0 L0-R0"
  for i in 1..75 {
    notes.add(" L{i}=4x4 R{i}=4x4 L{i - 1}-L{i} R{i - 1}-R{i} L{i}-R{i}")
  }

  var scan = copy notes
  for i, (noted, scanned) in [(10, 11), (20, 18), (30, 33), (50, 45)][..side_rooms] {
    notes.add(" X{i}={noted}x2 A-X{i}")
    scan.add(" X{i}={scanned}x2 A-X{i} Y{i}={noted}x2")
  }

  tomb(notes, scan)
}

// Returns the rows of an entrance with a hall of like cells, and a corridor of like rooms.
pub fn hall_and_corridor(cells: Int, rooms: Int) -> Text {
  var rows = "A,2,1\nB,16,15,A\nR1,4,3,A\n"
  for i in 1..=cells { rows.add("C{i},4,3,B\n") }
  for i in 2..=rooms { rows.add("R{i},4,3,R{i - 1}\n") }
  rows
}
