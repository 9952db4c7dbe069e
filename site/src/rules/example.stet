// The invented tomb that the page starts with. Its excavator measured with a rod of 0.58 m, and
// took the scan's south for north.
import ./account { Account, Direction, Floor, Id, Measure, Space }
import ./pairing { Pair }
import ./place { read_place }
import ./survey { Find, Survey }

pub fn example_survey() -> Survey {
  var survey = Survey(notes: notes(), scan: scan())
  survey.title = "Tomb of Paneferu (invented)"
  for (number, description, room) in finds {
    survey.put_find(none, Find { number, description, room: id_of(survey.notes, room) })
  }

  survey.pin(Pair { room: id_of(survey.notes, "A"), chamber: id_of(survey.scan, "S1") })
  survey
}

fn notes() -> Account {
  rooms = [
    space("A", 7, 3, :down, "Entrance stair"),
    space("B", 9, 3.5, :down, "Sloping corridor"),
    space("C", 7, 16, :down, "Broad hall, with banquet scenes"),
    space("D", 6, 5, :left, "Side room, “off the hall”"),
    space("E", 6, 5, :right, "Side room, “its fellow”"),
    space("F", 5, 3, :down, "Inner passage"),
    space("G", 12, 12, :down, "Pillared hall"),
    space("H", 5, 7, :left, "Store, walled off in mud brick"),
    space("J", 5, 5, :down, "Second store, behind the brick wall"),
    space("K", 4, 4, :down, "Embalmers’ cache"),
    space("L", 6, 9, :right, "Offering room"),
    space("M", 8, 10, :down, "Burial chamber"),
    space("N", 7, 4, :right, "Canopic annex"),
    space("P", 3, 2.5, :down, "Niche, “sealed up again by us”"),
  ]

  // The notes don't say which side D and E are on.
  account_of(
    rooms,
    "A-B@n B-C@n C-D C-E C-F@n F-G@n G-H@e H-J@n J-K@n G-L@w G-M@n M-N@w M-P@n K-M@w",
  )
}

fn scan() -> Account {
  chambers = [
    space("S1", 4.1, 1.76, :down, "Eleven rock-cut steps"),
    space("S2", 5.18, 2.05, :down, ""),
    space("S3", 4.02, 9.31, :down, "Traces of painted plaster"),
    space("S4", 3.5, 2.88, :left, ""),
    space("S5", 3.46, 2.92, :right, "Soot on the ceiling"),
    space("S6", 2.95, 1.7, :down, ""),
    space("S7", 6.9, 7.02, :down, "Four pillar bases"),
    space("S10", 4.68, 5.75, :down, "Sarcophagus pit"),
    space("S8", 3.52, 5.16, :right, "Breach in the far corner"),
    space("S9", 2.92, 7.15, :left, "Line of brick stubs across the floor"),
    space("S11", 4.01, 2.36, :right, ""),
    space("S12", 2.3, 2.35, :down, ""),
    space("S13", 3.1, 1.9, :right, "Found behind fallen plaster"),
  ]

  account_of(
    chambers,
    "S1-S2@s S2-S3@s S2-S13@e S3-S4@w S3-S5@e S3-S6@s S6-S7@s "
      + "S7-S8@e S7-S9@w S7-S10@s S9-S12@s S10-S11@e S8-S11@s",
  )
}

const finds: List<(Str, Str, Str)> = [
  ("1", "Funerary cone of the scribe Paneferu", "A"),
  ("2", "Painted plaster, showing a harpist", "C"),
  ("3", "Wooden headrest", "D"),
  ("4", "Basket of dom fruit", "D"),
  ("5", "Scribe’s palette with two reed pens", "E"),
  ("6", "Limestone offering table", "G"),
  ("7", "Six wine jars with clay seals", "H"),
  ("8", "Box of faience shabtis", "J"),
  ("9", "Bags of natron", "K"),
  ("10", "Heart scarab in green jasper", "M"),
  ("11", "Canopic jar lid", "N"),
  ("12", "Magical brick with a djed amulet", "P"),
]

fn space(name: Str, length: Measure, width: Measure, direction: Direction, note: Str) -> Space {
  Space { name, floor: Floor { length, width }, note, direction }
}

// `doors` is written as in "A-B B-C@e2", where the doorway to C is the second in B's east wall.
pub fn account_of(spaces: [Space], doors: Str) -> Account {
  var account = Account()
  for each_space in spaces { account.put(account.unused_id(), each_space) }
  for door in doors.words() {
    (ends, place) = door.cut('@')
    (from, some(to)) = ends.cut('-') else panic("a door has two ends")
    (near, far) = (id_of(account, from), id_of(account, to))
    account.connect(near, far)
    if place is some(text) {
      account.set_place(near, far, read_place(text) else panic("that's not a place"))
    }
  }

  account
}

pub fn id_of(account: Account, name: Str) -> Id {
  account.named(name) else panic("an invented tomb names only its own spaces")
}
