// The results as rows, for the tables on the page and the files that are downloaded.
import fields
import ./account { Door, Id }
import ./doorways { Checked, Verdict, check_doorways }
import ./matching { Matching, Status }
import ./pairing { Side }
import ./survey { Find, Survey }
import ./verdicts { Reading }
import ./wording { converted_text, floor_text, listing, names, place_text }

// The table shows `remark` where a chamber has no room. It's a field so that a search can find it.
pub data RoomRow {
  side: Side,
  id: Id,
  room: Text = "",
  remark: Text = "",
  chamber: Text,
  status: Status,
  old_size: Text = "",
  converted_size: Text = "",
  scanned_size: Text,
  finds: Text = "",
}

pub data FindRow {
  id: Id,
  number: Text,
  description: Text,
  room: Text,
  chamber: Text,
  status: Status,
}

// `elsewhere` names the same two spaces as the other account knows them, and `wording` is the
// verdict as the table shows it. `place` is as the doorway's own account gives it, with no turn.
pub data DoorRow {
  id: Text,
  doorway: Text,
  side: Side,
  elsewhere: Text,
  verdict: Verdict,
  wording: Text,
  place: Text,
}

pub RoomRow is fields.Fields
pub FindRow is fields.Fields
pub DoorRow is fields.Fields

// Whether these are the right words and status for where a room is. A paired room names its
// chamber, an ambiguous one names all of its options as doubtful, and any other names nothing.
pub spec fn locates(
  survey: Survey,
  matching: Matching,
  room: Id,
  words: Str,
  status: Status,
) -> Bool {
  opaque

  if matching.pairing.partners.get(room) is some(chamber) {
    return (status is :pinned | :matched) and words == survey.scan.name(chamber)
  }

  options = matching.options.filter(it => it.room == room).map(it => it.chamber)
  if options.is_empty() { return status == :unmatched and words == "" }
  status == :ambiguous and words == "perhaps " + listing(survey.scan, options, "or")
}

// There's a row for each old room, and then one for each chamber that no room could be.
pub fn room_rows(survey: Survey, matching: Matching) -> List<RoomRow> {
  claim result.size >= survey.notes.spaces.size
  claim every i, id in survey.notes.spaces.keys() {
    result[i].room == survey.notes.name(id)
      and locates(survey, matching, id, result[i].chamber, result[i].status)
  }

  claim every id, space in survey.scan.spaces {
    if matching.is_unmatched(:scan, id) {
      any row in result {
        row.side == :scan and row.chamber == space.name and row.status == :unmatched
      }
    }
  }

  var rows = survey.notes.spaces.keys().map(id => room_row(survey, matching, id))
  for id, space in survey.scan.spaces {
    if matching.status(:scan, id) != :unmatched { continue }
    scanned_size = floor_text(space.floor, :scan)
    rows.push(RoomRow {
      side: :scan,
      id,
      remark: "None found",
      chamber: space.name,
      status: :unmatched,
      scanned_size,
    })
  }

  rows
}

fn room_row(survey: Survey, matching: Matching, id: Id) -> RoomRow {
  claim result.room == survey.notes.name(id)
    and locates(survey, matching, id, result.chamber, result.status)

  floor = survey.notes.floor(id)
  partner = matching.pairing.partners.get(id)
  RoomRow {
    side: :notes,
    id,
    room: survey.notes.name(id),
    chamber: counterpart_text(survey, matching, :notes, id) else "",
    status: matching.status(:notes, id),
    old_size: floor_text(floor, :notes),
    converted_size: if floor is some(known) and matching.unit is some(unit) {
      converted_text(known, unit)
    } else {
      ""
    },
    scanned_size: partner.map(chamber => floor_text(survey.scan.floor(chamber), :scan)) else "",
    finds: survey.finds.values().filter(it => it.room == id).map(it => it.number).join(", "),
  }
}

// Doubt is written into the words too, so that it survives when a cell is copied by itself.
fn counterpart_text(survey: Survey, matching: Matching, side: Side, id: Id) -> Text? {
  claim if side == :notes {
    locates(survey, matching, id, result else "", matching.status(:notes, id))
  }

  others = matching.counterparts(side, id)
  other_account = survey.account(side.other())
  match matching.status(side, id) {
    :pinned | :matched => names(other_account, others, "and")
    :ambiguous => "perhaps {names(other_account, others, "or")}"
    :unmatched => none
  }
}

// Whether the row is this find's, and says where its room is.
pub spec fn FindRow.reports(self, survey: Survey, matching: Matching, find: Find) -> Bool {
  @number == find.number and @description == find.description and match find.room {
    some(room) =>
      @room == survey.notes.name(room) and locates(survey, matching, room, @chamber, @status)
    none => @room == "" and @chamber == "" and @status == :unmatched
  }
}

pub fn find_rows(survey: Survey, matching: Matching) -> List<FindRow> {
  // There's one row for each find, in order.
  claim result.size == survey.finds.size
  claim every i, entry in survey.finds.entry_list() {
    result[i].id == entry.key and result[i].reports(survey, matching, entry.value)
  }

  survey.finds.map((id, find) => find_row(survey, matching, id, find))
}

fn find_row(survey: Survey, matching: Matching, id: Id, find: Find) -> FindRow {
  spec is_paired = find.room is some(room) and matching.pairing.partners.has(room)
  claim result.id == id and result.reports(survey, matching, find)

  // A find is called placed exactly when its room is paired, and ambiguous when its room is.
  claim (result.status is :pinned | :matched) == is_paired
  claim (result.status == :ambiguous)
    == (not is_paired and any option in matching.options { find.room == option.room })

  FindRow {
    id,
    number: find.number,
    description: find.description,
    room: find.room.map(it => survey.notes.name(it)) else "",
    chamber: find.room.map(it => counterpart_text(survey, matching, :notes, it) else "") else "",
    status: find.room.map(it => matching.status(:notes, it)) else :unmatched,
  }
}

// Whether the row names this doorway and its account, and gives the verdict that it deserves.
pub spec fn DoorRow.reports(
  self,
  survey: Survey,
  matching: Matching,
  side: Side,
  door: Door,
) -> Bool {
  own = survey.account(side)
  @side == side
    and @doorway == "{own.name(door.from)} – {own.name(door.to)}"
    and Reading { survey, matching, side }.deserves(door, @verdict)
}

// The doorways that need attention come first.
pub fn door_rows(survey: Survey, matching: Matching) -> List<DoorRow> {
  // Every doorway of both accounts is reported, and there's no other row.
  claim every side: Side {
    every door in survey.account(side).doors {
      any row in result { row.reports(survey, matching, side, door) }
    }
  }

  claim every row in result {
    any door in survey.account(row.side).doors { row.reports(survey, matching, row.side, door) }
  }

  claim result.size == survey.notes.doors.size + survey.scan.doors.size

  rows = door_rows_in(survey, matching, :notes) + door_rows_in(survey, matching, :scan)
  rows.sorted_by(row => Int(row.verdict))
}

fn door_rows_in(survey: Survey, matching: Matching, side: Side) -> List<DoorRow> {
  spec doors = survey.account(side).doors.keys()
  claim result.size == doors.size
  claim every i, door in doors { result[i].reports(survey, matching, side, door) }

  check_doorways(survey, matching, side).map(it => door_row(survey, matching, side, it))
}

fn door_row(survey: Survey, matching: Matching, side: Side, checked: Checked) -> DoorRow {
  ends = [checked.door.from, checked.door.to]
  own = survey.account(side)
  DoorRow {
    id: "{side.name} {ends[0]} {ends[1]}",
    doorway: "{own.name(ends[0])} – {own.name(ends[1])}",
    side,
    elsewhere: ends
      .map(id => counterpart_text(survey, matching, side, id) else "no match")
      .join(" – "),
    verdict: checked.verdict,
    wording: verdict_text(checked.verdict, side),
    place: place_text(own, ends[0], ends[1]),
  }
}

pub table verdict_text(verdict: Verdict, side: Side) -> Str {
  :contradicts  | :notes => "Contradiction: not in the scan"
  :contradicts  | :scan  => "Contradiction: not in the notes"
  :out_of_place | _      => "Out of place"
  :missing      | :notes => "Not found in the scan"
  :missing      | :scan  => "Not found in the notes"
  :undecided    | _      => "Undecided"
  :partition    | _      => "Inside a divided chamber"
  :agreed       | _      => "In both"
}
