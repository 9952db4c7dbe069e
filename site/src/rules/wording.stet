// How sizes and names are written out.
import ./account { Account, Floor, Id, Measure }
import ./pairing { Side }

// Leaves off trailing zeros, which would claim more precision than the notes had.
fn figure(measure: Measure) -> Text {
  text = "{measure}"
  text.strip_suffix(".00") else text.strip_suffix("0") else text
}

pub fn floor_text(floor: Floor?, side: Side) -> Text {
  known = floor else return "Not measured"
  if side == :scan { return "{known.length} × {known.width} m" }
  "{figure(known.length)} × {figure(known.width)} units"
}

pub fn converted_text(floor: Floor, unit: F64) -> Text {
  length = account.to_float(floor.length) * unit
  width = account.to_float(floor.width) * unit
  "{length.to_fixed(2)} × {width.to_fixed(2)} m"
}

pub fn unit_text(metres: F64) -> Text { "{metres.to_fixed(if metres < 0.1 { 4 } else { 3 })} m" }

pub fn percent(thousandths: Int) -> Text { "{thousandths / 10}.{thousandths % 10}%" }

// Gives a doorway's place from both ends, as in "east 2 in B, west in D". It's empty if it has
// none.
pub fn place_text(source: Account, a: Id, b: Id) -> Text {
  ends = [(a, b), (b, a)].filter_map(((id, next)) => {
    place = try source.place(id, next)
    "{place.wall.name}{place.number.map(it => " {it}") else ""} in {source.name(id)}"
  })

  ends.join(", ")
}

// What the claims mean by a list of names.
pub spec fn listing(source: Account, ids: [Id], conjunction: Str) -> [u8] {
  last = ids.last() else return ""
  if ids.size == 1 { return source.name(last) }
  ids[..ids.size - 1].map(id => source.name(id)).join(", ")
    + " "
    + conjunction
    + " "
    + source.name(last)
}

// Writes a list such as "A, B or C".
pub fn names(source: Account, ids: [Id], conjunction: Str) -> Text {
  claim result == listing(source, ids, conjunction)

  var words = ids.map(id => source.name(id))
  last = words.pop() else return ""
  if words.is_empty() { last } else { "{words.join(", ")} {conjunction} {last}" }
}

expect floor_text(Floor { length: 10, width: 3.5 }, :notes) == "10 × 3.5 units"
expect floor_text(Floor { length: 10, width: 3.5 }, :scan) == "10.00 × 3.50 m"
expect converted_text(Floor { length: 10, width: 3.5 }, 0.5) == "5.00 × 1.75 m"
