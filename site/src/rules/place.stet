// Where a doorway is, as it's seen from inside one of its two spaces.
import unicode

// These go clockwise.
pub type Wall = north | east | south | west

// A number of quarter turns, clockwise.
pub type Turn = Int where 0 <= it <= 3

pub fn Wall.turned(self, turn: Turn) -> Wall { Wall.all[(Int(self) + turn) % 4] }

pub table Wall.opposite(self) -> Wall {
  :north => :south
  :east  => :west
  :south => :north
  :west  => :east
}

// A wall's doorways are counted from the left, as you face it from inside.
pub type Number = Int where it >= 1, "Count the doorways from 1."

pub data Place { wall: Wall, number: Number? = none }

// Reads "east 2", "east" or "E2", in any case.
pub fn read_place(text: Str) -> Place? {
  written = unicode.name_key(text)
  first_digit = written.bytes.find_where(byte => byte.is_digit()) else written.size
  (word, digits) = (written[..first_digit].trim(), written[first_digit..])
  wall = try Wall.all.first_where(it => word == it.name or word == it.name[..1])
  if digits.is_empty() { return Place { wall } }
  Place { wall, number: try Number.of(try digits.to_int()) }
}

expect read_place(each(" east 2", "E2", "e 2 ", "EAST2")) == Place { wall: :east, number: 2 }
expect read_place(each("West", "w")) == Place { wall: :west }
expect read_place(each("", "2", "eats", "ea", "north east", "é2")) is none
expect read_place("east {each("0", "-1", "+1", "1.5", "1 2", "2nd", "9".repeat(30))}") is none
expect Wall.all.map(it => it.turned(1)) == [:east, :south, :west, :north]
