// Compares the places that the two accounts give a doorway, once the notes have been turned.
import ./fit { are_comparable, are_one_to, differs_at, is_misplaced }
import ./pairing { Pair }
import ./place { Number, Turn, Wall }
import ./survey { Survey }

// Whether these are exactly 1 to n, in any order.
fn is_full_row(numbers: [Number?]) -> Bool {
  claim result == are_one_to(numbers.size, numbers)

  seen = Set.of(numbers)
  for number in 1..=numbers.size {
    if not seen.has(some(number)) { return false }
  }

  true
}

// One missed cell shifts a whole row, so a wall's numbers count only if both accounts have them
// all. `wall` is the room's.
fn numbers_count(survey: Survey, turn: Turn, pair: Pair, wall: Wall) -> Bool {
  claim result == are_comparable(survey, pair, wall, wall.turned(turn))

  noted = survey.notes.numbers_in(pair.room, wall)
  scanned = survey.scan.numbers_in(pair.chamber, wall.turned(turn))
  noted.size == scanned.size
    and is_full_row(noted)
    and is_full_row(scanned)
    and not survey.pins.divided.has(pair.chamber)
}

fn disagree_in(survey: Survey, turn: Turn, near: Pair, far: Pair) -> Bool {
  claim result == differs_at(survey, turn, near, far)

  noted = survey.notes.place(near.room, far.room) else return false
  scanned = survey.scan.place(near.chamber, far.chamber) else return false
  if noted.wall.turned(turn) != scanned.wall { return true }
  noted.number != scanned.number and numbers_count(survey, turn, near, noted.wall)
}

// Whether both accounts have a doorway between these pairs, and it's out of place.
pub fn is_out_of_place(survey: Survey, turn: Turn?, a: Pair, b: Pair) -> Bool {
  claim result == is_misplaced(survey, turn, a, b)

  // A missing wall or number never counts: both accounts give the wall, and it's another one, or
  // both give a number at one end, and it's another one.
  claim if result {
    turn is some(by) and any (near, far) in [(a, b), (b, a)] {
      survey.notes.place(near.room, far.room) is some(noted)
        and survey.scan.place(near.chamber, far.chamber) is some(scanned)
        and (noted.wall.turned(by) != scanned.wall
          or (noted.number is some(one) and scanned.number is some(other) and one != other))
    }
  }

  turn is some(by) and (disagree_in(survey, by, a, b) or disagree_in(survey, by, b, a))
}
