// Compares the places that the two accounts give a doorway, once the notes have been turned.
import ./fit { are_comparable, are_one_to, differs_at, is_misplaced }
import ./matching { Matching }
import ./pairing { Pair }
import ./place { Number, Turn, Wall }
import ./survey { Survey }
import ./wording { place_text }

// Whether these are exactly 1 to n, in any order.
fn is_full_row(numbers: [Number?]) -> Bool {
  claim result == are_one_to(numbers.size, numbers)

  seen = Set.of(numbers)
  for number in 1..=numbers.size {
    if not seen.has(some(number)) { return false }
  }

  true
}

// One missed cell shifts a whole row, so a wall's numbers count only if both accounts have them
// all. `wall` is the room's.
fn numbers_count(survey: Survey, turn: Turn, pair: Pair, wall: Wall) -> Bool {
  claim result == are_comparable(survey, pair, wall, wall.turned(turn))

  noted = survey.notes.numbers_in(pair.room, wall)
  scanned = survey.scan.numbers_in(pair.chamber, wall.turned(turn))
  noted.size == scanned.size
    and is_full_row(noted)
    and is_full_row(scanned)
    and not survey.pins.divided.has(pair.chamber)
}

fn disagree_in(survey: Survey, turn: Turn, near: Pair, far: Pair) -> Bool {
  claim result == differs_at(survey, turn, near, far)

  noted = survey.notes.place(near.room, far.room) else return false
  scanned = survey.scan.place(near.chamber, far.chamber) else return false
  if noted.wall.turned(turn) != scanned.wall { return true }
  (some(one), some(other)) = (noted.number, scanned.number) else return false
  one != other and numbers_count(survey, turn, near, noted.wall)
}

// Whether both accounts have a doorway between these pairs, and it's out of place.
pub fn is_out_of_place(survey: Survey, turn: Turn?, a: Pair, b: Pair) -> Bool {
  claim result == is_misplaced(survey, turn, a, b)

  // A missing wall or number never counts: both accounts give the wall, and it's another one, or
  // both give a number at one end, and it's another one.
  claim if result {
    turn is some(by) and any (near, far) in [(a, b), (b, a)] {
      survey.notes.place(near.room, far.room) is some(noted)
        and survey.scan.place(near.chamber, far.chamber) is some(scanned)
        and (noted.wall.turned(by) != scanned.wall
          or (noted.number is some(one) and scanned.number is some(other) and one != other))
    }
  }

  turn is some(by) and (disagree_in(survey, by, a, b) or disagree_in(survey, by, b, a))
}

// A doorway that's out of place, by the pairs at its two ends.
pub data Misplaced { near: Pair, far: Pair }

// Returns this pair's doorways to existing pairs that are out of place, or would be if it were
// made.
pub fn misplaced_at(survey: Survey, matching: Matching, near: Pair) -> List<Misplaced> {
  claim every it: Misplaced {
    result.has(it)
      == (it.near == near
        and matching.pairing.has(it.far)
        and is_misplaced(survey, matching.turn, near, it.far))
  }

  matching.pairing.pairs()
    .filter(far => is_out_of_place(survey, matching.turn, near, far))
    .map(far => Misplaced { near, far })
}

// These are on the list to settle.
pub fn misplaced(survey: Survey, matching: Matching) -> List<Misplaced> {
  // Each is listed from one of its ends, whether its pairs were pinned or matched.
  claim every it: Misplaced {
    result.has(it)
      == (it.near.room < it.far.room
        and matching.pairing.has(it.near)
        and matching.pairing.has(it.far)
        and is_misplaced(survey, matching.turn, it.near, it.far))
  }

  matching.pairing.pairs()
    .flat_map(near => misplaced_at(survey, matching, near))
    .filter(it => it.near.room < it.far.room)
}

// `noted` is a wall of the pair's room, and `scanned` is the same wall of its chamber.
pub data PairedWall { pair: Pair, noted: Wall, scanned: Wall }

// Returns the paired rooms' walls that have numbers in both accounts, but whose numbers don't
// count.
pub fn ignored_numbers(survey: Survey, matching: Matching) -> List<PairedWall> {
  turn = matching.turn else return []
  matching.pairing.pairs()
    .flat_map(pair => Wall.all.map(noted => PairedWall {
      pair,
      noted,
      scanned: noted.turned(turn),
    }))
    .filter(it => {
      survey.notes.numbers_in(it.pair.room, it.noted).any(number => number is not none)
        and survey.scan.numbers_in(it.pair.chamber, it.scanned).any(number => number is not none)
        and not numbers_count(survey, turn, it.pair, it.noted)
    })
}

// Says where each account has the doorway. After a turn, walls of one name are different walls.
pub fn Misplaced.both_places(self, survey: Survey, turn: Turn?) -> Text {
  noted = place_text(survey.notes, @near.room, @far.room)
  scanned = place_text(survey.scan, @near.chamber, @far.chamber)
  var text = "The notes have it {noted}. The scan has it {scanned}."
  if turn is some(by) and by != 0 and survey.notes.place(@near.room, @far.room) is some(place) {
    text.add(" Old {place.wall.name} is the scan’s {place.wall.turned(by).name}.")
  }

  text
}
