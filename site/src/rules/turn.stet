// Works out which of the scan's four directions the excavator took for north.
import ./account { Door }
import ./pairing { Pairing }
import ./place { Turn }
import ./survey { Survey }

// Returns the turn that would bring this old doorway's wall round to the scan's.
fn vote(survey: Survey, pairing: Pairing, door: Door) -> Turn? {
  claim every turn: Turn {
    (result == turn)
      == (pairing.partners.get(door.from) is some(here)
        and pairing.partners.get(door.to) is some(there)
        and survey.notes.place(door.from, door.to) is some(noted)
        and survey.scan.place(here, there) is some(scanned)
        and noted.wall.turned(turn) == scanned.wall)
  }

  noted = try survey.notes.place(door.from, door.to)
  scanned =
    try survey.scan.place(try pairing.partners.get(door.from), try pairing.partners.get(door.to))
  (Int(scanned.wall) + 4 - Int(noted.wall)) % 4
}

pub fn votes_for_turn(survey: Survey, pairing: Pairing) -> List<Turn> {
  survey.notes.doors.keys().filter_map(door => vote(survey, pairing, door))
}

pub fn majority(votes: [Turn]) -> Turn? {
  claim every turn: Turn {
    (result == turn) == (2 * votes.count(it => it == turn) > votes.size)
  }

  turns: [Turn] = [0, 1, 2, 3]
  turns.first_where(turn => votes.count(it => it == turn) > votes.size / 2)
}

expect majority([]) is none and majority([1, 3]) is none and majority([0, 0, 1, 2]) is none
expect majority([3]) == 3 and majority([0, 2, 2]) == 2
