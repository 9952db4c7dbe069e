// The claims let a pair be dropped whenever a rival is clearly better. This checks that it's
// dropped only when it couldn't be part of any reasonable answer.
import ./generated { Few }

// Returns every way to pair some of these rooms, with no chamber used twice.
fn answers(all: [Candidate], rooms: [Id]) -> List<List<Candidate>> {
  room = rooms.first() else return [[]]
  var found = List<List<Candidate>>()
  for rest in answers(all, rooms[1..]) {
    found.push(rest)
    for choice in all {
      is_free = rest.all(it => it.pair.chamber != choice.pair.chamber)
      if choice.pair.room == room and is_free { found.push(rest + [choice]) }
    }
  }

  found
}

// No room and chamber would both be clearly better off with each other.
fn is_reasonable(answer: [Candidate], all: [Candidate]) -> Bool {
  all.all(other => answer.any(it => {
    (it.pair.room == other.pair.room or it.pair.chamber == other.pair.chamber)
      and it.misfit <= other.misfit + 30
  }))
}

test "every pair of every reasonable answer stays an option" (fits: List<(Few, Few, Few)>) {
  // Neighboring grades tie, and others don't.
  grades = Map.of(fits, ((room, chamber, grade)) => (Pair { room, chamber }, grade))
  all = grades.map((pair, grade) => Candidate { pair, misfit: 30 * grade })
  options = plausible(all)
  for answer in answers(all, [0, 1, 2, 3]) {
    if is_reasonable(answer, all) { expect answer.all(it => options.has(it.pair)) }
  }
}

test "a pair is dropped once its rival leads by more than 3 points, on either side" {
  worse = Pair { room: 0, chamber: 0 }
  rival = Candidate { pair: each(Side.notes, :scan).pair(0, 1), misfit: 0 }
  expect plausible([Candidate { pair: worse, misfit: 30 }, rival]) == [worse, rival.pair]
  expect plausible([Candidate { pair: worse, misfit: 31 }, rival]) == [rival.pair]
}
