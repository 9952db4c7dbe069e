import ./tombs

test "a room that was first named as a neighbor can then be added, but only once" {
  var survey = Survey()
  record(edit survey, :notes, none, Entry { name: "A", neighbors: ["B"] })
  hall = Entry { name: "B", length: 4, width: 2, neighbors: ["C"] }
  record(edit survey, :notes, none, hall)
  expect survey.notes == tombs.account("A B=4x2 C A-B B-C")
  expect record(edit survey, :notes, none, hall) fails Mistake.name_taken
  expect record(edit survey, :notes, 0, Entry { name: "C" }) fails Mistake.name_taken
}

test "adding a room that was only named keeps the places that its form doesn't give" {
  var survey = Survey(notes: tombs.account("A=2x1 B A-B"))
  survey.set_place(:notes, 0, 1, Place { wall: :east, number: 3 })
  survey.set_place(:notes, 1, 0, Place { wall: :west, number: 2 })
  var hall = Entry { name: "B", length: 4, width: 2, neighbors: ["A"] }
  if each(true, false) { hall.places["a"] = Place { wall: :west } }
  record(edit survey, :notes, none, hall)
  expect survey.notes.place(0, 1) == Place { wall: :east, number: 3 }
  expect survey.notes.place(1, 0) == Place { wall: :west, number: 2 }
}
