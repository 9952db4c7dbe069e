import ./tombs

test "a room that was first named as a neighbor can then be added, but only once" {
  var survey = Survey()
  record(edit survey, :notes, none, Entry { name: "A", neighbors: ["B"] })
  hall = Entry { name: "B", length: 4, width: 2, neighbors: ["C"] }
  record(edit survey, :notes, none, hall)
  expect survey.notes == tombs.account("A B=4x2 C A-B B-C")
  expect record(edit survey, :notes, none, hall) fails Mistake.name_taken
  expect record(edit survey, :notes, 0, Entry { name: "C" }) fails Mistake.name_taken
}
