test "a second room displaces the first from a chamber that isn't divided" {
  var pairing = Pairing()
  pairing.join(Pair { room: 1, chamber: 7 })
  pairing.join(Pair { room: 2, chamber: 7 })
  expect pairing.pairs() == [Pair { room: 2, chamber: 7 }]
}

test "a divided chamber holds several rooms until it's released" {
  var pairing = Pairing()
  pairing.divide(7)
  for room in [1, 2] { pairing.join(Pair { room, chamber: 7 }) }
  pairing.join(Pair { room: 7, chamber: 8 })
  expect pairing.partners_of(:scan, 7) == [1, 2] and pairing.partners_of(:notes, 7) == [8]

  pairing.release_chamber(7)
  expect pairing.pairs() == [Pair { room: 7, chamber: 8 }] and pairing.divided.size == 0
}

test "a file can't put two rooms in a chamber without declaring the division" {
  expect json.try_decode<Pairing>(`{"partners":[[1,7],[2,7]],"divided":[7]}`) is not none
  expect json.try_decode<Pairing>(`{"partners":[[1,7],[2,7]],"divided":[]}`) is none
}
