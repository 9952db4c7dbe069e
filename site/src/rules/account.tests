fn three_in_a_row() -> Account {
  var account = Account()
  for name in ["A", "B", "C"] { account.put(account.unused_id(), Space { name }) }
  for end in [0, 2] { account.connect(1, end) }
  account
}

test "a doorway is the same from either side, and is recorded once" {
  var account = three_in_a_row()
  account.connect(0, 1)
  expect account.doors.size == 2 and account.has_door(1, 0) and not account.has_door(0, 2)
  expect account.neighbors(1) == [0, 2]
}

test "a doorway can't lead back to its own room, or to one that doesn't exist" {
  var account = three_in_a_row()
  account.disconnect(0)
  for end in [0, 9] { account.connect(0, end) }
  expect account.neighbors(0).is_empty() and account.neighbors(1) == [2]
}

test "removing a room takes its doorways, and the next room overwrites no other" {
  var account = three_in_a_row()
  account.remove(1)
  expect account.doors.size == 0 and account.spaces.keys() == [0, 2]
  expect account.unused_id() == 3
}

expect three_in_a_row().named(" b ") == 1
expect three_in_a_row().named("D") is none
expect Floor { length: 2, width: 3.5 }.long_side() == 3.5

test "a doorway is in the opposite wall from the other side, with a number of its own there" {
  var account = three_in_a_row()
  next = each(0, 2)
  account.set_place(1, next, Place { wall: :east, number: 2 })
  expect account.place(next, 1) == Place { wall: :west }
  account.set_place(next, 1, Place { wall: :west, number: 5 })
  expect account.place(1, next) == Place { wall: :east, number: 2 }
  expect account.place(next, 1) == Place { wall: :west, number: 5 }
  expect account.place(1, 2 - next) is none
}

test "changing or clearing a wall, or losing the doorway, clears the numbers at both ends" {
  var account = three_in_a_row()
  account.set_place(0, 1, Place { wall: :west, number: 5 })
  account.set_place(1, 0, Place { wall: :east, number: 2 })
  match each("change", "clear", "disconnect") {
    "change" => account.set_place(1, 0, Place { wall: :north })
    "clear" => account.set_place(1, 0, none)
    else => account.disconnect(1)
  }

  account.connect(0, 1)
  account.set_place(1, 0, Place { wall: :east })
  expect account.place(0, 1) == Place { wall: :west } and account.place(1, 0)?.number is none
}
