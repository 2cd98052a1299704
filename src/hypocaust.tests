const all_east: Shutters = [:east; 6]

fn under(room: Room, pips: Pips) -> Die { Die { pips, place: :under(room) } }

test "a room's heat is the sum of its own dice" {
  dice = [under(1, 5), under(3, 4), under(1, 2), Die { pips: 6, place: :furnace(:a) }]
  expect rooms.map(room => heat(dice, room)) == [7, 0, 4, 0, 0, 0]
}

test "a die goes from the furnace to the chimney, a room and a pip at a time" {
  var dice: List<Die> = [Die { pips: 6, place: :furnace(:b) }]
  for expected in [under(2, 5), under(4, 4), under(6, 3)] {
    dice = creep(dice, all_east)
    expect dice == [expected]
  }

  expect creep(dice, all_east).is_empty()
}

test "shutters that face each other swap their dice once" {
  expect creep([under(3, 5), under(4, 3)], [:across; 6]) == [under(4, 4), under(3, 2)]
}

test "a shut room keeps its dice, which still cool and go out" {
  expect creep([under(5, 4), under(5, 1)], [:shut; 6]) == [under(5, 3)]
}

test "dice that share a room stay separate dice" {
  expect creep([under(3, 5), under(3, 3), under(3, 3)], [:shut; 6])
    == [under(3, 4), under(3, 2), under(3, 2)]
}
