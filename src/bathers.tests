fn arriving(liking: Liking) -> Bather { Bather { name: "Livia", liking, arrival_hour: 1 } }

fn seated(liking: Liking, room: Room) -> Bather {
  Bather { ..arriving(liking), soaks: [Soak { room, heat: 0 }] }
}

test "a newcomer can't reach the western rooms, but can an hour later" {
  heats = [8, 8, 5, 0, 0, 0]
  expect choose_rooms([arriving(:hot), seated(:hot, 3)], 1, heats) == [3, 1]
}

test "too hot is as bad as too cold" {
  expect choose_rooms([seated(:warm, 3)], 1, [0, 0, 9, 2, 0, 0]) == [4]
  expect choose_rooms([seated(:warm, 3)], 1, [0, 0, 7, 2, 0, 0]) == [3]
}

test "a tie goes to the shorter walk, and then to the lower number" {
  expect choose_rooms([seated(:warm, 4)], 1, [4, 4, 6, 6, 4, 4]) == [4]
  expect choose_rooms([seated(:warm, 4)], 1, [4, 6, 4, 0, 4, 4]) == [2]
  expect choose_rooms([arriving(:hot)], 1, [0; 6]) == [5]
}

test "the third bather finds the best room full, and takes the next best" {
  expect choose_rooms(List.filled(3, arriving(:cool)), 1, [0, 0, 2, 0, 0, 3]) == [3, 3, 6]
}

test "those who haven't come, or have left, take no seat" {
  early = Bather { ..arriving(:cool), arrival_hour: 5 }
  done = Bather { ..arriving(:cool), soaks: List.filled(3, Soak { room: 3, heat: 2 }) }
  expect choose_rooms([done, early, arriving(:cool)], 4, [0, 0, 2, 0, 0, 0]) == [none, none, 3]
}

test "tips at each heat" {
  heats = [0, 1, 2, 3, 4, 5, 6, 7, 8, 9, 10]
  expect heats.map(heat => Liking.cool.tip_for(heat)) == [0, 1, 2, 1, 0, 0, 0, 0, 0, 0, 0]
  expect heats.map(heat => Liking.warm.tip_for(heat)) == [0, 0, 0, 0, 2, 3, 2, 0, 0, 0, 0]
  expect heats.map(heat => Liking.hot.tip_for(heat)) == [0, 0, 0, 0, 0, 0, 0, 3, 4, 3, 0]
}
