import ./sample_play { fetch_with_the_rest }

fn game_with(roll: Roll) -> Game {
  Game { ..Game.new(1), orders: Orders.new(roll, wood_at_dawn) }
}

test "the forecast follows each order, and the hour ends as it said" {
  var day = game_with([1, 2, 4, 6])
  expect day.forecast().heats == [0, 0, 4, 2, 0, 0]
  day.assign(3, :stoke(:a))
  expect day.forecast().heats == [5, 0, 4, 2, 0, 0]
  day.assign(0, :steer(:shut))
  expect day.forecast().heats == [9, 0, 0, 2, 0, 0]
  day.assign(1, :steer(:across))
  expect day.forecast().heats == [11, 0, 0, 0, 0, 0]
  day.unassign(1)
  expect day.forecast().heats == [9, 0, 0, 2, 0, 0]

  fetch_with_the_rest(edit day)
  day.end_hour()
  expect day.chart == [[9, 0, 0, 2, 0, 0]] and day.hour() == 2 and day.orders.wood == 9
  expect day.shutters()[0] == :shut and day.orders.jobs == [none; 4]
}

test "a day's number fixes its dice" {
  expect Game.new(7).rolls == Game.new(7).rolls and Game.new(7).rolls != Game.new(8).rolls
}

// Players pass these numbers on, so a change to how a day is dealt shouldn't go unnoticed.
test "day 7 is the day that it has always been" {
  day = Game.new(7)
  expect day.rolls.map(roll => roll.map(pips => "{pips}").join("")).join(" ")
    == "2566 1166 1345 3466 1123 2245 1145 1123 3566 3566 2246 1455"
  expect day.bathers.map(bather => bather.liking.name).join(" ")
    == "cool warm hot cool hot warm hot warm cool cool hot warm"
}

test "a day can be finished with no fires at all" (number: u64) {
  var day = Game.new(number)
  for hour in 0..12 {
    expect not day.is_over() and day.orders.roll == day.rolls[hour]
    fetch_with_the_rest(edit day)
    day.end_hour()
  }

  expect day.is_over()
}

test "a bather soaks for three hours, and tips by the hour" {
  var day = Game {
    ..Game.new(1),
    bathers: [Bather { name: "Cato", liking: :cool, arrival_hour: 1 }],
  }

  for _ in 0..5 {
    fetch_with_the_rest(edit day)
    day.end_hour()
  }

  expect day.bathers[0].soaks
    == [Soak { room: 4, heat: 2 }, Soak { room: 6, heat: 1 }, Soak { room: 6, heat: 0 }]
  expect day.tips() == 3
}

test "every day has four bathers of each liking, and no two share a name" (number: u64) {
  guests = Game.new(number).bathers
  expect Liking.all.all(liking => guests.count(guest => guest.liking == liking) == 4)
  expect Set.of(guests.map(guest => guest.name)).size == 12 and guests[0].liking != :hot
}

test "the start of an hour has the dice as they were rolled, with no jobs" {
  var day = Game.new(2, Improvements { bellows: true })
  fetch_with_the_rest(edit day)
  day.end_hour()

  start = copy day
  day.turn(0, :up)
  day.assign(0, :stoke(:a))
  day.assign(1, :steer(:shut))
  expect day.at_start_of_hour() == start and start.at_start_of_hour() == start
}
