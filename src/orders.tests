test "fires burn three logs each, and fetching brings one for each pip" {
  var orders = Orders.new([6, 5, 4, 1], 7)
  orders.assign(0, :stoke(:a))
  orders.assign(1, :stoke(:b))
  orders.assign(2, :fetch_wood)
  expect not orders.is_complete()
  orders.assign(3, :fetch_wood)
  expect orders.is_complete() and orders.wood_left() == 6
  expect orders.furnace_dice()
    == [Die { pips: 6, place: :furnace(:a) }, Die { pips: 5, place: :furnace(:b) }]
}

test "wood can't be burned in the hour that it's fetched" {
  var orders = Orders.new([6, 5, 4, 1], 2)
  orders.assign(0, :fetch_wood)
  expect orders.assign(1, :stoke(:a)) fails :not_enough_wood
}

test "a furnace refuses a 1, for that reason even if wood is short too" {
  var orders = Orders.new([6, 5, 4, 1], each(0, 2, 3, 6), Improvements { porch_furnace: true })
  expect orders.assign(3, :stoke(each(Furnace.all))) fails :would_go_out
  expect orders.jobs == [none; 4]
}

test "the last three logs follow a die to the other furnace, or pass to the die that replaces it" {
  var orders = Orders.new([6, 5, 4, 1], 3)
  orders.assign(0, :stoke(:a))
  orders.assign(0, :stoke(:b))
  orders.assign(1, :stoke(:b))
  expect orders.jobs == [none, :stoke(:b), none, none]
  orders.unassign(1)
  expect orders.wood_left() == 3
}

test "a die turns the shutter that it names, and a second such die takes over" {
  var orders = Orders.new([2, 5, 2, 1], 0)
  orders.assign(0, :steer(:shut))
  orders.assign(1, :steer(:shut))
  orders.assign(2, :steer(:across))
  expect orders.jobs[0] is none
  expect orders.steer([:east; 6]) == [:east, :across, :east, :east, :shut, :east]
}
