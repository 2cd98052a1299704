// Plays by key with the woodshed, the porch furnace and the bellows.
import ./app { App }
import ./player { Player, left, play, right }
import ./screens { going_out_notice, next_heats }

fn with_bellows(keys: Str, day: u64 = 2) -> (App, Text) {
  play(keys, day: day, owned: Improvements { bellows: true })
}

test "with the woodshed a fire burns 2 logs, and the notice says so" {
  owned = Improvements { woodshed: true }
  expect play("ab", owned: owned).1.contains("Wood 6 → 2")
  expect play("csab\r{left}a{left}{left}b", owned: owned).1.contains("A fire needs 2 logs")
}

test "p does nothing without the porch furnace, even with a 1" {
  day: u64 = each(1, 2)
  expect play("p", day: day) == play("", day: day)
}

test "the porch furnace feeds room 6, by the other furnaces' rules" {
  owned = Improvements { porch_furnace: true }
  expect next_heats(play("p", owned: owned).1) == [0, 0, 4, 2, 0, 2]
  expect play("pP", owned: owned).0.day.orders.jobs == [none, :stoke(:porch), none, none]
  expect play("abp", owned: owned).1.contains("A fire needs 3 logs")
  expect play("p", day: 2, owned: owned).1.contains(going_out_notice)
}

test "the woodshed's six logs light all three furnaces" {
  var player = Player.at_first_market()
  porch = player.press("12n{right}{right}p")
  expect porch.contains("Wood 6 → 4") and next_heats(porch) == [0, 0, 4, 2, 0, 4]
  expect porch.lines().any(line => line.contains("Sabina") and line.contains("in → 6"))
  expect player.press("ap").contains("A 1 would go out")

  three = player.press("{right}b")
  expect three.contains("Wood 6 → 0") and next_heats(three) == [4, 1, 4, 2, 0, 4]
}

test "+, = and - do nothing without the bellows" { expect play(each("+", "=", "-")) == play("") }

test "a turned die keeps its place, stays selected and is marked" {
  (state, screen) = with_bellows("{right}{right}{each("+", "=")}")
  expect state.day.orders.roll == [1, 2, 6, 5] and state.selected == 2
  expect screen.contains("╭───────╮╭───────╮╭ was 5 ╮╭───────╮") and screen.contains("This 6:")
}

test "a turned die counts as its new number for every job" {
  expect next_heats(with_bellows("+a").1)[0] == 1
  expect with_bellows("+w").1.contains("Wood 6 → 8")
  expect with_bellows("+s").1.contains("Room 2 ─── shut")
  expect with_bellows("{right}-a").1.contains(going_out_notice)
}

test "a refused turn says why, and changes nothing in the day" {
  (keys, turn, reason) = each(
    ("", "-", "below 1 or above 6"),
    ("{left}+", "+", "below 1 or above 6"),
    ("+", "+", "only one pip from its roll"),
    ("{left}-", "-", "only one pip from its roll"),
    ("+{right}", "-", "only one die"),
    ("+a", "+", "only one die"),
    ("w{left}", "+", "has a job"),
    ("+a{left}", "-", "has a job"),
  )
  (before, (state, screen)) = (with_bellows(keys).0, with_bellows("{keys}{turn}"))
  expect screen.contains(reason) and state.day == before.day and state.selected == before.selected
}

test "turning a die back frees the bellows, and so does the next hour" {
  expect with_bellows("+-") == with_bellows("")
  expect with_bellows("+-{right}+").0.day.orders.roll == [1, 3, 5, 5]
  expect with_bellows("+wwww\r{right}+", day: 1).0.day.orders.roll == [1, 2, 3, 5]
}

test "a die stays turned when it's taken back, or a rival sends it back" {
  expect with_bellows("+au").0.day == with_bellows("+").0.day
  orders = with_bellows("+sc").0.day.orders
  expect orders.roll == [2, 2, 5, 5] and orders.jobs == [none, :steer(:across), none, none]
}

test "bought bellows turn one die at a time" {
  var player = Player.at_first_market()
  dawn = player.press("3n")
  expect dawn.contains("Purse 7 ") and player.press("p") == dawn
  expect player.press("-").contains("below 1")
  expect player.press("+").contains("This 2:")
  expect player.press("+").contains("only one pip")

  stoked = player.press("a")
  expect stoked.contains("Wood 6 → 3") and next_heats(stoked)[0] == 1
  expect player.press("+").contains("only one die")
  expect player.press("{left}-").contains("has a job")
  expect player.press("u-") == dawn

  shut = player.press("{right}-s")
  expect shut.contains("Wood 6 → 6") and next_heats(shut) == [4, 0, 0, 2, 0, 0]
}
