// Plays weeks by key, with no terminal and no file.
import ./app { App }
import ./game { Game }
import ./improvements { Improvements }
import ./player { Player, left, right }
import ./sample_play { idle_day, keys_for, rich_week, winning_days, winning_purchases }
import ./save { Saved }
import ./screens { next_heats }
import ./week { FirstDay }

test "the day of the week, the purse and tonight's rent are shown until the day closes" {
  var player = Player.in_week()
  expect player.state().day == Game.new(1)
  expect player.screen().lines()[0]
    == "Day 1 of 7  Purse 0  Rent 25  Hour 1 of 12  Wood 6 → 6  Tips 0 → 2"

  last_replay = player.press(keys_for(winning_days[0]).trim_suffix(" "))
  expect last_replay.starts_with("Day 1 of 7  Purse 0  Rent 25  Hour 12 of 12")
  chart = player.press(" ")
  expect chart.contains("67 coins in tips")
    and chart.contains("Day 1 of 7   Purse 42   Rent paid 25")
}

test "a week's chart can't be replayed, skipped or paid twice" {
  var player = Player.in_week()
  chart = player.play_hours(winning_days[0])
  expect player.press(each("r", "n", "1", "wwww\r")) == chart
}

test "the chart says if the rent wasn't paid" {
  var player = Player.in_week()
  expect player.play_hours(idle_day).contains("Purse 3   Rent unpaid 25")
}

test "the heading fits with a full purse and a full woodpile" {
  var player = Player.in_week(rich_week(days_paid: 6))
  heading = player.press("wwww\r ".repeat(11)).lines()[0]
  expect heading.starts_with("Day 7 of 7  Purse 489  Rent 115  Hour 12 of 12")

  // That leaves room for both of the tips to have three digits.
  expect player.state().day.orders.wood >= 100 and heading.char_count() <= 76
}

test "the market has the ledger, the rents to come and the improvements" {
  var player = Player.at_first_market()
  expect player.press("3").lines().filter(line => line != "").join("\n") == """
    DICE UNDER THE BATHHOUSE   The market
      Day    Tips    Rent   Spent   Purse
        1      67      25      35       7
    Rents to come 40, 55, 70, 85, 100, 115
    1  Woodshed       10 coins  for sale  Every fire burns 2 logs.
    2  Porch furnace  20 coins  for sale  A third furnace, key p, feeds room 6.
    3  Bellows        35 coins  owned     + and - turn one die an hour by a pip.
    Day 1 of 7   Purse 7   Rent paid 25
    the next day n   back to the chart m   rules ?   quit q
    """
}

test "m goes between the chart and the market, and the rules go back to the market" {
  var player = Player.at_first_market()
  market = player.screen()
  expect player.press(each("m", "M")).contains("67 coins in tips")
  expect player.press("m?1n\r") == market
}

test "the market's keys do nothing during a day, or as its last dice creep" {
  var player = Player.at_first_market()
  dawn = player.press("N")
  expect player.press("m123nr") == dawn
  expect player.press("{"wwww\r".repeat(12)}m").contains("in tips")
}

test "what's owned or too dear is refused, and the purse carries over" {
  var player = Player.at_first_market()
  expect player.press("1").contains("Purse 32 ")
  expect player.press("1").contains("You already own the woodshed.\nDay 1 of 7   Purse 32 ")
  market = player.press("2")
  expect market.contains("Purse 12 ")
  expect player.press("3").contains("You can't afford the bellows: you need 35 coins, and have 12.")
  expect player.press("r") == market

  dawn = player.press("n")
  expect dawn.starts_with("Day 2 of 7  Purse 12  Rent 40  Hour 1 of 12  Wood 6 → 6")
  expect player.state().day == Game.new(2, Improvements { woodshed: true, porch_furnace: true })
  expect player.press("+") == dawn
}

test "the woodshed's six logs light all three furnaces" {
  var player = Player.at_first_market()
  porch = player.press("12n{right}{right}p")
  expect porch.contains("Wood 6 → 4") and next_heats(porch) == [0, 0, 4, 2, 0, 4]
  expect porch.lines().any(line => line.contains("Sabina") and line.contains("in → 6"))
  expect player.press("ap").contains("A 1 would go out")

  three = player.press("{right}b")
  expect three.contains("Wood 6 → 0") and next_heats(three) == [4, 1, 4, 2, 0, 4]
}

test "bought bellows turn one die at a time" {
  var player = Player.at_first_market()
  dawn = player.press("3n")
  expect dawn.contains("Purse 7 ") and player.press("p") == dawn
  expect player.press("-").contains("below 1")
  expect player.press("+").contains("This 2:")
  expect player.press("+").contains("only one pip")

  stoked = player.press("a")
  expect stoked.contains("Wood 6 → 3") and next_heats(stoked)[0] == 1
  expect player.press("+").contains("only one die")
  expect player.press("{left}-").contains("has a job")
  expect player.press("u-") == dawn

  shut = player.press("{right}-s")
  expect shut.contains("Wood 6 → 6") and next_heats(shut) == [4, 0, 0, 2, 0, 0]
}

test "a lost week says how short it fell, and n begins another" {
  var player = Player.in_week()
  _ = player.play_hours(idle_day)
  market = player.press("m")
  expect market.contains("The week is lost. You fell 22 coins short")
    and market.contains("Purse 3 ")
  expect market.contains("a new week n") and not market.contains("Woodshed")

  Random.below.answer_next(0)  // This would deal the same week again.
  expect player.press("n").starts_with("Day 1 of 7  Purse 0  Rent 25  Hour 1 of")
  expect player.state().day_number != 1
}

test "a week that's lost later sells nothing, whatever is in the purse" {
  var player = Player.at_first_market()
  _ = player.press("1n")
  _ = player.play_hours(idle_day)
  (lost, purse) = (copy player.state().week, 32 + player.state().day.tips())
  market = player.press("m2")
  expect market.contains("You fell {40 - purse} coins short") and market.contains("Purse {purse} ")
  expect market.contains("nothing to sell") and player.state().week == lost
}

fn won_week() -> Player {
  var player = Player.in_week()
  for index, hours in winning_days {
    if index > 0 { _ = player.press("n") }
    _ = player.play_hours(hours)
    _ = player.press("m{winning_purchases[index]}")
  }

  player
}

test "a week is won with 31 coins, and the next begins with nothing" {
  var player = won_week()
  expect player.screen().lines()[2..12].join("\n") == """
      Day    Tips    Rent   Spent   Purse
        1      67      25      35       7
        2      87      40      30      24
        3      88      55       0      57
        4      85      70       0      72
        5      94      85       0      81
        6      86     100       0      67
        7      79     115       0      31

    You won the week! Your score is 31 coins.
    """
  expect player.press("n").starts_with("Day 1 of 7  Purse 0  Rent 25  Hour 1 of")
  expect player.state().day.orders.owned == Improvements {}
}

fn expect_nothing_sold(edit player: Player, score: Int) {
  won = copy player.state().week
  for key in ["1", "2", "3"] {
    market = player.press(key)
    expect market.contains("Your score is {score} coins.") and player.state().week == won
    expect market.contains("The market has nothing to sell now.")
  }
}

test "a week that's won with everything owned has nothing to sell" {
  var player = won_week()
  expect_nothing_sold(edit player, 31)
}

test "a week that's won with nothing owned sells nothing, whatever is in the purse" {
  var player = Player.in_week(rich_week(days_paid: 6))
  _ = player.press("{keys_for(idle_day)}m")
  expect_nothing_sold(edit player, 489 + player.state().day.tips() - 115)
}

test "the rules explain the week, and follow each purchase at once" {
  var player = Player.in_week(rich_week())
  _ = player.play_hours(idle_day)
  bought = "{each("", "1")}{each("", "2")}{each("", "3")}"
  rules = player.press("m{bought}{each("", "n")}?")
  expect rules.contains(if bought.contains("1") { "Burn 2 logs" } else { "Burn 3 logs" })
  expect rules.contains("to heat room 6 (P).") == bought.contains("2")
  expect rules.contains("a pip, before it has a job.") == bought.contains("3")
  expect rules.contains("hour ends, z takes it back.") and not rules.contains("final")
  expect rules.lines().filter(line => line != "").last_items(5).join("\n") == """
    A week has 7 days. Each night your tips go in the purse, and the rent comes out:
    25, 40, 55, 70, 85, 100, 115. Fall short, and the week is lost. Pay them all to
    win, and the purse is your score. The market (m, at closing) sells improvements
    that last the week. It's saved at each dawn, hour's end and purchase, and by z.
    to the furnaces Enter   quit q
    """
}

test "a failed save is shown during the replay, on the chart and in the market" {
  var player = Player.in_week()
  _ = player.press("{"wwww\r".repeat(12)}{each("", " ", " m")}")
  player.state().saving = :failed("the disk is full")
  expect player.screen().contains("Couldn't save the week (the disk is full). Will try again.")
}

type KeyIndex = Int where 0 <= it < 16

test "whatever is typed, a week that's saved and opened again plays on as one that never was" (
  first_day: FirstDay,
  hours: [[KeyIndex; 5]; 16],
) {
  set_time_limit(120s)
  keys = ["a", "b", "p", "e", "c", "s", "u", "+", "-", right, "m", "1", "2", "3", "n", "r"]
  rich = rich_week(first_day: first_day)
  var steady = Player.in_week(rich), restless = Player.in_week(rich)
  for presses in hours {
    typed = "{presses.map(index => keys[index]).join("")}wwww\r m23n"
    expect restless.press(typed) == steady.press(typed)
    expect restless.state().day == steady.state().day
      and restless.state().week == steady.state().week

    kept = restless.state().week else panic("the week was dropped")
    contents = save.encode(Saved.new(kept, restless.state().day))
    restless.state() = App.resume(save.decode(contents) else panic("the save didn't open"))
  }
}

test "m does nothing on the rules, which go back to the chart or to the market" {
  var player = Player.in_week()
  chart = player.play_hours(winning_days[0])
  expect player.press("?m ") == chart and chart.contains("67 coins in tips")
  expect player.press("m?m?").contains("BATHHOUSE   The market")
}

test "the market's keys do nothing in a small terminal" {
  var player = Player.at_first_market()
  market = player.screen()
  player.resize((30, 6))
  expect player.press("3mzn").contains("Enlarge")
  expect player.screen_at((80, 24)) == market
  expect market.contains("Day 1 of 7   Purse 42 ") and market.count("for sale") == 3
}
