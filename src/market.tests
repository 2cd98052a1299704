// The market's screen and keys, between days and once the week is over.
import ./game { Game }
import ./improvements { Improvements }
import ./player { Player }
import ./sample_play { idle_day, keys_for, rich_week, winning_days, winning_purchases }

fn won_week() -> Player {
  var player = Player.in_week()
  for index, hours in winning_days {
    if index > 0 { _ = player.press("n") }
    _ = player.play_hours(hours)
    _ = player.press("m{winning_purchases[index]}")
  }

  player
}

fn expect_nothing_sold(edit player: Player, score: Int) {
  won = copy player.state().week
  for key in ["1", "2", "3"] {
    market = player.press(key)
    expect market.contains("Your score is {score} coins.") and player.state().week == won
    expect market.contains("The market has nothing to sell now.")
  }
}

test "the market has the ledger, the rents to come and the improvements" {
  var player = Player.at_first_market()
  expect player.press("3").lines().filter(line => line != "").join("\n") == """
    DICE UNDER THE BATHHOUSE   The market
      Day    Tips    Rent   Spent   Purse
        1      67      25      35       7
    Rents to come 40, 55, 70, 85, 100, 115
    1  Woodshed       10 coins  for sale  Every fire burns 2 logs.
    2  Porch furnace  20 coins  for sale  A third furnace, key p, feeds room 6.
    3  Bellows        35 coins  owned     + and - turn one die an hour by a pip.
    Day 1 of 7   Purse 7   Rent paid 25
    the next day n   back to the chart m   rules ?   quit q
    """
}

test "m goes between the chart and the market, and the rules go back to the market" {
  var player = Player.at_first_market()
  market = player.screen()
  expect player.press(each("m", "M")).contains("67 coins in tips")
  expect player.press("m?1n\r") == market
}

test "m does nothing on the rules, which go back to the chart or to the market" {
  var player = Player.in_week()
  chart = player.play_hours(winning_days[0])
  expect player.press("?m ") == chart and chart.contains("67 coins in tips")
  expect player.press("m?m?").contains("BATHHOUSE   The market")
}

test "the market's keys do nothing during a day, or as its last dice creep" {
  var player = Player.at_first_market()
  dawn = player.press("N")
  expect player.press("m123nr") == dawn
  expect player.press("{"wwww\r".repeat(12)}m").contains("in tips")
}

test "the market's keys do nothing in a small terminal" {
  var player = Player.at_first_market()
  market = player.screen()
  player.resize((30, 6))
  expect player.press("3mzn").contains("Enlarge")
  expect player.screen_at((80, 24)) == market
  expect market.contains("Day 1 of 7   Purse 42 ") and market.count("for sale") == 3
}

test "what's owned or too dear is refused, and the purse carries over" {
  var player = Player.at_first_market()
  expect player.press("1").contains("Purse 32 ")
  expect player.press("1").contains("You already own the woodshed.\nDay 1 of 7   Purse 32 ")
  market = player.press("2")
  expect market.contains("Purse 12 ")
  expect player.press("3").contains("You can't afford the bellows: you need 35 coins, and have 12.")
  expect player.press("r") == market

  dawn = player.press("n")
  expect dawn.starts_with("Day 2 of 7  Purse 12  Rent 40  Hour 1 of 12  Wood 6 → 6")
  expect player.state().day == Game.new(2, Improvements { woodshed: true, porch_furnace: true })
  expect player.press("+") == dawn
}

test "a lost week says how short it fell, and n begins another" {
  var player = Player.in_week()
  _ = player.play_hours(idle_day)
  market = player.press("m")
  expect market.contains("The week is lost. You fell 22 coins short")
    and market.contains("Purse 3 ")
  expect market.contains("a new week n") and not market.contains("Woodshed")

  Random.below.answer_next(0)  // This would deal the same week again.
  expect player.press("n").starts_with("Day 1 of 7  Purse 0  Rent 25  Hour 1 of")
  expect player.state().day_number != 1
}

test "a week that's lost later sells nothing, whatever is in the purse" {
  var player = Player.at_first_market()
  _ = player.press("1n")
  _ = player.play_hours(idle_day)
  (lost, purse) = (copy player.state().week, 32 + player.state().day.tips())
  market = player.press("m2")
  expect market.contains("You fell {40 - purse} coins short") and market.contains("Purse {purse} ")
  expect market.contains("nothing to sell") and player.state().week == lost
}

test "a week is won with 31 coins, and the next begins with nothing" {
  var player = won_week()
  expect player.screen().lines()[2..12].join("\n") == """
      Day    Tips    Rent   Spent   Purse
        1      67      25      35       7
        2      87      40      30      24
        3      88      55       0      57
        4      85      70       0      72
        5      94      85       0      81
        6      86     100       0      67
        7      79     115       0      31

    You won the week! Your score is 31 coins.
    """
  expect player.press("n").starts_with("Day 1 of 7  Purse 0  Rent 25  Hour 1 of")
  expect player.state().day.orders.owned == Improvements {}
}

test "a week that's won with everything owned has nothing to sell" {
  var player = won_week()
  expect_nothing_sold(edit player, 31)
}

test "a week that's won with nothing owned sells nothing, whatever is in the purse" {
  var player = Player.in_week(rich_week(days_paid: 6))
  _ = player.press("{keys_for(idle_day)}m")
  expect_nothing_sold(edit player, 489 + player.state().day.tips() - 115)
}
