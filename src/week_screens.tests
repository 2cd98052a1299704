// What a week adds to a day's heading and to its chart.
import ./game { Game }
import ./player { Player }
import ./sample_play { idle_day, keys_for, rich_week, winning_days }

test "the day of the week, the purse and tonight's rent are shown until the day closes" {
  var player = Player.in_week()
  expect player.state().day == Game.new(1)
  expect player.screen().lines()[0]
    == "Day 1 of 7  Purse 0  Rent 25  Hour 1 of 12  Wood 6 → 6  Tips 0 → 2"

  last_animation = player.press(keys_for(winning_days[0]).trim_suffix(" "))
  expect last_animation.starts_with("Day 1 of 7  Purse 0  Rent 25  Hour 12 of 12")
  chart = player.press(" ")
  expect chart.contains("67 coins in tips")
    and chart.contains("Day 1 of 7   Purse 42   Rent paid 25")
}

test "a week's chart can't be played again, skipped or paid twice" {
  var player = Player.in_week()
  chart = player.play_hours(winning_days[0])
  expect player.press(each("r", "n", "1", "wwww\r")) == chart
}

test "the chart says if the rent wasn't paid" {
  var player = Player.in_week()
  expect player.play_hours(idle_day).contains("Purse 3   Rent unpaid 25")
}

test "the heading fits with a full purse and a full woodpile" {
  var player = Player.in_week(rich_week(days_paid: 6))
  heading = player.press("wwww\r ".repeat(11)).lines()[0]
  expect heading.starts_with("Day 7 of 7  Purse 489  Rent 115  Hour 12 of 12")

  // That leaves room for both of the tips to have three digits.
  expect player.state().day.orders.wood >= 100 and heading.char_count() <= 76
}
