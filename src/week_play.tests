// Plays weeks by key, with no terminal and no file.
import extra/term_ui as ui
import ./app { App }
import ./game { Game }
import ./sample_week { idle_day, keys_for, winning_days }
import ./view
import ./week { Week }

type Player { state: App, session: ui.Session }

fn Player.new(take kept: Week = Week.new(1)) -> Player {
  Player { state: App.at_dawn(kept), session: ui.Session.new((80, 24)) }
}

// Types the keys, and returns the screen without waiting for a replay.
fn Player.press(edit self, keys: Str) -> Text {
  @session.send_keys(keys)
  @session.render((edit provider) => with ui.View = edit provider { view.show(edit @state) }).text()
}

// Plays the hours, such as "wwab ww+aw", and skips the last replay.
fn Player.play(edit self, hours: Str) -> Text { @press(keys_for(hours)) }

test "the day of the week, the purse and tonight's rent are shown until the day closes" {
  var player = Player()
  expect player.state.day == Game.new(1)
  expect player.press("").lines()[0]
    == "Day 1 of 7  Purse 0  Rent 25  Hour 1 of 12  Wood 6 → 6  Tips 0 → 2"

  last_replay = player.press(keys_for(winning_days[0]).trim_suffix(" "))
  expect last_replay.starts_with("Day 1 of 7  Purse 0  Rent 25  Hour 12 of 12")
  chart = player.press(" ")
  expect chart.contains("67 coins in tips")
    and chart.contains("Day 1 of 7   Purse 42   Rent paid 25")
}

test "a week's chart can't be replayed, skipped or paid twice" {
  var player = Player()
  chart = player.play(winning_days[0])
  expect player.press(each("r", "n", "1", "wwww\r")) == chart
}

test "the chart says if the rent wasn't paid" {
  var player = Player()
  expect player.play(idle_day).contains("Purse 3   Rent unpaid 25")
}

test "the heading fits with a full purse and a full woodpile" {
  var rich = Week.new(1)
  for _ in 0..6 {
    rich.close_day(144)
    rich.begin_next_day()
  }

  var player = Player(rich)
  heading = player.press("wwww\r ".repeat(11)).lines()[0]
  expect heading.starts_with("Day 7 of 7  Purse 489  Rent 115  Hour 12 of 12")

  // That leaves room for both of the tips to have three digits.
  expect player.state.day.orders.wood >= 100 and heading.char_count() <= 76
}
