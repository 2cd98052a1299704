// The dice creep as an hour ends, and any key cuts that short.
import ./app { App }
import ./player { Player, has_quit_after, screen_after }
import ./sample_play { whole_day }
import ./view { animation_tick }

type Ticks = Int where 0 <= it <= 30

test "dice are seen to creep, and a key cuts that short without being lost" {
  var player = Player()
  var screen = player.press("wwww\r")
  for _ in 0..6 { screen = player.wait(animation_tick) }
  expect screen.contains("Hour 1 of") and screen.contains("═▶│            5      │")
  expect player.press("w").contains("Hour 2 of")
  expect player.state().day.orders.jobs == [:fetch_wood, none, none, none]
}

test "an animation doesn't offer jobs for a die that has been spent" {
  var player = Player()
  screen = player.press("wwww\r")

  // The first die was a 3, and is now a 1.
  expect player.press_and_wait("s").contains("Room 1 ─── shut")
  expect not screen.contains("This 3:")
}

test "however soon a key follows Enter, a die that the screen offers is the one that it places" (
  number: u64,
  pauses: [Ticks; 3],
) {
  set_time_limit(120s)
  var player = Player(App.new(number))
  _ = player.press_and_wait("w")
  for ticks in pauses {
    var screen = player.press("www\r")
    for _ in 0..ticks { screen = player.wait(animation_tick) }
    _ = player.press_and_wait("w")
    if screen.contains("Hour {player.state().day.hour()} of") {
      expect screen.contains("This {player.state().day.orders.logs_fetched()}:")
        and screen.contains(" ▲ ")
    } else {
      expect not screen.contains("This ") and not screen.contains(" ▲ ")
    }
  }
}

test "a key that's pressed while the last dice creep doesn't lose the chart" {
  expect screen_after("{whole_day()}{each("r", "n")}") == screen_after(whole_day())
  expect not has_quit_after("{whole_day()}q")
}

test "a day ends with its chart, whichever key is pressed at whatever point of the last animation" {
  var finished = App.new(1)
  while not finished.day.is_over() {
    for _ in 0..4 { finished.assign(:fetch_wood) }
    finished.end_hour()
  }

  finished.advance_animation(each(0, 50, 100))
  for byte in 0..128 {
    var player = Player(finished)
    screen = player.press_and_wait("{Char(u8(byte))}")
    is_ctrl_c = byte == 3
    expect player.has_quit() == is_ctrl_c and player.state().day == finished.day
    expect is_ctrl_c or screen.contains("coins in tips")
  }
}
