// A single day's screens as a whole, in terminals of each size.
import ./app { App }
import ./player { Player, left, play, right, screen_after }
import ./sample_play { whole_day }
import ./screens { rows_labeled }

type KeyIndex = Int where 0 <= it < 9

test "a whole screen, with every kind of shutter and of bather" {
  expect screen_after("scab\rswcw\rbwwa\rsabc").trim_end() == """
    DICE UNDER THE BATHHOUSE   Hour 4 of 12   Wood 12 → 6   Tips 8 → 12
             ╭─ Room 1 ─── shut ─╮  ╭─ Room 3 ──────────╮  ╭─ Room 5 ──────────╮
    Furnace  │☺ Titus            │  │                   │  │                   │
    ╭─ A ─╮  ├≈≈≈≈≈≈≈ hot ≈≈≈≈≈≈≈┤  ├┬┬┬┬┬┬┬┬┬┬┬┬┬┬┬┬┬┬┬┤  ├┬┬┬┬┬┬┬┬┬┬┬┬┬┬┬┬┬┬┬┤
    │  5  │═▶│now   1   5       6│╡ │now   2   2       4│╡ │now               0│═▶≈
    │▲▲▲▲▲│  │next  4   4       8│  │next              0│  │next              0│
    ╰─────╯  ╰───────────────────╯  ╰───────────────────╯  ╰───────────────────╯
                    ╨     ╥               ║▼║    ╥                ╨    ║▲║ ◀ way in
             ╭─ Room 2 ──────────╮  ╭─ Room 4 ─── shut ─╮  ╭─ Room 6 ──────────╮
    Furnace  │                   │  │☹ Livia   ☹ Julia  │  │                   │
    ╭─ B ─╮  ├≈≈≈≈≈≈ warm ≈≈≈≈≈≈≈┤  ├≈≈≈≈≈≈ warm ≈≈≈≈≈≈≈┤  ├┬┬┬┬┬┬┬┬┬┬┬┬┬┬┬┬┬┬┬┤
    │  6  │═▶│now   3           3│═▶│now               0│╡ │now               0│╡
    │▲▲▲▲▲│  │next  5           5│  │next  1   1   2   4│  │next              0│
    ╰─────╯  ╰───────────────────╯  ╰───────────────────╯  ╰───────────────────╯
    ╭───────╮╭───────╮╭───────╮╭───────╮  Bather  likes     stay  room   heat  tip
    │ ●   ● ││ ●   ● ││ ●   ● ││ ●   ● │  Livia   cool 1-3  3/3   2 → 4    4   ow!
    │       ││   ●   ││ ●   ● ││ ●   ● │  Titus   hot  7-9  2/3   3 → 1    8   ●●●●
    │ ●   ● ││ ●   ● ││ ●   ● ││ ●   ● │  Julia   hot  7-9  1/3  in → 4    4   brr
    ╰───────╯╰───────╯╰───────╯╰── ▲ ──╯  Octavia warm 4-6  comes in hour 5
     room 4   furnace  furnace  room 6    Felix   cool 1-3  comes in hour 5
      shut       A        B     across    Flavia  cool 1-3  comes in hour 6

    This 6: furnace a b   wood w   room 6 east e   across c   shut s   undo u
    choose a die ← →   end the hour Enter   undo hour z   rules ?   quit q
    """
}

test "the first hour ends with the screen that README.md shows" {
  expect screen_after("wwab\r").trim_end() == """
    DICE UNDER THE BATHHOUSE   Hour 2 of 12   Wood 7 → 7   Tips 2 → 4
             ╭─ Room 1 ──────────╮  ╭─ Room 3 ──────────╮  ╭─ Room 5 ──────────╮
    Furnace  │                   │  │☺ Livia            │  │                   │
    ╭─ A ─╮  ├┬┬┬┬┬┬┬┬┬┬┬┬┬┬┬┬┬┬┬┤  ├≈≈≈≈≈≈ cool ≈≈≈≈≈≈≈┤  ├≈≈≈≈≈≈ cool ≈≈≈≈≈≈≈┤
    │     │═▶│now   3           3│═▶│now   4           4│═▶│now               0│═▶≈
    │     │  │next              0│  │next  2           2│  │next  3           3│
    ╰─────╯  ╰───────────────────╯  ╰───────────────────╯  ╰───────────────────╯
                    ╨     ╥                ╨     ╥                ╨     ╥  ◀ way in
             ╭─ Room 2 ──────────╮  ╭─ Room 4 ──────────╮  ╭─ Room 6 ──────────╮
    Furnace  │                   │  │☹ Marcus           │  │                   │
    ╭─ B ─╮  ├┬┬┬┬┬┬┬┬┬┬┬┬┬┬┬┬┬┬┬┤  ├≈≈≈≈≈≈ cool ≈≈≈≈≈≈≈┤  ├≈≈≈≈≈≈ cool ≈≈≈≈≈≈≈┤
    │     │═▶│now   4           4│═▶│now   2           2│═▶│now               0│═▶≈
    │     │  │next              0│  │next  3           3│  │next  1           1│
    ╰─────╯  ╰───────────────────╯  ╰───────────────────╯  ╰───────────────────╯
    ╭───────╮╭───────╮╭───────╮╭───────╮  Bather  likes     stay  room   heat  tip
    │       ││       ││ ●     ││ ●   ● │  Marcus  warm 4-6  2/3   3 → 4    3   brr
    │   ●   ││   ●   ││   ●   ││   ●   │  Livia   cool 1-3  1/3  in → 3    2   ●●
    │       ││       ││     ● ││ ●   ● │  Titus   hot  7-9  comes in hour 3
    ╰── ▲ ──╯╰───────╯╰───────╯╰───────╯  Julia   hot  7-9  comes in hour 4
                                          Octavia warm 4-6  comes in hour 5
                                          Felix   cool 1-3  comes in hour 5

    This 1: wood w   room 1 east e   across c   shut s   undo u
    choose a die ← →   end the hour Enter   undo hour z   rules ?   quit q
    """
}

test "whatever is typed, the sums on the screen add up and its forecast comes true" (
  number: u64,
  hours: [[KeyIndex; 6]; 11],
) {
  set_time_limit(120s)
  keys = ["a", "b", "e", "c", "s", "w", "u", left, right]
  var player = Player(App.new(number))
  for presses in hours {
    var screen = player.press_and_wait(presses.map(index => keys[index]).join(""))
    while not player.state().day.orders.is_complete() { screen = player.press_and_wait("w") }

    forecast = rows_labeled(screen, "next")
    expect forecast.size == 6 and forecast.all(((pips, sum)) => pips.sum() == sum)
    for bather in player.state().day.bathers {
      // A bather is both in a room and on the list.
      if bather.is_bathing(player.state().day.hour()) { expect screen.count(bather.name) == 2 }
    }

    // The arrow skips the animation.
    expect rows_labeled(player.press_and_wait("\r{right}"), "now") == forecast
  }
}

test "the day ends with every room's heat at every hour, and each bather's tips" {
  (state, screen) = play(whole_day())
  for room in 1..=6 {
    heats = state.day.chart.map(hour => "{hour[room - 1]}".pad_start(2))
    expect heats.size == 12 and screen.contains("Room {room} {heats.join(" ")}")
  }

  for bather in state.day.bathers {
    line = screen.lines().first_where(line => line.contains(bather.name)) else ""
    expect line.ends_with(" {bather.tips()}")
  }

  expect state.day.tips() > 10 and screen.contains("{state.day.tips()} coins in tips")
  expect state.day.tips() == 40 and screen.contains("Wood Carrier")
}

test "a small terminal is asked to grow, and no die is placed unseen" {
  (state, screen) = play("w", each((79, 24), (80, 23)))
  expect screen.contains("80 by 24") and state.day.orders.jobs == [none; 4]
}

test "a large terminal has the same page, in its middle" {
  (page, large) = (screen_after("cwab"), play("cwab", (100, 30)).1)
  for row, line in page.lines() {
    expect large.lines()[row + 3] == "{" ".repeat(10)}{line}".trim_end()
  }
}

test "a day outlasts a spell in a small terminal" {
  var player = Player()
  before = player.press_and_wait("wwww\r{left}a")
  player.resize((40, 10))
  expect player.press_and_wait("uwwww\r?").contains("80 by 24")
  player.resize((80, 24))
  expect player.screen() == before
}
