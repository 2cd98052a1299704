// Plays single days by key.
import ./app { App }
import ./game { Game }
import ./orders { Job }
import ./player { Player, has_quit_after, left, outcome, play, right, screen_after }
import ./sample_play { to_the_chart, whole_day }
import ./screens { going_out_notice, next_heats, rows_labeled }

fn jobs_after(keys: Str) -> [Job?; 4] { play(keys).0.day.orders.jobs }

test "each key gives the selected die its job, and moves on to an idle one" {
  expect jobs_after("cwab") == [:steer(:across), :fetch_wood, :stoke(:a), :stoke(:b)]
  expect jobs_after("{left}as") == [:steer(:shut), none, none, :stoke(:a)]
  expect jobs_after("w{right}w{left}{each("u", "\x7f")}") == [:fetch_wood, none, none, none]
}

test "a key works whichever of its two codes the terminal sends" {
  expect jobs_after("ww{each("\x7f", "\x08")}") == [:fetch_wood, none, none, none]
  expect jobs_after("{each(left, "\x1bOD")}w") == [none, none, none, :fetch_wood]
  expect jobs_after("{each(right, "\x1bOC")}w") == [none, :fetch_wood, none, none]
}

test "u on an idle die takes back the latest one placed" {
  expect jobs_after("{left}awu") == [none, none, none, :stoke(:a)]
  expect jobs_after("{left}awuub") == [none, none, none, :stoke(:b)]
  expect screen_after("u") == screen_after("")
}

test "u passes over a die that was sent back to the hand, and forgets the hour before" {
  expect jobs_after("waau") == [:fetch_wood, none, none, none]
  expect jobs_after("waauu") == [none; 4]
  expect screen_after("wwww\ru") == screen_after("wwww\r")
}

test "Enter waits until every die has a job" {
  (state, screen) = play("www\r")
  expect state.day.hour() == 1 and screen.contains("Every die needs a job")
  expect screen_after("wwww\r").contains("Hour 2 of 12")
}

test "an early Enter selects an idle die, and the next key clears its notice" {
  expect play("w{left}\r").0.selected == 1
  expect screen_after("w{left}\r ") == screen_after("w")
}

test "a die isn't wasted on a shutter that's already set" {
  expect jobs_after("e") == [none; 4] and screen_after("e").contains("already set")
  expect jobs_after("s{left}e") == [:steer(:shut), none, none, none]
}

test "a fire with no wood is refused, with the reason" {
  expect screen_after("csab\r{left}a").contains("A fire needs 3 logs")
}

test "a furnace refuses a 1, with the reason, and the 1 stays selected" {
  (state, screen) = play(each("a", "b", "ab"), day: 2)
  expect screen.contains(going_out_notice) and screen.contains("Wood 6 → 6")
  expect state.day == Game.new(2) and state.selected == 0
}

test "a 1 can still fetch wood, and a furnace takes a 2" {
  (state, screen) = play("abwa", day: 2)
  expect state.day.orders.jobs == [:fetch_wood, :stoke(:a), none, none]
  expect screen.contains("Wood 6 → 4") and next_heats(screen)[0] == 1
}

test "a refused 1 leaves the die that's in the furnace there" {
  (state, screen) = play("{right}{right}a{right}a", day: 2)
  expect screen.contains(going_out_notice) and state.selected == 0
  expect state.day.orders.jobs == [none, none, :stoke(:a), none]
  expect screen.contains("Wood 6 → 3") and next_heats(screen)[0] == 4
}

test "a refused 1 keeps the job that it had" {
  (state, screen) = play("s{left}b", day: 2)
  expect screen.contains(going_out_notice) and state.selected == 0
  expect state.day.orders.jobs == [:steer(:shut), none, none, none]
  expect screen.contains("Wood 6 → 6") and next_heats(screen)[0] == 4
}

test "a 1 gets its own notice even if wood is short too" {
  // Day 7's second hour begins with a 1.
  screen = play("ssab\ra", day: 7).1
  expect screen.contains("Wood 0 → 0") and screen.contains(going_out_notice)
  expect not screen.contains("A fire needs")
}

test "a 1 is offered every job but the furnaces" {
  expect play("", day: 2).1.lines()[22]
    == "This 1: wood w   room 1 east e   across c   shut s   undo u"
}

test "a small terminal is asked to grow, and no die is placed unseen" {
  (state, screen) = play("w", each((79, 24), (80, 23)))
  expect screen.contains("80 by 24") and state.day.orders.jobs == [none; 4]
}

test "a large terminal has the same page, in its middle" {
  (page, large) = (screen_after("cwab"), play("cwab", (100, 30)).1)
  for row, line in page.lines() {
    expect large.lines()[row + 3] == "{" ".repeat(10)}{line}".trim_end()
  }
}

test "a day outlasts a spell in a small terminal" {
  var player = Player()
  before = player.press_and_wait("wwww\r{left}a")
  player.resize((40, 10))
  expect player.press_and_wait("uwwww\r?").contains("80 by 24")
  player.resize((80, 24))
  expect player.screen() == before
}

test "the day ends with every room's heat at every hour, and each bather's tips" {
  (state, screen) = play(whole_day())
  for room in 1..=6 {
    heats = state.day.chart.map(hour => "{hour[room - 1]}".pad_start(2))
    expect heats.size == 12 and screen.contains("Room {room} {heats.join(" ")}")
  }

  for bather in state.day.bathers {
    line = screen.lines().first_where(line => line.contains(bather.name)) else ""
    expect line.ends_with(" {bather.tips()}")
  }

  expect state.day.tips() > 10 and screen.contains("{state.day.tips()} coins in tips")
  expect state.day.tips() == 40 and screen.contains("Wood Carrier")
}

test "the chart stays until r replays the day or n begins another" {
  expect screen_after("{whole_day()}wwww\r") == screen_after(whole_day())
  expect screen_after("{to_the_chart()}r") == screen_after("")
  next = play("{to_the_chart()}n").0
  expect next.day_number != 1 and next.day.hour() == 1
}

test "a key that's pressed while the last dice creep doesn't lose the chart" {
  expect screen_after("{whole_day()}{each("r", "n")}") == screen_after(whole_day())
  expect not has_quit_after("{whole_day()}q")
}

test "a day ends with its chart, whichever key is pressed at whatever point of the last replay" {
  var finished = App.new(1)
  while not finished.day.is_over() {
    for _ in 0..4 { finished.assign(:fetch_wood) }
    finished.end_hour()
  }

  finished.advance_replay(each(0, 50, 100))
  for byte in 0..128 {
    var player = Player(finished)
    screen = player.press_and_wait("{Char(u8(byte))}")
    is_ctrl_c = byte == 3
    expect player.has_quit() == is_ctrl_c and player.state().day == finished.day
    expect is_ctrl_c or screen.contains("coins in tips")
  }
}

test "n deals the day that it names, and r then replays that one" {
  var player = Player()
  _ = player.press_and_wait("{to_the_chart()}n")
  number = player.state().day_number
  expect player.state().day == Game.new(number)
  _ = player.press_and_wait("{to_the_chart()}r")
  expect player.state().day_number == number and player.state().day == Game.new(number)
}

test "n doesn't deal the day that has just been played" {
  Random.below.answer_next(0)
  expect play("{to_the_chart()}n").0.day_number != 1
}

test "n and r can't throw away a day that's being played" {
  expect screen_after("wwww\r{left}a{each("n", "r")}") == screen_after("wwww\r{left}a")
}

test "capital letters place dice and take them back" {
  screen = screen_after("SWBA")
  expect screen == screen_after("swba")
  expect screen.contains("Wood 6 → 4") and next_heats(screen) == [4, 3, 4, 2, 0, 0]

  undone = screen_after("SWBAU")
  expect undone.contains("Wood 6 → 7") and next_heats(undone)[0] == 0
}

test "on every screen, each capital letter does just what its small letter does" {
  keys = each("w", "?", "wwww\r", "wwww\r ", "wwww\r?", "wwww\rq", whole_day(), to_the_chart())
  size = each((80, 24), (30, 6))
  state = Player.resized_after(keys, size).state()
  for letter in "abcdefghijklmnopqrstuvwxyz".chars {
    expect outcome(state, size, letter.upper_ascii()) == outcome(state, size, letter)
  }
}

test "on every screen and in every replay, a line feed does just what Enter does" {
  day_so_far = each("", "wwww\r", whole_day().trim_suffix("\r"), whole_day())
  size = each((80, 24), (30, 6))
  state = Player.resized_after(
    "{day_so_far}{each("", " ", " w", " wwww", " ?", " q", " zz")}",
    size,
  ).state()
  expect outcome(state, size, '\n') == outcome(state, size, '\r')
}

test "dice are seen to creep, and a key cuts that short without being lost" {
  var player = Player()
  var screen = player.press("wwww\r")
  for _ in 0..6 { screen = player.wait(replay_tick) }
  expect screen.contains("Hour 1 of") and screen.contains("═▶│            5      │")
  expect player.press("w").contains("Hour 2 of")
  expect player.state().day.orders.jobs == [:fetch_wood, none, none, none]
}

test "a replay doesn't offer jobs for a die that has been spent" {
  var player = Player()
  screen = player.press("wwww\r")

  // The first die was a 3, and is now a 1.
  expect player.press_and_wait("s").contains("Room 1 ─── shut")
  expect not screen.contains("This 3:")
}

type Ticks = Int where 0 <= it <= 30

test "however soon a key follows Enter, a die that the screen offers is the one that it places" (
  number: u64,
  pauses: [Ticks; 3],
) {
  set_time_limit(120s)
  var player = Player(App.new(number))
  _ = player.press_and_wait("w")
  for ticks in pauses {
    var screen = player.press("www\r")
    for _ in 0..ticks { screen = player.wait(replay_tick) }
    _ = player.press_and_wait("w")
    if screen.contains("Hour {player.state().day.hour()} of") {
      expect screen.contains("This {player.state().day.orders.logs_fetched()}:")
        and screen.contains(" ▲ ")
    } else {
      expect not screen.contains("This ") and not screen.contains(" ▲ ")
    }
  }
}

type KeyIndex = Int where 0 <= it < 9

test "whatever is typed, the sums on the screen add up and its forecast comes true" (
  number: u64,
  hours: [[KeyIndex; 6]; 11],
) {
  set_time_limit(120s)
  keys = ["a", "b", "e", "c", "s", "w", "u", left, right]
  var player = Player(App.new(number))
  for presses in hours {
    var screen = player.press_and_wait(presses.map(index => keys[index]).join(""))
    while not player.state().day.orders.is_complete() { screen = player.press_and_wait("w") }

    forecast = rows_labeled(screen, "next")
    expect forecast.size == 6 and forecast.all(((pips, sum)) => pips.sum() == sum)
    for bather in player.state().day.bathers {
      // A bather is both in a room and on the list.
      if bather.is_bathing(player.state().day.hour()) { expect screen.count(bather.name) == 2 }
    }

    // The arrow skips the replay.
    expect rows_labeled(player.press_and_wait("\r{right}"), "now") == forecast
  }
}

test "a whole screen, with every kind of shutter and of bather" {
  expect screen_after("scab\rswcw\rbwwa\rsabc").trim_end() == """
    DICE UNDER THE BATHHOUSE   Hour 4 of 12   Wood 12 → 6   Tips 8 → 12
             ╭─ Room 1 ─── shut ─╮  ╭─ Room 3 ──────────╮  ╭─ Room 5 ──────────╮
    Furnace  │☺ Titus            │  │                   │  │                   │
    ╭─ A ─╮  ├≈≈≈≈≈≈≈ hot ≈≈≈≈≈≈≈┤  ├┬┬┬┬┬┬┬┬┬┬┬┬┬┬┬┬┬┬┬┤  ├┬┬┬┬┬┬┬┬┬┬┬┬┬┬┬┬┬┬┬┤
    │  5  │═▶│now   1   5       6│╡ │now   2   2       4│╡ │now               0│═▶≈
    │▲▲▲▲▲│  │next  4   4       8│  │next              0│  │next              0│
    ╰─────╯  ╰───────────────────╯  ╰───────────────────╯  ╰───────────────────╯
                    ╨     ╥               ║▼║    ╥                ╨    ║▲║ ◀ way in
             ╭─ Room 2 ──────────╮  ╭─ Room 4 ─── shut ─╮  ╭─ Room 6 ──────────╮
    Furnace  │                   │  │☹ Livia   ☹ Julia  │  │                   │
    ╭─ B ─╮  ├≈≈≈≈≈≈ warm ≈≈≈≈≈≈≈┤  ├≈≈≈≈≈≈ warm ≈≈≈≈≈≈≈┤  ├┬┬┬┬┬┬┬┬┬┬┬┬┬┬┬┬┬┬┬┤
    │  6  │═▶│now   3           3│═▶│now               0│╡ │now               0│╡
    │▲▲▲▲▲│  │next  5           5│  │next  1   1   2   4│  │next              0│
    ╰─────╯  ╰───────────────────╯  ╰───────────────────╯  ╰───────────────────╯
    ╭───────╮╭───────╮╭───────╮╭───────╮  Bather  likes     stay  room   heat  tip
    │ ●   ● ││ ●   ● ││ ●   ● ││ ●   ● │  Livia   cool 1-3  3/3   2 → 4    4   ow!
    │       ││   ●   ││ ●   ● ││ ●   ● │  Titus   hot  7-9  2/3   3 → 1    8   ●●●●
    │ ●   ● ││ ●   ● ││ ●   ● ││ ●   ● │  Julia   hot  7-9  1/3  in → 4    4   brr
    ╰───────╯╰───────╯╰───────╯╰── ▲ ──╯  Octavia warm 4-6  comes in hour 5
     room 4   furnace  furnace  room 6    Felix   cool 1-3  comes in hour 5
      shut       A        B     across    Flavia  cool 1-3  comes in hour 6

    This 6: furnace a b   wood w   room 6 east e   across c   shut s   undo u
    choose a die ← →   end the hour Enter   undo hour z   rules ?   quit q
    """
}

test "a line feed, as tmux sends for the keypad's Enter, leaves the rules and ends the hour" {
  enter = each("\n", "\r\n")
  (state, screen) = play("?{enter}wwab{enter}")
  expect screen.contains("Hour 2 of 12   Wood 7 → 7   Tips 2 →")
  expect state.day.orders.roll == [1, 1, 3, 5] and state.day.orders.jobs == [none; 4]
  expect play("{to_the_chart()}{enter}") == play(to_the_chart())
}
