// The keys of a single day. q, z, the market and the improvements have tests of their own.
import ./game { Game }
import ./orders { Job }
import ./player { Player, left, outcome, play, right, screen_after }
import ./sample_play { to_the_chart, whole_day }
import ./screens { going_out_notice, next_heats }

fn jobs_after(keys: Str) -> [Job?; 4] { play(keys).0.day.orders.jobs }

// Playing an hour.

test "each key gives the selected die its job, and moves on to an idle one" {
  expect jobs_after("cwab") == [:steer(:across), :fetch_wood, :stoke(:a), :stoke(:b)]
  expect jobs_after("{left}as") == [:steer(:shut), none, none, :stoke(:a)]
  expect jobs_after("w{right}w{left}{each("u", "\x7f")}") == [:fetch_wood, none, none, none]
}

test "u on an idle die takes back the latest one placed" {
  expect jobs_after("{left}awu") == [none, none, none, :stoke(:a)]
  expect jobs_after("{left}awuub") == [none, none, none, :stoke(:b)]
  expect screen_after("u") == screen_after("")
}

test "u passes over a die that was sent back to the hand, and forgets the hour before" {
  expect jobs_after("waau") == [:fetch_wood, none, none, none]
  expect jobs_after("waauu") == [none; 4]
  expect screen_after("wwww\ru") == screen_after("wwww\r")
}

test "Enter waits until every die has a job" {
  (state, screen) = play("www\r")
  expect state.day.hour() == 1 and screen.contains("Every die needs a job")
  expect screen_after("wwww\r").contains("Hour 2 of 12")
}

test "an early Enter selects an idle die, and the next key clears its notice" {
  expect play("w{left}\r").0.selected == 1
  expect screen_after("w{left}\r ") == screen_after("w")
}

// Jobs that are refused.

test "a die isn't wasted on a shutter that's already set" {
  expect jobs_after("e") == [none; 4] and screen_after("e").contains("already set")
  expect jobs_after("s{left}e") == [:steer(:shut), none, none, none]
}

test "a fire with no wood is refused, with the reason" {
  expect screen_after("csab\r{left}a").contains("A fire needs 3 logs")
}

test "a furnace refuses a 1, with the reason, and the 1 stays selected" {
  (state, screen) = play(each("a", "b", "ab"), day: 2)
  expect screen.contains(going_out_notice) and screen.contains("Wood 6 → 6")
  expect state.day == Game.new(2) and state.selected == 0
}

test "a 1 can still fetch wood, and a furnace takes a 2" {
  (state, screen) = play("abwa", day: 2)
  expect state.day.orders.jobs == [:fetch_wood, :stoke(:a), none, none]
  expect screen.contains("Wood 6 → 4") and next_heats(screen)[0] == 1
}

test "a refused 1 leaves the die that's in the furnace there" {
  (state, screen) = play("{right}{right}a{right}a", day: 2)
  expect screen.contains(going_out_notice) and state.selected == 0
  expect state.day.orders.jobs == [none, none, :stoke(:a), none]
  expect screen.contains("Wood 6 → 3") and next_heats(screen)[0] == 4
}

test "a refused 1 keeps the job that it had" {
  (state, screen) = play("s{left}b", day: 2)
  expect screen.contains(going_out_notice) and state.selected == 0
  expect state.day.orders.jobs == [:steer(:shut), none, none, none]
  expect screen.contains("Wood 6 → 6") and next_heats(screen)[0] == 4
}

test "a 1 gets its own notice even if wood is short too" {
  // Day 7's second hour begins with a 1.
  screen = play("ssab\ra", day: 7).1
  expect screen.contains("Wood 0 → 0") and screen.contains(going_out_notice)
  expect not screen.contains("A fire needs")
}

test "a 1 is offered every job but the furnaces" {
  expect play("", day: 2).1.lines()[22]
    == "This 1: wood w   room 1 east e   across c   shut s   undo u"
}

// The chart.

test "the chart stays until r plays the day again or n begins another" {
  expect screen_after("{whole_day()}wwww\r") == screen_after(whole_day())
  expect screen_after("{to_the_chart()}r") == screen_after("")
  next = play("{to_the_chart()}n").0
  expect next.day_number != 1 and next.day.hour() == 1
}

test "n deals the day that it names, and r then plays that one again" {
  var player = Player()
  _ = player.press_and_wait("{to_the_chart()}n")
  number = player.state().day_number
  expect player.state().day == Game.new(number)
  _ = player.press_and_wait("{to_the_chart()}r")
  expect player.state().day_number == number and player.state().day == Game.new(number)
}

test "n doesn't deal the day that has just been played" {
  Random.below.answer_next(0)
  expect play("{to_the_chart()}n").0.day_number != 1
}

test "n and r can't throw away a day that's being played" {
  expect screen_after("wwww\r{left}a{each("n", "r")}") == screen_after("wwww\r{left}a")
}

// Other codes for the same keys.

test "a key works whichever of its two codes the terminal sends" {
  expect jobs_after("ww{each("\x7f", "\x08")}") == [:fetch_wood, none, none, none]
  expect jobs_after("{each(left, "\x1bOD")}w") == [none, none, none, :fetch_wood]
  expect jobs_after("{each(right, "\x1bOC")}w") == [none, :fetch_wood, none, none]
}

test "capital letters place dice and take them back" {
  screen = screen_after("SWBA")
  expect screen == screen_after("swba")
  expect screen.contains("Wood 6 → 4") and next_heats(screen) == [4, 3, 4, 2, 0, 0]

  undone = screen_after("SWBAU")
  expect undone.contains("Wood 6 → 7") and next_heats(undone)[0] == 0
}

test "on every screen, each capital letter does just what its small letter does" {
  keys = each("w", "?", "wwww\r", "wwww\r ", "wwww\r?", "wwww\rq", whole_day(), to_the_chart())
  size = each((80, 24), (30, 6))
  state = Player.resized_after(keys, size).state()
  for letter in "abcdefghijklmnopqrstuvwxyz".chars {
    expect outcome(state, size, letter.upper_ascii()) == outcome(state, size, letter)
  }
}

test "a line feed, as tmux sends for the keypad's Enter, leaves the rules and ends the hour" {
  enter = each("\n", "\r\n")
  (state, screen) = play("?{enter}wwab{enter}")
  expect screen.contains("Hour 2 of 12   Wood 7 → 7   Tips 2 →")
  expect state.day.orders.roll == [1, 1, 3, 5] and state.day.orders.jobs == [none; 4]
  expect play("{to_the_chart()}{enter}") == play(to_the_chart())
}

test "on every screen and in every animation, a line feed does just what Enter does" {
  day_so_far = each("", "wwww\r", whole_day().trim_suffix("\r"), whole_day())
  size = each((80, 24), (30, 6))
  state = Player.resized_after(
    "{day_so_far}{each("", " ", " w", " wwww", " ?", " q", " zz")}",
    size,
  ).state()
  expect outcome(state, size, '\n') == outcome(state, size, '\r')
}
