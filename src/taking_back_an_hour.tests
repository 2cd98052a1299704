// What z does, in a single day, in a week and to the week's file.
import server/scenarios { read_file_bytes }
import ./improvements { Improvement }
import ./machine { come_back, is_at_hour, new_week, on_a_machine, press, quit, set_disk }
import ./player { Player, left, outcome, play, right, screen_after }
import ./sample_play { idle_day, keys_for, rich_week, to_the_chart, whole_day, winning_days }
import ./screens { heats_labeled, is_asking }
import ./week { FirstDay, Week }

const one_hour_notice = "You can go back only one hour."

type Bought = not_at_all | yesterday | tonight
type KeyIndex = Int where 0 <= it < 16

// In a single day.

test "z takes back the hour, during its animation or after it, and it can be played another way" {
  var player = Player()
  before = player.press("wwww")
  _ = player.press("\r")
  player.state().advance_animation(each(0, 50, 101))
  expect player.press("z") == before
  expect before.contains("Hour 1 of 12   Wood 6 → 22   Tips 0 → 2") and before.contains("This 5:")
  expect heats_labeled(before, "now") == [5, 3, 0, 0, 0, 0]
  expect player.state().day.orders.roll == [3, 4, 4, 5]
    and player.state().day.orders.jobs == [:fetch_wood; 4]

  after = player.press_and_wait("uuuuwwab\r")
  expect after.contains("Hour 2 of 12   Wood 7 → 7   Tips 2 →")
  expect heats_labeled(after, "now") == [3, 4, 4, 2, 0, 0]
    and player.state().day.orders.roll == [1, 1, 3, 5]
}

test "z drops the next hour's jobs, and works again once the hour has ended again" {
  screen = screen_after("wwab\rwwwa\rwZ")
  expect screen == screen_after("wwab\rwwwa")
  expect screen.contains("Hour 2 of 12   Wood 7 → 9   Tips 2 → 6") and screen.contains("│  5  │═▶")
  expect screen_after("wwab\rwwwa\rwZz").contains(one_hour_notice)

  day = play("wwab\rwwwa\rwZz\r").0.day
  expect day.hour() == 3 and day.orders.wood == 9
  expect day.orders.roll == [4, 6, 6, 6] and day.orders.jobs == [none; 4]
  expect screen_after("wwab\rwwwa\rwZz\rz") == screen
}

test "an Enter that ends no hour leaves z the one that did end" {
  expect screen_after("wwab\rw\rz") == screen_after("wwab")
  expect screen_after("{to_the_chart()}\rz") == screen_after(whole_day().trim_suffix("\r"))
}

test "z on the chart takes back the twelfth hour" {
  good_day = keys_for(winning_days[0])
  expect play(good_day).0.day.chart[11][0] == 4
  expect screen_after("{good_day}z").contains("Hour 12 of 12   Wood 5 → 11   Tips 64 → 67")

  (state, chart) = play("{good_day}zuw\r")
  expect chart.contains("67 coins in tips")
  expect state.day.chart.size == 12 and state.day.chart[11][0] == 1
}

test "a refused z says why, and changes nothing else" {
  (keys, reason) = each(
    ("", "None has ended today."),
    ("w", "None has ended today."),
    ("www\r ", "None has ended today."),
    ("wwww\rz", one_hour_notice),
    ("wwww\rwwww\rzu\r ", one_hour_notice),
  )
  var (state, screen) = play("{keys}z")
  state.dismiss()
  expect screen.contains(reason) and state == play(keys).0
}

test "z doesn't go back into the day before r or n" {
  screen = screen_after("{keys_for(winning_days[0])}{each("", "zuw\r ")}{each("r", "n")}z")
  expect screen.contains("Hour 1 of") and screen.contains("None has ended today.")
}

test "z does nothing on the rules or while q is asking" {
  keys = each("?", "wwab\r?", "wwab\rq")
  expect play("{keys}z") == play(keys)
  expect screen_after("wwab\r?z\rqzn") == screen_after("wwab\r")
  expect screen_after("wwab\r?z\rqznz") == screen_after("wwab")
}

test "z does nothing in a small terminal, and works once that has grown" {
  var player = Player.resized_after("wwab\r{each("", " ")}", (79, 24))
  expect outcome(player.state(), (79, 24), 'z').0 == player.state()
  _ = player.screen_at((80, 24))
  expect player.press("z") == screen_after("wwab")
}

test "the chart offers z, and the rules explain it" {
  expect screen_after(whole_day()).lines()[23]
    == "a new day n   this day again r   undo hour z   quit q"
  rules = screen_after("?")
  expect rules.contains("anywhere. After an\n") and rules.contains("hour ends, z takes it back.")
  expect not rules.contains("final")
}

// In a week.

test "z brings back a turned die, and the bellows are still in use" {
  var player = Player.at_first_market()
  before = player.press("3nww+aw")
  expect player.press("\r{each("", "+w")}z") == before
  expect before.starts_with("Day 2 of 7  Purse 7  Rent 40  Hour 1 of 12  Wood 6 → 11")
  expect before.contains("╭───────╮╭───────╮╭ was 5 ╮╭───────╮")
  orders = player.state().day.orders
  expect orders.roll == [1, 2, 6, 5] and orders.jobs[2] == :stoke(:a)
  expect player.press("u+").contains("only one die")
}

test "z on the chart takes back the tips, the rent and whatever was bought with them" {
  var player = Player.at_first_market(), unclosed = Player.in_week()
  market = player.screen()
  twelfth_hour = unclosed.press(keys_for(winning_days[0]).trim_suffix("\r "))
  screen = player.press("{each("", "3", "12")}mz")
  expect screen.lines()[..21] == twelfth_hour.lines()[..21] and player.press(" ") == twelfth_hour
  expect player.state().week == Week.new(1)
  expect player.press("\r m") == market
}

test "z says that the woodshed and the porch furnace have been undone" {
  var player = Player.at_first_market()
  screen = player.press("12mz")
  expect screen.contains("Hour 12 of 12") and screen.contains("Tips 64 → 67")
  expect screen.lines()[21] == "Your purchase of the woodshed and porch furnace has been undone."

  market = player.press("\r m")
  expect market.contains("Purse 42 ") and market.count("for sale") == 3
  again = player.press("mz")
  expect again.contains("Hour 12 of 12") and again.lines()[21] == ""
}

test "z names all that was bought that evening, and nothing else" {
  bought = [each(Bought.all), each(Bought.all), each(Bought.all)]
  var owned = List<Improvement>(), keys = ""
  for at, improvement in Improvement.all {
    if bought[at] == :yesterday { owned.push(improvement) }
    if bought[at] == :tonight { keys.push_char(improvement.key) }
  }

  var player = Player.in_week(rich_week(bought: owned))
  screen = player.press("{keys_for(idle_day)}m{keys}mz")
  notice = screen.lines()[21]
  expect if keys == "" { notice == "" } else { notice.ends_with(" has been undone.") }
  for at, name in ["woodshed", "porch furnace", "bellows"] {
    expect notice.contains(name) == (bought[at] == :tonight)
  }
}

test "z's notice fits with all three, and covers a failed save until the next key" {
  var player = Player.in_week(rich_week())
  _ = player.press("{keys_for(idle_day)}m321mz")
  player.state().saving = :failed("the disk is full")
  expect player.wait(1m).lines()[21]
    == "Your purchase of the woodshed, porch furnace and bellows has been undone."
  expect player.press(left).lines()[21]
    == "Couldn't save the week (the disk is full). Will try again."
}

test "z reopens a week that has just been lost or won" {
  (days_paid, outcome) = each((0, "The week is lost."), (6, "You won the week!"))
  week = rich_week(days_paid)
  var player = Player.in_week(week)
  market = player.press("{keys_for(idle_day)}m")
  expect market.contains(outcome)
  expect player.press("mz").contains("Hour 12 of 12") and player.state().week == week
  expect player.press("\r m") == market
}

test "z does nothing at the market, and doesn't go back into an earlier day or week" {
  var player = Player.in_week()
  _ = player.play_hours(each(winning_days[0], idle_day))
  _ = player.press("m")
  at_market = copy player.state()
  _ = player.press("z")
  expect player.state() == at_market

  dawn = player.press("n")
  expect player.press("z").contains("None has ended today.") and player.press(" ") == dawn
}

test "a week's chart offers z, and it fits beside the bellows' keys" {
  var player = Player.at_first_market()
  expect player.press("m").lines()[23] == "market m   undo hour z   rules ?   quit q"
  expect player.press("m3n").lines()[23]
    == "choose a die ← →  turn it + -  end the hour Enter  undo hour z  rules ?  quit q"
}

test "whatever is played and taken back, a week goes on as if it never had been" (
  first_day: FirstDay,
  hours: [([KeyIndex; 4], [KeyIndex; 4], [KeyIndex; 4]); 14],
) {
  set_time_limit(120s)
  keys = ["a", "b", "p", "e", "c", "s", "w", "u", "uu", "+", "-", left, right, "m1m", "m2m", "m3m"]
  rich = rich_week(first_day: first_day, bought: [:bellows])
  var careful = Player.in_week(rich), hasty = Player.in_week(rich)
  for (first, dropped, second) in hours {
    typed = [first, dropped, second].map(presses => presses.map(index => keys[index]).join(""))
    expected = careful.press("{typed[0]}wwwww")
    _ = hasty.press("{typed[0]}wwwww\r {typed[1]}")
    has_bought = hasty.state().week?.owned != careful.state().week?.owned
    expect hasty.press("z").contains("has been undone.") == has_bought
    expect hasty.press(if has_bought { " " } else { "" }) == expected
    expect hasty.state().day == careful.state().day and hasty.state().week == careful.state().week

    rest = "{typed[2]}wwwww\r m2n"
    expect hasty.press(rest) == careful.press(rest)
    expect hasty.state() == careful.state()
  }
}

// What's saved.

test "an hour that's taken back is saved, and z is refused after coming back" with scenarios {
  on_a_machine(() => {
    killed = new_week()
    _ = press(killed, "wwab\rwwwa\rz")
    killed.signal(:kill)

    run = come_back()
    screen = press(run, "")
    expect screen.contains("Hour 2 of 12  Wood 7 → 7  Tips 2 →")
    expect press(run, "z").contains("None has ended since you started the program.")
    expect press(run, "u") == screen
    expect press(run, "wwww").lines()[20].starts_with("   +1       +1       +3       +5")
    expect press(run, "\rz").contains("Hour 2 of 12  Wood 7 → 17")
  })
}

test "z leaves the file as the hour began, after a closing, a purchase or a turn" with scenarios {
  on_a_machine(() => {
    run = new_week()
    _ = press(run, keys_for(winning_days[0].trim_suffix(" wwwa")))
    twelfth_hour = read_file_bytes("baths")
    for keys in ["wwwa\r ", "\r m3m"] {
      _ = press(run, keys)
      expect read_file_bytes("baths") != twelfth_hour
      _ = press(run, "z")
      expect read_file_bytes("baths") == twelfth_hour
    }

    dawn = press(run, "\r m3n")
    saved = read_file_bytes("baths")
    quit(run, "ww+aw\rzq")
    expect read_file_bytes("baths") == saved and press(come_back(), "") == dawn
  })
}

test "z is refused on a chart that was come back to, and saves nothing" with scenarios {
  on_a_machine(() => {
    quit(new_week(), "{keys_for(winning_days[0])}q")
    set_disk(:full)
    run = come_back()
    chart = press(run, "")
    expect press(run, "z").contains("None has ended since you started the program.")
    expect press(run, " ") == chart
  })
}

test "z works on a full disk, and says that it wasn't saved" with scenarios {
  on_a_machine(() => {
    run = new_week()
    _ = press(run, "wwab\r")
    set_disk(:full)
    screen = press(run, "z")
    expect is_at_hour(screen, [1]) and screen.contains("Couldn't save the week")
    expect is_asking(press(run, "q"), :failed_save)
    quit(run, "y")
    expect is_at_hour(press(come_back(), ""), [2])
  })
}

test "whatever fails as z undoes an evening, all of it is undone or none" with scenarios {
  set_time_limit(120s)
  on_a_machine(() => {
    run = new_week()
    market = press(run, "{keys_for(winning_days[0])}m3")
    simulate(() => {
      _ = press(run, "mz")
      run.signal(:kill)
    })

    screen = press(come_back(), "m")
    expect screen == market or (is_at_hour(screen, [12]) and not screen.contains("turn it + -"))
  })
}
