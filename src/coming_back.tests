// Coming back to a saved week, however the program stopped.
import server/scenarios { read_file_bytes, start_command }
import ./app { App }
import ./machine { come_back, is_at_hour, new_week, on_a_machine, press, quit }
import ./player { Player, right }
import ./sample_play { idle_day, keys_for, rich_week, winning_days, winning_purchases }
import ./save { Saved }
import ./screens { heats_labeled }
import ./week { FirstDay }

type KeyIndex = Int where 0 <= it < 16

test "whatever is typed, a week that's saved and opened again plays on as one that never was" (
  first_day: FirstDay,
  hours: [[KeyIndex; 5]; 16],
) {
  set_time_limit(120s)
  keys = ["a", "b", "p", "e", "c", "s", "u", "+", "-", right, "m", "1", "2", "3", "n", "r"]
  rich = rich_week(first_day: first_day)
  var steady = Player.in_week(rich), restless = Player.in_week(rich)
  for presses in hours {
    typed = "{presses.map(index => keys[index]).join("")}wwww\r m23n"
    expect restless.press(typed) == steady.press(typed)
    expect restless.state().day == steady.state().day
      and restless.state().week == steady.state().week

    week = restless.state().week else panic("the week was dropped")
    contents = save.encode(Saved.new(week, restless.state().day))
    restless.state() = App.resume(save.decode(contents) else panic("the save didn't open"))
  }
}

test "after a kill, play goes on from the start of the hour, to the same chart" with scenarios {
  on_a_machine(() => {
    killed = new_week()
    _ = press(killed, "wwab\rw")
    killed.signal(:kill)

    run = come_back()
    screen = press(run, "")
    expect screen.contains("Hour 2 of 12  Wood 7 → 7  Tips 2 →")
    expect heats_labeled(screen, "now") == [3, 4, 4, 2, 0, 0]
    expect press(run, "wwww").lines()[20].starts_with("   +1       +1       +3       +5")

    chart = press(run, "uuuu{keys_for(winning_days[0].trim_prefix("wwab "))}")
    unbroken = start_command("--week other --day 1", has_terminal: true)
    _ = press(unbroken, "")
    expect chart.contains("67 coins in tips")
    expect chart == press(unbroken, "\r{keys_for(winning_days[0])}")
  })
}

test "coming back to an evening, however often, counts nothing twice" with scenarios {
  on_a_machine(() => {
    quit(new_week(), "{keys_for(winning_days[0])}m3q")
    saved = read_file_bytes("baths")
    quit(come_back())

    run = come_back()
    expect press(run, "").contains("67 coins in tips")
    market = press(run, "m")
    expect market.contains("Purse\n    1      67      25      35       7\n\n")
    expect market.contains("35 coins  owned") and market.contains("Purse 7 ")
    expect read_file_bytes("baths") == saved
  })
}

test "a lost week stays lost, until n puts a new one in its file" with scenarios {
  on_a_machine(() => {
    first = new_week()
    market = press(first, "{keys_for(idle_day)}m")
    expect market.contains("You fell 22 coins short") and market.contains("Purse 3 ")
    quit(first)

    second = come_back()
    expect press(second, "m") == market
    dawn = press(second, "n")
    expect dawn.starts_with("Day 1 of 7  Purse 0 ")
    quit(second)
    expect press(come_back(), "") == dawn
  })
}

test "a week that's killed at every dawn and evening is still won with 31 coins" with scenarios {
  on_a_machine(() => {
    var run = new_week()
    for index, hours in winning_days {
      _ = press(run, "{keys_for(hours)}m{winning_purchases[index]}")
      run.signal(:kill)
      run = come_back()
      if index == 6 { break }

      dawn = press(run, "mn")
      _ = press(run, "+w")
      run.signal(:kill)
      run = come_back()
      expect press(run, "") == dawn
    }

    expect press(run, "m").contains("You won the week! Your score is 31 coins.")
  })
}

test "a week that's begun with no terminal can be come back to" with scenarios {
  on_a_machine(() => {
    refused = scenarios.run_command("--week new --day 1")
    expect refused.exit_code == 1 and refused.stderr.contains("can't use the terminal")
    expect read_file_bytes("new") is not none
    expect press(come_back(file: "new"), "wwab\r").contains("Hour 2 of 12  Wood 7 → 7  Tips 2 →")
  })
}

test "whatever fails as a week begins and an hour ends, any file that's left opens" with scenarios {
  on_a_machine(() => {
    simulate(() => {
      run = start_command("--week baths --day 1", has_terminal: true)
      _ = press(run, "")
      _ = press(run, "\rwwab\r")
      run.signal(:kill)
    })

    expect is_at_hour(press(come_back(), ""), [1, 2])
  })
}

test "whatever fails at closing or at the market, the purse counts each thing once" with scenarios {
  set_time_limit(120s)
  on_a_machine(() => {
    run = new_week()
    _ = press(run, keys_for(winning_days[0]).trim_suffix("\r "))
    simulate(() => {
      _ = press(run, "\r m3n")
      run.signal(:kill)
    })

    screen = press(come_back(), "m")
    expect is_at_hour(screen, [12])
      or (screen.contains("Purse 42 ") and not screen.contains("owned"))
      or (screen.contains("Purse 7 ") and screen.contains("35 coins  owned"))
      or (screen.starts_with("Day 2 of 7  Purse 7 ") and screen.contains("turn it + -"))
  })
}
