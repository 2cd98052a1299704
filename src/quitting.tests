// What q does, and the question that it asks.
import tasks
import server/scenarios { HostProcess, read_file, read_file_bytes, remove_file, write_file }
import ./app { Saving }
import ./machine {
  changed_warning, come_back, is_at_hour, move, new_week, on_a_machine, press, quit, set_disk,
}
import ./player { Player, has_quit_after, screen_after }
import ./sample_play { keys_for, to_the_chart, winning_days }
import ./screens { Question, is_asking }

const file_in_folder = "games/baths"

// Buys the bellows on the first evening, while the file's folder is away.
fn with_unsaved_bellows() -> HostProcess {
  write_file("games/other", "")
  run = come_back("--day 1", file_in_folder)
  expect press(run, "{keys_for(winning_days[0])}m").contains("Purse 42 ")
  move("games", "away")
  expect press(run, "3").contains("Will try again.")
  run
}

// When q asks.

test "q asks first, but only in the middle of a day" {
  expect has_quit_after("q") and has_quit_after("{to_the_chart()}q") and has_quit_after("wwww\rqy")
  expect not has_quit_after("wwww\rqq") and not has_quit_after("wwww\rqny")
  expect screen_after("wwww\rqwn") == screen_after("wwww\r")
}

test "q asks first in every hour from the second to the last" {
  expect not has_quit_after("{"wwww\r".repeat(each(1..=11))}q")
}

test "q asks in the same hours of a week as of a single day" {
  var player = Player.at_first_market()
  hours_ended = each(0..=12)
  screen = player.press("n{"wwww\r ".repeat(hours_ended)}{each("", "m", "?")}q")
  should_ask = 1 <= hours_ended <= 11
  expect screen.contains("Leave the fires?") == should_ask and player.has_quit() != should_ask
}

test "q asks in a small terminal from the second hour to the last, and otherwise quits" {
  hours_ended = each(0..=12)
  var player = Player.resized_after("{"wwww\r".repeat(hours_ended)}{each("", "w", " ?")}", (60, 20))
  should_ask = 1 <= hours_ended <= 11
  expect is_asking(player.press("q")) == should_ask
  expect player.has_quit() != should_ask
}

test "q doesn't quit even where there's no room for the question" {
  var player = Player.resized_after("wwww\r", each((0, 0), (1, 1), (200, 1), (1, 200)))
  _ = player.press("qq")
  expect not player.has_quit() and is_asking(player.screen_at((80, 24)))
}

// Reading the question, and answering it.

test "the question says how to answer it, and Escape stays" {
  expect screen_after("wwww\rq").contains("This day won't be saved.\nquit y   stay n")
  expect screen_after("wwww\rq\x1b") == screen_after("wwww\r")
}

test "q asks in a small terminal, and after staying no key plays unseen" {
  var player = Player.resized_after("wwww\r", (30, 6))
  expect is_asking(player.press("q"))
  expect is_asking(player.press("qw\r?"))
  expect player.press(each("n", "\x1b")).contains("Enlarge")
  _ = player.press("wy")

  screen = player.screen_at((80, 24))
  expect screen.contains("Hour 2 of 12   Wood 22 → 22")
    and player.state().day.orders.jobs == [none; 4]
  expect not player.has_quit()
}

test "an open question can be read and answered after the terminal shrinks or grows" {
  sizes = [(80, 24), (60, 20), (30, 6)]
  var player = Player.resized_after("wwww\r", each(sizes))
  expect is_asking(player.press("q"))
  expect is_asking(player.screen_at(each(sizes)))

  answer = each("y", "n", "\x1b")
  screen = player.press(answer)
  expect player.has_quit() == (answer == "y")
  expect player.has_quit() or not is_asking(screen)
}

test "Q asks, and Y answers after the terminal has shrunk" {
  expect is_asking(screen_after("wwww\rQ"))
  var player = Player.resized_after("wwww\rQ", (60, 20))
  expect is_asking(player.screen()) and not player.has_quit()
  _ = player.press("Y")
  expect player.has_quit()
}

test "the question can be read whole at every size down to 30 by 6" {
  var player = Player.resized_after("wwww\rq", (30, 6))
  for columns in 30..=81 {
    for rows in 6..=25 { expect is_asking(player.screen_at((columns, rows))) }
  }
}

test "a week's question can be read whole at every size down to 30 by 6" {
  (saving, question) =
    each((Saving.done, Question.saved_week), (Saving.failed("full"), Question.failed_save))
  var player = Player.in_week()
  _ = player.press("wwww\rq")
  player.state().saving = saving
  for columns in 30..=81 {
    for rows in 6..=25 {
      expect is_asking(player.screen_at((columns, rows)), question)
    }
  }
}

test "the question covers all of the chart's keys and the market's" {
  var player = Player.at_first_market()
  player.state().saving = :failed("the disk is full")
  expect player.press(each("q", "mq")).lines()[21..].join("\n") == """
    Couldn't save the week (the disk is full). Will try again.
    Leave the fires? Saving failed, so only the last good save will be kept.
    quit y   stay n
    """
}

test "Ctrl-C quits a small terminal at once, even if the question is open" {
  var player = Player.resized_after("wwww\r{each("", "q")}", (30, 6))
  _ = player.press("\x03")
  expect player.has_quit()
}

// After a failed save.

test "while saving fails, q asks in every hour and on every screen, and staying does no more" {
  var player = Player.at_first_market()
  _ = player.press("n{"wwww\r".repeat(each(0..=12))}{each("", " w", " m", " ?", " m?")}")
  player.state().saving = :failed("the disk is full")
  player.resize(each((80, 24), (30, 6)))

  // Asking skips an animation and leaves the rules.
  var before = copy player.state()
  before.dismiss()
  before.mode = :playing
  for (key, answer) in [("q", "n"), ("Q", "\x1b"), ("qq", "N")] {
    expect is_asking(player.press(key), :failed_save)
      and is_asking(player.press("z1mw\r?"), :failed_save)
    expect not player.press(answer).contains("Leave the fires?")
    expect player.state() == before and not player.has_quit()
  }

  _ = player.press("qy")
  expect player.has_quit()
}

test "q tries a failed save again, and quits if that works" with scenarios {
  on_a_machine(() => {
    run = with_unsaved_bellows()
    move("away", "games")
    quit(run)

    next = come_back(file: file_in_folder)
    expect press(next, "").contains("67 coins in tips")
    market = press(next, "m")
    expect market.contains("Purse 7 ") and market.contains("35 coins  owned")
  })
}

test "once q has saved, it goes on as it would have" with scenarios {
  on_a_machine(() => {
    run = new_week()
    set_disk(:full)
    hours_ended = each(0, 1, 12)
    _ = press(run, "wwww\rz{"wwww\r ".repeat(hours_ended)}{each("w", "?", "q")}")
    if each(false, true) { run.resize(30, 6) }
    set_disk(:sound)

    screen = press(run, "q")
    if hours_ended == 1 {
      expect screen.contains("Leave the fires? The week is")
        and not screen.contains("Couldn't save")
      quit(run, "y")
    }

    expect run.exit_code() == 0
    next = press(come_back(), "")
    expect if hours_ended == 12 {
      next.contains("coins in tips")
    } else {
      is_at_hour(next, [hours_ended + 1])
    }
  })
}

test "q asks at the market if the save fails again, and n doesn't begin the next day"
    with scenarios {
  on_a_machine(() => {
    run = with_unsaved_bellows()
    unsaved = press(run, "")
    expect is_asking(press(run, "q"), :failed_save)
    expect press(run, "n") == unsaved and unsaved.contains("Day 1 of 7   Purse 7 ")

    run.resize(30, 6)
    expect press(run, "").contains("Enlarge")
    expect is_asking(press(run, "q"), :failed_save)
    quit(run, "y")

    move("away", "games")
    market = press(come_back(file: file_in_folder), "m")
    expect market.contains("Purse 42 ") and market.contains("35 coins  for sale")
  })
}

test "the rules cover a failed save, and q on them asks at the market" with scenarios {
  on_a_machine(() => {
    run = new_week()
    _ = press(run, keys_for(winning_days[0]))
    write_file("baths", "hello")
    rules = press(run, "m3?")
    expect rules.contains("You tend the fires") and not rules.contains("Couldn't save")

    asking = press(run, "q")
    expect asking.contains("BATHHOUSE   The market")
    expect asking.contains(changed_warning) and is_asking(asking, :failed_save)

    market = press(run, "n")
    expect market.contains("BATHHOUSE   The market") and market.contains("Day 1 of 7   Purse 7 ")
    expect read_file("baths") == "hello"
  })
}

test "as the last dice creep, q saves again and then only brings up the chart" with scenarios {
  on_a_machine(() => {
    run = new_week()
    set_disk(:full)
    run.type_text(keys_for(winning_days[0]).trim_suffix(" "))
    _ = tasks.sleep(100ms)
    set_disk(:sound)

    chart = press(run, "q")
    expect chart.contains("67 coins in tips") and run.exit_code() is none
    expect press(come_back(), "") == chart
  })
}

test "as the last dice creep, Q asks on the chart if the save fails again" with scenarios {
  on_a_machine(() => {
    run = new_week()
    _ = press(run, keys_for(winning_days[0].trim_suffix(" wwwa")))
    write_file("baths", "hello")
    run.type_text("wwwa\r")
    _ = tasks.sleep(100ms)
    asking = press(run, "Q")
    expect asking.contains("67 coins in tips") and is_asking(asking, :failed_save)

    _ = press(run, "n")
    remove_file("baths")
    quit(run)
    chart = press(come_back(), "")
    expect chart.contains("67 coins in tips") and chart.contains("Purse 42 ")
  })
}

test "Ctrl-C quits at once after a failed save, and doesn't try it again" with scenarios {
  on_a_machine(() => {
    run = with_unsaved_bellows()
    _ = press(run, each("", "q"))
    move("away", "games")
    saved = read_file_bytes(file_in_folder)
    run.type_text("\x03")
    expect run.wait_for_exit(5s) == 130 and read_file_bytes(file_in_folder) == saved
  })
}
