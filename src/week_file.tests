// Opening FILE and saving to it, when the disk fails or something else writes there too.
import io
import server/scenarios {
  main_host, read_file, read_file_bytes, remove_file, start_command, write_file,
}
import ./machine {
  DiskHealth, changed_warning, come_back, is_at_hour, move, new_week, on_a_machine, press, quit,
  set_disk,
}
import ./player { Player }
import ./sample_play { idle_day, keys_for, winning_days }
import ./save

type WindowIndex = Int where 0 <= it < 2

// `restore` puts back something that the file held earlier.
type FileStep = save(WindowIndex, DiskHealth) | write([u8; 2]) | restore(u8) | delete

fn expect_refused(file: Str, options: Str, reason: Str) {
  before = read_file_bytes(file)
  run = start_command("--week {file} {options}", has_terminal: true)
  expect run.wait_for_exit(5s) == 1 and read_file_bytes(file) == before
  expect run.terminal_output().contains(reason) and not run.terminal_output().contains("\x1b")
}

fn holds_hour_shown(contents: List<u8>?, screen: Str) -> Bool {
  contents is some(found)
    and save.decode(found) is some(saved)
    and is_at_hour(screen, [saved.day.hour()])
}

// Opening it.

test "a file or a day that won't do is refused before the screen opens" with scenarios {
  on_a_machine(() => {
    quit(new_week(), "{keys_for(winning_days[0])}m3q")
    whole = read_file_bytes("baths") else panic("it wasn't saved")
    for contents in ["hello".bytes, "".bytes, whole[..whole.size / 2]] {
      write_file("bad", contents)
      expect_refused("bad", "", "isn't a whole saved week")
    }

    expect_refused("nowhere/baths", "", "no such file or folder")
    expect_refused("baths", "--day 1", "already exists")
    expect_refused("new", "--day 18446744073709551610", "too large")
    expect_refused("new", "--day 18446744073709551616", "too large")
    expect start_command("--day 18446744073709551616").wait_for_exit(5s) == 2

    main_host().edit_disk(disk => disk.denied = ["baths"])
    expect_refused("baths", "", "can't open the week")
  })
}

test "a first day that's too large is told from one that isn't a number" with scenarios {
  on_a_machine(() => {
    for arguments in [
      "--week new --day=18446744073709551616",
      "--day 18446744073709551616 --week=new",
    ] {
      run = start_command(arguments, has_terminal: true)
      expect run.wait_for_exit(5s) == 1
      expect run.terminal_output().contains("--day is too large for a week of seven days")
    }

    for day in ["--day tuesday", "--day=-1", "--day="] {
      expect start_command("--week new {day}", has_terminal: true).wait_for_exit(5s) == 2
    }

    expect read_file_bytes("new") is none
  })
}

test "the largest first day is accepted, and can be come back to" with scenarios {
  on_a_machine(() => {
    quit(come_back("--day 18446744073709551609"))
    expect press(come_back(), keys_for(idle_day)).contains("close on day 18446744073709551609")
  })
}

test "a single day writes nothing" with scenarios {
  on_a_machine(() => {
    run = start_command("--day 1", has_terminal: true)
    _ = press(run, "")
    expect press(run, "\r{keys_for(winning_days[0])}m").contains("67 coins in tips")
    quit(run)
    main_host().edit_disk(disk => { expect disk.files.is_empty() })
  })
}

// Saves that fail.

test "a failed save is shown until the next one works, and play goes on" with scenarios {
  on_a_machine(() => {
    run = new_week()
    expect press(run, "wwww\rq").contains("The week is saved up to the start of this hour.")
    saved = read_file_bytes("baths")

    set_disk(:full)
    screen = press(run, "nwwww\rw")
    expect screen.contains("Hour 3 of") and screen.lines()[21].starts_with("Couldn't save the week")
    expect press(run, "q").contains("Saving failed, so only the last good save will be kept.")
    expect read_file_bytes("baths") == saved

    set_disk(:sound)
    expect not press(run, "nwww\r").contains("Couldn't save")
    quit(run, "qy")
    expect press(come_back(), "").contains("Hour 4 of")
  })
}

test "a failed save is shown during the animation, on the chart and in the market" {
  var player = Player.in_week()
  _ = player.press("{"wwww\r".repeat(12)}{each("", " ", " m")}")
  player.state().saving = :failed("the disk is full")
  expect player.screen().contains("Couldn't save the week (the disk is full). Will try again.")
}

test "whichever of its calls fail, a window doesn't take a save for another's" with scenarios {
  on_a_machine(() => {
    run = new_week()

    // The longer run of failures also keeps it from reading the file back.
    (good_calls, more_failures) = (each(0..=40), each(0, 20))
    main_host().edit_disk(disk => disk.failing_calls = [good_calls] + List.filled(more_failures, 0))
    screen = press(run, "wwab\r")
    expect not screen.contains(changed_warning)
    if good_calls == 40 { expect not screen.contains("Couldn't save") }  // So no call was left out.

    main_host().edit_disk(disk => disk.failing_calls = [])
    expect not press(run, "wwwa\r").contains("Couldn't save")
    expect is_at_hour(press(come_back(), ""), [3])
  })
}

test "a file that can't be read isn't replaced, or said to have changed" with scenarios {
  on_a_machine(() => {
    run = new_week()
    dawn = read_file_bytes("baths")
    main_host().edit_disk(disk => disk.denied = ["baths"])
    screen = press(run, "wwab\r")
    expect screen.contains("Couldn't save") and not screen.contains(changed_warning)
    expect read_file_bytes("baths") == dawn
  })
}

// Other windows and programs.

test "a forgotten window doesn't overwrite later play" with scenarios {
  on_a_machine(() => {
    (first, second) = (new_week(), come_back())
    _ = press(first, "{keys_for(winning_days[0])}m3n{keys_for(winning_days[1])}mn")
    third_dawn = read_file_bytes("baths")

    screen = press(second, "wwab\r")
    expect read_file_bytes("baths") == third_dawn
    expect screen.contains("Hour 2 of 12  Wood 7 → 7  Tips 2 →")
      and screen.contains(changed_warning)
    quit(second, "zqy")
    expect read_file_bytes("baths") == third_dawn

    expect not press(first, "wwww\r").contains("Couldn't save")
    expect press(come_back(), "").starts_with("Day 3 of 7  Purse 54  Rent 55  Hour 2 of")
  })
}

test "of two programs that save at once, one wins and the other is told" with scenarios {
  on_a_machine(() => {
    first = new_week()
    _ = press(first, keys_for(winning_days[0]))
    second = come_back()
    first.type_text("m3")
    expect press(second, "m2").contains("Purse 22 ") and press(first, "").contains("Purse 7 ")

    market = press(come_back(), "m")
    (winner, loser) = if market.contains("Purse 7 ") { (first, second) } else { (second, first) }
    expect market.count("owned") == 1 and press(winner, "") == market
    expect press(loser, "").contains(changed_warning)

    latest = press(winner, "n")
    expect press(loser, "n").contains(changed_warning) and press(come_back(), "") == latest
  })
}

test "whatever fails as two programs save at once, the file opens" with scenarios {
  on_a_machine(() => {
    (first, second) = (new_week(), come_back())
    simulate(() => {
      first.type_text("wwab\r")
      _ = press(second, "wwww\r")
      for run in [first, second] { run.signal(:kill) }
    })

    expect is_at_hour(press(come_back(), ""), [1, 2])
  })
}

test "text that's put in the file stays, and saving goes on once it's deleted" with scenarios {
  on_a_machine(() => {
    run = new_week()
    write_file("baths", "hello")
    screen = press(run, "wwab\r")
    expect read_file("baths") == "hello" and screen.contains(changed_warning)

    remove_file("baths")
    expect not press(run, "wwwa\r").contains("Couldn't save")
    expect press(come_back(), "").contains("Hour 3 of 12  Wood 9 → 9  Tips 6 →")
  })
}

test "a file that's emptied, added to or made huge has changed" with scenarios {
  on_a_machine(() => {
    run = new_week()
    dawn = read_file_bytes("baths") else panic("it wasn't saved")
    contents: List<u8> = each([], dawn + [0], List.filled(2 << 20, u8(0)))
    write_file("baths", contents)
    expect press(run, "wwab\r").contains(changed_warning) and read_file_bytes("baths") == contents
  })
}

test "a folder in the file's place is a change, and stays until the file is back" with scenarios {
  on_a_machine(() => {
    run = new_week()
    move("baths", "away")
    main_host().run_function(() => io.make_folders("baths") catch e { panic("{e}") })
    expect press(run, "wwab\r").contains(changed_warning)

    main_host().run_function(() => {
      {
        expect io.list_names("baths").is_empty()
        io.remove("baths")
      } catch e {
        panic("{e}")
      }
    })

    move("away", "baths")
    expect not press(run, "wwwa\r").contains("Couldn't save")
    expect press(come_back(), "").contains("Hour 3 of 12  Wood 9 → 9  Tips 6 →")
  })
}

test "whoever writes and whatever fails, a save replaces just what its window left" (
  steps: [FileStep; 10],
) with scenarios {
  set_time_limit(120s)
  on_a_machine(() => {
    windows = [new_week(), come_back()]
    dawn = read_file_bytes("baths") else panic("it wasn't saved")
    var left_by = [dawn, dawn], history: List<List<u8>> = [dawn], saves = [0, 0]
    for step in steps {
      match step {
        :write(contents) => write_file("baths", contents)
        :restore(index) => write_file("baths", history[index % history.size])
        :delete => if read_file_bytes("baths") is not none { remove_file("baths") }
        :save(window, health) => {
          before = read_file_bytes("baths")
          set_disk(health)

          // Both windows play alike, so each often tries to save just what the other has.
          screen = press(windows[window], if saves[window] % 3 == 1 { "z" } else { "wwww\r" })
          saves[window] += 1
          set_disk(:sound)

          after = read_file_bytes("baths")
          has_changed = before is some(found) and found != left_by[window]
          expect screen.contains(changed_warning) == has_changed

          // A save needs no room if the file holds it already.
          lacks_room = health == :full and not holds_hour_shown(before, screen)
          expect screen.contains("Couldn't save")
            == (has_changed or lacks_room or health == :cant_sync_folder)
          if has_changed or lacks_room {
            expect after == before
          } else {
            expect holds_hour_shown(after, screen)
            left_by[window] = after else panic("it wasn't saved")
            history.push(left_by[window])
          }
        }
      }
    }
  })
}
