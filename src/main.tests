// These tests run the real main on a fake terminal. Time is simulated, so waiting takes no time.
import sockets { FakeSignals }
import system { FakeEnv, FakeLog, FakeStdin, FakeStdout }
import unix { FakeTerminal }
import extra/tui
import ./game { Game }

with Env = FakeEnv.new(),
  Log = FakeLog.new(),
  Signals = FakeSignals.new(),
  Stdin = FakeStdin { input: [], stays_open: true },
  Stdout, Console = FakeStdout.new(),
  Terminal = FakeTerminal.new()

test "q quits, and the terminal is put back" {
  // If the q were lost, the program would rightly keep running.
  run_as_written()
  Stdin.after(1s, "\r")
  Stdin.after(2s, "q")
  expect main() == 0 and Terminal.mode is :normal
  expect Stdout.out.contains("BATHHOUSE")
}

test "Ctrl-C isn't a success" {
  run_as_written()
  Stdin.after(1s, "\x03")
  expect main() == 130
}

test "the terminal is put back after SIGTERM" {
  run_as_written()  // If the signal were lost, the program would rightly keep running.
  Signals.after(1s, :term)
  _ = main()
  expect Terminal.mode is :normal and Signals.exit_signal == :term
}

test "it says so if there's no terminal" {
  Terminal.attached = false
  expect main() == 1 and Log.lines.any(line => line.contains("can't use the terminal"))
}

test "a day that isn't a number is refused before the screen is taken over" {
  Env.arguments = ["--day", "tuesday"]
  expect main() == 2 and not Stdout.out.contains("BATHHOUSE")
}

// Runs main, fetches wood all day, and returns the last screen that it drew.
fn closing_screen() -> Text {
  Stdout.out.clear()
  Stdin.after(1s, "\r{"wwww\r".repeat(12)}")
  Stdin.after(3s, "q")
  expect main() == 0

  // Leaving the terminal's alternate screen would wipe it.
  (drawn, _) = Stdout.out.cut_bytes("\x1b[?1049l")
  var pane = tui.Pane.new(80, 24, 0)
  _ = pane.push(drawn)
  pane.frame(0).text()
}

// Checks both the number in the heading and that the bathers are that day's.
fn expect_day(screen: Str, number: u64) {
  lines = screen.lines()
  expect lines[0].ends_with("The baths close on day {number}")
  for at, bather in Game.new(number).bathers { expect lines[3 + at].contains(bather.name) }
}

test "--day N plays day N" {
  run_as_written()
  number: u64 = each(0, 1, 7, 99_999, u64.max_value())
  Env.arguments = ["--day", "{number}"]
  expect_day(closing_screen(), number)
}

test "without --day, each run plays another day, and says which" {
  run_as_written()
  var numbers = Set<u64>()
  for _ in 0..2 {
    screen = closing_screen()
    number = screen.lines()[0].words().last()?.to_u64() else panic("no day's number in {screen}")
    expect 1 <= number <= 99_999
    expect_day(screen, number)
    numbers.add(number)
  }

  expect numbers.size == 2
}
