// bathhouse
//
// Plays Dice Under the Bathhouse on the terminal.
import cli
import io
import screen_io { ScreenIo }
import terminal
import extra/term_ui as ui
import ./app { App }
import ./keyboard
import ./view
import ./week_file { WeekFile }
import ./window { Window }

// A file is either made where there was none, or written by a save that looks at it first.
claim never uses files except [files.read, io.save_new, WeekFile.write]

// The claims of handle_quit_key cover every way to quit, apart from Ctrl-C and signals.
claim never uses ui.quit except [keyboard.handle_quit_key]

// A dice game about heating a Roman bath.
data Options {
  day: u64?,        // play day number N, which always has the same dice
  week: cli.File?,  // go on with the week saved in FILE, or begin one there, from day N if given
}

Options is cli.Cli { day as "--day N", week as "--week FILE" }

// How long the program has to finish after a signal such as SIGTERM.
const time_to_stop = 5s

// The game is played by single keys, so the mouse is left to the terminal.
const screen_options = ui.Options { uses_mouse: false, uses_alt: false }

fn open_window(options: Options) -> Window {
  match options.week {
    some(file) => Window.open_week(file.path(), options.day)
    none => Window.without_file(App.new(options.day else app.any_day()))
  }
}

// Takes over the terminal, runs the view until it ends, and then puts the terminal back.
fn run_on_screen(edit window: Window) -> ui.Ending {
  (ending, received) = terminal.full_screen(time_to_stop, screen => with ScreenIo = screen.io() {
    ui.run(
      edit window,
      screen_options,
      (edit draft, edit provider) => with ui.View = edit provider { view.show(edit draft) },
    )
  })

  // If a signal stopped the program, it exits by that signal once main has returned.
  if received is some(signal) { Signals.exit_with_signal(signal) }
  ending
}

// A week's N is refused in the same way when it's too large even to be read as a number. This
// reads the arguments again because the parser's error leaves out the value, is the same for a
// negative N, and doesn't say whether --week was given.
fn is_huge_first_day(refusal: cli.Error) -> Bool {
  arguments = Env.args()
  position = refusal.position else return false
  digits = arguments[position].trim_prefix("--day=")
  "{refusal.name}" == "--day"
    and not digits.is_empty()
    and digits.bytes.all(byte => byte.is_digit())
    and arguments.any(argument => argument.starts_with("--week"))
}

fn refuse(refusal: week_file.Refusal) -> u8 { io.report(1, "bathhouse: {refusal.message}") }

pub fn main() -> u8 {
  options = cli.read<Options>("bathhouse") catch e {
    return if is_huge_first_day(e) { refuse(:day_too_large) } else { cli.report(e) }
  }

  var window = open_window(options) catch e {
    return match e {
      week_file.Refusal(refusal) => refuse(refusal)
      io.Error(reason) => io.report(1, "bathhouse: can't open the week: {reason}")
    }
  }

  window.state.mode = :reading_rules
  ending = run_on_screen(edit window) catch e {
    return io.report(1, "bathhouse: can't use the terminal: {e}")
  }

  match ending {
    :quit => 0
    :interrupted => 130  // as a shell reports Ctrl-C
  }
}
