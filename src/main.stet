// bathhouse
//
// Plays Dice Under the Bathhouse on the terminal.
import cli
import io
import screen_io { ScreenIo }
import terminal
import extra/term_ui as ui
import ./app { App }
import ./view
import ./week_file

// A dice game about heating a Roman bath.
data Options {
  day: u64?,        // play day number N, which always has the same dice
  week: cli.File?,  // go on with the week saved in FILE, or begin one there, from day N if given
}

Options is cli.Cli { day as "--day N", week as "--week FILE" }

// How long the program has to finish after a signal such as SIGTERM.
const time_to_stop = 5s

// The game is played by single keys, so the mouse is left to the terminal.
const screen_options = ui.Options { uses_mouse: false, uses_alt: false }

// Takes over the terminal, runs the view until it ends, and then puts the terminal back.
fn run_on_screen(edit state: App, week_path: Path?) -> ui.Ending {
  (ending, received) = terminal.full_screen(time_to_stop, screen => with ScreenIo = screen.io() {
    ui.run(edit state, screen_options, (edit draft, edit provider) => with ui.View = edit provider {
      view.show(edit draft)
      if week_path is some(path) { week_file.save_if_due(path, edit draft) }
    })
  })

  // If a signal stopped the program, it exits by that signal once main has returned.
  if received is some(signal) { Signals.exit_with_signal(signal) }
  ending
}

// A week's N is refused in the same way when it's too large even to be read as a number.
fn is_huge_first_day(refusal: cli.Error) -> Bool {
  arguments = Env.args()
  position = refusal.position else return false
  digits = arguments[position].trim_prefix("--day=")
  "{refusal.name}" == "--day"
    and not digits.is_empty()
    and digits.bytes.all(byte => byte.is_digit())
    and arguments.any(argument => argument.starts_with("--week"))
}

fn refuse(refusal: week_file.Refusal) -> u8 { io.report(1, "bathhouse: {refusal.message}") }

pub fn main() -> u8 {
  options = cli.read<Options>("bathhouse") catch e {
    return if is_huge_first_day(e) { refuse(:day_too_large) } else { cli.report(e) }
  }

  week_path = options.week?.path()
  var state = match week_path {
    none => App.new(options.day else app.any_day())
    some(path) => week_file.open(path, options.day) catch e {
      return match e {
        week_file.Refusal(refusal) => refuse(refusal)
        io.Error(reason) => io.report(1, "bathhouse: can't open the week: {reason}")
      }
    }
  }

  state.mode = :reading_rules
  ending = run_on_screen(edit state, week_path) catch e {
    return io.report(1, "bathhouse: can't use the terminal: {e}")
  }

  match ending {
    :quit => 0
    :interrupted => 130  // as a shell reports Ctrl-C
  }
}
