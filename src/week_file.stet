// Opens and saves the file that --week names.
import io
import ./app { App }
import ./save { Saved }
import ./week { FirstDay, Week }

// A saved week is far smaller. This keeps some other, huge file from being read.
const max_file_bytes = 1 << 20

pub table Refusal | message: LogLine {
  not_a_week      | "the file isn't a whole saved week"
  already_begun   | "--day is for a new week, and the file already exists"
  day_too_large   | "--day is too large for a week of seven days"
}

// Goes on with the week in the file, or begins one there if there's no such file.
pub fn open(path: Path, first_day: u64?) -> App {
  stat = io.stat(path) else return begin(path, first_day else app.any_day())
  if first_day is not none { fail Refusal.already_begun }
  if stat.kind != :file or stat.size > max_file_bytes { fail Refusal.not_a_week }
  App.resume(save.decode(io.read(path)) else fail Refusal.not_a_week)
}

fn begin(path: Path, first_day: u64) -> App {
  kept = Week.new(FirstDay.of(first_day) else fail Refusal.day_too_large)
  state = App.at_dawn(kept)
  io.save_new(path, save.encode(Saved.new(kept, state.day)))
  state
}

// The file is replaced in one step, so it's whole whenever the program stops.
pub fn save_if_due(path: Path, edit state: App) {
  // What's written reads back as just this week, and this day at the start of its hour.
  claim before io.save(_, contents, _) {
    save.decode(contents) is some(saved)
      and saved.week == old state.week
      and saved.day == (old state.day).at_start_of_hour()
  }

  // A save is called done only if it was made.
  claim if old state.saving == :due and state.saving == :done { io.save returned _ }
  claim state.week == old state.week and identical(state.day, old state.day)

  if state.saving != :due { return }
  kept = state.week else panic("only a week is saved")
  io.save(path, save.encode(Saved.new(kept, state.day.at_start_of_hour()))) catch e {
    state.saving = :failed("{e.reason}")
    return
  }

  state.saving = :done
}
