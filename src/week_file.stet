// Opens and saves the file that --week names.
import io
import ./app { App }
import ./save { Saved }
import ./week { FirstDay, Week }

// A saved week is far smaller. This keeps some other, huge file from being read.
const max_file_bytes = 1 << 20

// Windows take turns to save. One that's been stopped in its turn mustn't freeze the others.
const wait_for_turn = 1s

pub table Refusal | message: LogLine {
  not_a_week      | "the file isn't a whole saved week"
  already_begun   | "--day is for a new week, and the file already exists"
  day_too_large   | "--day is too large for a week of seven days"
}

pub type WeekFile {
  path: Path,
  // What this window last read or wrote there. There's more than one only while the file can't be
  // read to find out whether a failed save reached it.
  own_contents: List<List<u8>>,
}

// Goes on with the week in the file, or begins one there if there's no such file.
pub fn open(path: Path, first_day: u64?) -> (App, WeekFile) {
  stat = io.stat(path) else return begin(path, first_day else app.any_day())
  if first_day is not none { fail Refusal.already_begun }
  if not could_be_a_week(stat) { fail Refusal.not_a_week }
  contents = io.read(path)
  state = App.resume(save.decode(contents) else fail Refusal.not_a_week)
  (state, WeekFile { path, own_contents: [contents] })
}

fn could_be_a_week(stat: io.Stat) -> Bool { stat.kind == :file and stat.size <= max_file_bytes }

fn begin(path: Path, first_day: u64) -> (App, WeekFile) {
  week = Week.new(FirstDay.of(first_day) else fail Refusal.day_too_large)
  state = App.at_dawn(week)
  contents = save.encode(Saved.new(week, state.day))
  io.save_new(path, contents)
  (state, WeekFile { path, own_contents: [contents] })
}

pub fn WeekFile.save(edit self, edit state: App) {
  // What's written reads back as just this week, and this day at the start of its hour.
  claim before WeekFile.write(_, contents) {
    save.decode(contents) is some(saved)
      and saved.week == old state.week
      and saved.day == (old state.day).at_start_of_hour()
  }

  // A save is called done only if it was made, and otherwise it's called failed.
  claim if state.saving == :done { io.update returned _ } else { state.saving is :failed(_) }
  claim state.week == old state.week and identical(state.day, old state.day)

  week = state.week else panic("only a week is saved")
  @write(save.encode(Saved.new(week, state.day.at_start_of_hour()))) catch e {
    state.saving = :failed(if e.reason == :changed { "its file has changed" } else { "{e.reason}" })
    return
  }

  state.saving = :done
}

// The file is replaced in one step, so it's whole whenever the program stops. This fails with
// :changed if it holds anything that this window didn't leave there.
fn WeekFile.write(edit self, contents: List<u8>) {
  claim never uses files except [files.read, io.update]

  // Unless the file passes this check, nothing is written.
  var has_passed_check = false
  io.update(@path, max_file_bytes, wait_for_turn, found => {
    claim succeeds == (found is not some(held) or @own_contents.has(held))
    claim if succeeds { result == contents }

    has_passed_check = found is not some(held) or @own_contents.has(held)
    if not has_passed_check { fail io.error(@path, :changed) }
    contents
  }) catch e {
    // A save can fail after it has replaced the file, as when the folder can't be synced.
    if has_passed_check { @own_contents.push_unique(contents) }

    // Someone else's file is the reason to give, whatever else went wrong. A folder, a pipe or a
    // huge file fails with another reason, before it gets to the check.
    if @look_again() == :someone_elses { fail io.error(@path, :changed) }
    fail e
  }

  @own_contents = [contents]
}

// It's unknown if the file is away or can't be read.
type Finding = own | someone_elses | unknown

// Finds out whose contents a failed save left in the file. If they're this window's, it forgets any
// others that might have been there.
fn WeekFile.look_again(edit self) -> Finding {
  stat = (io.stat(@path) catch _ { return :unknown }) else return :unknown
  if not could_be_a_week(stat) { return :someone_elses }
  found = io.read(@path, max_file_bytes) catch _ { return :unknown }
  if not @own_contents.has(found) { return :someone_elses }
  @own_contents = [found]
  :own
}
