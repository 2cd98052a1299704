// One run of the program: what's being played, and when a week is saved.
//
// A new week is saved as it's opened. After that, it's saved as soon as a key has made a save due,
// and a save that failed is tried again when the player wants to quit.
import ./app { App }
import ./week_file { WeekFile }

pub type Window { pub state: App, file: WeekFile? }

// A single day has no file, and is never saved.
pub fn Window.without_file(take state: App) -> Window { Window { state, file: none } }

pub fn Window.open_week(path: Path, first_day: u64?) -> Window {
  (state, file) = week_file.open(path, first_day)
  Window { state, file }
}

// A save is due once a day has begun, an hour has ended or been taken back, or something is bought.
pub fn Window.save_if_due(edit self) {
  if @state.saving == :due { @save() }
}

pub fn Window.retry_failed_save(edit self) {
  if @state.saving is :failed(_) { @save() }
}

fn Window.save(edit self) {
  if edit @file is some(file) { file.save(edit @state) }
}
