// Helpers for tests that run the real main, on a simulated machine with a terminal and a disk.
import io
import tasks
import extra/tui
import server/scenarios { HostProcess, main_host, start_command }
import ./main as program

pub const changed_warning = "Couldn't save the week (its file has changed). Will try again."

pub fn on_a_machine(scene: fn()) { scenarios.run(program.main, autostart: false, scene) }

// Types the keys, and returns the screen once it has come to rest.
pub fn press(run: HostProcess, keys: Str) -> Text {
  run.type_text(keys)
  _ = tasks.sleep(5s)
  var pane = tui.Pane.new(80, 24, 0)
  _ = pane.push(run.terminal_output().bytes)
  pane.frame(0).text()
}

// Starts the program, and gets past the rules.
pub fn come_back(options: Str = "", file: Str = "baths") -> HostProcess {
  run = start_command("--week {file} {options}", has_terminal: true)
  expect press(run, "").contains("You tend the fires")
  run.type_text("\r")
  run
}

pub fn new_week() -> HostProcess { come_back("--day 1") }

pub fn quit(run: HostProcess, keys: Str = "q") {
  run.type_text(keys)
  expect run.wait_for_exit(5s) == 0
}

// Whether it's the start of one of these hours.
pub fn is_at_hour(screen: Str, hours: [Int]) -> Bool {
  hours.any(hour => screen.starts_with("Day 1 of 7  Purse 0  Rent 25  Hour {hour} of"))
}

// A save on a disk that can't sync its folder is reported as failed, though it replaces the file.
pub type DiskHealth = sound | full | cant_sync_folder

pub fn set_disk(health: DiskHealth) {
  main_host().edit_disk(disk => {
    disk.free_bytes = if health == :full { 0 } else { 1_000_000_000 }
    disk.syncs_before_failure = if health == :cant_sync_folder { 1 } else { none }
  })
}

pub fn move(from: Path, to: Path) {
  main_host().run_function(() => io.rename(from, to) catch e { panic("{e}") })
}
