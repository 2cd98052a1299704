// Helpers for tests that play by key, with no terminal and no file. Day 1 begins with the dice 3,
// 4, 4 and 5, and day 2 with 1, 2, 5 and 5.
import clock { FakeRandom }
import extra/term_ui as ui
import extra/tui { Frame }
import ./app { App }
import ./improvements { Improvements }
import ./sample_play { keys_for, winning_days }
import ./view { animation_tick }
import ./week { Week }
import ./window { Window }

pub const left = "\x1b[D"
pub const right = "\x1b[C"

pub type Player { window: Window, session: ui.Session }

pub fn Player.new(take state: App = App.new(1), size: (Int, Int) = (80, 24)) -> Player {
  Player { window: Window.without_file(state), session: ui.Session.new(size) }
}

pub fn Player.in_week(take week: Week = Week.new(1)) -> Player { Player(App.at_dawn(week)) }

pub fn Player.at_first_market() -> Player {
  var player = Player.in_week()
  _ = player.play_hours(winning_days[0])
  expect player.press("m").contains("Purse 42 ")
  player
}

// Types the keys on day 1 at full size, and then resizes the terminal at once.
pub fn Player.resized_after(keys: Str, size: (Int, Int)) -> Player {
  var player = Player()
  _ = player.press(keys)
  _ = player.screen_at(size)
  player
}

pub fn Player.state(self) -> edit App { @window.state }
pub fn Player.has_quit(self) -> Bool { @session.has_quit() }
pub fn Player.resize(edit self, size: (Int, Int)) { @session.resize(size) }

pub fn Player.page_after(edit self, keys: Str) -> Frame {
  @session.send_keys(keys)
  @session.render((edit provider) => with ui.View = edit provider { view.show(edit @window) })
}

// Types the keys, and returns the screen without waiting for an animation.
pub fn Player.press(edit self, keys: Str) -> Text { @page_after(keys).text() }
pub fn Player.screen(edit self) -> Text { @press("") }

// Resizes the terminal, and returns its first screen.
pub fn Player.screen_at(edit self, size: (Int, Int)) -> Text {
  @resize(size)
  @screen()
}

pub fn Player.wait(edit self, time: Duration) -> Text {
  @session.advance(time)
  @screen()
}

// Types the keys, and waits for the dice to come to rest. They never would in a small terminal.
pub fn Player.press_and_wait(edit self, keys: Str) -> Text {
  var screen = @press(keys)
  while @state().animation is not none { screen = @wait(animation_tick) }
  screen
}

// Plays the hours, such as "wwab ww+aw", and skips the last animation.
pub fn Player.play_hours(edit self, hours: Str) -> Text { @press(keys_for(hours)) }

// Returns the state and the screen after these keys are typed on a fresh day.
pub fn play(
  keys: Str,
  size: (Int, Int) = (80, 24),
  day: u64 = 1,
  owned: Improvements = Improvements {},
) -> (App, Text) {
  var player = Player(App.new(day, owned), size)
  screen = player.press_and_wait(keys)
  (player.state(), screen)
}

pub fn screen_after(keys: Str) -> Text { play(keys).1 }

pub fn has_quit_after(keys: Str) -> Bool {
  var player = Player()
  _ = player.press(keys)
  player.has_quit()
}

// The state and the screen after one key, and whether it quit.
pub fn outcome(take state: App, size: (Int, Int), key: Char) -> (App, Text, Bool) {
  var player = Player(state, size)
  screen = with Random = FakeRandom.new() { player.press("{key}") }
  (player.state(), screen, player.has_quit())
}
