// Runs the view, and says what each key does.
import io
import extra/term_ui as ui
import extra/tui
import ./app { App }
import ./drawing
import ./improvements { Improvement }
import ./orders { Job }
import ./paint { page_columns, page_rows }
import ./window { Window }

const job_keys: [(Char, Job); 7] = [
  ('a', :stoke(:a)),
  ('b', :stoke(:b)),
  ('p', :stoke(:porch)),
  ('w', :fetch_wood),
  ('e', :steer(:east)),
  ('c', :steer(:across)),
  ('s', :steer(:shut)),
]

const replay_tick = 30ms
const replay_percent_per_tick = 5

// This runs again after every key or timer, so change the state only inside a handler.
pub fn show(edit window: Window) {
  ui.with_size((columns, rows) => {
    if columns < page_columns or rows < page_rows {
      handle_quit_keys(edit window)
      drawing.show_in_small_terminal(window.state)
    } else {
      handle_keys(edit window)
      if window.state.replay is not none and ui.every("replay", replay_tick) {
        window.state.advance_replay(replay_percent_per_tick)
      }

      drawing.show_page(window.state, columns, rows)
    }
  })

  window.save_if_due()
}

fn handle_keys(edit window: Window) {
  // A key that skips the day's last replay does nothing else, or it could leave the chart before
  // that had been seen. Ctrl-C and Ctrl-Z still get through, and q still sees to a failed save.
  ui.intercept_keys(event => {
    is_chart_unseen = window.state.day.is_over() and window.state.replay is not none
    window.state.dismiss()
    if is_chart_unseen and event is :key(:char('q' | 'Q'), :plain) {
      window.retry_failed_save()
      if window.state.has_progress_to_lose() { window.state.ask_before_quitting() }
    }

    is_chart_unseen and event is :key(_, :plain)
  })

  match window.state.mode {
    :reading_rules => if is_enter_pressed() or is_any_pressed([:escape, :char(' '), :char('?')]) {
      window.state.mode = :playing
    }
    :confirming_quit => {}
    :playing => {
      if ui.is_pressed(:char('?')) { window.state.mode = :reading_rules }
      if not window.state.is_at_market and is_letter_pressed('z') { window.state.take_back_hour() }
      if window.state.day.is_over() {
        handle_evening_keys(edit window.state)
      } else {
        handle_play_keys(edit window.state)
      }
    }
  }

  handle_quit_keys(edit window)
}

// These are the only keys that work in a terminal of any size.
fn handle_quit_keys(edit window: Window) {
  // From the second hour until the day ends, it quits only if the question was already open.
  claim if 1 <= (old window.state.day.chart).size < 12
      and old window.state.mode != :confirming_quit {
    ui.quit never called
  }

  // While the last save has failed, it quits only if the question was open or a save has worked.
  claim before ui.quit {
    old window.state.saving is not :failed(_)
      or old window.state.mode == :confirming_quit
      or io.update returned _
  }

  claim identical(window.state.day, old window.state.day)
    and window.state.week == old window.state.week

  if window.state.mode == :confirming_quit {
    if is_letter_pressed('y') { ui.quit() }
    if is_letter_pressed('n') or ui.is_pressed(:escape) { window.state.mode = :playing }
  }

  // q is next to two of the keys that place dice, so it doesn't throw a day away by itself.
  if is_letter_pressed('q') {
    window.retry_failed_save()
    if window.state.has_progress_to_lose() { window.state.ask_before_quitting() } else { ui.quit() }
  }
}

// A capital letter does just what its small letter does.
fn is_letter_pressed(small: Char) -> Bool {
  is_any_pressed([:char(small), :char(small.upper_ascii())])
}

// In tmux, the keypad's Enter comes as a line feed, which is Ctrl-J.
fn is_enter_pressed() -> Bool {
  ui.is_pressed(:enter) or ui.is_pressed(:char('j'), mods: :ctrl)
}

fn is_any_pressed(keys: [tui.Key]) -> Bool {
  for key in keys {
    if ui.is_pressed(key) { return true }
  }

  false
}

fn handle_play_keys(edit state: App) {
  if ui.is_pressed(:left) { state.move_selection(-1) }
  if ui.is_pressed(:right) { state.move_selection(1) }
  for (key, job) in job_keys {
    if is_letter_pressed(key) { state.assign(job) }
  }

  if is_any_pressed([:char('+'), :char('=')]) { state.turn(:up) }
  if ui.is_pressed(:char('-')) { state.turn(:down) }

  // Some terminals send Backspace as Ctrl-H.
  if is_letter_pressed('u') or ui.is_pressed(:backspace) or ui.is_pressed(:char('h'), mods: :ctrl) {
    state.take_back()
  }

  if is_enter_pressed() { state.end_hour() }
}

// Enter does nothing here, so pressing it once too often can't lose the chart.
fn handle_evening_keys(edit state: App) {
  if state.week is not none { return handle_market_keys(edit state) }
  if is_letter_pressed('n') { state.deal_another_day() }
  if is_letter_pressed('r') { state = App.new(state.day_number) }
}

fn handle_market_keys(edit state: App) {
  if is_letter_pressed('m') { state.is_at_market = not state.is_at_market }
  if not state.is_at_market { return }

  for improvement in Improvement.all {
    if ui.is_pressed(:char(improvement.key)) { state.buy(improvement) }
  }

  if is_letter_pressed('n') { state.begin_next_day() }
}
