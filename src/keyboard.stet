// What each key does.
import io
import extra/term_ui as ui
import extra/tui
import ./app { App }
import ./improvements { Improvement }
import ./window { Window }

// Returns false for an event that's left to the terminal, such as Ctrl-C or Ctrl-Z.
pub fn handle(edit window: Window, event: tui.Event, is_page_shown: Bool) -> Bool {
  // A key that skips the day's last animation mustn't also leave the chart before it's been seen.
  is_chart_unseen = is_page_shown and window.state.is_in_last_animation()
  if is_page_shown { window.state.dismiss() }

  key = key_meant(event) else return false
  if key == :char('q') or window.state.mode == :confirming_quit {
    handle_quit_key(edit window, key, is_chart_unseen)
  } else if is_page_shown and not is_chart_unseen {
    handle_page_key(edit window.state, key)
  }

  true
}

// A capital letter does just what its small letter does, and two keys have a second code.
fn key_meant(event: tui.Event) -> tui.Key? {
  match event {
    :key(:char(typed), :plain) => :char(typed.lower_ascii())
    :key(key, :plain) => key
    :key(:char('j'), :ctrl) => :enter  // This is a line feed, which tmux sends for the keypad's.
    :key(:char('h'), :ctrl) => :backspace
    else => none
  }
}

// q and its question's answers are the only keys that work in a terminal of any size.
fn handle_quit_key(edit window: Window, key: tui.Key, is_chart_unseen: Bool) {
  // From the second hour until the day ends, it quits only if the question was already open.
  claim if 1 <= (old window.state.day.chart).size < 12
      and old window.state.mode != :confirming_quit {
    ui.quit never called
  }

  // While the last save has failed, it quits only if the question was open or a save has worked.
  claim before ui.quit {
    old window.state.saving is not :failed(_)
      or old window.state.mode == :confirming_quit
      or io.update returned _
  }

  claim identical(window.state.day, old window.state.day)
    and window.state.week == old window.state.week

  is_asking = window.state.mode == :confirming_quit
  match key {
    // q is next to two of the keys that place dice, so it doesn't throw a day away by itself.
    :char('q') => {
      window.retry_failed_save()
      if window.state.has_progress_to_lose() {
        window.state.ask_before_quitting()
      } else if not is_chart_unseen {
        ui.quit()
      }
    }
    :char('y') if is_asking => ui.quit()
    :char('n') | :escape if is_asking => window.state.mode = :playing
    else => {}
  }
}

fn handle_page_key(edit state: App, key: tui.Key) {
  if state.mode == :reading_rules {
    if key is :enter | :escape | :char(' ' | '?') { state.mode = :playing }
  } else if key == :char('?') {
    state.mode = :reading_rules
  } else if state.is_at_market {
    handle_market_key(edit state, key)
  } else if state.day.is_over() {
    handle_chart_key(edit state, key)
  } else {
    handle_hour_key(edit state, key)
  }
}

fn handle_hour_key(edit state: App, key: tui.Key) {
  match key {
    :left => state.move_selection(-1)
    :right => state.move_selection(1)
    :char('a') => state.assign(:stoke(:a))
    :char('b') => state.assign(:stoke(:b))
    :char('p') => state.assign(:stoke(:porch))
    :char('w') => state.assign(:fetch_wood)
    :char('e') => state.assign(:steer(:east))
    :char('c') => state.assign(:steer(:across))
    :char('s') => state.assign(:steer(:shut))
    :char('+' | '=') => state.turn(:up)
    :char('-') => state.turn(:down)
    :char('u') | :backspace => state.unassign()
    :char('z') => state.take_back_hour()
    :enter => state.end_hour()
    else => {}
  }
}

// Enter does nothing here, so pressing it once too often can't lose the chart.
fn handle_chart_key(edit state: App, key: tui.Key) {
  match key {
    :char('z') => state.take_back_hour()
    :char('m') if state.week is not none => state.is_at_market = true
    :char('n') if state.week is none => state.deal_another_day()
    :char('r') if state.week is none => state = App.new(state.day_number)
    else => {}
  }
}

fn handle_market_key(edit state: App, key: tui.Key) {
  match key {
    :char('m') => state.is_at_market = false
    :char('n') => state.begin_next_day()
    else => for improvement in Improvement.all {
      if key == :char(improvement.key) { state.buy(improvement) }
    }
  }
}
