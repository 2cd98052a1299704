// What the screen shows, and what each key does.
import io
import extra/term_ui as ui
import extra/tui { Frame }
import ./app { App }
import ./evening
import ./floor_plan
import ./game { Game, hours_in_day }
import ./guest_list
import ./hand
import ./hypocaust { Pips }
import ./improvements { Improvement, Improvements }
import ./market
import ./orders { Job, Slot, can_stoke }
import ./paint { page_columns, page_rows }
import ./rules_page
import ./week { Week, days_in_week }
import ./window { Window }

const job_keys: [(Char, Job); 7] = [
  ('a', :stoke(:a)),
  ('b', :stoke(:b)),
  ('p', :stoke(:porch)),
  ('w', :fetch_wood),
  ('e', :steer(:east)),
  ('c', :steer(:across)),
  ('s', :steer(:shut)),
]

const replay_tick = 30ms
const replay_percent_per_tick = 5

// This runs again after every key or timer, so change the state only inside a handler.
pub fn show(edit window: Window) {
  ui.with_size((columns, rows) => {
    if columns < page_columns or rows < page_rows {
      handle_quit_keys(edit window)
      show_in_small_terminal(window.state)
    } else {
      handle_keys(edit window)
      if window.state.replay is not none and ui.every("replay", replay_tick) {
        window.state.advance_replay(replay_percent_per_tick)
      }

      ui.canvas((edit frame) => {
        frame.put_frame(
          (columns - page_columns) / 2,
          (rows - page_rows) / 2,
          page_for(window.state),
        )
      })
    }
  })

  window.save_if_due()
}

fn show_in_small_terminal(state: App) {
  if state.mode == :confirming_quit {
    ui.text(quit_question(state), paint.warning)
    ui.text("quit y   stay n")
  } else {
    ui.text(
      "The baths need a terminal of {page_columns} by {page_rows}. Enlarge this one, or press q to quit."
    )
  }
}

fn quit_question(state: App) -> Str {
  if state.week is none {
    "Leave the fires? This day won't be saved."
  } else if state.saving is :failed(_) {
    "Leave the fires? Saving failed, so only the last good save will be kept."
  } else {
    "Leave the fires? The week is saved up to the start of this hour."
  }
}

fn handle_keys(edit window: Window) {
  // A key that skips the day's last replay does nothing else, or it could leave the chart before
  // that had been seen. Ctrl-C and Ctrl-Z still get through, and q still sees to a failed save.
  ui.intercept_keys(event => {
    is_chart_unseen = window.state.day.is_over() and window.state.replay is not none
    window.state.dismiss()
    if is_chart_unseen and event is :key(:char('q' | 'Q'), :plain) {
      window.retry_failed_save()
      if window.state.has_progress_to_lose() { window.state.ask_before_quitting() }
    }

    is_chart_unseen and event is :key(_, :plain)
  })

  match window.state.mode {
    :reading_rules => if is_enter_pressed() or is_any_pressed([:escape, :char(' '), :char('?')]) {
      window.state.mode = :playing
    }
    :confirming_quit => {}
    :playing => {
      if ui.is_pressed(:char('?')) { window.state.mode = :reading_rules }
      if not window.state.is_at_market and is_letter_pressed('z') { window.state.take_back_hour() }
      if window.state.day.is_over() {
        handle_evening_keys(edit window.state)
      } else {
        handle_play_keys(edit window.state)
      }
    }
  }

  handle_quit_keys(edit window)
}

// These are the only keys that work in a terminal of any size.
fn handle_quit_keys(edit window: Window) {
  // From the second hour until the day ends, it quits only if the question was already open.
  claim if 1 <= (old window.state.day.chart).size < 12
      and old window.state.mode != :confirming_quit {
    ui.quit never called
  }

  // While the last save has failed, it quits only if the question was open or a save has worked.
  claim before ui.quit {
    old window.state.saving is not :failed(_)
      or old window.state.mode == :confirming_quit
      or io.update returned _
  }

  claim identical(window.state.day, old window.state.day)
    and window.state.week == old window.state.week

  if window.state.mode == :confirming_quit {
    if is_letter_pressed('y') { ui.quit() }
    if is_letter_pressed('n') or ui.is_pressed(:escape) { window.state.mode = :playing }
  }

  // q is next to two of the keys that place dice, so it doesn't throw a day away by itself.
  if is_letter_pressed('q') {
    window.retry_failed_save()
    if window.state.has_progress_to_lose() { window.state.ask_before_quitting() } else { ui.quit() }
  }
}

// A capital letter does just what its small letter does.
fn is_letter_pressed(small: Char) -> Bool {
  is_any_pressed([:char(small), :char(small.upper_ascii())])
}

// In tmux, the keypad's Enter comes as a line feed, which is Ctrl-J.
fn is_enter_pressed() -> Bool {
  ui.is_pressed(:enter) or ui.is_pressed(:char('j'), mods: :ctrl)
}

fn is_any_pressed(keys: [tui.Key]) -> Bool {
  for key in keys {
    if ui.is_pressed(key) { return true }
  }

  false
}

fn handle_play_keys(edit state: App) {
  if ui.is_pressed(:left) { state.move_selection(-1) }
  if ui.is_pressed(:right) { state.move_selection(1) }
  for (key, job) in job_keys {
    if is_letter_pressed(key) { state.assign(job) }
  }

  if is_any_pressed([:char('+'), :char('=')]) { state.turn(:up) }
  if ui.is_pressed(:char('-')) { state.turn(:down) }

  // Some terminals send Backspace as Ctrl-H.
  if is_letter_pressed('u') or ui.is_pressed(:backspace) or ui.is_pressed(:char('h'), mods: :ctrl) {
    state.take_back()
  }

  if is_enter_pressed() { state.end_hour() }
}

// Enter does nothing here, so pressing it once too often can't lose the chart.
fn handle_evening_keys(edit state: App) {
  if state.week is not none { return handle_market_keys(edit state) }
  if is_letter_pressed('n') { state.deal_another_day() }
  if is_letter_pressed('r') { state = App.new(state.day_number) }
}

fn handle_market_keys(edit state: App) {
  if is_letter_pressed('m') { state.is_at_market = not state.is_at_market }
  if not state.is_at_market { return }

  for improvement in Improvement.all {
    if ui.is_pressed(:char(improvement.key)) { state.buy(improvement) }
  }

  if is_letter_pressed('n') { state.begin_next_day() }
}

fn page_for(state: App) -> Frame {
  var page = Frame.new((page_columns, page_rows))
  if state.mode == :reading_rules {
    draw_title(edit page)
    rules_page.draw(edit page, state.week)
    paint.labeled(edit page, 0, page_rows - 1, [("to the furnaces", "Enter"), ("quit", "q")])
  } else if state.replay is some(replay) {
    day = replay.before
    draw_hour(edit page, day, replay.week, selected: none)
    floor_plan.draw_creeping(edit page, day.dice_in_play(), day.shutters(), replay.percent)
    paint.labeled(edit page, 0, page_rows - 1, [("skip", "any key")])
  } else if state.is_at_market and state.week is some(kept) {
    draw_market(edit page, kept)
  } else if state.day.is_over() {
    draw_evening(edit page, state)
  } else {
    draw_hour(edit page, state.day, state.week, state.selected)
    draw_footer(edit page, state)
  }

  if state.mode == :confirming_quit { draw_quit_question(edit page, state) }
  page.put(0, page_rows - 3, warning_for(state), paint.warning)
  page
}

// The question takes the place of any screen's last two rows.
fn draw_quit_question(edit page: Frame, state: App) {
  page.put_frame(0, page_rows - 2, Frame.new((page_columns, 2)))
  page.put(0, page_rows - 2, quit_question(state), paint.warning)
  paint.labeled(edit page, 0, page_rows - 1, [("quit", "y"), ("stay", "n")])
}

// A failed save is shown until one succeeds, since the next key would clear a notice unread.
fn warning_for(state: App) -> Text {
  if state.saving is :failed(reason) and state.notice.is_empty() and state.mode != :reading_rules {
    "Couldn't save the week ({reason}). Will try again."
  } else {
    state.notice
  }
}

fn draw_title(edit page: Frame) { page.put(0, 0, "DICE UNDER THE BATHHOUSE", paint.fire) }

fn draw_evening(edit page: Frame, state: App) {
  draw_title(edit page)
  paint.labeled(edit page, 27, 0, [("The baths close on day", "{state.day_number}")])
  evening.draw(edit page, state.day)
  if state.week is some(kept) {
    paint.labeled(edit page, 0, page_rows - 2, week_status(kept))
    return paint.labeled(edit page, 0, page_rows - 1, [
      ("market", "m"),
      ("undo hour", "z"),
      ("rules", "?"),
      ("quit", "q"),
    ])
  }

  paint.labeled(edit page, 0, page_rows - 1, [
    ("a new day", "n"),
    ("this day again", "r"),
    ("undo hour", "z"),
    ("quit", "q"),
  ])
}

fn draw_market(edit page: Frame, kept: Week) {
  draw_title(edit page)
  page.put(27, 0, "The market", paint.bold)
  market.draw(edit page, kept)
  paint.labeled(edit page, 0, page_rows - 2, week_status(kept))
  paint.labeled(edit page, 0, page_rows - 1, [
    (if kept.is_over() { "a new week" } else { "the next day" }, "n"),
    ("back to the chart", "m"),
    ("rules", "?"),
    ("quit", "q"),
  ])
}

fn week_status(kept: Week) -> List<(Text, Text)> {
  rent = if kept.is_lost() {
    "Rent unpaid"
  } else if kept.is_evening() {
    "Rent paid"
  } else {
    "Rent"
  }

  [
    ("Day", "{kept.today} of {days_in_week}"),
    ("Purse", "{kept.purse}"),
    (rent, "{kept.rent_due()}"),
  ]
}

fn draw_hour(edit page: Frame, day: Game, its_week: Week?, selected: Slot?) {
  status: List<(Text, Text)> = [
    ("Hour", "{day.hour()} of {hours_in_day}"),
    ("Wood", "{day.orders.wood} → {day.orders.wood_left()}"),
    ("Tips", "{day.tips()} → {day.tips() + day.forecast_tips()}"),
  ]
  if its_week is some(kept) {
    paint.labeled(edit page, 0, 0, week_status(kept) + status, gap: 2)
  } else {
    draw_title(edit page)
    paint.labeled(edit page, 27, 0, status)
  }

  floor_plan.draw(edit page, day)
  hand.draw(edit page, day.orders, selected)
  guest_list.draw(edit page, day)
}

fn draw_footer(edit page: Frame, state: App) {
  draw_jobs_on_offer(edit page, state.day.orders.roll[state.selected], state.day.orders.owned)
  var keys: List<(Text, Text)> = [
    ("choose a die", "← →"),
    ("end the hour", "Enter"),
    ("undo hour", "z"),
    ("rules", "?"),
    ("quit", "q"),
  ]
  has_bellows = state.day.orders.owned.bellows
  if has_bellows { keys.insert(1, ("turn it", "+ -")) }

  // With the bellows' keys, the row only fits if it's closed up.
  paint.labeled(edit page, 0, page_rows - 1, keys, gap: if has_bellows { 2 } else { 3 })
}

fn draw_jobs_on_offer(edit page: Frame, pips: Pips, owned: Improvements) {
  var offers: List<(Text, Text)> = [
    ("wood", "w"),
    ("room {pips} east", "e"),
    ("across", "c"),
    ("shut", "s"),
    ("undo", "u"),
  ]
  if can_stoke(pips) {
    offers.insert(0, ("furnace", if owned.porch_furnace { "a b p" } else { "a b" }))
  }

  lead = "This {pips}: "
  page.put(0, page_rows - 2, lead, paint.faint)
  paint.labeled(edit page, lead.size, page_rows - 2, offers)
}
