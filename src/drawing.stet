// Chooses the screen to show, and draws it from its parts.
import extra/term_ui as ui
import extra/tui { Frame }
import ./app { App }
import ./evening
import ./floor_plan
import ./game { Game, hours_in_day }
import ./guest_list
import ./hand
import ./hypocaust { Pips }
import ./improvements { Improvements }
import ./market
import ./orders { Slot, can_stoke }
import ./paint { page_columns, page_rows }
import ./rules_page
import ./week { Week, days_in_week }

// The page goes in the middle of a terminal that has room for it.
pub fn show_page(state: App, columns: Int, rows: Int) {
  ui.canvas((edit frame) => {
    frame.put_frame((columns - page_columns) / 2, (rows - page_rows) / 2, page_for(state))
  })
}

pub fn show_in_small_terminal(state: App) {
  if state.mode == :confirming_quit {
    ui.text(quit_question(state), paint.warning)
    ui.text("quit y   stay n")
  } else {
    ui.text(
      "The baths need a terminal of {page_columns} by {page_rows}. Enlarge this one, or press q to quit."
    )
  }
}

fn quit_question(state: App) -> Str {
  if state.week is none {
    "Leave the fires? This day won't be saved."
  } else if state.saving is :failed(_) {
    "Leave the fires? Saving failed, so only the last good save will be kept."
  } else {
    "Leave the fires? The week is saved up to the start of this hour."
  }
}

fn page_for(state: App) -> Frame {
  var page = Frame.new((page_columns, page_rows))
  if state.mode == :reading_rules {
    draw_title(edit page)
    rules_page.draw(edit page, state.week)
    paint.labeled(edit page, 0, page_rows - 1, [("to the furnaces", "Enter"), ("quit", "q")])
  } else if state.animation is some(animation) {
    day = animation.before
    draw_hour(edit page, day, animation.week, selected: none)
    floor_plan.draw_creeping(edit page, day.dice_in_play(), day.shutters(), animation.percent)
    paint.labeled(edit page, 0, page_rows - 1, [("skip", "any key")])
  } else if state.is_at_market and state.week is some(week) {
    draw_market(edit page, week)
  } else if state.day.is_over() {
    draw_evening(edit page, state)
  } else {
    draw_hour(edit page, state.day, state.week, state.selected)
    draw_footer(edit page, state)
  }

  if state.mode == :confirming_quit { draw_quit_question(edit page, state) }
  page.put(0, page_rows - 3, warning_for(state), paint.warning)
  page
}

// The question takes the place of any screen's last two rows.
fn draw_quit_question(edit page: Frame, state: App) {
  page.put_frame(0, page_rows - 2, Frame.new((page_columns, 2)))
  page.put(0, page_rows - 2, quit_question(state), paint.warning)
  paint.labeled(edit page, 0, page_rows - 1, [("quit", "y"), ("stay", "n")])
}

// A failed save is shown until one succeeds, since the next key would clear a notice unread.
fn warning_for(state: App) -> Text {
  if state.saving is :failed(reason) and state.notice.is_empty() and state.mode != :reading_rules {
    "Couldn't save the week ({reason}). Will try again."
  } else {
    state.notice
  }
}

fn draw_title(edit page: Frame) { page.put(0, 0, "DICE UNDER THE BATHHOUSE", paint.fire) }

fn draw_evening(edit page: Frame, state: App) {
  draw_title(edit page)
  paint.labeled(edit page, 27, 0, [("The baths close on day", "{state.day_number}")])
  evening.draw(edit page, state.day)
  if state.week is some(week) {
    paint.labeled(edit page, 0, page_rows - 2, week_status(week))
    return paint.labeled(edit page, 0, page_rows - 1, [
      ("market", "m"),
      ("undo hour", "z"),
      ("rules", "?"),
      ("quit", "q"),
    ])
  }

  paint.labeled(edit page, 0, page_rows - 1, [
    ("a new day", "n"),
    ("this day again", "r"),
    ("undo hour", "z"),
    ("quit", "q"),
  ])
}

fn draw_market(edit page: Frame, week: Week) {
  draw_title(edit page)
  page.put(27, 0, "The market", paint.bold)
  market.draw(edit page, week)
  paint.labeled(edit page, 0, page_rows - 2, week_status(week))
  paint.labeled(edit page, 0, page_rows - 1, [
    (if week.is_over() { "a new week" } else { "the next day" }, "n"),
    ("back to the chart", "m"),
    ("rules", "?"),
    ("quit", "q"),
  ])
}

fn week_status(week: Week) -> List<(Text, Text)> {
  rent = if week.is_lost() {
    "Rent unpaid"
  } else if week.is_evening() {
    "Rent paid"
  } else {
    "Rent"
  }

  [
    ("Day", "{week.today} of {days_in_week}"),
    ("Purse", "{week.purse}"),
    (rent, "{week.rent_due()}"),
  ]
}

fn draw_hour(edit page: Frame, day: Game, its_week: Week?, selected: Slot?) {
  status: List<(Text, Text)> = [
    ("Hour", "{day.hour()} of {hours_in_day}"),
    ("Wood", "{day.orders.wood} → {day.orders.wood_left()}"),
    ("Tips", "{day.tips()} → {day.tips() + day.forecast_tips()}"),
  ]
  if its_week is some(week) {
    paint.labeled(edit page, 0, 0, week_status(week) + status, gap: 2)
  } else {
    draw_title(edit page)
    paint.labeled(edit page, 27, 0, status)
  }

  floor_plan.draw(edit page, day)
  hand.draw(edit page, day.orders, selected)
  guest_list.draw(edit page, day)
}

fn draw_footer(edit page: Frame, state: App) {
  draw_jobs_on_offer(edit page, state.day.orders.roll[state.selected], state.day.orders.owned)
  var keys: List<(Text, Text)> = [
    ("choose a die", "← →"),
    ("end the hour", "Enter"),
    ("undo hour", "z"),
    ("rules", "?"),
    ("quit", "q"),
  ]
  has_bellows = state.day.orders.owned.bellows
  if has_bellows { keys.insert(1, ("turn it", "+ -")) }

  // With the bellows' keys, the row only fits if it's closed up.
  paint.labeled(edit page, 0, page_rows - 1, keys, gap: if has_bellows { 2 } else { 3 })
}

fn draw_jobs_on_offer(edit page: Frame, pips: Pips, owned: Improvements) {
  var offers: List<(Text, Text)> = [
    ("wood", "w"),
    ("room {pips} east", "e"),
    ("across", "c"),
    ("shut", "s"),
    ("undo", "u"),
  ]
  if can_stoke(pips) {
    offers.insert(0, ("furnace", if owned.porch_furnace { "a b p" } else { "a b" }))
  }

  lead = "This {pips}: "
  page.put(0, page_rows - 2, lead, paint.faint)
  paint.labeled(edit page, lead.size, page_rows - 2, offers)
}
