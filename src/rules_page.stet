// Draws the rules, which are the first thing that a player sees.
import extra/tui { Frame }
import ./bathers { Liking, doors_per_hour, hours_per_visit, seats_per_room }
import ./game { hours_in_day }
import ./improvements { Improvements }
import ./orders { hand_size, min_fire_pips }
import ./paint { bold, faint, plain }
import ./week { Week, days_in_week, rents }

// A week's page closes up the day's rules, to make room for its own.
pub fn draw(edit page: Frame, week: Week?) {
  gap = if week is none { 1 } else { 0 }
  var row = draw_jobs(edit page, 2, gap, week?.owned else Improvements {})
  row = draw_heat(edit page, row + 1, gap)
  row = draw_bathers(edit page, row + gap, gap)
  if week is none {
    page.put(
      0,
      row + 1,
      "Run with --week FILE for a week that's saved, with rent and things to buy.",
      faint,
    )
  } else {
    draw_week(edit page, row + 1)
  }
}

// Each of these parts returns the row below it.
fn draw_jobs(edit page: Frame, top: Int, gap: Int, owned: Improvements) -> Int {
  page.put(
    0,
    top,
    "You tend the fires for {hours_in_day} hours. Each hour, give {hand_size} dice a job apiece:",
    plain,
  )
  var row = top + 1 + gap
  draw_job(
    edit page,
    edit row,
    "a b",
    "Furnace",
    "Takes a {min_fire_pips} or more. Burn {owned.logs_per_fire()} logs to heat room 1 (A) or 2 (B).",
  )
  if owned.porch_furnace {
    draw_job(
      edit page,
      edit row,
      "p",
      "Porch",
      "A third furnace, by the same rules, to heat room 6 (P).",
    )
  }

  draw_job(edit page, edit row, "w", "Wood", "Fetch a log for each pip, to burn from next hour on.")
  draw_job(
    edit page,
    edit row,
    "e c s",
    "Shutter",
    "A 3 turns room 3's, and so on: east, across or shut.",
  )
  if owned.bellows {
    draw_job(
      edit page,
      edit row,
      "+ -",
      "Bellows",
      "Turn one die an hour up or down a pip, before it has a job.",
    )
  }

  row
}

fn draw_heat(edit page: Frame, top: Int, gap: Int) -> Int {
  page.put(0, top, "Then every die below the floors takes one step, and loses a pip.", plain)
  page.put(2, top + 1 + gap, "furnace ", faint)
  for pips in reverse 3..7 {
    page.append(" {pips} ", paint.ember(pips))
    page.append(" ═▶ ", paint.fire)
  }

  page.append("chimney", faint)
  row = top + 2 + 2 * gap
  page.put(
    0,
    row,
    "A room's heat is the sum of the dice beneath it. A shut room keeps its dice,",
    plain,
  )
  page.put(
    0,
    row + 1,
    "though they still cool. Shut rooms and cross the streams to gather real heat.",
    plain,
  )
  row + 2
}

fn draw_bathers(edit page: Frame, top: Int, gap: Int) -> Int {
  page.put(
    0,
    top,
    "Bathers come in from the east and stay {hours_per_visit} hours. Each hour they walk up to {doors_per_hour}",
    plain,
  )
  page.put(
    0,
    top + 1,
    "doors, to the room nearest their liking that has one of its {seats_per_room} seats free.",
    plain,
  )
  row = top + 2 + gap
  for index, liking in Liking.all {
    page.put(2, row + index, paint.range_text(liking), paint.liking_style(liking))
    page.append(
      "   tips {liking.tip} an hour, or {liking.tip + 1} at exactly {liking.ideal}",
      plain,
    )
  }

  page.put(49, row, "The forecast follows your dice,", faint)
  page.put(49, row + 1, "so try them anywhere. After an", faint)
  page.put(49, row + 2, "hour ends, z takes it back.", faint)
  row + 3
}

fn draw_week(edit page: Frame, top: Int) {
  each_rent = rents.map(rent => "{rent}").join(", ")
  lines: [Text; 4] = [
    "A week has {days_in_week} days. Each night your tips go in the purse, and the rent comes out:",
    "{each_rent}. Fall short, and the week is lost. Pay them all to",
    "win, and the purse is your score. The market (m, at closing) sells improvements",
    "that last the week. It's saved at each dawn, hour's end and purchase, and by z.",
  ]
  for index, line in lines { page.put(0, top + index, line, plain) }
}

fn draw_job(edit page: Frame, edit row: Int, keys: Str, name: Str, effect: Str) {
  page.put(2, row, keys, bold)
  page.put(9, row, name, paint.planned)
  page.put(18, row, effect, plain)
  row += 1
}
