// Draws the rules, which are the first thing that a player sees.
import extra/tui { Frame }
import ./bathers { Liking, doors_per_hour, hours_per_visit, seats_per_room }
import ./game { hours_in_day }
import ./improvements { Improvements }
import ./orders { hand_size, min_fire_pips }
import ./paint { bold, faint, plain }

pub fn draw(edit page: Frame, owned: Improvements) {
  page.put(
    0,
    2,
    "You tend the fires for {hours_in_day} hours. Each hour, give {hand_size} dice a job apiece:",
    plain,
  )
  draw_job(
    edit page,
    4,
    "a b",
    "Furnace",
    "Takes a {min_fire_pips} or more. Burn {owned.logs_per_fire()} logs to heat room 1 (A) or 2 (B).",
  )
  draw_job(edit page, 5, "w", "Wood", "Fetch a log for each pip, to burn from next hour on.")
  draw_job(edit page, 6, "e c s", "Shutter", "A 3 turns room 3's, and so on: east, across or shut.")

  page.put(0, 8, "Then every die below the floors takes one step, and loses a pip.", plain)
  page.put(2, 10, "furnace ", faint)
  for pips in reverse 3..7 {
    page.append(" {pips} ", paint.ember(pips))
    page.append(" ═▶ ", paint.fire)
  }

  page.append("chimney", faint)
  page.put(
    0,
    12,
    "A room's heat is the sum of the dice beneath it. A shut room keeps its dice,",
    plain,
  )
  page.put(
    0,
    13,
    "though they still cool. Shut rooms and cross the streams to gather real heat.",
    plain,
  )

  page.put(
    0,
    15,
    "Bathers come in from the east and stay {hours_per_visit} hours. Each hour they walk up to {doors_per_hour}",
    plain,
  )
  page.put(
    0,
    16,
    "doors, to the room nearest their liking that has one of its {seats_per_room} seats free.",
    plain,
  )
  for index, liking in Liking.all {
    page.put(2, 18 + index, paint.range_text(liking), paint.liking_style(liking))
    page.append(
      "   tips {liking.tip} an hour, or {liking.tip + 1} at exactly {liking.ideal}",
      plain,
    )
  }

  page.put(49, 18, "The forecast follows your dice,", faint)
  page.put(49, 19, "so try them anywhere. Nothing", faint)
  page.put(49, 20, "is final until you press Enter.", faint)
}

fn draw_job(edit page: Frame, row: Int, keys: Str, name: Str, effect: Str) {
  page.put(2, row, keys, bold)
  page.put(9, row, name, paint.planned)
  page.put(18, row, effect, plain)
}
