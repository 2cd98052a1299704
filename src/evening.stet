// Draws the end of the day: a chart of every room's heat, and what each bather tipped.
import extra/tui { Frame }
import ./bathers { Bather }
import ./game { Game, hours_in_day }
import ./hypocaust { Room, rooms }
import ./paint { bold, faint, plain }

const top = 2
const chart_left = 7
const bar_width = 3
const tips_column = 47

// A bar is two rows tall, and a row is filled in eighths.
const bar_levels = 16
const eighths: [Str; 9] = [" ", "▁", "▂", "▃", "▄", "▅", "▆", "▇", "█"]

// balance.tests shows what players of different skill earn.
table verdict(tips: Int) -> (Str, Str) {
  0..=29  => ("Ash Sweeper", "They'll bathe in the Tiber next.")
  30..=44 => ("Wood Carrier", "Try the shutters, and pool heat.")
  45..=59 => ("Stoker", "A decent bath, on the whole.")
  60..=74 => ("Keeper of the Baths", "They talk of you in the Forum.")
  else    => ("Vulcan's Favorite", "The Emperor is coming tomorrow.")
}

pub fn draw(edit page: Frame, day: Game) {
  draw_chart(edit page, day)
  page.put(tips_column, top, "Bather  likes     felt       tips", faint)
  for index, bather in day.bathers { draw_tip_line(edit page, top + 1 + index, bather) }

  row = top + day.bathers.size + 2
  (title, remark) = verdict(day.tips())
  page.put(tips_column, row, "{day.tips().with_noun("coin", "coins")} in tips", paint.gold)
  page.put(tips_column, row + 2, title, paint.fire)
  page.put(tips_column, row + 3, remark, plain)
}

fn draw_chart(edit page: Frame, day: Game) {
  page.put(0, top, "Hour", faint)
  for hour in 1..=hours_in_day {
    page.put(chart_left + (hour - 1) * bar_width, top, "{hour}".pad_start(2), faint)
  }

  // All of the rooms share a scale, on which a cold day still looks cold.
  var peak = 9
  for heats in day.chart {
    for heat in heats { peak = max(peak, heat) }
  }

  for room in rooms { draw_room_chart(edit page, day, room, peak) }
}

fn draw_room_chart(edit page: Frame, day: Game, room: Room, peak: Int) {
  row = top + 1 + (room - 1) * 3
  page.put(0, row + 2, "Room {room}", bold)
  for index, heats in day.chart {
    (column, heat) = (chart_left + index * bar_width, heats[room - 1])
    (level, style) = ((heat * bar_levels).ceil_div(peak), paint.heat_style(heat))
    page.put(column, row, eighths[max(level - 8, 0)].repeat(2), style)
    page.put(column, row + 1, eighths[min(level, 8)].repeat(2), style)
    page.put(column, row + 2, "{heat}".pad_start(2), if heat == 0 { faint } else { plain })
  }
}

fn draw_tip_line(edit page: Frame, row: Int, bather: Bather) {
  page.put(tips_column, row, bather.name, plain)
  page.put(tips_column + 8, row, paint.range_text(bather.liking), paint.liking_style(bather.liking))
  for index, soak in bather.soaks {
    style = if bather.liking.tip_for(soak.heat) > 0 { paint.heat_style(soak.heat) } else { faint }
    page.put(tips_column + 17 + index * 3, row, "{soak.heat}".pad_start(2), style)
  }

  tips = bather.tips()
  page.put(tips_column + 31, row, "{tips}".pad_start(2), if tips > 0 { paint.gold } else { faint })
}
