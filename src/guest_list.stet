// Draws the bathers who are here, with where they'll go and what they'll tip, and then those to
// come.
import extra/tui { Frame }
import ./bathers { Bather, hours_per_visit }
import ./game { Game }
import ./hypocaust { Room }
import ./paint { faint, plain }

const left = 38
const top = 14
const max_lines = 6

pub fn draw(edit page: Frame, day: Game) {
  page.put(left, top, "Bather  likes     stay  room   heat  tip", faint)

  forecast = day.forecast()
  var row = top + 1
  for index, bather in day.bathers {
    if bather.has_left() { continue }
    if row > top + max_lines { break }

    page.put(left, row, bather.name, if bather.is_bathing(day.hour()) { plain } else { faint })
    page.put(left + 8, row, paint.range_text(bather.liking), paint.liking_style(bather.liking))
    if forecast.seats[index] is some(room) {
      draw_prospect(edit page, row, bather, room, forecast.heats[room - 1])
    } else {
      page.put(left + 18, row, "comes in hour {bather.arrival_hour}", faint)
    }

    row += 1
  }
}

fn draw_prospect(edit page: Frame, row: Int, bather: Bather, room: Room, heat: Int) {
  page.put(left + 18, row, "{bather.soaks.size + 1}/{hours_per_visit}", plain)
  walk = match bather.last_room() {
    none => "in → {room}"
    some(from) if from == room => "     {room}"
    some(from) => " {from} → {room}"
  }

  page.put(left + 23, row, walk, plain)
  page.put(left + 31, row, "{heat}".pad_start(3), paint.heat_style(heat))

  tip = bather.liking.tip_for(heat)
  if tip > 0 {
    page.put(left + 37, row, "●".repeat(tip), paint.gold)
  } else {
    page.put(left + 37, row, if heat < bather.liking.ideal { "brr" } else { "ow!" }, faint)
  }
}
