// Draws this hour's dice, each with its job below it.
import extra/tui { Frame, Style }
import ./hypocaust { Pips }
import ./orders { Job, Orders, Slot, hand_size }
import ./paint { bold, faint }

const top = 14
const die_width = 9

table face(pips: Pips) -> [Str; 3] {
  1 => ["     ", "  ●  ", "     "]
  2 => ["●    ", "     ", "    ●"]
  3 => ["●    ", "  ●  ", "    ●"]
  4 => ["●   ●", "     ", "●   ●"]
  5 => ["●   ●", "  ●  ", "●   ●"]
  6 => ["●   ●", "●   ●", "●   ●"]
}

pub fn draw(edit page: Frame, orders: Orders, selected: Slot?) {
  for slot in 0..hand_size {
    (left, pips, job) = (slot * die_width, orders.roll[slot], orders.jobs[slot])
    ink = if job is none { Style { ..paint.ember(pips), reverse: false } } else { faint }
    paint.box(edit page, left, top, die_width, 5, if slot == selected { bold } else { faint })
    for row, line in face(pips) { page.put(left + 2, top + 1 + row, line, ink) }

    if slot == selected { page.put(left + 3, top + 4, " ▲ ", paint.fire) }
    if orders.differs_from_roll(slot) {
      page.put(left + 1, top, " was {orders.as_rolled[slot]} ", paint.planned)
    }

    if job is some(given) {
      (what, detail) = caption(given, pips)
      paint.centered(edit page, left, top + 5, die_width, what, paint.planned)
      paint.centered(edit page, left, top + 6, die_width, detail, paint.planned)
    }
  }
}

fn caption(job: Job, pips: Pips) -> (Text, Text) {
  match job {
    :stoke(furnace) => ("furnace", "{furnace.letter}")
    :steer(shutter) => ("room {pips}", "{shutter.name}")
    :fetch_wood => ("wood", "+{pips}")
  }
}
