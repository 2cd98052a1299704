// Draws the bathhouse: its furnaces, its rooms, and the channels between them.
import extra/tui { Frame, Style }
import ./game { Forecast, Game }
import ./hypocaust { Die, Furnace, Room, Shutter, Shutters, column_of, row_of, rooms }
import ./paint { bold, faint, fire }

const furnace_width = 7
const room_width = 21
const room_height = 6
const gap = 2
const seat_width = 10

// Rows of a room, from its top.
const seats_row = 1
const tiles_row = 2
const now_row = 3
const next_row = 4

// The dice beneath a room have this many columns, which begin this far from its left.
const dice_width = 12
const dice_indent = 6

fn left_of(room: Room) -> Int { furnace_width + gap + column_of(room) * (room_width + gap) }
fn top_of(room: Room) -> Int { 1 + row_of(room) * (room_height + 1) }

// The porch furnace is built against room 6's east wall, above the chimney.
const porch_left = left_of(6) + room_width - 1
const porch_top = top_of(6)

// The column and row where a furnace holds its die.
fn hearth_of(furnace: Furnace) -> (Int, Int) {
  match furnace {
    :a | :b => (2, top_of(furnace.feeds) + now_row)
    :porch => (porch_left + 1, porch_top + 1)
  }
}

// How far east a die goes when it leaves by the chimney. It takes a room's first off the page.
const chimney_distance = paint.page_columns - (left_of(5) + dice_indent)

pub fn draw(edit page: Frame, day: Game) {
  forecast = day.forecast()
  for room in rooms {
    draw_room(edit page, room, forecast.heats[room - 1])
    draw_bathers(edit page, room, day, forecast)
    draw_dice(edit page, room, now_row, "now", day.floor)
    draw_dice(edit page, room, next_row, "next", forecast.floor)
    draw_shutter(edit page, room, day.shutters()[room - 1])
  }

  for furnace in Furnace.all {
    if day.orders.owned.has_furnace(furnace) {
      draw_furnace(edit page, furnace, day.dice_in_play())
    }
  }

  page.put(left_of(6) + room_width - 5, top_of(6) - 1, "◀ way in", faint)
}

fn draw_furnace(edit page: Frame, furnace: Furnace, dice: [Die]) {
  burning = dice.first_where(die => die.place == :furnace(furnace))
  match furnace {
    :a | :b => draw_west_furnace(edit page, furnace, is_lit: burning is not none)
    :porch => draw_porch_furnace(edit page, is_lit: burning is not none)
  }

  (column, row) = hearth_of(furnace)
  if burning is some(die) { page.put(column, row, " {die.pips} ", paint.ember(die.pips)) }
}

fn draw_west_furnace(edit page: Frame, furnace: Furnace, is_lit: Bool) {
  top = top_of(furnace.feeds)
  page.put(0, top + 1, "Furnace", faint)
  paint.box(edit page, 0, top + 2, furnace_width, 4, faint)
  page.put(2, top + 2, " {furnace.letter} ", bold)
  page.put(furnace_width, top + now_row, "═▶", fire)
  if is_lit { page.put(1, top + next_row, "▲▲▲▲▲", fire) }
}

fn draw_porch_furnace(edit page: Frame, is_lit: Bool) {
  page.put(porch_left, porch_top, "┬   ╮", faint)
  page.put(porch_left + 2, porch_top, Furnace.porch.letter, bold)
  page.put(porch_left, porch_top + 1, "│   │", faint)
  page.put(porch_left, porch_top + 2, if is_lit { "◀▲▲▲" } else { "◀═══" }, fire)
  page.append("╯", faint)
}

// The floor shows the heat that this hour's bathers will feel.
fn draw_room(edit page: Frame, room: Room, heat: Int) {
  (left, top) = (left_of(room), top_of(room))
  paint.box(edit page, left, top, room_width, room_height, faint)
  page.put(left + 2, top, " Room {room} ", bold)
  page.put(left, top + tiles_row, "├{"┬".repeat(room_width - 2)}┤", faint)
  if heat > 0 {
    style = paint.heat_style(heat)
    page.put(left + 1, top + tiles_row, "≈".repeat(room_width - 2), style)
    paint.centered(edit page, left, top + tiles_row, room_width, " {paint.heat_word(heat)} ", style)
  }
}

// Bathers are drawn where they'll spend this hour.
fn draw_bathers(edit page: Frame, room: Room, day: Game, forecast: Forecast) {
  var column = left_of(room) + 1
  for index, bather in day.bathers {
    if forecast.seats[index] != room { continue }
    face = if bather.liking.tip_for(forecast.heats[room - 1]) > 0 { "☺" } else { "☹" }
    page.put(
      column,
      top_of(room) + seats_row,
      "{face} {bather.name}",
      paint.liking_style(bather.liking),
    )
    column += seat_width
  }
}

// Draws those of `dice` that are beneath this room, and their sum.
fn draw_dice(edit page: Frame, room: Room, row: Int, label: Str, dice: [Die]) {
  (left, top) = (left_of(room), top_of(room))
  page.put(left + 1, top + row, label, faint)

  beneath = dice.filter(die => die.place == :under(room))
  for index, die in beneath {
    (column, face) = die_slot(index, beneath.size, die.pips)
    page.put(left + column, top + row, face, paint.ember(die.pips))
  }

  page.put(left + room_width - 3, top + row, "{hypocaust.heat(dice, room)}".pad_start(2), bold)
}

// A die's column in its room, and its face. Dice are drawn smaller in a crowd. Five rounds of life
// make ten at most, even with the porch furnace, since its dice can't go west.
fn die_slot(index: Size, count: Size, pips: Int) -> (Int, Text) {
  if count * 4 <= dice_width { return (dice_indent + index * 4, " {pips} ") }
  (dice_indent + if count * 2 <= dice_width { index * 2 } else { index }, "{pips}")
}

// Each way out of a room is an arrow if it's open, and a bar if it isn't.
fn draw_shutter(edit page: Frame, room: Room, shutter: Shutter) {
  (left, top) = (left_of(room), top_of(room))
  (east_column, east_row) = (left + room_width, top + now_row)
  if shutter == :east {
    page.put(east_column, east_row, if column_of(room) == 2 { "═▶≈" } else { "═▶" }, fire)
  } else {
    page.put(east_column, east_row, "╡", faint)
  }

  is_north = row_of(room) == 0
  (column, row) = if is_north { (left + 6, top + room_height) } else { (left + 12, top - 1) }
  if shutter == :across {
    page.put(column, row, if is_north { "║▼║" } else { "║▲║" }, fire)
  } else {
    page.put(column + 1, row, if is_north { "╨" } else { "╥" }, faint)
  }

  if shutter == :shut { page.put(left + room_width - 8, top, " shut ", fire) }
}

// Draws over `draw`'s picture, with the dice this far through the step that ends the hour.
pub fn draw_creeping(edit page: Frame, dice: [Die], shutters: Shutters, percent: Int) {
  for room in rooms {
    page.put(left_of(room) + 1, top_of(room) + now_row, " ".repeat(room_width - 2), faint)
  }

  for die in dice {
    :furnace(furnace) = die.place else continue
    (column, row) = hearth_of(furnace)
    page.put(column, row, "   ", faint)
  }

  is_halfway = percent >= 50

  // Ashes are drawn first, so that they can't hide a die that arrives in their place.
  for index, die in dice {
    (column, row) = position(dice, index)
    if is_halfway and die.pips == 1 { page.put(column, row, " · ", faint) }
  }

  var arrived = 0
  after = hypocaust.creep(dice, shutters)
  for index, die in dice {
    from = position(dice, index)
    var to = copy from, crowd = crowd_size(dice, index)
    if die.after_step(shutters) is not none {
      to = position(after, arrived)
      if is_halfway { crowd = crowd_size(after, arrived) }
      arrived += 1
    } else if die.pips > 1 {
      to.0 += chimney_distance
    }

    (column, row) = (between(from.0, to.0, percent), between(from.1, to.1, percent))
    pips = if is_halfway { die.pips - 1 } else { die.pips }
    (_, face) = die_slot(0, crowd, pips)
    if pips > 0 { page.put(column, row, face, paint.ember(pips)) }
  }
}

// How many of the dice are in the same place as this one, counting itself.
fn crowd_size(dice: [Die], index: Size) -> Size {
  dice.count(other => other.place == dice[index].place)
}

// The column and row where this one of the dice rests.
fn position(dice: [Die], index: Size) -> (Int, Int) {
  die = dice[index]
  match die.place {
    :furnace(furnace) => hearth_of(furnace)
    :under(room) => {
      earlier = dice[..index].count(other => other.place == die.place)
      (column, _) = die_slot(earlier, crowd_size(dice, index), die.pips)
      (left_of(room) + column, top_of(room) + now_row)
    }
  }
}

fn between(from: Int, to: Int, percent: Int) -> Int { from + (to - from) * percent / 100 }
