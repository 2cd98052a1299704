// Plays days by key, and compares each part of the screen with the game behind it. What each part
// should show is worked out here, without the code that draws it.
import extra/tui { Color }
import ./app { App }
import ./bathers { Bather, Liking }
import ./game { Game }
import ./hypocaust { Die, Furnace, Pips, Room, rooms }
import ./improvements { Improvements }
import ./player { Player }
import ./screens { Screen, squeezed }

// The column and row of each room's top left corner.
const corners = [(9, 1), (9, 8), (32, 1), (32, 8), (55, 1), (55, 8)]

table climate(heat: Int) -> (Str, Color) {
  0     => ("", :numbered(244))
  1..=3 => ("cool", :numbered(39))
  4..=6 => ("warm", :numbered(214))
  7..=9 => ("hot", :numbered(203))
  else  => ("scalding", :numbered(170))
}

fn is_satisfied(liking: Liking, heat: Int) -> Bool { climate(heat).0 == liking.name }

// A liking has the color of the floors that suit it.
fn color_of(liking: Liking) -> Color { climate(liking.ideal).1 }

fn check_header(screen: Screen, day: Game) {
  (wood, tips) = (day.orders.wood, day.tips())
  expect screen.text_at(27, 0, 53).split_text("   ").list() == [
    "Hour {day.chart.size + 1} of 12",
    "Wood {wood} → {day.orders.wood_left()}",
    "Tips {tips} → {tips + day.forecast_tips()}",
  ]
}

fn check_floor_plan(screen: Screen, day: Game) {
  check_furnace(screen, day, :a, row: 4)
  check_furnace(screen, day, :b, row: 11)
  check_porch_furnace(screen, day)

  forecast = day.forecast()
  for room in rooms {
    ((left, top), heat) = (corners[room - 1], forecast.heats[room - 1])
    expect screen.text_at(left + 2, top, 8) == "Room {room}"

    var seated = List<Text>()
    for at, bather in day.bathers {
      face = if is_satisfied(bather.liking, heat) { "☺" } else { "☹" }
      if forecast.seats[at] != room { continue }
      expect screen.style_at(left + 1 + seated.size * 10, top + 1).color == color_of(bather.liking)
      seated.push("{face} {bather.name}".pad_end(10))
    }

    expect screen.text_at(left + 1, top + 1, 19) == seated.join("").trim()

    (word, color) = climate(heat)
    expect screen.text_at(left + 1, top + 2, 19).replace("≈", "").replace("┬", "").trim() == word
    expect screen.style_at(left + 1, top + 2).color == color

    check_dice(screen, room, top + 3, day.floor)
    check_dice(screen, room, top + 4, forecast.floor)
    check_shutter(screen, day, room)
  }
}

fn check_furnace(screen: Screen, day: Game, furnace: Furnace, row: Int) {
  slot = day.orders.jobs.find(:stoke(furnace))
  expect screen.text_at(1, row, 5).to_int() == slot.map(at => Int(day.orders.roll[at]))
  expect screen.text_at(1, row + 1, 5) == if slot is none { "" } else { "▲▲▲▲▲" }
}

fn check_porch_furnace(screen: Screen, day: Game) {
  drawn = [8, 9, 10].map(row => screen.text_at(75, row, 5))
  if not day.orders.owned.porch_furnace {
    expect drawn == ["╮", "│", "┤"]
  } else if day.orders.jobs.find(:stoke(:porch)) is some(slot) {
    expect drawn == ["┬ P ╮", "│ {day.orders.roll[slot]} │", "◀▲▲▲╯"]
  } else {
    expect drawn == ["┬ P ╮", "│   │", "◀═══╯"]
  }
}

fn check_dice(screen: Screen, room: Room, row: Int, dice: [Die]) {
  left = corners[room - 1].0
  pips = dice.filter(die => die.place == :under(room)).map(die => Int(die.pips))
  expect screen.text_at(left + 6, row, 12).replace(" ", "") == pips.map(face => "{face}").join("")
  expect screen.text_at(left + 18, row, 2).to_int() == pips.sum()
}

fn check_shutter(screen: Screen, day: Game, room: Room) {
  ((left, top), shutter) = (corners[room - 1], day.shutters()[room - 1])
  expect screen.text_at(left + 21, top + 3, 2) == if shutter == :east { "═▶" } else { "╡" }
  expect screen.text_at(left, top, 21).contains("shut") == (shutter == :shut)

  (column, arrow, bar) = if top == 1 { (left + 6, "║▼║", "╨") } else { (left + 12, "║▲║", "╥") }
  expect screen.text_at(column, 7, 3) == if shutter == :across { arrow } else { bar }
}

// Where a die has its pips, on a grid of three by three that's numbered from 0 in reading order.
table spots(pips: Pips) -> List<Int> {
  1 => [4]
  2 => [0, 8]
  3 => [0, 4, 8]
  4 => [0, 2, 6, 8]
  5 => [0, 2, 4, 6, 8]
  6 => [0, 2, 3, 5, 6, 8]
}

fn check_hand(screen: Screen, state: App) {
  expect screen.text_at(0, 23, 80).contains("+ -") == state.day.orders.owned.bellows
  for slot, pips in state.day.orders.roll {
    left = slot * 9
    for spot in 0..9 {
      expect screen.text_at(left + 2 + spot % 3 * 2, 15 + spot / 3, 2)
        == if spots(pips).has(spot) { "●" } else { "" }
    }

    rolled = state.day.orders.as_rolled[slot]
    expect screen.text_at(left + 1, 14, 7)
      == if pips == rolled { "───────" } else { "was {rolled}" }

    caption = "{screen.text_at(left, 19, 9)} {screen.text_at(left, 20, 9)}"
    expect caption.trim() == match state.day.orders.jobs[slot] {
      none => ""
      some(:stoke(:a)) => "furnace A"
      some(:stoke(:b)) => "furnace B"
      some(:stoke(:porch)) => "furnace P"
      some(:steer(shutter)) => "room {pips} {shutter.name}"
      some(:fetch_wood) => "wood +{pips}"
    }

    expect screen.text_at(left, 18, 9).contains("▲") == (slot == state.selected)
    if slot == state.selected {
      help = screen.text_at(0, 22, 80)
      expect help.starts_with("This {pips}:") and help.contains("room {pips} east")
      expect help.contains("furnace a b") == (pips != 1)
      expect help.contains("furnace a b p") == (pips != 1 and state.day.orders.owned.porch_furnace)
    }
  }
}

table range_of(liking: Liking) -> Str {
  :cool => "cool 1-3"
  :warm => "warm 4-6"
  :hot  => "hot 7-9"
}

fn prospect(bather: Bather, room: Room, heat: Int) -> Text {
  walk = match bather.last_room() {
    none => "in → {room}"
    some(from) => if from == room { "{room}" } else { "{from} → {room}" }
  }

  tip = if is_satisfied(bather.liking, heat) {
    "●".repeat(bather.liking.tip_for(heat))
  } else if heat > bather.liking.ideal {
    "ow!"
  } else {
    "brr"
  }

  "{bather.soaks.size + 1}/3 {walk} {heat} {tip}"
}

fn check_guest_list(screen: Screen, day: Game) {
  forecast = day.forecast()
  var lines = List<Text>()
  for at, bather in day.bathers {
    who = "{bather.name} {range_of(bather.liking)}"
    if forecast.seats[at] is some(room) {
      (row, heat) = (15 + lines.size, forecast.heats[room - 1])
      expect screen.style_at(46, row).color == color_of(bather.liking)
      expect screen.style_at(71, row).color == climate(heat).1
      lines.push("{who} {prospect(bather, room, heat)}")
      expect lines.size <= 6  // Only those who are yet to come may be left off.
    } else if bather.arrival_hour > day.hour() {
      lines.push("{who} comes in hour {bather.arrival_hour}")
    }
  }

  for line in 0..6 {
    expect squeezed(screen.text_at(38, 15 + line, 42)) == (lines.get(line) else "")
  }
}

// How many eighths of this row a bar fills.
fn eighths_at(screen: Screen, column: Int, row: Int) -> Int {
  blocks: [Str; 9] = ["", "▁▁", "▂▂", "▃▃", "▄▄", "▅▅", "▆▆", "▇▇", "██"]
  drawn = screen.text_at(column, row, 2)
  blocks.find(drawn) else panic("{drawn} isn't part of a bar")
}

fn check_chart(screen: Screen, day: Game) {
  scale = (day.chart.flat_map(heats => copy heats[..]) + [9]).max() else panic("it has a 9")
  for hour in 0..12 {
    column = 7 + hour * 3
    expect screen.text_at(column, 2, 2).to_int() == hour + 1
    for room in rooms {
      (top, heat) = (room * 3, day.chart[hour][room - 1])
      expect screen.text_at(0, top + 2, 6) == "Room {room}"
      expect screen.text_at(column, top + 2, 2).to_int() == heat

      // A bar fills from the bottom, to its share of the scale in sixteenths, rounded up.
      (upper, lower) = (eighths_at(screen, column, top), eighths_at(screen, column, top + 1))
      expect upper == 0 or lower == 8
      expect (upper + lower - 1) * scale < heat * 16 <= (upper + lower) * scale
      if heat > 0 {
        expect screen.style_at(column, top + 1).color == climate(heat).1
      }
    }
  }
}

fn check_tip_list(screen: Screen, day: Game) {
  for at, bather in day.bathers {
    felt = bather.soaks.map(soak => "{soak.heat}").join(" ")
    expect squeezed(screen.text_at(47, 3 + at, 33))
      == "{bather.name} {range_of(bather.liking)} {felt} {bather.tips()}"

    // Just the hours that suited them have their liking's color.
    color = color_of(bather.liking)
    expect screen.style_at(55, 3 + at).color == color
    for hour, soak in bather.soaks {
      expect (screen.style_at(65 + hour * 3, 3 + at).color == color)
        == is_satisfied(bather.liking, soak.heat)
    }
  }

  expect screen.text_at(47, 16, 33).starts_with("{day.tips()} coin")
}

fn check_screen_after(edit player: Player, keys: Str) {
  screen = Screen(player.page_after(keys))
  state = player.state()
  if state.day.is_over() {
    expect screen.text_at(27, 0, 53) == "The baths close on day {state.day_number}"
    check_chart(screen, state.day)
    return check_tip_list(screen, state.day)
  }

  check_header(screen, state.day)
  check_floor_plan(screen, state.day)
  check_hand(screen, state)
  check_guest_list(screen, state.day)
  expect screen.text_at(0, 21, 80) == state.notice
}

table Press | keys: Str {
  furnace_a | "a"
  furnace_b | "b"
  porch     | "p"
  shut      | "s"
  across    | "c"
  east      | "e"
  wood      | "w"
  turn_up   | "+"
  turn_down | "-"
  undo      | "u"
  left      | "\x1b[D"
  right     | "\x1b[C"
}

test "whatever is typed, the screen shows the game as it stands" (
  number: u64,
  owned: Improvements,
  hours: [[Press; 6]; 12],
) {
  set_time_limit(120s)
  var player = Player(App.new(number, owned))
  for presses in hours {
    check_screen_after(edit player, presses.map(press => press.keys).join(""))

    // The dice that are left fetch wood, and the arrow skips the animation.
    while not player.state().day.orders.is_complete() { player.state().assign(:fetch_wood) }
    check_screen_after(edit player, "\r{Press.right.keys}")
  }

  expect player.state().day.is_over()
}

// Random play seldom gets this hot. Day 9 begins with 1, 1, 2 and 5, so both furnaces can feed a
// shut room 1.
test "a scalding room is shown as it is, and stretches the chart's scale" {
  var player = Player(App.new(9))
  for keys in ["wscw"] + List.filled(4, "wwab") + List.filled(7, "wwww") {
    check_screen_after(edit player, keys)
    check_screen_after(edit player, "\r ")  // The space only skips the animation.
  }

  expect player.state().day.is_over() and player.state().day.chart[4][0] == 21
}
