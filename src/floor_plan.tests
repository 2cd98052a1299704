import ./improvements { Improvements }
import ./orders { Job }
import ./sample_play { fetch_with_the_rest }
import ./screens { Screen }

test "every die of a crowd is drawn, up to the ten that a room could hold" {
  count = each(1..=10)
  var page = Frame.new((80, 24))
  draw_dice(edit page, 1, now_row, "now", List.filled(count, Die { pips: 5, place: :under(1) }))

  line = page.text().trim()
  expect line.ends_with(" {count * 5}") and line[..line.size - 2].count("5") == count
}

// The faces that are seen beneath each room, this far through the end of the hour.
fn creeping_faces(day: Game, percent: Int) -> List<Text> {
  var page = Frame.new((80, 24))
  draw(edit page, day)
  draw_creeping(edit page, day.dice_in_play(), day.shutters(), percent)
  screen = Screen(page)
  rooms.map(room => {
    screen.text_at(left_of(room) + 1, top_of(room) + now_row, 19).replace(" ", "").replace("·", "")
  })
}

fn faces_of(dice: [Die]) -> List<Text> {
  rooms.map(room => dice.filter(die => die.place == :under(room)).map(die => "{die.pips}").join(""))
}

// Gives the dice these jobs, or sends them for wood if that's refused, and ends the hour.
fn watch_hour(edit day: Game, jobs: [Job; 4]) {
  for slot, job in jobs {
    day.assign(slot, job) catch _ {}
  }

  fetch_with_the_rest(edit day)
  expect creeping_faces(day, 0) == faces_of(day.floor)
  last_seen = creeping_faces(day, 100)
  day.end_hour()
  expect last_seen == faces_of(day.floor)
}

test "creeping dice set out from where they were, and arrive where they'll be" (
  number: u64,
  owned: Improvements,
  hours: [[Job; 4]; 12],
) {
  set_time_limit(120s)
  var day = Game.new(number, owned)
  for jobs in hours { watch_hour(edit day, jobs) }
}

test "a die that has gone out doesn't hide one that arrives in its place" {
  var day = Game.new(0)
  watch_hour(edit day, [:fetch_wood, :steer(:across), :fetch_wood, :fetch_wood])
  for _ in 0..3 { watch_hour(edit day, [:fetch_wood; 4]) }
}

test "a crowd of creeping dice don't hide each other" {
  // Day 9 begins with 1, 1, 2 and 5, so both furnaces can feed a shut room 1.
  var day = Game.new(9)
  watch_hour(edit day, [:fetch_wood, :steer(:shut), :steer(:across), :fetch_wood])
  for _ in 0..4 {
    watch_hour(edit day, [:fetch_wood, :fetch_wood, :stoke(:a), :stoke(:b)])
  }

  expect day.floor.count(die => die.place == :under(1)) == 7
  watch_hour(edit day, [:fetch_wood; 4])
}

test "a die that goes up the chimney leaves to the east" {
  var day = Game.new(1), page = Frame.new((80, 24))
  for _ in 0..2 { watch_hour(edit day, [:fetch_wood; 4]) }

  // The 3 under room 5 has cooled to a 2, and has passed that room's east wall.
  draw_creeping(edit page, day.dice_in_play(), day.shutters(), 90)
  expect Screen(page).text_at(76, 4, 4) == "2"
}

test "two dice that go up the chimney together are both seen to leave" {
  // Two sixes are pooled under room 1, and then let go.
  var day = Game.new(7), page = Frame.new((80, 24))
  watch_hour(edit day, [:fetch_wood, :fetch_wood, :fetch_wood, :stoke(:a)])
  watch_hour(edit day, [:steer(:shut), :fetch_wood, :fetch_wood, :stoke(:a)])
  watch_hour(edit day, [:steer(:east), :fetch_wood, :fetch_wood, :fetch_wood])
  watch_hour(edit day, [:fetch_wood; 4])
  expect faces_of(day.floor) == ["", "", "", "", "23", ""]

  draw_creeping(edit page, day.dice_in_play(), day.shutters(), 70)
  expect page.text().words().list() == ["1", "2"]
}

// A 1 goes out where it lies.
type MovingPips = Int where 2 <= it <= 6
type Crowd = Int where 1 <= it <= 10

test "dice that set out together stay in sight and in order, in every frame" (
  room: Room,
  shutters: Shutters,
  pips: [MovingPips; 10],
  count: Crowd,
) {
  dice = pips[..count].map(face => Die { pips: face, place: :under(room) })
  for percent in 0..=100 {
    var page = Frame.new((100, 24))  // This is wide enough to follow them up the chimney.
    draw_creeping(edit page, dice, shutters, percent)
    lost = if percent < 50 { 0 } else { 1 }
    expect page.text().words().list().join("") == dice.map(die => "{die.pips - lost}").join("")
  }
}

test "a die leaves the porch furnace empty, and arrives under room 6" {
  var day = Game.new(1, Improvements { porch_furnace: true }), page = Frame.new((80, 24))
  day.assign(3, :stoke(:porch))
  draw(edit page, day)
  expect position(day.dice_in_play(), 2) == (76, 9) and Screen(page).text_at(76, 9, 3) == "5"
  draw_creeping(edit page, day.dice_in_play(), day.shutters(), 100)
  expect Screen(page).text_at(75, 9, 5) == "│   │" and creeping_faces(day, 100)[5] == "4"
}
