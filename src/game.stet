// One day at the baths. A round of the game is one of the day's hours.
import random
import ./bathers { Bather, Liking, Soak, choose_rooms }
import ./hypocaust { Die, Heats, Room, Shutters }
import ./orders { Job, Orders, Roll, Slot }

pub const hours_in_day = 12
const wood_at_dawn = 6

// What's left of the night's fires.
const embers = [Die { pips: 5, place: :under(1) }, Die { pips: 3, place: :under(2) }]

// The baths are busiest in the middle of the day, and the last bather's visit ends with it.
const arrival_hours = [1, 2, 3, 4, 5, 5, 6, 7, 7, 8, 9, 10]

const names: [Str; 16] = [
  "Livia", "Marcus", "Julia", "Gaius", "Aelia", "Titus", "Flavia", "Lucius",
  "Tullia", "Felix", "Sabina", "Cato", "Octavia", "Rufus", "Cassia", "Seneca",
]

pub type Game {
  // The whole day is rolled at dawn, so a day's number gives the same dice however it's played.
  rolls: [Roll; hours_in_day],
  pub readonly orders: Orders,
  pub readonly floor: List<Die>,
  // As they stood before this hour's orders.
  pub readonly old_shutters: Shutters = [:east; 6],
  // All of the day's bathers, in the order that they arrive.
  pub readonly bathers: List<Bather>,
  // An entry for each hour that has ended.
  pub readonly chart: List<Heats> = [],
}

// How this hour will end, if the orders stay as they are.
pub data Forecast {
  floor: List<Die>,
  heats: Heats,
  // The room that each of the day's bathers will be in, if any.
  seats: List<Room?>,
}

pub fn Game.new(day_number: u64) -> Game {
  var rng = random.new(day_number), rolls: [Roll; hours_in_day] = [[1; 4]; hours_in_day]
  for edit roll in rolls {
    for edit pips in roll { pips = 1 + rng.below(6) }
    roll.sort()
  }

  Game {
    rolls,
    orders: Orders.new(rolls[0], wood_at_dawn),
    floor: copy embers[..],
    bathers: invite(edit rng),
  }
}

// Each three bathers have one of each liking, so that days are alike in what they can pay. The
// first bather never likes it hot, since no room within reach can be yet.
fn invite(edit rng: random.Rng) -> List<Bather> {
  var likings = List<Liking>()
  while likings.size < arrival_hours.size {
    var three = Liking.all
    rng.shuffle(edit three)
    if not likings.is_empty() or three[0] != :hot { likings.extend(three) }
  }

  var shuffled = names
  rng.shuffle(edit shuffled)
  List.filled_by(arrival_hours.size, i => {
    Bather { name: shuffled[i], liking: likings[i], arrival_hour: arrival_hours[i] }
  })
}

// The first hour is 1.
pub fn Game.hour(self) -> Int { @chart.size + 1 }
pub fn Game.is_over(self) -> Bool { @chart.size >= hours_in_day }
pub fn Game.tips(self) -> Int { @bathers.sum(bather => bather.tips()) }
pub fn Game.shutters(self) -> Shutters { @orders.steer(@old_shutters) }

pub fn Game.assign(edit self, slot: Slot, job: Job) { @orders.assign(slot, job) }
pub fn Game.take_back(edit self, slot: Slot) { @orders.take_back(slot) }

// The dice that will creep when the hour ends.
pub fn Game.dice_in_play(self) -> List<Die> { @floor + @orders.furnace_dice() }

// This is worked out afresh each time, so it can't fall behind the orders.
pub fn Game.forecast(self) -> Forecast {
  claim result.floor
    == hypocaust.creep(@floor + @orders.furnace_dice(), @orders.steer(@old_shutters))
  claim every room in hypocaust.rooms {
    result.heats[room - 1] == hypocaust.heat(result.floor, room)
  }

  claim result.seats == choose_rooms(@bathers, @hour(), result.heats)

  floor = hypocaust.creep(@dice_in_play(), @shutters())
  heats = heats_of(floor)
  Forecast { floor, heats, seats: choose_rooms(@bathers, @hour(), heats) }
}

fn heats_of(floor: [Die]) -> Heats {
  var heats = [0; 6]
  for room in 1..=6 { heats[room - 1] = hypocaust.heat(floor, room) }
  heats
}

// What this hour will add to the tips.
pub fn Game.forecast_tips(self) -> Int {
  forecast = @forecast()
  var tips = 0
  for at, bather in @bathers {
    if forecast.seats[at] is some(room) { tips += bather.liking.tip_for(forecast.heats[room - 1]) }
  }

  tips
}

// Whether the bather has spent one more hour, in `seat` and at its heat, or none if there's no
// seat.
spec fn has_soaked(before: Bather, after: Bather, seat: Room?, heats: Heats) -> Bool {
  after.liking == before.liking and match seat {
    none => after.soaks == before.soaks
    some(room) => after.soaks == before.soaks + [Soak { room, heat: heats[room - 1] }]
  }
}

pub fn Game.end_hour(edit self) {
  proved require not @is_over() and @orders.is_complete()
  spec promised = (old self).forecast()
  claim @floor == promised.floor and @chart == old @chart + [promised.heats]
  claim @bathers.size == (old @bathers).size
  claim every at, bather in @bathers {
    has_soaked((old @bathers)[at], bather, promised.seats[at], promised.heats)
  }

  claim @shutters() == (old self).shutters()
  claim @orders.wood == (old @orders).wood_left()

  forecast = @forecast()
  @floor = forecast.floor
  @chart.push(forecast.heats)
  @old_shutters = @shutters()
  for at, edit bather in @bathers {
    if forecast.seats[at] is some(room) {
      bather.soaks.push(Soak { room, heat: forecast.heats[room - 1] })
    }
  }

  next_roll = if @is_over() { @orders.roll } else { @rolls[@chart.size] }
  @orders = Orders.new(next_roll, @orders.wood_left())
}
