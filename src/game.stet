// One day at the baths. A round of the game is one of the day's hours.
import arrays
import random
import ./hypocaust { Die, Heats, Shutters }
import ./orders { Job, Orders, Roll, Slot }

pub const hours_in_day = 12
const wood_at_dawn = 6

// What's left of the night's fires.
const embers = [Die { pips: 5, place: :under(1) }, Die { pips: 3, place: :under(2) }]

pub type Game {
  // The whole day is rolled at dawn, so a day's number gives the same dice however it's played.
  rolls: [Roll; hours_in_day],
  pub readonly orders: Orders,
  pub readonly floor: List<Die>,
  // As they stood before this hour's orders.
  old_shutters: Shutters = [:east; 6],
  // An entry for each hour that has ended.
  pub readonly chart: List<Heats> = [],
}

// How this hour will end, if the orders stay as they are.
pub data Forecast { floor: List<Die>, heats: Heats }

pub fn Game.new(day_number: u64) -> Game {
  var rng = random.new(day_number), rolls: [Roll; hours_in_day] = [[1; 4]; hours_in_day]
  for edit roll in rolls {
    for edit pips in roll { pips = 1 + rng.below(6) }
    roll.sort()
  }

  Game { rolls, orders: Orders.new(rolls[0], wood_at_dawn), floor: copy embers[..] }
}

// The first hour is 1.
pub fn Game.hour(self) -> Int { @chart.size + 1 }
pub fn Game.is_over(self) -> Bool { @chart.size >= hours_in_day }
pub fn Game.shutters(self) -> Shutters { @orders.steer(@old_shutters) }

pub fn Game.assign(edit self, slot: Slot, job: Job) { @orders.assign(slot, job) }
pub fn Game.take_back(edit self, slot: Slot) { @orders.take_back(slot) }

// The dice that will creep when the hour ends.
pub fn Game.dice_in_play(self) -> List<Die> { @floor + @orders.furnace_dice() }

// This is worked out afresh each time, so it can't fall behind the orders.
pub fn Game.forecast(self) -> Forecast {
  floor = hypocaust.creep(@dice_in_play(), @shutters())
  Forecast { floor, heats: heats_of(floor) }
}

fn heats_of(floor: [Die]) -> Heats {
  claim every room in hypocaust.rooms { result[room - 1] == hypocaust.heat(floor, room) }

  arrays.map(hypocaust.rooms, room => hypocaust.heat(floor, room))
}

pub fn Game.end_hour(edit self) {
  require not @is_over() and @orders.is_complete()
  claim @floor == (old self).forecast().floor
  claim @chart == old @chart + [(old self).forecast().heats]
  claim @shutters() == (old self).shutters()
  claim @orders.wood == (old @orders).wood_left()

  forecast = @forecast()
  @floor = forecast.floor
  @chart.push(forecast.heats)
  @old_shutters = @shutters()

  next_roll = if @is_over() { @orders.roll } else { @rolls[@chart.size] }
  @orders = Orders.new(next_roll, @orders.wood_left())
}
