// One day at the baths. A round of the game is one of the day's hours.
import bytes { Bytes }
import random
import ./bathers { Bather, Liking, Soak, choose_rooms, listed_tip, tips_due }
import ./hypocaust { Die, Heats, Room, Shutters }
import ./improvements { Improvements }
import ./orders {
  Job, Orders, Roll, Slot, Turn, can_turn, differs_only_in_jobs, is_assigned, is_refused, is_turned,
  is_unassigned,
}

pub const hours_in_day = 12
const wood_at_dawn = 6

// What's left of the night's fires.
const embers = [Die { pips: 5, place: :under(1) }, Die { pips: 3, place: :under(2) }]

// The baths are busiest in the middle of the day, and the last bather's visit ends with it.
const arrival_hours = [1, 2, 3, 4, 5, 5, 6, 7, 7, 8, 9, 10]

const names: [Str; 16] = [
  "Livia", "Marcus", "Julia", "Gaius", "Aelia", "Titus", "Flavia", "Lucius",
  "Tullia", "Felix", "Sabina", "Cato", "Octavia", "Rufus", "Cassia", "Seneca",
]

pub type Game {
  // The whole day is rolled at dawn, so a day's number gives the same dice however it's played.
  rolls: [Roll; hours_in_day],
  pub readonly orders: Orders,
  pub readonly floor: List<Die>,
  // As they stood before this hour's orders.
  pub readonly old_shutters: Shutters = [:east; 6],
  // All of the day's bathers, in the order that they arrive.
  pub readonly bathers: List<Bather>,
  // An entry for each hour that has ended.
  pub readonly chart: List<Heats> = [],
}
  claim @chart.size <= 12
  claim keep_to_timetable(@bathers)
  claim every bather in @bathers { agrees_with_chart(bather, @chart) }

  // These bounds are loose. They only serve to show that no sum can overflow.
  claim @orders.wood <= 6 + 24 * @chart.size and @floor.size <= 2 + 4 * @chart.size
  claim every heats in @chart {
    every heat in heats { 0 <= heat <= 300 }
  }

pub Game is Bytes

spec fn keep_to_timetable(guests: [Bather]) -> Bool {
  guests.size <= 12 and every at, guest in guests {
    guest.arrival_hour == [1, 2, 3, 4, 5, 5, 6, 7, 7, 8, 9, 10][at]
  }
}

// Whether the bather has soaked in every hour since they came, up to three, and each time at the
// heat that the chart gives their room.
spec fn agrees_with_chart(bather: Bather, chart: [Heats]) -> Bool {
  first = bather.arrival_hour - 1
  first >= 0
    and bather.soaks.size == min(max(chart.size - first, 0), 3)
    and every at, soak in bather.soaks { soak.heat == chart[first + at][soak.room - 1] }
}

// How this hour will end, if the orders stay as they are.
pub data Forecast {
  floor: List<Die>,
  heats: Heats,
  // The room that each of the day's bathers will be in, if any.
  seats: List<Room?>,
}

pub fn Game.new(day_number: u64, owned: Improvements = Improvements {}) -> Game {
  claim result.chart.is_empty() and result.bathers.size == 12
  claim result.orders.owned == owned

  var rng = random.new(day_number), rolls: [Roll; hours_in_day] = [[1; 4]; hours_in_day]
  for edit roll in rolls {
    for edit pips in roll { pips = 1 + rng.below(6) }
    roll.sort()
  }

  Game {
    rolls,
    orders: Orders.new(rolls[0], wood_at_dawn, owned),
    floor: copy embers[..],
    bathers: invite(edit rng),
  }
}

// Each three bathers have one of each liking, so that days are alike in what they can pay. The
// first bather never likes it hot, since no room within reach can be yet.
fn invite(edit rng: random.Rng) -> List<Bather> {
  claim keep_to_timetable(result) and every bather in result { bather.soaks.is_empty() }

  var likings = List<Liking>()
  while likings.size < arrival_hours.size {
    var three = Liking.all
    rng.shuffle(edit three)
    if not likings.is_empty() or three[0] != :hot { likings.extend(three) }
  }

  var shuffled = names
  rng.shuffle(edit shuffled)
  List.filled_by(arrival_hours.size, i => {
    Bather { name: shuffled[i], liking: likings[i], arrival_hour: arrival_hours[i] }
  })
}

// The first hour is 1.
pub fn Game.hour(self) -> Int { @chart.size + 1 }
pub fn Game.is_over(self) -> Bool { @chart.size >= hours_in_day }
pub fn Game.shutters(self) -> Shutters { @orders.steer(@old_shutters) }

pub spec fn tips_earned(day: Game) -> Int { day.bathers.sum(bather => tips_due(bather)) }

pub fn Game.tips(self) -> Int {
  claim result == @bathers.sum(bather => tips_due(bather))
  claim 0 <= result <= 144
  claim never panics

  @bathers.sum(bather => bather.tips())
}

pub spec fn differs_only_in_orders(before: Game, after: Game) -> Bool {
  identical(after, Game { ..before, orders: after.orders })
}

pub fn Game.assign(edit self, slot: Slot, job: Job) {
  claim fails == is_refused(old @orders, slot, job)
  claim if succeeds { is_assigned(old @orders, @orders, slot, job) } else { @orders == old @orders }
  claim differs_only_in_jobs(old @orders, @orders)
  claim differs_only_in_orders(old self, self)

  @orders.assign(slot, job)
}

pub fn Game.unassign(edit self, slot: Slot) {
  claim is_unassigned(old @orders, @orders, slot)
  claim differs_only_in_orders(old self, self)

  @orders.unassign(slot)
}

pub fn Game.turn(edit self, slot: Slot, turn: Turn) {
  claim succeeds == can_turn(old @orders, slot, turn)
  claim if succeeds { is_turned(old @orders, @orders, slot, turn) } else { @orders == old @orders }
  claim differs_only_in_orders(old self, self)

  @orders.turn(slot, turn)
}

// The day as this hour began, before any die was turned or given a job.
pub fn Game.at_start_of_hour(self) -> Game {
  claim differs_only_in_orders(self, result)
  claim result.orders.roll == @orders.as_rolled and result.orders.as_rolled == @orders.as_rolled
  claim result.orders.jobs == [none; 4]
  claim result.orders.wood == @orders.wood and result.orders.owned == @orders.owned

  Game { ..self, orders: Orders.new(@orders.as_rolled, @orders.wood, @orders.owned) }
}

// The dice that will creep when the hour ends.
pub fn Game.dice_in_play(self) -> List<Die> { @floor + @orders.furnace_dice() }

// This is worked out afresh each time, so it can't fall behind the orders.
pub fn Game.forecast(self) -> Forecast {
  claim result.floor
    == hypocaust.creep(@floor + @orders.furnace_dice(), @orders.steer(@old_shutters))

  // Those are the dice and the shutters that the floor plan is given to draw.
  claim result.floor == hypocaust.creep(@dice_in_play(), @shutters())
  claim every room in hypocaust.rooms {
    result.heats[room - 1] == hypocaust.heat(result.floor, room)
  }

  // No wood is burned for nothing: every fire puts heat under the room that its furnace feeds.
  claim every slot in 0..4 {
    if @orders.jobs[slot] is some(:stoke(furnace)) {
      result.heats[furnace.feeds - 1] >= @orders.roll[slot] - 1 >= 1
        and result.floor.has(Die { pips: @orders.roll[slot] - 1, place: :under(furnace.feeds) })
    }
  }

  claim result.seats == choose_rooms(@bathers, @chart.size + 1, result.heats)

  // Each bather has a seat in just the three hours of their visit.
  claim every at, bather in @bathers {
    (result.seats[at] is not none) == (0 <= @chart.size + 1 - bather.arrival_hour < 3)
  }

  floor = hypocaust.creep(@dice_in_play(), @shutters())
  heats = heats_of(floor)
  Forecast { floor, heats, seats: choose_rooms(@bathers, @hour(), heats) }
}

fn heats_of(floor: [Die]) -> Heats {
  var heats = [0; 6]
  for room in 1..=6 { heats[room - 1] = hypocaust.heat(floor, room) }
  heats
}

// What the first `count` bathers will tip for an hour that ends as forecast.
spec fn tips_promised(guests: [Bather], forecast: Forecast, count: Int) -> Int {
  range_list(0, count).sum(at => match (guests.get(at), forecast.seats.get(at)) {
    (some(guest), some(some(room))) => listed_tip(guest.liking, forecast.heats[room - 1])
    else => 0
  })
}

// What this hour will add to the tips.
pub fn Game.forecast_tips(self) -> Int {
  claim result == tips_promised(@bathers, @forecast(), @bathers.size)

  forecast = @forecast()
  var tips = 0
  for at, bather in @bathers {
    invariant tips == tips_promised(@bathers, forecast, at)

    if forecast.seats[at] is some(room) { tips += bather.liking.tip_for(forecast.heats[room - 1]) }
  }

  tips
}

// Whether the bather has spent one more hour, in `seat` and at its heat, or none if there's no
// seat.
spec fn has_soaked(before: Bather, after: Bather, seat: Room?, heats: Heats) -> Bool {
  after == Bather { ..before, soaks: after.soaks } and match seat {
    none => after.soaks == before.soaks
    some(room) => after.soaks == before.soaks + [Soak { room, heat: heats[room - 1] }]
  }
}

// By induction on how many of the bathers have been counted.
proof fn soaks_pay_as_promised(before: [Bather], after: [Bather], forecast: Forecast, count: Int) {
  require 0 <= count <= before.size and after.size == before.size
  require forecast.seats.size == before.size
  require every at, bather in after {
    has_soaked(before[at], bather, forecast.seats[at], forecast.heats)
  }

  claim after[..count].sum(bather => tips_due(bather))
    == before[..count].sum(bather => tips_due(bather)) + tips_promised(before, forecast, count)

  if count > 0 { soaks_pay_as_promised(before, after, forecast, count - 1) }
}

pub fn Game.end_hour(edit self) {
  proved require not @is_over() and @orders.is_complete()
  claim never panics
  claim terminates

  spec promised = (old self).forecast()
  claim @floor == promised.floor and @chart == old @chart + [promised.heats]
  claim @bathers.size == (old @bathers).size
  claim every at, bather in @bathers {
    has_soaked((old @bathers)[at], bather, promised.seats[at], promised.heats)
  }

  claim @tips() == (old self).tips() + (old self).forecast_tips()
  claim @shutters() == (old self).shutters()
  claim @old_shutters == (old @orders).steer(old @old_shutters)
  claim @orders.wood == (old @orders).wood_left()
  claim @orders.owned == old @orders.owned

  // The next hour has the dice that were rolled for it at dawn, and none is turned or has a job.
  claim @rolls == old @rolls and @orders.jobs == [none; 4] and @orders.roll == @orders.as_rolled
  claim if @chart.size < 12 { @orders.roll == @rolls[@chart.size] }

  forecast = @forecast()
  @old_shutters = @shutters()
  @floor = forecast.floor
  @chart.push(forecast.heats)
  for at, edit bather in @bathers {
    if forecast.seats[at] is some(room) {
      bather.soaks.push(Soak { room, heat: forecast.heats[room - 1] })
    }
  }

  proof soaks_pay_as_promised(old @bathers, @bathers, promised, @bathers.size)
  next_roll = if @is_over() { @orders.roll } else { @rolls[@chart.size] }
  @orders = Orders.new(next_roll, @orders.wood_left(), @orders.owned)
}
