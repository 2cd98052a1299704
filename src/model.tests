// Plays whole days against a plain model of the rules in README.md. The model reads the game's dice
// and guest list, and calls none of its rules.
import ./game { Game }
import ./hypocaust { Shutter }
import ./improvements { Improvements }
import ./orders { Job, Slot, Turn }
import ./sample_play { fetch_with_the_rest }

type Guest { ideal: Int, arrival: Int, hours: Int = 0, room: Int = 0, tips: Int = 0 }

type Model {
  hour: Int = 1,
  wood: Int = 6,
  // These are by room number. Room 0 is outside.
  pips: List<List<Int>> = [[], [5], [3], [], [], [], []],
  shutters: [Shutter; 7] = [:east; 7],
  guests: List<Guest>,
  owned: Improvements,
}

const neighbors: List<List<Int>> = [[5, 6], [2, 3], [1, 4], [1, 4, 5], [2, 3, 6], [3, 6], [4, 5]]

fn Model.heats(self) -> List<Int> { @pips[1..].map(dice => dice.sum()) }

fn Model.fire_cost(self) -> Int {
  if @owned.woodshed { 2 } else { 3 }
}

// A furnace takes a 2 or more, and each furnace that's lit needs its logs.
fn Model.accepts(self, roll: [Int], jobs: [Job?], slot: Slot, job: Job) -> Bool {
  :stoke(furnace) = job else return true
  if furnace == :porch and not @owned.porch_furnace { return false }

  var lit = Set.of([furnace])
  for other, other_job in jobs {
    if other != slot and other_job is some(:stoke(burning)) { lit.add(burning) }
  }

  roll[slot] >= 2 and @wood >= @fire_cost() * lit.size
}

// Only one die may differ from its roll, and by one pip.
fn Model.allows_hand(self, hand: [Int], rolled: [Int]) -> Bool {
  changes = [0, 1, 2, 3].map(slot => hand[slot] - rolled[slot]).filter(change => change != 0)
  @owned.bellows and hand.all(pips => 1 <= pips <= 6) and changes is [] | [1] | [-1]
}

fn Model.play_hour(edit self, roll: [Int], jobs: [Job?]) {
  var next = List.filled(7, List<Int>()), fetched = 0
  for slot, pips in roll {
    match jobs[slot] {
      some(:stoke(furnace)) => {
        next[if furnace == :a { 1 } else if furnace == :b { 2 } else { 6 }].push(pips - 1)
        @wood -= @fire_cost()
      }
      some(:steer(shutter)) => @shutters[pips] = shutter
      some(:fetch_wood) => fetched += pips
      none => {}
    }
  }

  expect @wood >= 0
  @wood += fetched
  for room in 1..=6 {
    to = match @shutters[room] {
      :east => [0, 3, 4, 5, 6, 0, 0][room]
      :across => [0, 2, 1, 4, 3, 6, 5][room]
      :shut => room
    }

    next[to].extend(@pips[room].map(pips => max(pips - 1, 0)))
  }

  @pips = next
  @seat_guests()
  @hour += 1
}

fn Model.seat_guests(edit self) {
  (hour, heats) = (@hour, @heats())
  var seated = [0; 7]
  for edit guest in @guests {
    if guest.arrival > hour or guest.hours == 3 { continue }

    // These are in order of the walk, and the first of the best wins.
    near = neighbors[guest.room]
    options = [guest.room] + near + near.flat_map(room => neighbors[room]).sorted()
    var best = 0, least_miss = 1000
    for room in options {
      if room > 0 and seated[room] < 2 and (heats[room - 1] - guest.ideal).abs() < least_miss {
        (best, least_miss) = (room, (heats[room - 1] - guest.ideal).abs())
      }
    }

    seated[best] += 1
    guest.room = best
    guest.hours += 1
    if least_miss <= 1 { guest.tips += (guest.ideal + 1) / 3 + 1 - least_miss }
  }
}

// Any turn comes first. A job of `none` takes the die back.
type Move { slot: Slot, turn: Turn?, job: Job? }

test "a day, and each forecast in it, agrees with the model" (
  number: u64,
  owned: Improvements,
  hours: [[Move; 6]; 12],
) {
  var day = Game.new(number, owned)
  var model = Model {
    owned,
    guests: day.bathers.map(bather => Guest {
      ideal: match bather.liking {
        :cool => 2
        :warm => 5
        :hot => 8
      },
      arrival: bather.arrival_hour,
    }),
  }

  for moves in hours {
    rolled = day.orders.roll.map(pips => Int(pips))
    var roll = copy rolled
    for move in moves {
      if move.turn is some(turn) {
        var turned = copy roll
        turned[move.slot] += if turn == :up { 1 } else { -1 }
        if day.orders.jobs[move.slot] is none and model.allows_hand(turned, rolled) {
          day.turn(move.slot, turn)
          roll = turned
        } else {
          expect day.turn(move.slot, turn) fails _
        }

        expect day.orders.roll.map(pips => Int(pips)) == roll
      }

      if move.job is some(job) {
        if model.accepts(roll, day.orders.jobs, move.slot, job) {
          day.assign(move.slot, job)
        } else {
          before = copy day
          expect day.assign(move.slot, job) fails _
          expect day == before
        }
      } else {
        day.unassign(move.slot)
      }

      var ahead = copy model
      ahead.play_hour(roll, day.orders.jobs)
      forecast = day.forecast()
      expect forecast.heats[..] == ahead.heats()
      expect day.tips() + day.forecast_tips() == ahead.guests.sum(guest => guest.tips)
      for at, guest in ahead.guests {
        expect (forecast.seats[at] else 0)
          == if guest.hours > model.guests[at].hours { guest.room } else { 0 }
      }
    }

    fetch_with_the_rest(edit day)
    model.play_hour(roll, day.orders.jobs)
    day.end_hour()
    expect day.chart[day.chart.size - 1][..] == model.heats() and day.orders.wood == model.wood
    expect day.tips() == model.guests.sum(guest => guest.tips)
  }

  expect day.is_over() and day.bathers.all(bather => bather.soaks.size == 3)
}
