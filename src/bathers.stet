// The people upstairs: what they like, where they go, and what they tip.
import ./hypocaust { Heats, Room, column_of, row_of, rooms }

pub const seats_per_room = 2
pub const doors_per_hour = 2
pub const hours_per_visit = 3

// A bather is satisfied by a heat within one of their ideal. Heat is hard to gather, so it pays
// more.
pub table Liking | ideal: Int | tip: Int {
  cool           | 2          | 1
  warm           | 5          | 2
  hot            | 8          | 3
}

// An hour that a bather spent in a room.
pub data Soak { room: Room, heat: Int }

pub data Bather { name: Text, liking: Liking, arrival_hour: Int, soaks: List<Soak> = [] }

claim Liking.cool.ideal == 2 and Liking.warm.ideal == 5 and Liking.hot.ideal == 8

pub fn Liking.miss(self, heat: Int) -> Int { (heat - @ideal).abs() }

// The table of tips in README.md, written out.
pub spec fn listed_tip(liking: Liking, heat: Int) -> Int {
  match (liking, heat) {
    (:cool, 1 | 3) => 1
    (:cool, 2) | (:warm, 4 | 6) => 2
    (:warm, 5) | (:hot, 7 | 9) => 3
    (:hot, 8) => 4
    else => 0
  }
}

// The coins for one hour at this heat. The ideal itself earns one extra.
pub fn Liking.tip_for(self, heat: Int) -> Int {
  claim result == listed_tip(self, heat)

  // A bather tips just if they're satisfied. This would catch a slip in listed_tip that the code
  // shares.
  claim (result > 0) == match self {
    :cool => 1 <= heat <= 3
    :warm => 4 <= heat <= 6
    :hot => 7 <= heat <= 9
  }

  match @miss(heat) {
    0 => @tip + 1
    1 => @tip
    else => 0
  }
}

pub spec fn tips_due(bather: Bather) -> Int {
  bather.soaks.sum(soak => listed_tip(bather.liking, soak.heat))
}

pub fn Bather.tips(self) -> Int {
  claim result == tips_due(self)

  @soaks.sum(soak => @liking.tip_for(soak.heat))
}

pub fn Bather.has_left(self) -> Bool { @soaks.size >= hours_per_visit }

pub fn Bather.is_bathing(self, hour: Int) -> Bool {
  claim result == (hour >= @arrival_hour and @soaks.size < 3)

  @arrival_hour <= hour and not @has_left()
}

// This is none before their first hour, when they're at the entrance.
pub fn Bather.last_room(self) -> Room? {
  claim if @soaks.is_empty() { result is none } else { result == @soaks[@soaks.size - 1].room }

  @soaks.last()?.room
}

// Every room has a door to those beside it. The entrance opens on the two eastern rooms.
pub fn doors_between(from: Room?, to: Room) -> Int {
  claim result == match from {
    none => [3, 3, 2, 2, 1, 1][to - 1]
    some(room) => [
      [0, 1, 1, 2, 2, 3],
      [1, 0, 2, 1, 3, 2],
      [1, 2, 0, 1, 1, 2],
      [2, 1, 1, 0, 2, 1],
      [2, 3, 1, 2, 0, 1],
      [3, 2, 2, 1, 1, 0],
    ][room - 1][to - 1]
  }

  start = from else return 3 - column_of(to)
  (column_of(start) - column_of(to)).abs() + (row_of(start) - row_of(to)).abs()
}

// `taken` has the rooms that others have already chosen this hour.
spec fn is_reachable(bather: Bather, room: Room, taken: [Room?]) -> Bool {
  doors_between(bather.last_room(), room) <= 2 and taken.count(seat => seat == room) < 2
}

// Whether the bather would rather have `room` than `other`.
spec fn prefers(bather: Bather, room: Room, other: Room, heats: Heats) -> Bool {
  miss = (heats[room - 1] - bather.liking.ideal).abs()
  other_miss = (heats[other - 1] - bather.liking.ideal).abs()
  if miss != other_miss { return miss < other_miss }

  walk = doors_between(bather.last_room(), room)
  other_walk = doors_between(bather.last_room(), other)
  if walk != other_walk { walk < other_walk } else { room < other }
}

// Whether `choice` is a reachable room that no other beats, or is none because none is reachable.
spec fn is_best(choice: Room?, bather: Bather, heats: Heats, taken: [Room?]) -> Bool {
  match choice {
    none => every room in rooms { not is_reachable(bather, room, taken) }
    some(chosen) => is_reachable(bather, chosen, taken) and every room in rooms {
      if is_reachable(bather, room, taken) { not prefers(bather, room, chosen, heats) }
    }
  }
}

proof fn seats_add_up(taken: [Room?]) {
  claim taken.count(seat => seat is not none)
    == rooms.sum(room => taken.count(seat => seat == room))

  if not taken.is_empty() { seats_add_up(taken[..taken.size - 1]) }
}

// Everyone is within two doors of at least four rooms, which have eight seats between them.
proof fn a_seat_is_free(bather: Bather, taken: [Room?]) {
  claim if taken.count(seat => seat is not none) < 8 {
    any room in rooms { is_reachable(bather, room, taken) }
  }

  seats_add_up(taken)
}

// A tie goes to the shorter walk, and then to the lower number, which is nearer the furnaces.
fn Bather.choose_room(self, heats: Heats, taken: [Room?]) -> Room? {
  claim is_best(result, self, heats, taken)
  claim if taken.count(seat => seat is not none) < 8 { result is not none }

  proof a_seat_is_free(self, taken)
  from = @last_room()
  rooms
    .filter(room => doors_between(from, room) <= doors_per_hour)
    .filter(room => taken.count(seat => seat == room) < seats_per_room)
    .min_by(room => (@liking.miss(heats[room - 1]), doors_between(from, room)))
}

// The room where each bather spends this hour, or none if they aren't bathing. They choose in the
// order of the list.
pub fn choose_rooms(bathers: [Bather], hour: Int, heats: Heats) -> List<Room?> {
  claim result.size == bathers.size
  claim every at, bather in bathers {
    if bather.is_bathing(hour) {
      is_best(result[at], bather, heats, result[..at])
    } else {
      result[at] is none
    }
  }

  claim every room in rooms { result.count(seat => seat == room) <= 2 }

  // Nobody is left standing, unless there are more than eight.
  claim if bathers.count(bather => bather.is_bathing(hour)) <= 8 {
    every at, bather in bathers { (result[at] is not none) == bather.is_bathing(hour) }
  }

  var chosen = List<Room?>()
  for bather in bathers {
    chosen.push(if bather.is_bathing(hour) { bather.choose_room(heats, chosen) } else { none })
  }

  chosen
}
