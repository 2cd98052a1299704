// The channels under the floors, and the dice that creep along them.
//
//     furnace A → 1 → 3 → 5 → chimney
//                 ↕   ↕   ↕
//     furnace B → 2 → 4 → 6 → chimney
//                         ↑
//                   porch furnace

pub type Pips = Int where 1 <= it <= 6
pub type Room = Int where 1 <= it <= 6

pub const rooms: [Room; 6] = [1, 2, 3, 4, 5, 6]

// Both the code and its claims go through this list, so a room that it lacked would escape both.
claim every room: Room { rooms.has(room) }

// Columns count from the furnaces in the west, and rows from the north.
pub fn column_of(room: Room) -> Size { (room - 1) / 2 }
pub fn row_of(room: Room) -> Size { (room - 1) % 2 }

pub table Furnace | letter: Str | feeds: Room {
  a               | "A"         | 1
  b               | "B"         | 2
  porch           | "P"         | 6
}

// Where a room's shutter sends the dice that are beneath it.
pub type Shutter = east | across | shut

// Room 1's comes first.
pub type Shutters = [Shutter; 6]

// The heat of each room, with room 1's first.
pub type Heats = [Int; 6]

pub type Place = furnace(Furnace) | under(Room)
pub data Die { pips: Pips, place: Place }

pub fn heat(dice: [Die], room: Room) -> Int {
  claim result == dice.sum(die => if die.place == :under(room) { Int(die.pips) } else { 0 })

  var total = 0
  for die in dice {
    if die.place == :under(room) { total += die.pips }
  }

  total
}

// The map at the top of this file, written out. 0 is the chimney.
spec fn mapped_next(place: Place, shutters: Shutters) -> Int {
  match place {
    :furnace(:a) => 1
    :furnace(:b) => 2
    :furnace(:porch) => 6
    :under(room) => match shutters[room - 1] {
      :east => [3, 4, 5, 6, 0, 0][room - 1]
      :across => [2, 1, 4, 3, 6, 5][room - 1]
      :shut => room
    }
  }
}

pub spec fn is_one_step(before: Die, after: Die, shutters: Shutters) -> Bool {
  after.pips == before.pips - 1
    and after.place is :under(room)
    and room == mapped_next(before.place, shutters)
}

// The dice that neither go out nor go up the chimney this round.
pub spec fn survivors(dice: [Die], shutters: Shutters) -> [Die] {
  dice.filter(die => die.pips > 1 and mapped_next(die.place, shutters) != 0)
}

// The room that the air reaches next, or none if it goes up the chimney.
pub fn downstream(place: Place, shutters: Shutters) -> Room? {
  match place {
    :furnace(furnace) => furnace.feeds
    :under(room) => match shutters[room - 1] {
      :east => Room.of(room + 2)
      :across => if row_of(room) == 0 { room + 1 } else { room - 1 }
      :shut => room
    }
  }
}

// The die a round later, or none if it has gone out or up the chimney.
pub fn Die.after_step(self, shutters: Shutters) -> Die? {
  claim (result is none) == (@pips == 1 or mapped_next(@place, shutters) == 0)
  claim if result is some(moved) { is_one_step(self, moved, shutters) }

  pips = try Pips.of(@pips - 1)
  Die { pips, place: :under(try downstream(@place, shutters)) }
}

// Every die takes its step at the same time, so none can be carried on by a second shutter.
pub fn creep(dice: [Die], shutters: Shutters) -> List<Die> {
  // No die is counted twice, lost, split or merged: the dice that come out are the survivors, one
  // for one and in order.
  claim result.size == survivors(dice, shutters).size
  claim every at, before in survivors(dice, shutters) { is_one_step(before, result[at], shutters) }

  // A room gets just what's steered to it, less a pip for each die.
  claim every room in rooms {
    result.sum(die => if die.place == :under(room) { Int(die.pips) } else { 0 })
      == dice.sum(die => if mapped_next(die.place, shutters) == room { die.pips - 1 } else { 0 })
  }

  // No setting of the shutters makes heat out of nothing, or keeps it for ever.
  claim result.sum(die => Int(die.pips)) <= dice.sum(die => Int(die.pips)) - dice.size

  dice.filter_map(die => die.after_step(shutters))
}
