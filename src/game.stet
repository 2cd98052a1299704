// One day at the baths. A round of the game is one of the day's hours.
import ./hypocaust { Die, Room, Shutters }

// What's left of the night's fires.
const embers = [Die { pips: 5, place: :under(1) }, Die { pips: 3, place: :under(2) }]

pub type Game { pub readonly floor: List<Die>, pub readonly shutters: Shutters = [:east; 6] }

pub fn Game.new() -> Game { Game { floor: copy embers[..] } }

pub fn Game.heat(self, room: Room) -> Int { hypocaust.heat(@floor, room) }

pub fn Game.end_hour(edit self) { @floor = hypocaust.creep(@floor, @shutters) }
