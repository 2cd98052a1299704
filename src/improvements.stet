// What tips can buy in a week. A single day is played with none of it.

// Those that the player owns.
pub data Improvements { woodshed: Bool = false }

pub fn Improvements.logs_per_fire(self) -> Int {
  if @woodshed { 2 } else { 3 }
}
