// What tips can buy in a week. A single day is played with none of it.
import ./hypocaust { Furnace }

// Those that the player owns.
pub data Improvements { woodshed: Bool = false, porch_furnace: Bool = false, bellows: Bool = false }

pub fn Improvements.logs_per_fire(self) -> Int {
  if @woodshed { 2 } else { 3 }
}

pub fn Improvements.has_furnace(self, furnace: Furnace) -> Bool {
  furnace != :porch or @porch_furnace
}
