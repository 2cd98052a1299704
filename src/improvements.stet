// What tips can buy in a week. A single day is played with none of it.
import ./hypocaust { Furnace }

pub table Improvement | key: Char | title: Str      | price: Size | effect: Str {
  woodshed            | '1'       | "Woodshed"      | 10          | "Every fire burns 2 logs."
  porch_furnace       | '2'       | "Porch furnace" | 20          | "A third furnace, key p, feeds room 6."
  bellows             | '3'       | "Bellows"       | 35          | "+ and - turn one die an hour by a pip."
}

// Those that the player owns.
pub data Improvements { woodshed: Bool = false, porch_furnace: Bool = false, bellows: Bool = false }

// What they cost together, at the prices in README.md.
pub spec fn listed_worth(owned: Improvements) -> Int {
  (if owned.woodshed { 10 } else { 0 })
    + (if owned.porch_furnace { 20 } else { 0 })
    + (if owned.bellows { 35 } else { 0 })
}

pub fn Improvements.has(self, improvement: Improvement) -> Bool {
  match improvement {
    :woodshed => @woodshed
    :porch_furnace => @porch_furnace
    :bellows => @bellows
  }
}

pub fn Improvements.add(edit self, improvement: Improvement) {
  match improvement {
    :woodshed => @woodshed = true
    :porch_furnace => @porch_furnace = true
    :bellows => @bellows = true
  }
}

pub fn Improvements.logs_per_fire(self) -> Int {
  if @woodshed { 2 } else { 3 }
}

pub fn Improvements.has_furnace(self, furnace: Furnace) -> Bool {
  furnace != :porch or @porch_furnace
}
