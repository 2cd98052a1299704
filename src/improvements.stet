// What tips can buy in a week. A single day is played with none of it.
import ./hypocaust { Furnace }

pub table Improvement | title: Str      | price: Size {
  woodshed            | "Woodshed"      | 10
  porch_furnace       | "Porch furnace" | 20
  bellows             | "Bellows"       | 35
}

// Those that the player owns.
pub data Improvements { woodshed: Bool = false, porch_furnace: Bool = false, bellows: Bool = false }

// What they cost together, at the prices in README.md.
pub spec fn listed_worth(owned: Improvements) -> Int {
  (if owned.woodshed { 10 } else { 0 })
    + (if owned.porch_furnace { 20 } else { 0 })
    + (if owned.bellows { 35 } else { 0 })
}

pub fn Improvements.has(self, improvement: Improvement) -> Bool {
  match improvement {
    :woodshed => @woodshed
    :porch_furnace => @porch_furnace
    :bellows => @bellows
  }
}

pub fn Improvements.add(edit self, improvement: Improvement) {
  match improvement {
    :woodshed => @woodshed = true
    :porch_furnace => @porch_furnace = true
    :bellows => @bellows = true
  }
}

pub fn Improvements.logs_per_fire(self) -> Int {
  if @woodshed { 2 } else { 3 }
}

pub fn Improvements.has_furnace(self, furnace: Furnace) -> Bool {
  furnace != :porch or @porch_furnace
}
