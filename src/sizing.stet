// Converts between portions, feet and trays. Harvests round down, and needs round up.

import ./farm { Harvest, Seedlings }

pub fn whole_portions(harvest: Harvest, feet: Int) -> Int {
  require feet >= 0
  claim result * 100 <= feet * harvest.portions_per_foot.units < (result + 1) * 100

  feet * harvest.portions_per_foot.units / 100
}

// The fewest feet that yield this many portions.
pub fn feet_to_yield(harvest: Harvest, portions: Int) -> Int {
  require portions >= 0
  claim result >= 0
  claim (result - 1) * harvest.portions_per_foot.units
    < portions * 100
    <= result * harvest.portions_per_foot.units

  (portions * 100).ceil_div(harvest.portions_per_foot.units)
}

// The most feet that these trays can fill.
pub fn feet_from_trays(seedlings: Seedlings, trays: Int) -> Int {
  require trays >= 0

  trays * seedlings.cells_per_tray * 100 / seedlings.cells_per_foot.units
}

// The fewest trays that fill these feet.
pub fn trays_to_fill(seedlings: Seedlings, feet: Int) -> Int {
  require feet >= 0
  claim result * seedlings.cells_per_tray * 100 >= feet * seedlings.cells_per_foot.units

  (feet * seedlings.cells_per_foot.units).ceil_div(seedlings.cells_per_tray * 100)
}
