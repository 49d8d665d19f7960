// Helpers that have to reach inside a Ship.
import ./menu { Good }

pub fn laden(hull: Hull, cargo: [(Good, Int)]) -> Ship {
  var hold = Hold(hull.capacity)
  for (good, count) in cargo {
    for _ in 0..count { expect hold.load(good) }
  }

  Ship { ..Ship("Peppercorn", Point {}), hull, hold }
}

pub fn with_takings(take ship: Ship, strongbox: Size) -> Ship { Ship { ..ship, strongbox } }

pub fn without_refit_record(ship: Ship) -> Ship { Ship { ..ship, last_refit: none } }
