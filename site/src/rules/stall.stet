import ./hold { Hold }
import ./menu { Good }

// Where one good is traded in one port. Its prices form a ladder: buying a crumb pays for the rung
// above and climbs to it, and selling one is paid for the present rung and steps down.
pub type Stall { pub readonly good: Good, pub readonly bid: Size }

pub fn Stall.new(good: Good, bid: Size) -> Stall { Stall { good, bid } }

pub fn Stall.ask(self) -> Int { @bid + 1 }

// Buys one crumb, and returns false if there isn't the room or the cash.
pub fn Stall.buy(edit self, edit hold: Hold, edit cash: Int) -> Bool {
  claim result == (old cash > old @bid and old hold.room() > 0)
  claim if result {
    @bid == old @bid + 1
      and cash == old cash - @bid
      and hold.count(@good) == old hold.count(@good) + 1
  } else {
    identical(self, old self) and identical(hold, old hold) and cash == old cash
  }

  if cash < @ask() or not hold.load(@good) { return false }
  cash -= @ask()
  @bid += 1
  true
}

// Sells one crumb, and returns false if there's none aboard or the price has sunk to nothing.
pub fn Stall.sell(edit self, edit hold: Hold, edit cash: Int) -> Bool {
  claim result == (old @bid > 0 and old hold.count(@good) > 0)
  claim if result {
    @bid == old @bid - 1
      and cash == old cash + old @bid
      and hold.count(@good) == old hold.count(@good) - 1
  } else {
    identical(self, old self) and identical(hold, old hold) and cash == old cash
  }

  if @bid == 0 or not hold.unload(@good) { return false }
  cash += @bid
  @bid -= 1
  true
}

// Moves the price a tenth of the way back to its usual level, and by at least one grain.
pub fn Stall.recover(edit self, usual: Size) {
  claim if old @bid < usual { old @bid < @bid <= usual }
  claim if old @bid > usual { usual <= @bid < old @bid }
  claim if old @bid == usual { @bid == usual }

  if @bid < usual { @bid += (usual - @bid + 9) / 10 } else { @bid -= (@bid - usual + 9) / 10 }
}

// The cost of climbing from the foot of the ladder to this rung, doubled so that it needs no
// division.
pub spec fn twice_the_climb(rung: Int) -> Int { rung * (rung + 1) }
