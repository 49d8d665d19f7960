// The rules of trade, as books that no trade may change. This is only for proofs.
import ./hold { Hold }
import ./menu { Good }
import ./port { Port, dearer_climbs_cost_more }

// A sold-out price is what a good would fetch once all of it was sold, from the hold and the
// warehouse. It stays the same only if each crumb that's traded moves the price by one.
// The sugar is the trader's cash and the cost of climbing to every price. It stays the same only if
// each crumb is paid for at its own rung.
pub spec data Books {
  sold_out_prices: List<Int>,
  twice_the_sugar: Int,
  has_warehouse: Bool,
  stockpiling: Good?,
}

pub spec fn books(port: Port, hold: Hold, cash: Int) -> Books {
  Books {
    sold_out_prices: Good.all.map(good => sold_out_price(good, port, hold)),
    twice_the_sugar: 2 * cash + port.twice_the_climbs(),
    has_warehouse: port.warehouse is not none,
    stockpiling: port.warehouse?.stockpiling,
  }
}

pub spec fn cargo(good: Good, port: Port, hold: Hold) -> Int {
  hold.count(good) + port.stored(good)
}

pub spec fn sold_out_price(good: Good, port: Port, hold: Hold) -> Int {
  port.stall(good).bid - cargo(good, port, hold)
}

// What equal books mean to the player, after one call at a port or any number in the same instant.
pub proof fn trade_is_fair(
  port: Port,
  hold: Hold,
  cash: Int,
  port_after: Port,
  hold_after: Hold,
  cash_after: Int,
) {
  require books(port_after, hold_after, cash_after) == books(port, hold, cash)

  // Each crumb that's bought raises its price by one, and each that's sold lowers it by one.
  claim every good: Good {
    port_after.stall(good).bid - port.stall(good).bid
      == cargo(good, port_after, hold_after) - cargo(good, port, hold)
  }

  // Nobody ends up with more cash, unless they end up with less of some good.
  spec has_kept_cargo = every good: Good {
    cargo(good, port_after, hold_after) >= cargo(good, port, hold)
  }

  claim if has_kept_cargo { cash_after <= cash }

  prove every good: Good {
    sold_out_price(good, port_after, hold_after) == sold_out_price(good, port, hold)
  }

  if has_kept_cargo { dearer_climbs_cost_more(port, port_after) }
}
