// Carries out the player's orders. ../orders.stet says what they cost, and when they're allowed.
part of game

// The refit that a ship's card offers to undo. Its cargo may still be in the way.
pub fn Game.refit_to_undo(self, index: Int) -> Refit? {
  refit = try @ships.get(index)?.last_refit
  if @tick - refit.tick < clock.undo_ticks and not @is_over() { refit } else { none }
}

// Returns false if the order is refused.
pub fn Game.obey(edit self, order: Order) -> Bool {
  claim result == order.is_allowed_in(old self)
  claim if result {
    order.price_in(old self) == old @bowl - @bowl
  } else {
    identical(self, old self)
  }

  // The coffee settles the score.
  claim if old @is_over() { not result }

  // An order does what it says, to just the ships that it's for.
  claim if result { order.was_carried_out(old self, self) }
  claim @ships.size == old @ships.size + (if result and order == :buy_ship { 1 } else { 0 })
  claim every i, before in old @ships { order.is_for_ship(i) or identical(@ships[i], before) }

  // It does nothing else to them, and nothing to any port but its own.
  claim every i, before in old @ships { order.has_left_the_rest(before, @ships[i]) }
  claim every dish, before in old @ports {
    order.is_for_port(dish) or identical(@ports[dish], before)
  }

  claim if order is :refit(_) | :undo_refit(_) { @has_table_of(old self) }

  // No order changes the time, a price or what's in a warehouse, or takes a warehouse away.
  claim @tick == old @tick
  claim every dish, before in old @ports {
    @ports.get(dish) is some(port) and port.has_wares_of(before)
  }

  // No order moves a ship, cuts its call short, or touches its cargo or its takings.
  claim every i, before in old @ships {
    @ships[i].voyage.has_only_turned(before.voyage) and @ships[i].has_same_load(before)
  }

  price = order.price_in(self) else return false
  if price > @bowl { return false }
  @bowl -= price
  match order {
    :buy_ship => @launch_ship()
    :refit(index) => @ships[index].refit(@tick)
    :undo_refit(index) => @ships[index].undo_refit()
    :set_route(index, stops) => @ships[index].voyage.follow(stops)
    :set_cargo(index, orders) => @ships[index].voyage.set_cargo_orders(orders)
    :bank(index) => @ships[index].voyage.bank()
    :recall => for edit ship in @ships { ship.voyage.recall() }
    :resume => for edit ship in @ships { ship.voyage.resume() }
    :build_warehouse(dish) => @ports[dish].warehouse = Warehouse {}
    :stockpile(dish, good) => @ports[dish].set_stockpiling(good)
    :open_warehouse(dish) => @ports[dish].set_stockpiling(none)
  }

  true
}
