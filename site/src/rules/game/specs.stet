// What the claims about a dinner are written in. The game never runs any of this.
part of game

// Everything but the bowl and the ships is the same.
pub spec fn Game.has_table_of(self, before: Game) -> Bool {
  @tick == before.tick
    and identical(@evening, before.evening)
    and identical(@ports, before.ports)
    and identical(@chronicle, before.chronicle)
}

// A port that stays is untouched, and a new one has no warehouse.
spec fn are_kept_or_new(ports: Ports, before: Ports) -> Bool {
  every dish, port in ports {
    if before.has(dish) {
      identical(port, before[dish])
    } else {
      port.dish == dish and port.warehouse is none
    }
  }
}

spec fn Game.warehouse_at(self, dish: Dish) -> Warehouse? { @ports.get(dish)?.warehouse }

spec fn Game.has_warehouses_of(self, before: Game) -> Bool {
  every dish: Dish { identical(@warehouse_at(dish), before.warehouse_at(dish)) }
}

spec fn Game.keeps_warehouse_of(self, before: Game, dish: Dish) -> Bool {
  opaque

  (was, now) = (before.warehouse_at(dish), @warehouse_at(dish))
  (now is none) == (was is none)
    and now?.stockpiling == was?.stockpiling
    and (identical(now, was) or any ship in @ships { ship.voyage.is_at(dish) })
}

spec fn Game.has_ship_home(self) -> Bool {
  any ship in @ships { ship.voyage.is_home() }
}

spec fn Game.paid_in(self) -> Int { @ships.sum(ship => ship.paid_in()) }

spec fn Game.has_flown_from(self, before: [Ship]) -> Bool {
  @ships.size == before.size and every i, ship in @ships {
    ship.voyage.is_a_tick_after(before[i].voyage, @ports, before[i].hull.speed)
  }
}
