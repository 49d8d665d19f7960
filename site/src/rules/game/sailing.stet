// Each ship in turn flies a step or stays in port, and trades if it has just docked.
part of game

fn Game.sail_fleet(edit self) {
  claim @has_flown_from(old @ships)
  claim every dish: Dish { @has_warehouse(dish) == (old self).has_warehouse(dish) }
  claim every dish: Dish { @keeps_warehouse_of(old self, dish) }
  claim @bowl <= old @bowl or @has_ship_home()
  claim @bowl - old @bowl == @paid_in() - old @paid_in()
  claim @ships.size == old @ships.size
  claim every i, ship in @ships { ship.has_traded_only_in_port((old @ships)[i]) }

  for index in 0..@ships.size {
    // The ships before this one have had their turn, and the others are still as they were.
    invariant every i, ship in @ships {
      if i < index {
        ship.voyage.is_a_tick_after((old @ships)[i].voyage, @ports, (old @ships)[i].hull.speed)
      } else {
        identical(ship, (old @ships)[i])
      }
    }

    invariant @bowl <= old @bowl or any i in 0..index { @ships[i].voyage.is_home() }
    invariant every dish: Dish {
      identical(@warehouse_at(dish), (old self).warehouse_at(dish))
        or any i in 0..index { @ships[i].voyage.is_at(dish) }
    }

    @sail(index)
  }
}

fn Game.sail(edit self, index: Int) {
  require 0 <= index < @ships.size
  spec before = old @ships[index]
  spec dish = before.voyage.port
  claim @ships.size == old @ships.size and @ports.has(dish)
  claim books(@ports[dish], @ships[index].hold, @ships[index].strongbox + @bowl)
    == books((old @ports)[dish], before.hold, before.strongbox + old @bowl)
  claim @bowl - old @bowl == @paid_in() - old @paid_in()
  claim @ships[index].has_traded_only_in_port(before)
  claim cargo.at(dish, before.voyage.cargo_orders).were_kept(before.hold, @ships[index].hold)
  claim @ships[index].voyage.is_a_tick_after(before.voyage, @ports, before.hull.speed)
  claim @ships[index].voyage.is_at(dish) or identical(@ports[dish], (old @ports)[dish])

  // No stock is sold to its own plate that this ship could load for a stop that pays more.
  claim before Port.sell_stored(market, good, _) {
    not before.voyage.could_sell_dearer(good, market, old @ports)
  }

  // No other ship or port is touched.
  claim every i, ship in @ships { i == index or identical(ship, (old @ships)[i]) }
  claim every other: Dish {
    other == dish or identical(@ports.get(other), (old @ports).get(other))
  }

  edit ship = @ships[index]
  here = ship.voyage.port
  if not ship.voyage.advance(@ports[here].place, ship.hull.speed) { return }
  outlook = Outlook.along(ship.voyage.route, ship.voyage.cargo_orders, here, @ports)
  ship.call_at(edit @ports[here], edit @bowl, outlook, @tick)
}
