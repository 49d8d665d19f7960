// The dinner ends, and the ships that are home sell up.
part of game

fn Game.pour_coffee(edit self) {
  claim every dish: Dish { @has_warehouse(dish) == (old self).has_warehouse(dish) }
  claim every dish: Dish { @keeps_warehouse_of(old self, dish) }
  claim if old @has_ship_home() { @has_ship_home() } else { @bowl == old @bowl }
  claim @bowl - old @bowl == @paid_in() - old @paid_in()
  claim @ships.size == old @ships.size
  claim every i, ship in @ships { ship.voyage.is_home() or identical(ship, (old @ships)[i]) }
  claim every i, ship in @ships { identical(ship.voyage, (old @ships)[i].voyage) }
  claim every dish, port in @ports { identical(port.place, (old @ports)[dish].place) }

  // The bowl pays its own prices, which sink as they do anywhere.
  claim 2 * (@bowl - old @bowl)
    == old @ports[:sugar].twice_the_climbs() - @ports[:sugar].twice_the_climbs()

  for edit ship in @ships {
    if ship.voyage.is_home() { ship.sell_up(edit @ports[:sugar], edit @bowl, @tick) }
  }
}
