// Decides which ships have nothing to do.
import ./cargo
import ./game { Game }
import ./ship { Ship }
import ./trades

pub fn needs_route(ship: Ship, game: Game) -> Bool {
  route = ship.voyage.route
  if ship.voyage.is_recalled { return false }
  can_deliver = ship.hold.goods().any(good => route.any(it => game.ports[it].has_use_for(good)))
  is_told_to_load = not cargo.goods_to_load(ship.voyage.cargo_orders).is_empty()
  route.size < 2
    or (trades.possible_hauls(route, game).is_empty() and not can_deliver and not is_told_to_load)
}

pub fn first_idle_ship(game: Game) -> Int? {
  game.ships.find_where(ship => needs_route(ship, game))
}
