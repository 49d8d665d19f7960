// Everything that the player can do, what it costs, and when it's allowed.
import ./cargo { CargoOrders, StopOrders }
import ./game { Game, ship_names }
import ./menu { Dish, Good }
import ./port { Port }
import ./ship { Refit, Ship }

pub const warehouse_price = 400

// Each ship costs this much more than the one before.
const ship_price_step = 500

// A ship is known by its position in the fleet, which never changes.
pub type Order =
  | buy_ship
  | refit(ship: Int)
  | undo_refit(ship: Int)
  | set_route(ship: Int, stops: List<Dish>)
  | set_cargo(ship: Int, orders: CargoOrders)
  | bank(ship: Int)
  | recall
  | resume
  | build_warehouse(Dish)
  | stockpile(dish: Dish, good: Good)
  | open_warehouse(Dish)

// This is none for an order that makes no sense now, whatever is in the bowl. A refund is negative.
pub fn Order.price_in(self, game: Game) -> Int? {
  claim if result is some(price) { (price < 0) == (self is :undo_refit(_)) }

  if game.is_over() or not @makes_sense_in(game) { return none }
  match self {
    :buy_ship => ship_price_step * game.ships.size
    :refit(ship) => game.ships[ship].hull.larger().map(hull => Int(hull.refit_price))
    :undo_refit(ship) => -Int(game.ships[ship].hull.refit_price)
    :build_warehouse(_) => warehouse_price
    else => 0
  }
}

pub fn Order.is_allowed_in(self, game: Game) -> Bool {
  @price_in(game) is some(price) and price <= game.bowl
}

pub spec fn Order.is_for_ship(self, index: Int) -> Bool {
  match self {
    :refit(ship) | :undo_refit(ship) => ship == index
    :set_route(ship, _) | :set_cargo(ship, _) | :bank(ship) => ship == index
    :recall | :resume => true
    else => false
  }
}

pub spec fn Order.is_for_port(self, dish: Dish) -> Bool {
  match self {
    :build_warehouse(it) | :stockpile(it, _) | :open_warehouse(it) => it == dish
    else => false
  }
}

// What an order has to leave as it was, even on a ship that it's for.
pub spec fn Order.has_left_the_rest(self, before: Ship, after: Ship) -> Bool {
  (was, now) = (before.voyage, after.voyage)
  is_for_hull = self is :refit(_) | :undo_refit(_)
  (if is_for_hull { after.differs_only_in_hull(before) } else { after.has_same_hull(before) })
    and (self is :set_route(_, _) or now.has_route_of(was))
    and (self is :set_route(_, _) | :set_cargo(_, _)
      or identical(now.cargo_orders, was.cargo_orders))
    and (self is :set_route(_, _) | :recall | :resume or now.is_recalled == was.is_recalled)
    and (self is :set_route(_, _) | :recall | :bank(_) or now.has_course_of(was))
    and (self is :set_route(_, _) or not was.is_home() or now.has_course_of(was))
}

pub spec fn Order.was_carried_out(self, before: Game, after: Game) -> Bool {
  match self {
    :buy_ship => after.ships.last() is some(ship)
      and ship.voyage.is_home()
      and identical(ship.voyage.place, after.ports[:sugar].place)
      and ship.hold.total() == 0
      and ship.hull == :skiff
      and ship.last_refit is none
      and ship.voyage.route.is_empty()
    :refit(index) => before.ships.get(index) is some(ship)
      and after.ships.get(index)?.hull == ship.hull.larger()
      and after.ships.get(index)?.last_refit == Refit { tick: before.tick, old_hull: ship.hull }
    :undo_refit(index) => before.ships.get(index)?.last_refit is some(refit)
      and after.ships.get(index) is some(ship)
      and ship.hull == refit.old_hull
      and ship.last_refit is none
    :set_route(index, stops) => after.ships.get(index)?.voyage is some(voyage)
      and voyage.route == stops
      and stops.first() is some(first)
      and voyage.is_sent_to(first)
      and not voyage.is_recalled
      and voyage.cargo_orders.is_empty()
    :set_cargo(index, orders) =>
      after.ships.get(index) is some(ship) and identical(ship.voyage.cargo_orders, orders)
    :bank(index) => after.ships.get(index) is some(ship) and ship.voyage.is_sent_home()
    :recall => every ship in after.ships { ship.voyage.is_recalled and ship.voyage.is_sent_home() }
    :resume => every ship in after.ships { not ship.voyage.is_recalled }
    :build_warehouse(dish) | :open_warehouse(dish) =>
      after.has_warehouse(dish) and after.ports[dish].warehouse?.stockpiling is none
    :stockpile(dish, good) => after.ports.get(dish)?.warehouse?.stockpiling == good
  }
}

fn Order.makes_sense_in(self, game: Game) -> Bool {
  match self {
    :buy_ship => game.ships.size < ship_names.size
    :refit(ship) | :bank(ship) => 0 <= ship < game.ships.size
    :undo_refit(ship) => game.refit_to_undo(ship) is not none and game.ships[ship].fits_old_hull()
    :set_route(ship, stops) => 0 <= ship < game.ships.size and is_route(stops, game)
    :set_cargo(index, orders) => game.ships.get(index) is some(ship) and orders.all((stop, it) => {
      ship.voyage.route.has(stop) and can_be_given_at(game.ports[stop], it)
    })
    :recall | :resume => true
    :build_warehouse(dish) =>
      dish != :sugar and game.ports.has(dish) and not game.has_warehouse(dish)
    :stockpile(dish, _) | :open_warehouse(dish) => game.has_warehouse(dish)
  }
}

fn is_route(stops: [Dish], game: Game) -> Bool {
  stops.size >= 2 and Set.of(stops).size == stops.size and stops.all(stop => game.ports.has(stop))
}

fn can_be_given_at(port: Port, orders: StopOrders) -> Bool {
  if port.dish == :sugar { return false }
  if orders.load is :up_to(_, good) { port.can_be_told_to_load(good) } else { true }
}
