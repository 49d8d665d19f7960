// Works out which hauls are worth making, for the player to read.
import ./cargo
import ./clock
import ./game { Game }
import ./menu { Dish, Good }
import ./ship { Hull, Ship }
import ./voyage

pub data Trade { good: Good, from: Dish, to: Dish, ask: Int, bid: Int }

pub fn Trade.margin(self) -> Int { @bid - @ask }

// Every good that one of these ports makes and another wants, at the present prices.
pub fn among(dishes: [Dish], game: Game) -> List<Trade> {
  var found = List<Trade>()
  for from in dishes {
    good = from.makes else continue
    ask = game.ports[from].stall(good).ask()
    for to in dishes.filter(dish => dish.is_buyer_of(good)) {
      found.push(Trade { good, from, to, ask, bid: game.ports[to].stall(good).bid })
    }
  }

  found
}

// Each good that this route offers, with each stop that has a use for it. Unlike `among`, this
// counts warehouses. A ship may never make some of these hauls, and a Forecast says which it would.
pub fn possible_hauls(route: [Dish], game: Game) -> List<(Good, Dish)> {
  goods = route.flat_map(stop => game.ports[stop].supplies())
  var found = List<(Good, Dish)>()
  for good in Set.of(goods) {
    for stop in route.filter(it => game.ports[it].has_use_for(good)) { found.push((good, stop)) }
  }

  found
}

pub fn needs_route(ship: Ship, game: Game) -> Bool {
  route = ship.voyage.route
  if ship.voyage.is_recalled { return false }
  can_deliver = ship.hold.goods().any(good => route.any(it => game.ports[it].has_use_for(good)))
  is_told_to_load = not cargo.goods_to_load(ship.voyage.cargo_orders).is_empty()
  route.size < 2
    or (possible_hauls(route, game).is_empty() and not can_deliver and not is_told_to_load)
}

pub fn first_idle_ship(game: Game) -> Int? {
  game.ships.find_where(ship => needs_route(ship, game))
}

// How long one lap of a route takes once the dishes have come to rest, if they then stay there.
pub fn lap_seconds(route: [Dish], hull: Hull, game: Game) -> Int {
  var ticks = 0
  for i, stop in route {
    distance = game.resting_place(stop).distance_to(game.resting_place(route[(i + 1) % route.size]))
    ticks += flight_ticks(distance, hull) + voyage.docking_ticks
  }

  clock.seconds_in(ticks)
}

// How long the last ship would take to reach the sugar bowl, if they were all called home now.
pub fn seconds_from_home(game: Game) -> Int {
  bowl = game.ports[:sugar].place
  trips = game.ships.filter(ship => not ship.voyage.is_home()).map(ship => {
    ship.voyage.call_ticks_left() + flight_ticks(ship.voyage.place.distance_to(bowl), ship.hull)
  })

  clock.seconds_in(trips.max() else 0)
}

fn flight_ticks(distance: F64, hull: Hull) -> Int {
  (distance / hull.speed).ceil().to_int_clamped()
}
