// Works out which hauls are worth making, for the player to read.
import ./clock
import ./game { Game }
import ./menu { Dish, Good }
import ./ship { Hull }
import ./voyage

pub data Trade { good: Good, from: Dish, to: Dish, ask: Int, bid: Int }

pub fn Trade.margin(self) -> Int { @bid - @ask }

// Every good that one of these ports makes and another wants, at the present prices.
pub fn among(dishes: [Dish], game: Game) -> List<Trade> {
  var found = List<Trade>()
  for from in dishes {
    good = from.makes else continue
    ask = game.ports[from].stall(good).ask()
    for to in dishes.filter(dish => dish.is_buyer_of(good)) {
      found.push(Trade { good, from, to, ask, bid: game.ports[to].stall(good).bid })
    }
  }

  found
}

// How long one lap of a route takes while the dishes stay where they are.
pub fn lap_seconds(route: [Dish], hull: Hull, game: Game) -> Int {
  var ticks = 0
  for i, stop in route {
    distance = game.ports[stop].place.distance_to(game.ports[route[(i + 1) % route.size]].place)

    // Casting off takes a tick of its own.
    ticks += flight_ticks(distance, hull) + voyage.docking_ticks + 1
  }

  clock.seconds_in(ticks)
}

// How long the last ship would take to reach the sugar bowl, if they all turned for it now.
pub fn seconds_from_home(game: Game) -> Int {
  bowl = game.ports[:sugar].place
  flights = game.ships.map(ship => flight_ticks(ship.voyage.place.distance_to(bowl), ship.hull))
  clock.seconds_in(flights.max() else 0)
}

fn flight_ticks(distance: F64, hull: Hull) -> Int {
  (distance / hull.speed).ceil().to_int_clamped()
}
