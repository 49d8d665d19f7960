// Works out what a ship would deliver on a route, by having its captain sail copies of the ports.
import ./captain { Move, Outlook }
import ./clock
import ./game { Game }
import ./menu { Dish, Good }
import ./ship { Ship }
import ./trades
import ./voyage { Voyage }

const laps = 3

// Far more than a captain can spend at one call.
const money_enough = 1_000_000

pub data Forecast { hauls: List<(Good, Dish)>, left_behind: List<Good> }

pub fn Forecast.new(route: [Dish], ship: Ship, game: Game) -> Forecast {
  moves = rehearse(route, ship, game)

  // Hauls go by where the route first offers their good, and then by their stop.
  offered = route.flat_map(stop => game.ports[stop].supplies())
  var hauls = List<(Good, Dish)>()
  for good in Set.of(ship.hold.goods().filter(it => not offered.has(it)) + offered) {
    for stop in route.filter(it => is_delivered(good, it, moves)) { hauls.push((good, stop)) }
  }

  hauls.sort_by(((good, stop)) => not comes_only_from_aboard(good, stop, moves))
  possible = trades.possible_hauls(route, game)
  left_behind = Good.all.filter(good => {
    possible.any(haul => haul.0 == good) and not hauls.any(haul => haul.0 == good)
  })

  Forecast { hauls, left_behind }
}

// The captain's moves and where each was made, from a call at the first stop at this very tick to
// the call there that ends the last lap. Nothing else happens meanwhile, except that prices drift.
fn rehearse(route: [Dish], ship: Ship, game: Game) -> List<(Dish, Move)> {
  var ports = Map.of(route, stop => (stop, game.ports[stop])), hold = copy ship.hold
  var trip = Voyage(ports[route[0]].place), tick = game.tick
  trip.follow(route)
  var moves = List<(Dish, Move)>(), calls_left = laps * route.size + 1
  while calls_left > 0 {
    here = trip.port
    if trip.advance(ports[here].place, ship.hull.speed) {
      var cash = money_enough
      outlook = Outlook.along(route, Map(), here, ports)
      moves += captain.trade(edit ports[here], edit hold, edit cash, outlook).map(it => (here, it))
      calls_left -= 1
    }

    tick += 1
    if tick % clock.ticks_per_second == 0 {
      for stop in route { ports[stop].recover(none) }
    }
  }

  moves
}

fn is_delivered(good: Good, stop: Dish, moves: [(Dish, Move)]) -> Bool {
  moves.has((stop, :delivered_from_hold(good)))
    or moves.has((stop, :delivered_from_warehouse(good)))
}

// Once more of a good has been loaded, there's no telling it from what was already aboard.
fn comes_only_from_aboard(good: Good, stop: Dish, moves: [(Dish, Move)]) -> Bool {
  first_load = moves.find_where(move => move.1 == :loaded(good)) else moves.size
  not moves[first_load..].has((stop, :delivered_from_hold(good)))
    and not moves.has((stop, :delivered_from_warehouse(good)))
}
