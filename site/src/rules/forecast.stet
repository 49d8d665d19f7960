// Works out what a ship would deliver and earn on a route, by having its captain sail copies of the
// ports.
import ./captain { Move, Outlook }
import ./cargo { CargoOrders }
import ./clock
import ./game { Game }
import ./menu { Dish, Good }
import ./ship { Ship }
import ./trades
import ./voyage { Voyage }

const laps = 3

// Far more than a captain can spend at one call.
const money_enough = 1_000_000

// `earnings` is for a minute, to the nearest ten, and is negative for a loss.
pub data Forecast { hauls: List<(Good, Dish)>, left_behind: List<Good>, earnings: Int }

data Call { tick: Int, stop: Dish, moves: List<Move>, takings: Int }

pub fn Forecast.new(route: [Dish], orders: CargoOrders, ship: Ship, game: Game) -> Forecast {
  calls = rehearse(route, orders, ship, game)
  moves = calls.flat_map(call => call.moves.map(move => (call.stop, move)))

  // Hauls go by where the route first offers their good, and then by their stop.
  offered = route.flat_map(stop => game.ports[stop].supplies())
  var hauls = List<(Good, Dish)>()
  for good in Set.of(ship.hold.goods().filter(it => not offered.has(it)) + offered) {
    for stop in route.filter(it => is_delivered(good, it, moves)) { hauls.push((good, stop)) }
  }

  hauls.sort_by(((good, stop)) => not comes_only_from_aboard(good, stop, moves))
  possible = trades.possible_hauls(route, game)
  left_behind = Good.all.filter(good => {
    possible.any(haul => haul.0 == good) and not hauls.any(haul => haul.0 == good)
  })

  // The first lap isn't counted, since it starts with whatever happens to be aboard.
  takings = calls[route.size + 1..].sum(call => call.takings)
  ticks = calls[laps * route.size].tick - calls[route.size].tick
  Forecast { hauls, left_behind, earnings: rate_a_minute(takings, ticks) }
}

fn rate_a_minute(takings: Int, ticks: Int) -> Int {
  require ticks > 0

  // It's the nearest ten, and a half goes away from zero.
  spec error = result * ticks - takings * clock.ticks_per_minute
  claim result % 10 == 0
  claim if takings >= 0 { -5 * ticks < error <= 5 * ticks } else { -5 * ticks <= error < 5 * ticks }

  tens = (takings.abs() * clock.ticks_per_minute + 5 * ticks) / (10 * ticks)
  if takings < 0 { -10 * tens } else { 10 * tens }
}

// The calls from one at the first stop at this very tick to the one there that ends the last lap.
// Nothing else happens meanwhile, except that prices drift.
fn rehearse(route: [Dish], orders: CargoOrders, ship: Ship, game: Game) -> List<Call> {
  var ports = Map.of(route, stop => (stop, game.ports[stop])), hold = copy ship.hold
  for stop in route { ports[stop].place = game.resting_place(stop) }
  var trip = Voyage(ports[route[0]].place), tick = game.tick
  trip.follow(route)
  var calls = List<Call>()
  while calls.size <= laps * route.size {
    here = trip.port
    if trip.advance(ports[here].place, ship.hull.speed) {
      var cash = money_enough
      outlook = Outlook.along(route, orders, here, ports)
      moves = captain.trade(edit ports[here], edit hold, edit cash, outlook)
      calls.push(Call { tick, stop: here, moves, takings: cash - money_enough })
    }

    tick += 1
    if tick % clock.ticks_per_second == 0 {
      for stop in route { ports[stop].recover(none) }
    }
  }

  calls
}

fn is_delivered(good: Good, stop: Dish, moves: [(Dish, Move)]) -> Bool {
  moves.has((stop, :delivered_from_hold(good)))
    or moves.has((stop, :delivered_from_warehouse(good)))
}

// Once more of a good has been loaded, there's no telling it from what was already aboard.
fn comes_only_from_aboard(good: Good, stop: Dish, moves: [(Dish, Move)]) -> Bool {
  first_load = moves.find_where(move => move.1 == :loaded(good)) else moves.size
  not moves[first_load..].has((stop, :delivered_from_hold(good)))
    and not moves.has((stop, :delivered_from_warehouse(good)))
}

expect [-625, -624, -5, -4, 4, 5, 625].map(rate => rate_a_minute(rate, 600))
  == [-630, -620, -10, 0, 0, 10, 630]
