// Times the flights that the page quotes to the player.
import ./clock
import ./game { Game }
import ./menu { Dish }
import ./ship { Hull }
import ./voyage

// How long one lap of a route takes once the dishes have come to rest, if they then stay there.
pub fn lap_seconds(route: [Dish], hull: Hull, game: Game) -> Int {
  var ticks = 0
  for i, stop in route {
    distance = game.resting_place(stop).distance_to(game.resting_place(route[(i + 1) % route.size]))
    ticks += flight_ticks(distance, hull) + voyage.docking_ticks
  }

  clock.seconds_in(ticks)
}

// How long the last ship would take to reach the sugar bowl, if they were all called home now.
pub fn seconds_from_home(game: Game) -> Int {
  bowl = game.ports[:sugar].place
  trips = game.ships.filter(ship => not ship.voyage.is_home()).map(ship => {
    ship.voyage.call_ticks_left() + flight_ticks(ship.voyage.place.distance_to(bowl), ship.hull)
  })

  clock.seconds_in(trips.max() else 0)
}

fn flight_ticks(distance: F64, hull: Hull) -> Int {
  (distance / hull.speed).ceil().to_int_clamped()
}
