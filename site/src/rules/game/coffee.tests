import ../ship { laden }

test "sugar that's still aloft at coffee doesn't count" {
  var game = Game(1)
  game.run_until(Course.dessert.starts_at())
  game.ships[0].voyage.follow([:cream, :tart])
  game.run_until(clock.coffee_tick - 1)
  game.ships[0].voyage.recall()
  for _ in 0..300 { game.step() }

  // The bowl paid 21 to 28 a crumb for the first load of cream.
  expect game.bowl == 700 - 196 and game.sugar_aloft() > 1000 and game.tick == clock.coffee_tick
}

// A skiff with this much butter, docked at a dish and waiting for orders.
fn moored(dish: Dish, butter: Int, game: Game) -> Ship {
  var ship = laden(:skiff, [(:butter, butter)])
  ship.voyage.follow([dish])
  while ship.voyage.motion != :docked(0) {
    _ = ship.voyage.advance(game.ports[dish].place, ship.hull.speed)
  }

  ship
}

test "at coffee, every ship that's home sells its cargo, and no other does" {
  var game = Game(1)
  game.run_until(clock.coffee_tick - 1)
  var late = moored(:tart, 8, game)
  late.voyage.recall()
  game.ships = [late, moored(:sugar, 2, game), moored(:tart, 5, game), moored(:sugar, 1, game)]
  game.step()
  expect game.bowl == 700 + 16 + 15 + 14
  expect game.ships.map(ship => ship.hold.total()) == [8, 0, 5, 0]
}

test "a ship that docks on the very last tick is in time" {
  var game = Game(1)
  game.run_until(clock.coffee_tick - 1)
  game.ships = [moored(:sugar, 1, game)]
  expect game.obey(:set_route(0, [:sugar, :tart])) and not game.ships[0].voyage.is_home()
  game.step()
  expect game.bowl == 700 + 16
}
