// Helpers that have to reach inside a Game. Its tests are beside its parts, in game/, and the usual
// way to set up a dinner is in dinners.tests.
import ./cargo { CargoOrders }

pub fn rich_game(bowl: Size) -> Game { Game { ..Game(1), bowl } }

pub fn with_empty_bowl(take game: Game, take ships: List<Ship>) -> Game {
  Game { ..game, ships, bowl: 0 }
}

pub fn with_warehouse(take game: Game, dish: Dish, take warehouse: Warehouse) -> Game {
  game.ports[dish].warehouse = warehouse
  game
}

// A call's port as it was before and after, and the ticks and the ship's profit up to then.
pub data SeenCall { before: Port, after: Port, ticks: Int, profit: Int }

// A dish that the Log says is being passed is put where the real game then sets it down.
fn with_passes_over(take game: Game) -> Game {
  for entry in copy game.chronicle {
    :passed(pass) = entry.news else continue
    if entry.tick + 30 <= game.tick { continue }
    var later = copy game
    later.run_until(entry.tick + 30)
    game.ports[pass.dish].place = later.ports[pass.dish].place
  }

  game
}

// Sails three laps in the real game, with the diners and the other ships taken away. This is the
// model for a route's summary.
pub fn calls_in_three_laps(
  route: [Dish],
  orders: CargoOrders,
  ship: Ship,
  plotted_in: Game,
) -> List<SeenCall> {
  dinner = with_passes_over(plotted_in)
  evening = Evening { first_places: Map.of(dinner.dishes(), it => (it, dinner.ports[it].place)) }
  var sailor = ship
  sailor.voyage = voyage.Voyage(dinner.ports[route[0]].place)
  sailor.voyage.follow(route)
  var game = Game { ..dinner, evening, ships: [sailor], bowl: 10_000_000 }
  expect game.obey(:set_cargo(0, orders))
  game.sail_fleet()
  var ticks = 0
  var calls: List<SeenCall> = [
    SeenCall {
      before: dinner.ports[route[0]],
      after: game.ports[route[0]],
      ticks,
      profit: game.ships[0].profit,
    },
  ]
  lull = dinner.tick - dinner.tick % clock.clearing_ticks
  while calls.count(call => call.before.dish == route[0]) < 4 {
    // The clock is put back by whole seconds, so the waiter never comes.
    game.tick = lull + game.tick % clock.ticks_per_second
    var unvisited = Game { ..game, ships: [] }
    game.step()
    ticks += 1
    if game.ships[0].voyage.motion != :docked(voyage.docking_ticks) { continue }
    unvisited.step()
    here = game.ships[0].voyage.port
    calls.push(SeenCall {
      before: unvisited.ports[here],
      after: game.ports[here],
      ticks,
      profit: game.ships[0].profit,
    })
  }

  calls
}
