// What an open warehouse sells to its own plate. Ticks are tenths of a second.
import ./cargo { CargoOrders }
import ./game { Game, next_call }
import ./journal { Given, Journal }
import ./menu { Dish }
import ./orders { Order }

// Everyone's first dinner at 241 s, when Breadford's 24 soup have just been opened to ships.
pub fn with_soup_stockpile() -> Journal {
  plan: List<(Int, Order)> = [
    (0, :set_route(0, [:salt, :soup, :bread, :sugar])),
    (700, :build_warehouse(:bread)),
    (700, :stockpile(:bread, :soup)),
    (700, :buy_ship),
    (700, :set_route(1, [:soup, :bread])),
    (2410, :open_warehouse(:bread)),
  ]
  Journal { seed: 1, tick: 2410, orders: plan.map(((tick, order)) => Given { tick, order }) }
}

fn routed(stops: [Dish], orders: CargoOrders) -> Game {
  var game = with_soup_stockpile().replay()
  expect soup_in(game) == (0, 24) and game.ships[0].strongbox == 0
  expect game.obey(:set_route(0, stops)) and game.obey(:set_cargo(0, orders))
  game
}

// What's aboard Peppercorn, and what's stored at Breadford.
fn soup_in(game: Game) -> (Int, Int) {
  (game.ships[0].hold.count(:soup), game.ports[:bread].stored(:soup))
}

test "a stockpile is kept for Roastock, and none of it is sold to Breadford" {
  var game = routed([:bread, :roast], Map())
  expect next_call(edit game) == (2423, :bread)
  expect game.ships[0].strongbox == 0 and soup_in(game) == (8, 16)
  for tick in [2544, 2801, 3073] {
    game.run_until(tick)
    expect game.ships[0].receipt?.tick == tick and game.ships[0].receipt?.takings == 1172
    expect game.ships[0].voyage.is_at(:roast)
  }

  expect game.ships[0].strongbox == 3516 and soup_in(game) == (0, 0)
}
