// What an open warehouse sells to its own plate. Ticks are tenths of a second.
import random
import ./cargo { CargoOrders }
import ./dinners { give_at, next_call, played, soup_stockpile, told }
import ./game { Game, with_warehouse }
import ./menu { Dish, Good }
import ./port { Warehouse }
import ./whims { any_cargo_orders, any_route, any_warehouse }

// Peppercorn is given this route just as Breadford's soup is opened to ships.
fn sent_to_stockpile(stops: [Dish], orders: CargoOrders = Map()) -> Game {
  var game = played(soup_stockpile())
  expect soup_in(game) == (0, 24) and game.ships[0].strongbox == 0
  give_at(edit game, 2410, [:set_route(0, stops), :set_cargo(0, orders)])
  game
}

// What's aboard Peppercorn, and what's stored at Breadford.
fn soup_in(game: Game) -> (Int, Int) {
  (game.ships[0].hold.count(:soup), game.ports[:bread].stored(:soup))
}

test "a stockpile is kept for Roastock, and none of it is sold to Breadford" {
  var game = sent_to_stockpile([:bread, :roast])
  expect next_call(edit game) == (2423, :bread)
  expect game.ships[0].strongbox == 0 and soup_in(game) == (8, 16)
  for tick in [2544, 2801, 3073] {
    game.run_until(tick)
    expect game.ships[0].receipt?.tick == tick and game.ships[0].receipt?.takings == 1172
    expect game.ships[0].voyage.is_at(:roast)
  }

  expect game.ships[0].strongbox == 3516 and soup_in(game) == (0, 0)
}

test "under Unload all, the warehouse sells to Breadford, whatever Roastock pays" {
  var game = sent_to_stockpile([:bread, :roast], told(:bread, unload: :everything))
  game.run_until(2423)
  expect game.ships[0].strongbox == 276 and soup_in(game) == (8, 8)
  game.run_until(2801)
  expect game.ships[0].strongbox == 1724 and soup_in(game) == (0, 0)
}

test "soup is kept only if the orders let it be loaded here and unloaded there" {
  (orders, takings, soup) = each(
    (told(:bread, load: :nothing), 276, (0, 16)),
    (told(:bread, load: :up_to(1, :crumbs)), 276 - 7, (0, 16)),
    (told(:roast, unload: :nothing), 276, (0, 16)),
    (told(:bread, load: :up_to(5, :soup)), 0, (5, 19)),
    (told(:bread, unload: :nothing), 0, (8, 16)),
    (told(:roast, unload: :everything), 0, (8, 16)),
  )
  var game = sent_to_stockpile([:bread, :roast], orders)
  game.run_until(2423)
  expect game.ships[0].strongbox == takings and soup_in(game) == soup
}

test "a warehouse sells down to the other stop's price, and sells in a tie" {
  var game = sent_to_stockpile([:bread, :salt])
  game.run_until(2423)
  expect game.ships[0].strongbox == 38 + 37 + 36 + 35 + 34 and soup_in(game) == (8, 11)
}

test "another ship's route keeps nothing back" {
  var game = sent_to_stockpile([:bread, :sugar])
  expect game.obey(:set_route(1, [:roast, :bread]))
  game.run_until(2423)
  expect game.ships[0].strongbox == 276 and soup_in(game) == (0, 16)
}

test "a saved dinner keeps its stockpile for Roastock too" {
  saved = soup_stockpile([(2410, :set_route(0, [:bread, :roast]))], until: 3073)
  expect saved.replay().ships[0].strongbox == 3516
}

// How many of its `stock` a warehouse should sell, where Peppercorn has just unloaded.
fn due_to_be_sold(good: Good, stock: Int, game: Game) -> Int {
  ship = game.ships[0]
  (here, orders) = (ship.voyage.port, ship.voyage.cargo_orders)
  is_ruled_out = match cargo.at(here, orders).load {
    :captains_choice => false
    :up_to(_, other) => other != good
    :nothing => true
  }

  ignores_route = is_ruled_out or cargo.at(here, orders).unload == :everything
  rivals = ship.voyage.route.filter(stop => {
    stop != here and stop.wanted().has(good) and cargo.at(stop, orders).unload != :nothing
  })

  var sold = 0, price: Int = game.ports[here].stall(good).bid
  while here.wanted().has(good) and sold < min(stock, ship.hull.capacity) {
    if price <= good.home_price { break }
    if not ignores_route and rivals.any(it => game.ports[it].stall(good).bid > price) { break }
    sold += 1
    price -= 1
  }

  sold
}

// Plays through Peppercorn's next call twice. What the warehouse sold there shows in the prices,
// beside those of a twin in which it was empty.
fn expect_right_sales(edit game: Game) {
  var before = copy game
  while game.ships[0].receipt?.tick != before.tick + 1 {
    before = copy game
    if game.is_over() { return }
    game.step()
  }

  here = game.ships[0].voyage.port
  if not before.has_warehouse(here) { return }
  var twin = with_warehouse(before, here, Warehouse {})
  twin.step()
  for good in Good.all.filter(it => it != here.makes) {
    sold = twin.ports[here].stall(good).bid - game.ports[here].stall(good).bid
    expect sold == due_to_be_sold(good, before.ports[here].stored(good), twin)
  }
}

test "at every call, a warehouse sells just the crumbs that no other stop pays more for" (
  seed: Int,
) {
  set_time_limit(120s)
  var game = Game(seed), rng = random.new(seed)
  while not game.is_over() {
    route = any_route(game, edit rng)
    for stop in game.dishes().filter(it => it != :sugar) {
      game = with_warehouse(game, stop, any_warehouse(stop.wanted(), edit rng))
    }

    expect game.obey(:set_route(0, route))
    expect game.obey(:set_cargo(0, any_cargo_orders(route, game, edit rng)))
    if rng.below(8) == 0 { _ = game.obey(:refit(0)) }
    for _ in 0..=rng.below(2 * route.size) { expect_right_sales(edit game) }
  }
}
