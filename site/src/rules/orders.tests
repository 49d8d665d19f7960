import ./dinners { routed }
import ./game { rich_game }

test "a second ship costs 500, and a third 1,000" {
  var game = Game(1)
  expect game.obey(:buy_ship) and game.bowl == 200 and game.ships[1].name == "Caraway"
  expect Order.buy_ship.price_in(game) == 1000 and not game.obey(:buy_ship)
}

test "a fleet grows to six ships, and a ship to a galleon" {
  var game = rich_game(20_000), prices = List<Int>()
  for order in [Order.buy_ship, :refit(5)] {
    while order.price_in(game) is some(price) {
      expect game.obey(order)
      prices.push(price)
    }
  }

  expect prices == [500, 1000, 1500, 2000, 2500, 800, 2000]
  expect game.ships.map(ship => Int(ship.hold.capacity)) == [8, 8, 8, 8, 8, 30]
}

test "an order can take the bowl's last grain, and no more" {
  bowl = each(499, 500)
  var game = rich_game(bowl)
  expect game.obey(:buy_ship) == (bowl == 500)
}

test "a new route sends one ship of a recalled fleet out again" {
  var game = Game(1)
  expect game.obey(:buy_ship) and game.obey(:recall) and game.is_fleet_recalled()
  expect game.obey(:set_route(1, [:salt, :soup])) and not game.is_fleet_recalled()
  expect game.ships.map(ship => ship.voyage.is_recalled) == [true, false]
}

test "a route needs two stops that differ and are on the table" {
  var game = Game(1)
  expect not game.obey(:set_route(0, [:salt]))
  expect not game.obey(:set_route(0, [:salt, :salt]))
  expect not game.obey(:set_route(0, [:salt, :soup, :salt]))
  expect not game.obey(:set_route(0, [:salt, :fish]))
  expect not game.obey(:set_route(1, [:salt, :soup]))
  expect game.obey(:set_route(0, [:salt, :soup]))
}

test "a plate has one warehouse at most, and the sugar bowl has none" {
  var game = Game(1)
  expect not game.obey(:build_warehouse(:sugar)) and not game.obey(:stockpile(:salt, :soup))
  expect game.obey(:build_warehouse(:salt)) and game.bowl == 300
  expect Order.build_warehouse(:salt).price_in(game) is none
}

test "a refit keeps the cargo" {
  var game = routed([:salt, :soup, :sugar])
  while game.bowl < 800 { game.step() }
  before = game.bowl
  expect game.obey(:refit(0)) and game.bowl == before - 800
  expect game.ships[0].hold.count(:soup) == 8 and game.ships[0].hold.capacity == 16
}

// Generated orders would mostly be refused, so this aims one at ships and dishes that are there.
fn aimed(order: Order, game: Game) -> Order {
  dishes = game.dishes()
  match order {
    :refit(ship) => :refit(ship.floor_mod(game.ships.size))
    :undo_refit(ship) => :undo_refit(ship.floor_mod(game.ships.size))
    :bank(ship) => :bank(ship.floor_mod(game.ships.size))
    :set_route(ship, stops) => {
      picked = stops.map(stop => dishes[Int(stop) % dishes.size])
      :set_route(ship.floor_mod(game.ships.size), dishes.filter(dish => picked.has(dish)))
    }
    else => order
  }
}

test "whatever is ordered, every grain is accounted for" (plan: List<(u8, Order)>, seed: u8) {
  var game = Game(seed), spent = 0
  for (delay, wild) in plan {
    for order in [wild, aimed(wild, game)] {
      price = order.price_in(game) else 0
      if game.obey(order) { spent += price }
    }

    for _ in 0..Int(delay) { game.step() }
    expect game.bowl + game.sugar_aloft() == 700 - spent + game.ships.sum(ship => ship.profit)
  }
}
