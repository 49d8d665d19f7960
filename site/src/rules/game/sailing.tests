import ../dinners { next_call, routed }

test "takings aren't in the bowl until the ship brings them" {
  var game = routed([:butter, :bread])
  while game.ports[:bread].delivered == 0 { game.step() }

  // The butter cost 9 to 16 and fetched 44 to 37, and crumbs for the way back cost 7 to 14.
  expect game.bowl == 700 - 100 and game.sugar_aloft() == 324 - 84
  game.ships[0].voyage.recall()
  game.run_until(clock.coffee_tick - 1)
  expect game.bowl == 840 and game.sugar_aloft() == 0

  // The crumbs reached the bowl too, and fetch 12 down to 5 at coffee.
  game.step()
  expect game.bowl == 840 + 68
}

test "a receipt says what a call made or cost, and what was banked" {
  var game = routed([:butter, :bread, :sugar]), receipts = List<(Int, Int)>()
  while receipts.size < 3 and not game.is_over() {
    game.step()
    receipt = game.ships[0].receipt else continue
    if receipt.tick == game.tick { receipts.push((receipt.takings, receipt.banked)) }
  }

  expect receipts == [(-100, 0), (324 - 84, 0), (0, 240)]
}

test "soup can be moved between warehouses after the tureen has gone, and sold to the roast" {
  var game = routed([:soup, :butter])
  game.bowl = 9000
  expect game.obey(:build_warehouse(:butter)) and game.obey(:stockpile(:butter, :soup))
  game.run_until(1200)
  expect game.goods_on_hand().has(:soup) and not game.goods_on_hand().has(:gravy)
  expect game.obey(:build_warehouse(:salad)) and game.obey(:stockpile(:salad, :soup))
  expect game.obey(:open_warehouse(:butter)) and game.obey(:set_route(0, [:butter, :salad]))
  game.run_until(2400)
  stored = game.ports[:salad].warehouse?.stock.count(:soup) else 0
  expect stored >= 32 and game.ports[:butter].warehouse?.stock.total() == 0
  expect game.obey(:open_warehouse(:salad)) and game.obey(:set_route(0, [:salad, :roast]))
  while game.ports[:roast].delivered == 0 { game.step() }
  expect game.ports[:roast].stall(:soup).bid == 142
}

test "leftover soup stays aboard at the tureen, and is sold off at the next stop" {
  var game = routed([:soup, :bread])
  expect next_call(edit game) == (62, :soup) and game.ships[0].hold.count(:soup) == 8
  game.run_until(100)
  expect game.obey(:set_route(0, [:soup, :sugar]))
  expect next_call(edit game) == (125, :soup) and game.ships[0].hold.count(:soup) == 8
  expect next_call(edit game) == (200, :sugar) and game.ships[0].hold.total() == 0
  expect game.bowl == 708
}

// If two skiffs could sink the price of soup at its maker, it would drift up between two calls.
test "a quick resale gains nothing, whenever the prices drift" {
  delay = each(0..10)
  var game = Game(1)
  expect game.obey(:buy_ship)
  for ship in 0..2 {
    expect game.obey(:set_route(ship, [:soup, :bread]))
    while game.ships[ship].hold.total() == 0 { game.step() }
    expect game.obey(:recall)
  }

  game.run_until(400 + delay)
  for ship in 0..2 { expect game.obey(:set_route(ship, [:soup, :sugar])) }
  expect next_call(edit game).1 == :soup
  before = game.bowl + game.sugar_aloft()
  for buyer in [Dish.bread, :sugar] {
    expect game.obey(:set_route(0, [:soup, buyer]))
    expect next_call(edit game).1 == :soup
  }

  expect game.bowl + game.sugar_aloft() == before
}
