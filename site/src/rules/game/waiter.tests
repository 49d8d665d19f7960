import ../ship { laden }

test "each course has just the ports that the menu promised" (course: Course) {
  var game = Game(1)
  game.run_until(course.starts_at())
  expect game.dishes() == menu.dishes_during(course)
}

test "a warehouse goes with its plate, and one on another plate stays" {
  var game = Game(1), warehouse = Warehouse {}
  expect warehouse.stock.load(:salt)
  game.ports[:soup].warehouse = warehouse
  game.ports[:bread].warehouse = warehouse
  game.run_until(1150)
  expect game.dishes().filter(dish => game.ports[dish].warehouse is not none) == [:bread]
  expect game.chronicle.last() == Entry { tick: 1150, news: :warehouse_lost(:soup, 1) }
  expect game.lost() == 1
}

test "warehouses that go together are all counted, and nothing is paid for them" {
  var game = Game(1)
  game.run_until(3549)
  for i, dish in [Dish.bread, :salad, :roast, :berries] {
    game.ports[dish].warehouse = Warehouse { stock: laden(:skiff, [(:salt, i), (:roe, 1)]).hold }
  }

  game.step()
  expect Dish.all.filter(dish => game.has_warehouse(dish)) == [:berries]
  expect game.lost() == 1 + 2 + 3 and game.bowl == 700
  expect not game.obey(:open_warehouse(:bread)) and not game.obey(:build_warehouse(:bread))
}

test "a ship that's bound for the soup diverts as it's cleared" (seed: u8, lead: u8) {
  var game = Game(seed)
  game.run_until(1149 - Int(lead))
  game.ships[0].voyage.follow([:soup])
  game.run_until(1149)
  place = game.ships[0].voyage.place
  game.step()
  nearest = game.dishes().map(dish => place.distance_to(game.evening.place_of(dish, 1150.0))).min()
  refuge = game.ships[0].voyage.port
  expect place.distance_to(game.ports[refuge].place) == nearest
  expect place.distance_to(game.ships[0].voyage.place) <= 7.501
  expect game.chronicle.last()?.news == :diverted("Peppercorn", refuge)
}

test "the log names just the ships that were diverted" {
  var game = Game(1)
  game.run_until(1149)
  expect game.obey(:buy_ship) and game.obey(:set_route(1, [:soup, :salt]))
  game.step()
  expect game.chronicle.filter(entry => entry.news is :diverted(_, _))
    == [Entry { tick: 1150, news: :diverted("Caraway", :sugar) }]
}

test "a ship whose route is broken up keeps its cargo for the next one" (seed: u8) {
  var game = Game(seed)
  game.run_until(3300)
  expect game.obey(:set_route(0, [:bread, :salad]))
  while game.ships[0].hold.total() == 0 { game.step() }
  expect game.obey(:recall)
  game.run_until(3549)
  expect game.obey(:set_route(0, [:salad, :berries]))
  game.run_until(3800)
  expect game.ships[0].hold.count(:crumbs) == 8
}
