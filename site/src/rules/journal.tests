import random
import ./dinners { Plan, dinner, paying_route, routed }
import ./game { with_warehouse }
import ./menu { Good }
import ./whims { any_change_of_cargo, any_of, any_order, any_warehouse }

test "a saved dinner is restored exactly" (seed: Int, plan: List<(u8, Order)>) {
  var game = Game(seed), journal = Journal { seed }
  opening: List<(u8, Order)> = [(200, :set_route(0, paying_route))]
  for (delay, order) in opening + plan {
    if game.obey(order) { journal.orders.push(Given { tick: game.tick, order }) }
    game.run_until(game.tick + delay)
  }

  journal.tick = game.tick
  expect json.decode<Journal>(json.encode(journal)).replay() == game
}

test "any journal at all can be replayed" (journal: Journal) {
  expect 0 <= journal.replay().tick <= 4800
}

// A save holds only orders, so a change to these figures would change players' saved dinners.
test "a whole saved dinner plays out to these figures" {
  plan: Plan = [
    (0, :set_route(0, paying_route)),
    (700, :buy_ship),
    (700, :build_warehouse(:bread)),
    (700, :stockpile(:bread, :soup)),
    (700, :set_route(1, [:soup, :bread])),
    (1200, :set_route(0, [:lemons, :fish, :salad, :sugar])),
    (1200, :set_route(1, [:bread, :butter, :salt])),
    (2400, :refit(1)),
    (2400, :open_warehouse(:bread)),
    (2400, :set_route(1, [:bread, :roast, :potatoes, :sugar])),
    (3000, :build_warehouse(:berries)),
    (3000, :stockpile(:berries, :berries)),
    (3000, :set_route(0, [:berries, :roast])),
    (3600, :open_warehouse(:berries)),
    (3600, :set_route(0, [:berries, :cream, :tart])),
    (4600, :recall),
  ]
  game = dinner(plan, until: 4800).replay()

  // Breadford keeps 16 soup for Roastock, and loses them, since Caraway always comes back full.
  expect (game.bowl, game.delivered(), game.lost(), game.ships.map(ship => ship.profit))
    == (15_514, 388, 16, [9718, 7196])
}

// These figures were taken before there were cargo orders.
test "dinners of random orders, with none for cargo, play out to these figures" {
  var figures = List<(Int, Int, Int)>()
  for seed in 1..=6 {
    var game = routed(paying_route, seed: seed), rng = random.new(seed)
    game.run_until(600)
    while not game.is_over() {
      _ = game.obey(any_order(game, edit rng))
      game.run_until(game.tick + rng.below(60))
    }

    figures.push((game.bowl, game.delivered(), game.ships.sum(ship => ship.profit)))
  }

  expect figures == [
    (344, 128, 3965), (776, 94, 3595), (189, 347, 14_793), (1149, 296, 10_563), (4001, 157, 7776),
    (5168, 477, 17_258),
  ]
}

// These figures were taken before a warehouse kept anything back for a stop that pays more.
test "dinners in which no warehouse holds what its own plate wants play out to these figures" {
  var figures = List<(Int, Int, Int)>()
  for seed in 1..=6 {
    var game = routed(paying_route, seed: seed), rng = random.new(seed)
    while not game.is_over() {
      site = any_of(game.dishes().filter(it => it != :sugar), edit rng)
      unwanted = Good.all.filter(good => not site.is_buyer_of(good))
      game = with_warehouse(game, site, any_warehouse(unwanted, edit rng))
      order = any_order(game, edit rng)
      if order is :stockpile(dish, good) and dish.is_buyer_of(good) { continue }
      _ = game.obey(order)
      if rng.below(6) == 0 { expect game.obey(any_change_of_cargo(game, edit rng)) }
      game.run_until(game.tick + rng.below(200))
    }

    figures.push((game.bowl, game.delivered(), game.ships.sum(ship => ship.profit)))
  }

  expect figures == [
    (163, 39, 1763), (1519, 301, 10_219), (6646, 248, 13_245), (1545, 261, 10_921),
    (2008, 241, 13_216), (1065, 209, 10_521),
  ]
}
