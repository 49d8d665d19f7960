// Cargo orders in whole dinners. Ticks are tenths of a second.
import json
import random
import ./dinners { Plan, both, dinner, give_at, next_call, routed, told }
import ./game { Game, rich_game }
import ./idleness
import ./journal { Journal }
import ./orders { Order }
import ./whims { any_change_of_cargo, any_route, any_sailing_order }

fn aboard(game: Game) -> Text {
  hold = game.ships[0].hold
  hold.goods().map(good => "{hold.count(good)} {good.name}").join(", ")
}

// Plays on to a call that has to come at this tick, and says where, what it took and what's aboard.
fn call_at(edit game: Game, tick: Int) -> (Dish, Int, Text) {
  game.run_until(tick)
  receipt = game.ships[0].receipt else panic("the ship hasn't called anywhere")
  expect receipt.tick == tick
  (game.ships[0].voyage.port, receipt.takings, aboard(game))
}

test "Unload all keeps the hold clear of soup that would be saved for later" {
  orders = both(told(:butter, unload: :everything), told(:salt, unload: :everything))
  (is_told, cargo, worth) = each((true, "8 salt", 2920), (false, "2 salt, 6 soup", 2125))
  var game = routed([:butter, :bread, :soup, :salt], if is_told { orders } else { Map() })
  (dish, _, held) = call_at(edit game, 274)
  expect dish == :salt and held == cargo
  game.run_until(1100)
  expect game.bowl + game.sugar_aloft() == worth
}

test "a quota of crumbs leaves room for salt" {
  var game = routed([:butter, :bread, :salt], told(:bread, load: :up_to(4, :crumbs)))
  (dish, _, held) = call_at(edit game, 314)
  expect dish == :salt and held == "4 crumbs, 4 salt" and game.sugar_aloft() == 252
}

test "no butter is bought for a stop that unloads nothing" {
  var game = routed([:butter, :bread], told(:bread, unload: :nothing))
  expect call_at(edit game, 35) == (:butter, 0, "")
  expect call_at(edit game, 199) == (:butter, 196, "")
}

test "butter that's loaded by order is kept, at the bowl too, until the coffee" {
  var game = routed([:butter, :salt], told(:butter, load: :up_to(5, :butter)))
  expect call_at(edit game, 35) == (:butter, -55, "5 butter")
  expect call_at(edit game, 84) == (:salt, -27, "5 butter, 3 salt")
  expect call_at(edit game, 133) == (:butter, 36 + 35 + 34, "5 butter")
  game.run_until(140)
  expect game.obey(:bank(0))
  expect call_at(edit game, 181) == (:sugar, 0, "5 butter") and game.bowl == 723
  expect game.obey(:recall)
  game.run_until(4800)
  expect aboard(game) == "" and game.bowl == 723 + 16 + 15 + 14 + 13 + 12
}

test "a change counts from the next call, with or without a reload" {
  plan: Plan = [
    (0, :set_route(0, [:butter, :bread])),
    (0, :set_cargo(0, told(:butter, load: :nothing))),
    (36, :set_cargo(0, told(:butter, load: :up_to(30, :butter)))),
  ]
  var game = routed([:butter, :bread], told(:butter, load: :nothing))
  expect call_at(edit game, 35) == (:butter, 0, "")
  give_at(edit game, 36, [plan[2].1])
  game.run_until(100)
  saved = json.encode(dinner(plan, until: 100))
  expect json.decode<Journal>(saved).replay() == game and aboard(game) == ""
  expect next_call(edit game) == (117, :bread)
  expect call_at(edit game, 199) == (:butter, 196 - 100, "8 butter")
}

test "a quota comes from an open warehouse, and then from the market" {
  var game = Game(1)
  expect game.obey(:build_warehouse(:butter)) and game.obey(:stockpile(:butter, :butter))
  expect game.obey(:set_route(0, [:butter, :sugar]))
  expect call_at(edit game, 35) == (:butter, -100, "") and game.ports[:butter].stored(:butter) == 8
  game.run_until(60)
  expect game.obey(:open_warehouse(:butter)) and game.obey(:set_route(0, [:butter, :bread]))
  expect game.obey(:set_cargo(0, told(:butter, load: :up_to(5, :butter))))
  expect call_at(edit game, 73) == (:butter, 0, "5 butter")
  expect call_at(edit game, 237) == (:butter, 196 - 19, "5 butter")
  expect game.ports[:butter].stored(:butter) == 0
}

test "a cleared stop's orders go with it, and the other's still count" {
  at_bread = told(:bread, load: :up_to(2, :crumbs))
  var game = routed([:soup, :bread], both(at_bread, told(:soup, load: :up_to(3, :soup))))
  expect call_at(edit game, 62) == (:soup, -33, "3 soup")
  expect call_at(edit game, 144) == (:bread, 111 - 15, "2 crumbs")
  game.run_until(1150)
  expect game.ships[0].voyage.cargo_orders == at_bread
  (dish, _, held) = call_at(edit game, 1205)
  expect dish == :butter and held == "8 butter"
  expect call_at(edit game, 1254) == (:bread, 324 - 15, "2 crumbs")
}

test "orders apply at a stop that a ship diverts to" {
  orders = both(told(:soup, load: :nothing), told(:butter, load: :up_to(3, :butter)))
  var game = routed([:soup, :bread, :butter, :salt], orders, at: 1076)
  expect next_call(edit game) == (1145, :soup)
  expect next_call(edit game).1 == :butter and aboard(game) == "3 butter"
}

test "orders survive banking, a call home and a refit, but not a new route" {
  orders = told(:butter, load: :up_to(5, :butter), unload: :nothing)
  var game = rich_game(5000)
  expect game.obey(:set_route(0, [:butter, :bread])) and game.obey(:set_cargo(0, orders))
  for order in [Order.bank(0), :recall, :refit(0), :resume] {
    game.run_until(game.tick + 100)
    expect game.obey(order) and game.ships[0].voyage.cargo_orders == orders
  }

  expect game.obey(:set_route(0, [:butter, :bread]))
  expect game.ships[0].voyage.cargo_orders.is_empty()
}

test "orders are for a ship's own stops but the bowl, and for a plate's own good or a warehouse" {
  var game = routed([:butter, :sugar])
  salt = told(:butter, load: :up_to(1, :salt))
  for orders in [told(:sugar, unload: :nothing), told(:bread, load: :nothing), told(:fish), salt] {
    expect not game.obey(:set_cargo(0, orders))
  }

  expect not game.obey(:set_cargo(each(-1, 1), Map()))
  expect game.obey(:build_warehouse(:butter)) and game.obey(:set_cargo(0, salt))
  expect game.bowl == 300
}

expect [0, 1, 30, 31].map(count => Quota.of(count) is not none) == [false, true, true, false]

test "a ship with orders to load needs no route, while it has two stops" {
  var game = routed([:bread, :salt], told(:bread, load: :nothing, unload: :everything))
  expect idleness.first_idle_ship(game) == 0
  loading = told(:bread, load: :up_to(1, :crumbs))
  expect game.obey(:set_cargo(0, loading)) and idleness.first_idle_ship(game) is none
  game = routed([:bread, :soup], loading)
  game.run_until(1150)
  expect idleness.first_idle_ship(game) == 0
}

test "whatever its cargo orders, a ship flies and calls just as it would without them" (seed: Int) {
  set_time_limit(120s)
  var game = Game(seed), rng = random.new(seed)
  expect game.obey(:set_route(0, any_route(game, edit rng)))
  var plain = copy game
  while game.tick < 1500 {
    if rng.below(60) == 0 {
      order = any_sailing_order(game, edit rng)
      expect game.obey(order) and plain.obey(order)
    }

    if rng.below(8) == 0 { expect game.obey(any_change_of_cargo(game, edit rng)) }
    game.step()
    plain.step()
    (ship, model) = (game.ships[0], plain.ships[0])
    expect (ship.voyage.place, ship.receipt?.tick) == (model.voyage.place, model.receipt?.tick)
  }
}
