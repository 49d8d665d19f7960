// When and where a ship calls, as it's given orders in port and in flight.
import random
import ./dinners { give_at, next_call, routed }
import ./game { Game }
import ./menu { Dish }
import ./orders { Order }
import ./whims { any_change_of_cargo, any_of, any_route, any_sailing_order }

fn next_calls(edit game: Game, count: Int) -> List<(Int, Dish)> {
  var calls = List<(Int, Dish)>()
  for _ in 0..count { calls.push(next_call(edit game)) }
  calls
}

test "replotting at every call earns just what leaving the ship alone does" {
  is_replotted = each(false, true)
  var game = routed([:butter, :bread]), calls = 0
  while game.tick < 1100 {
    game.step()
    if game.ships[0].receipt?.tick != game.tick { continue }
    calls += 1
    here = game.ships[0].voyage.port
    other: Dish = if here == :butter { :bread } else { :butter }
    if is_replotted { expect game.obey(:set_route(0, [other, here])) }
  }

  expect (calls, game.bowl + game.sugar_aloft()) == (17, 3288)
}

test "a route that begins where the ship is docked has a fresh call there, after this one" {
  var game = routed([:butter, :salt])
  expect next_call(edit game) == (35, :butter) and game.ships[0].hold.total() == 0
  give_at(edit game, 36, [:set_route(0, [:butter, :bread])])
  expect next_call(edit game) == (49, :butter) and game.ships[0].hold.count(:butter) == 8
  expect next_call(edit game) == (131, :bread)
}

test "a ship that's told to bank in port finishes its call first" {
  var game = routed([:butter, :bread])
  give_at(edit game, each(117..=130), [:bank(0)])
  expect next_call(edit game) == (165, :sugar) and game.bowl == 840
  expect next_call(edit game) == (213, :butter)
}

test "a ship whose plate is cleared in its call diverts at once, and banks after that" {
  var game = routed([:soup, :bread], at: 155)
  game.run_until(1144)
  expect next_call(edit game) == (1145, :soup)
  give_at(edit game, 1146, [:bank(0)])
  expect next_calls(edit game, 2) == [(1208, :butter), (1257, :sugar)] and game.bowl == 2096
}

test "a route or a recall that's given on a plate about to be cleared waits for the diversion" {
  cases: List<(List<Order>, List<Dish>)> = [
    ([:set_route(0, [:salt, :butter, :bread])], [:butter, :salt, :butter, :bread]),
    ([:set_route(0, [:soup, :salt, :butter])], [:butter, :salt, :butter, :salt]),
    ([:set_route(0, [:butter, :salt])], [:butter, :salt, :butter, :salt]),
    ([:set_route(0, [:salt, :butter, :bread]), :bank(0)], [:butter, :sugar, :salt, :butter]),
    ([:recall, :resume], [:butter, :sugar, :bread]),
    ([:recall], [:butter, :sugar]),
  ]
  (orders, ports) = cases[each(0..cases.size)]
  var game = routed([:soup, :bread], at: 155)
  give_at(edit game, 1146, orders)
  expect next_calls(edit game, ports.size).map(call => call.1) == ports
}

test "a fresh call at the bowl waits until a ship that's kept there is sent out again" {
  var game = routed([:sugar, :butter])
  give_at(edit game, 5, [:set_route(0, [:sugar, :bread]), :recall])
  give_at(edit game, 100, [:resume])
  expect next_calls(edit game, 2) == [(102, :sugar), (150, :bread)]
}

test "a ship that's at the bowl when it's called home just stays there" {
  var game = routed([:sugar, :bread])
  expect next_call(edit game) == (1, :sugar)
  game.run_until(each(1..14))
  for _ in 0..30 {
    expect game.obey(:recall) and game.ships[0].voyage.is_home()
    game.step()
    expect game.ships[0].voyage.is_home() and game.ships[0].receipt?.tick == 1
  }
}

test "whatever is ordered, a ship stays 13 ticks at a call, and trades no sooner" (seed: Int) {
  set_time_limit(120s)
  var game = Game(seed), rng = random.new(seed), latest = Map<Int, (Int, Dish)>()
  expect game.obey(:buy_ship)
  while not game.is_over() {
    if rng.below(8) == 0 { expect game.obey(any_sailing_order(game, edit rng)) }
    if rng.below(8) == 0 { expect game.obey(any_change_of_cargo(game, edit rng)) }
    game.step()
    for i, ship in game.ships {
      has_docked = ship.receipt?.tick == game.tick
      if latest.get(i) is some((tick, dish)) and game.tick <= tick + 13 {
        expect not has_docked
        if game.tick < tick + 13 and game.ports.has(dish) {
          expect ship.voyage.port == dish and ship.voyage.motion != :flying
        }
      }

      if has_docked { latest[i] = (game.tick, ship.voyage.port) }

      // It stays no longer either, if it has anywhere to go.
      expect ship.voyage.motion != :docked(0)
        or ship.voyage.is_recalled
        or ship.voyage.route.size < 2
    }
  }
}

test "orders in a call come to the same as giving them just as the ship casts off" (seed: Int) {
  var game = Game(seed), rng = random.new(seed)
  expect game.obey(:set_route(0, any_route(game, edit rng)))
  while next_call(edit game).1 == :sugar or (rng.below(2) == 0 and game.tick < 500) {}
  var patient = copy game, orders = List<Order>()
  casting_off = game.tick + 13
  for _ in 0..=rng.below(4) {
    order = any_sailing_order(game, edit rng)
    give_at(edit game, min(game.tick + rng.below(5), casting_off - 1), [order])
    orders.push(order)
  }

  give_at(edit patient, casting_off, orders)
  for tick in casting_off..(casting_off + 300) {
    game.run_until(tick)
    patient.run_until(tick)
    (ship, model) = (game.ships[0], patient.ships[0])
    expect (ship.voyage.place, ship.receipt) == (model.voyage.place, model.receipt)
  }
}

test "after Bank, a ship goes on to the stop that was due, though the bowl is on its route" {
  var game = routed([:butter, :bread, :sugar])
  give_at(edit game, 230, [:bank(0)])
  expect next_calls(edit game, 2) == [(261, :sugar), (309, :bread)]
}

test "after a recall, a ship resumes with the stop that was due" {
  var game = routed([:butter, :bread, :sugar])
  give_at(edit game, 230, [:recall])
  give_at(edit game, 300, [:resume])
  expect next_call(edit game) == (336, :bread)
}

test "if the bowl was due anyway, the call to bank is its stop" {
  var game = routed([:butter, :bread, :sugar])
  give_at(edit game, each(120, 135), [:bank(0)])
  expect next_calls(edit game, 2) == [(165, :sugar), (213, :butter)]
}

test "if the bowl becomes due while a ship is home, that call is its stop" {
  var game = routed([:soup, :sugar, :bread], at: 1090)
  give_at(edit game, 1100, [:recall])
  give_at(edit game, 1160, [:resume])
  expect next_call(edit game).1 == :bread
}

test "a ship that diverts to one of its stops goes on from there, whether or not it banks" {
  var game = routed([:soup, :bread, :butter, :salt], at: 1076)
  expect next_call(edit game) == (1145, :soup)
  is_banked = each(false, true)
  if is_banked { expect game.obey(:bank(0)) }
  expect next_calls(edit game, 3).map(call => call.1)
    == (if is_banked { [Dish.butter, :sugar, :salt] } else { [Dish.butter, :salt, :bread] })
}

test "however often it banks, a ship calls at each of its stops in turn" (seed: Int) {
  var game = Game(seed), rng = random.new(seed), stops_made = 0
  route = any_route(game, edit rng)
  expect game.obey(:set_route(0, route))

  // The soup is cleared after this, and a diversion may skip stops.
  while game.tick < 1149 {
    if rng.below(40) == 0 {
      expect game.obey(any_of([Order.bank(0), :recall, :resume, :resume], edit rng))
    }

    game.step()
    if game.ships[0].receipt?.tick != game.tick { continue }
    here = game.ships[0].voyage.port
    if here == route[stops_made % route.size] { stops_made += 1 } else { expect here == :sugar }
  }
}
