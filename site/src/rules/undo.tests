// Undoing a refit. Times are in ticks, which are tenths of a second.
import json
import random
import ./dinners { Plan, butter_run, dinner, next_call, paying_route, played, routed, told }
import ./game { Game, rich_game }
import ./journal { Given, Journal }
import ./orders { Order }
import ./ship { Hull, without_refit_record }
import ./whims { any_of, any_order }

fn expect_no_undo(take game: Game, ship: Int) {
  before = copy game
  expect not game.obey(:undo_refit(ship)) and game == before
}

test "a refit that's undone at once leaves no trace" {
  var game = played(butter_run(until: 170))
  expect game.ships[0].voyage.is_home() and game.bowl == 840
  expect game.obey(:refit(0)) and game.bowl == 40
  expect game.obey(:undo_refit(0)) and game == played(butter_run(until: 170))
  expect next_call(edit game) == (213, :butter)
  game.run_until(1104)
  expect game.bowl == 2520
}

test "a ship that's in flight goes on from where it is, at its old speed" {
  var game = played(butter_run([(310, :refit(0))], until: 330))
  voyage = copy game.ships[0].voyage
  expect game.bowl == 40 and voyage.motion == :flying
  expect game.obey(:undo_refit(0)) and game.bowl == 840 and game.ships[0].voyage == voyage
  expect game.ships[0].strongbox == 336 and game.ships[0].made_in_last_minute(330) == 476
  var skiff = played(butter_run(until: 330))
  var brig = played(butter_run([(310, :refit(0))], until: 330))
  expect [next_call(edit skiff), next_call(edit game), next_call(edit brig)]
    == [(343, :sugar), (344, :sugar), (345, :sugar)]
}

test "a call doesn't end the offer, and the ship then loads only its old hold" {
  var game = played(butter_run([(310, :refit(0))], until: 310))
  expect next_call(edit game) == (345, :sugar) and game.bowl == 376
  game.run_until(360)
  expect game.obey(:undo_refit(0)) and game.bowl == 1176
  expect next_call(edit game) == (393, :butter) and game.ships[0].hold.count(:butter) == 8
}

test "the offer lasts for less than 20 seconds, and an undo doesn't end a call home" {
  var game = played(butter_run([(170, :recall), (200, :refit(0))], until: 399))
  expect game.obey(:undo_refit(0)) and game.bowl == 840
  game.run_until(600)
  expect game.ships[0].voyage.is_home() and game.is_fleet_recalled()
  late = played(butter_run([(170, :recall), (200, :refit(0))], until: 400))
  expect late.bowl == 40 and late.refit_to_undo(0) is none
  expect_no_undo(late, 0)
}

test "another refit starts a new 20 seconds" {
  plan: Plan = [(170, :recall), (200, :refit(0)), (300, :undo_refit(0)), (350, :refit(0))]
  var game = played(butter_run(plan, until: 549))
  expect game.bowl == 40 and game.obey(:undo_refit(0)) and game.bowl == 840
  expect_no_undo(played(butter_run(plan, until: 550)), 0)
}

test "only the latest refit can be undone, even if both were in the same instant" {
  var game = rich_game(4656)
  expect game.obey(:refit(0))
  game.run_until(each(0, 10))
  expect game.obey(:refit(0)) and game.bowl == 1856
  expect game.obey(:undo_refit(0)) and game.bowl == 3856 and game.ships[0].hull == :brig
  expect_no_undo(game, 0)
}

test "there's nothing to undo on a ship that hasn't been refitted, or isn't there" {
  var game = rich_game(2000)
  expect game.obey(:buy_ship) and game.obey(:refit(0))
  expect_no_undo(game, each(-1, 1, 2))
}

test "an undo is refused while the old hold is even a crumb too small" {
  quota = each(8, 9)
  orders = told(:butter, load: :up_to(quota, :butter))
  var game = played(butter_run([(310, :refit(0)), (310, :set_cargo(0, orders))], until: 400))
  expect game.ships[0].hold.total() == quota and game.refit_to_undo(0) is not none
  if quota == 9 { expect_no_undo(game, 0) } else { expect game.obey(:undo_refit(0)) }
  expect game.ships[0].hold.total() == quota and game.ships[0].voyage.cargo_orders == orders
}

test "an undo is allowed again once enough is unloaded, and the larger hold's takings stay" {
  var game = rich_game(1000)
  expect game.obey(:refit(0)) and game.obey(:set_route(0, [:salt, :soup]))
  expect next_call(edit game).1 == :salt and game.ships[0].hold.total() > 8
  expect_no_undo(game, 0)
  loads_nothing = told(:soup, load: :nothing)
  expect game.obey(:set_cargo(0, loads_nothing)) and next_call(edit game).1 == :soup
  (bowl, takings) = (game.bowl, game.sugar_aloft())
  expect game.obey(:undo_refit(0)) and game.bowl == bowl + 800
  expect game.sugar_aloft() == takings and takings > 0
}

test "the coffee ends the offer" {
  var game = played(butter_run([(170, :recall), (4790, :refit(0))], until: 4799))
  expect Order.undo_refit(0).is_allowed_in(game)
  game.step()
  expect game.refit_to_undo(0) is none
  expect_no_undo(game, 0)
}

// What a player would note down on buying a refit.
data Bill { tick: Int, paid: Int, hull: Hull, capacity: Int }

test "random refits and undos go as a player's own notes say, and survive a save" (seed: Int) {
  set_time_limit(120s)
  var journal = dinner([(0, :set_route(0, paying_route))], until: 1000, seed: seed)
  var game = played(journal), rng = random.new(seed), bills = Map<Int, Bill>()
  while not game.is_over() {
    game.run_until(game.tick + 10 * rng.below(8))
    index = rng.below(game.ships.size)
    order = any_of([Order.refit(index), :undo_refit(index), any_order(game, edit rng)], edit rng)
    before = copy game
    is_obeyed = game.obey(order)
    if is_obeyed { journal.orders.push(Given { tick: game.tick, order }) }
    if order is :refit(it) and is_obeyed {
      (hull, capacity) = (before.ships[it].hull, before.ships[it].hold.capacity)
      bills[it] = Bill { tick: game.tick, paid: before.bowl - game.bowl, hull, capacity }
    }

    if order is not :undo_refit(_) { continue }
    ship = game.ships[index]
    if bills.get(index) is some(bill)
        and game.tick < min(bill.tick + 200, 4800)
        and before.ships[index].hold.total() <= bill.capacity {
      expect is_obeyed and game.bowl == before.bowl + bill.paid
      expect ship.hull == bill.hull and ship.hold.capacity == bill.capacity
      _ = bills.swap_remove(index)
    } else {
      expect not is_obeyed and game == before
    }
  }

  journal.tick = game.tick
  expect json.decode<Journal>(json.encode(journal)).replay() == game
}

test "slips that are undone at once don't change how a random dinner plays out" (seed: Int) {
  set_time_limit(120s)
  var steady = routed(paying_route, seed: seed), rng = random.new(seed), slips = 0
  steady.run_until(1000)
  var clumsy = copy steady
  while not steady.is_over() {
    index = rng.below(steady.ships.size)
    if clumsy.obey(:refit(index)) {
      expect clumsy.obey(:undo_refit(index))
      slips += 1
    }

    order = any_order(steady, edit rng)
    expect clumsy.obey(order) == steady.obey(order)
    until = steady.tick + rng.below(60)
    steady.run_until(until)
    clumsy.run_until(until)
    expect (clumsy.bowl, clumsy.ports, clumsy.chronicle)
      == (steady.bowl, steady.ports, steady.chronicle)
    expect clumsy.ships.map(without_refit_record) == steady.ships.map(without_refit_record)
  }

  expect slips > 0
}
