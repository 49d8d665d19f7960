import random
import ./rules/dinners {
  both, give_at, next_call, played, routed, told, two_banking_ships, two_ships,
}
import ./rules/game { rich_game, with_empty_bowl, with_warehouse }
import ./rules/port { Warehouse }
import ./rules/ship { laden, with_takings }
import ./rules/whims { any_of, any_route, any_sailing_order }

fn advice_at(edit game: Game, tick: Int) -> Advice {
  game.run_until(tick)
  for_game(game)
}

test "the advice follows a dinner from the first route to the coffee" {
  var game = Game(1)
  expect for_game(game).headline == "Drag from Butterwick to Breadford"
  expect game.obey(:set_route(0, [:salt, :soup]))
  expect for_game(game).headline == "You can afford another ship"
  expect advice_at(edit game, 500).detail.ends_with("for another 33 s.")
  expect advice_at(edit game, 1150).headline == "The waiter is clearing"
  expect advice_at(edit game, 1200) == Advice {
    headline: "The fish is served",
    detail: "Fishguard, Lemonster and Saladbury are open for trade.",
    remedy: :plot(0),
  }

  expect advice_at(edit game, 1201).headline == "Peppercorn needs a route"
  expect advice_at(edit game, 4550).remedy == :give("Bring them in", :recall)
  expect game.obey(:recall) and for_game(game).remedy is none
}

test "in quiet times the first mate has a proverb, until a diner has a craving" {
  var game = played(two_banking_ships())
  expect advice_at(edit game, 10) == Advice {
    headline: "Year 1 of the dinner, and you are 19",
    detail: "A route that calls at the Sugar Bowl banks its takings on every lap.",
  }

  expect advice_at(edit game, 480) == Advice {
    headline: "Little Pip wants soup with the salt",
    detail: "Saltcombe will pay up to double for it, for another 35 s.",
  }
}

test "takings that would buy a ship are asked for in port, though the bowl is the next stop" {
  var game = played(two_banking_ships(until: 479))
  expect game.bowl == 832 and game.ships[0].strongbox == 336 and game.ships[0].voyage.is_at(:bread)
  expect for_game(game).headline == "Peppercorn's takings would buy another ship"
  expect for_game(game).remedy == :give("Bank them", :bank(0))
  expect next_call(edit game).1 == :sugar
}

test "takings that would buy a ship aren't asked for twice, while their ship is still in port" {
  var game = Game(1)
  expect game.obey(:set_route(0, [:butter, :bread])) and game.obey(:build_warehouse(:salt))
  expect advice_at(edit game, 116).remedy is none
  expect advice_at(edit game, 282).remedy == :give("Bank them", :bank(0))
  expect game.obey(:bank(0)) and game.ships[0].voyage.is_at(:bread)
  expect for_game(game).headline == "Peppercorn's takings would buy another ship"
  expect for_game(game).remedy is none
}

test "a stockpile is pointed out when its buyer comes, and again before it's lost" {
  var game = Game(1)
  expect game.obey(:build_warehouse(:butter)) and game.obey(:stockpile(:butter, :soup))
  expect game.obey(:set_route(0, [:soup, :butter]))
  expect advice_at(edit game, 1000).headline == "The Sugar Bowl is all but empty"
  expect advice_at(edit game, 2401).headline == "Roastock is begging for soup"
  expect for_game(game).remedy == :give("Open it", :open_warehouse(:butter))
  expect advice_at(edit game, 3300).headline == "Butterwick is about to be cleared"
}

test "a warehouse isn't pointed out for a good that it never got" {
  var game = Game(1)
  expect game.obey(:build_warehouse(:butter)) and game.obey(:stockpile(:butter, :crumbs))
  expect game.obey(:set_route(0, [:bread, :butter]))
  while game.ports[:butter].stored(:crumbs) == 0 { game.step() }
  expect game.obey(:stockpile(:butter, :soup)) and game.obey(:set_route(0, [:salt, :sugar]))
  expect advice_at(edit game, 2401).headline == "Peppercorn needs a route"
}

test "a warehouse on the buyer's own plate needs only a ship to call there" {
  var game = routed([:bread, :salad], at: 3400)
  while game.ships[0].hold.total() == 0 { game.step() }
  expect game.obey(:recall)
  game.run_until(3600)
  expect game.obey(:build_warehouse(:cheese)) and game.obey(:stockpile(:cheese, :crumbs))
  expect game.obey(:set_route(0, [:cheese, :berries]))
  while game.ports[:cheese].stored(:crumbs) == 0 { game.step() }
  expect for_game(game).detail == "Open your warehouse at Cheeseter, and route a ship there."
}

test "a stockpile is pointed out just if it holds something that a buyer can't get elsewhere" {
  var game = Game(1)
  game.run_until(each(1201, 2401, 3601))
  unsold = Good.all.filter(good => not game.goods_on_hand().has(good))
  newcomers = menu.served_with(game.course())
  for site in game.dishes().filter(dish => dish != :sugar) {
    for held in [Good.crumbs, :butter, :salt, :soup] {
      for ordered in Good.all {
        warehouse = Warehouse { stock: laden(:skiff, [(held, 1)]).hold, stockpiling: ordered }
        said = for_game(with_warehouse(game, site, warehouse))
        buyer = newcomers.first_where(dish => dish.is_buyer_of(held))
        if held == ordered and unsold.has(held) and buyer is some(dish) {
          expect said.headline == "{dish.town} is begging for {held.name}"
          expect said.detail.contains("between") == (dish != site)
          expect said.remedy == :give("Open it", :open_warehouse(site))
        } else {
          expect said.headline == "Peppercorn needs a route"
        }
      }
    }
  }
}

test "a thriving player with an empty bowl is told to wait, and then to bank" {
  var game = played(two_ships())
  expect advice_at(edit game, 70) == Advice {
    headline: "The Sugar Bowl is all but empty",
    detail: "Captains buy on its credit. Sugar will come when the cargo aboard is sold.",
  }

  expect game.bowl == 8
  expect advice_at(edit game, 300) == Advice {
    headline: "The Sugar Bowl is all but empty",
    detail: "Captains buy on its credit. Peppercorn has 576 to bank.",
    remedy: :give("Bank them", :bank(0)),
  }

  expect game.ships.map(ship => Int(ship.strongbox)) == [576, 400]
}

test "an empty bowl's advice goes by takings, then cargo, then stock, and only then gives up" {
  takings: List<Size> = [each(0, 5, 9), each(0, 5, 9)]
  (cargo, stock) = (each(0, 1), each(0, 1))
  var game = played(two_ships())
  var ships = copy game.ships
  ships[0] = laden(:skiff, [(:salt, cargo)])
  ships[0].voyage = game.ships[0].voyage
  ships = [with_takings(ships[0], takings[0]), with_takings(ships[1], takings[1])]
  warehouse = Warehouse { stock: laden(:skiff, [(:soup, stock)]).hold }
  said = for_game(with_empty_bowl(with_warehouse(game, :salt, warehouse), ships))

  has_takings = takings != [0, 0]
  richest = if takings[1] > takings[0] { 1 } else { 0 }
  expect said.detail.contains("start over") == (not has_takings and cargo + stock == 0)
  expect said.detail.contains("Sugar will come") == (not has_takings and cargo + stock > 0)
  expect said.detail.contains("{ships[richest].name} has {takings[richest]} ") == has_takings
  expect said.remedy
    == (if has_takings { some(Remedy.give("Bank them", :bank(richest))) } else { none })
}

test "an empty bowl's advice offers to bank just if the ship would call elsewhere first" (
  seed: Int,
) {
  var game = Game(seed), rng = random.new(seed)
  expect game.obey(:set_route(0, any_route(game, edit rng)))
  while game.tick < 900 {
    game.run_until(game.tick + 1 + rng.below(20))
    if rng.below(5) == 0 { expect game.obey(any_sailing_order(game, edit rng)) }
    if game.ships[0].voyage.is_home() or game.is_fleet_recalled() { continue }
    said = on_empty_bowl(with_empty_bowl(game, [with_takings(game.ships[0], 1)]))
    var later = copy game
    expect (said?.remedy is none) == (next_call(edit later).1 == :sugar)
  }
}

// The refit at 15.9 s takes the last grain, with nothing aboard or to bank.
fn ruined_by_a_refit() -> Game {
  var game = routed([:salt, :butter, :sugar], told(:salt, load: :up_to(4, :salt)))
  give_at(edit game, 159, [:refit(0)])
  expect game.bowl == 0
  game
}

test "an undo that would refill the bowl is pointed out, for as long as it's offered" {
  var game = ruined_by_a_refit()
  for tick in [159, 358] {
    expect advice_at(edit game, tick) == Advice {
      headline: "The Sugar Bowl is all but empty",
      detail: "Captains buy on its credit. Undoing Peppercorn's refit would return 800.",
    }
  }

  expect advice_at(edit game, 359).detail.ends_with("it may be best to start over.")
}

test "a player who undoes the refit can afford another ship" {
  var game = ruined_by_a_refit()
  game.run_until(200)
  expect game.obey(:undo_refit(0)) and game.bowl == 800
  expect for_game(game).headline == "You can afford another ship"
}

// Each ship whose undo would be obeyed, oldest first, with what the bowl would gain.
fn refunds_in(game: Game) -> List<(Text, Int)> {
  var refunds = List<(Text, Int)>()
  for index, ship in game.ships {
    var trial = copy game
    if trial.obey(:undo_refit(index)) { refunds.push((ship.name, trial.bowl - game.bowl)) }
  }

  refunds
}

test "whatever the fleet's refits, starting over is suggested only when none can be undone" (
  seed: Int,
) {
  var game = rich_game(100_000), rng = random.new(seed)
  idle = both(told(:butter, load: :nothing), told(:bread, load: :nothing))
  for index in 0..4 {
    if index > 0 { expect game.obey(:buy_ship) }
    expect game.obey(:set_route(index, [:butter, :bread])) and game.obey(:set_cargo(index, idle))
  }

  // The ships have nothing to bank or to sell, until one is left to its captain.
  trading_tick = rng.below(1500)
  while game.tick < 1100 {
    index = rng.below(game.ships.size)
    _ = game.obey(any_of([Order.refit(index), :undo_refit(index)], edit rng))
    if game.tick > trading_tick { expect game.obey(:set_cargo(0, Map())) }
    broke = with_empty_bowl(game, game.ships)
    said = for_game(broke)
    has_means = broke.sugar_aloft() > 0 or broke.ships.any(ship => ship.hold.total() > 0)
    refunds = refunds_in(broke)
    expect said.detail.contains("start over") == (refunds.is_empty() and not has_means)
    if refunds.first() is some((name, price)) and not has_means {
      expect said.detail.ends_with(". Undoing {name}'s refit would return {price.with_commas()}.")
      expect said.remedy is none
    } else {
      expect not said.detail.contains("Undoing")
    }

    game.run_until(game.tick + rng.below(120))
  }
}
