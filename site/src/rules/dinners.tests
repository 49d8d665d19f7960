// How a test sets up a dinner. Times are in ticks, which are tenths of a second.
//
// Write the dinner down with `dinner`, or start from one of those that are named here. A test of
// the rules then has it `played`, and a test of the page calls `resume`, in ../playing.tests.
//
// For random orders, see whims.tests. For a state that no orders would lead to, such as a bowl of
// any size, see game.tests and ship.tests.
import ./cargo { CargoOrders, Load, StopOrders, Unload }
import ./game { Game }
import ./journal { Given, Journal }
import ./menu { Dish }
import ./orders { Order }

// Each order, after the tick at which it's given.
pub type Plan = List<(Int, Order)>

// Seed 1 is everyone's first dinner.
pub fn dinner(plan: Plan = [], until: Int = 0, seed: Int = 1) -> Journal {
  Journal { seed, tick: until, orders: plan.map(((tick, order)) => Given { tick, order }) }
}

// Unlike a saved dinner's replay, this fails the test if an order is refused.
pub fn played(journal: Journal) -> Game {
  var game = Game(journal.seed)
  for given in journal.orders { give_at(edit game, given.tick, [given.order]) }
  game.run_until(journal.tick)
  game
}

// This is short for the commonest dinner, in which Peppercorn has just been given a route.
pub fn routed(stops: [Dish], orders: CargoOrders = Map(), at: Int = 0, seed: Int = 1) -> Game {
  played(dinner([(at, :set_route(0, stops)), (at, :set_cargo(0, orders))], seed: seed))
}

pub fn give_at(edit game: Game, tick: Int, orders: [Order]) {
  game.run_until(tick)
  for order in orders { expect game.obey(order) }
}

// Plays on until Peppercorn next docks, and returns when and where that was.
pub fn next_call(edit game: Game) -> (Int, Dish) {
  while not game.is_over() {
    game.step()
    if game.ships[0].receipt?.tick == game.tick { return (game.tick, game.ships[0].voyage.port) }
  }

  panic("the ship never called again")
}

// Cargo orders for one stop.
pub fn told(
  dish: Dish,
  load: Load = :captains_choice,
  unload: Unload = :captains_choice,
) -> CargoOrders {
  Map.of([dish], it => (it, StopOrders { load, unload }))
}

pub fn both(take first: CargoOrders, second: CargoOrders) -> CargoOrders {
  for dish, orders in second { first[dish] = orders }
  first
}

// In any dinner, this earns enough in the first minute or so to pay for further orders.
pub const paying_route: List<Dish> = [:salt, :soup, :bread, :sugar]

// Every dish of the roast course, which is as many as are ever on the table.
pub const longest_route: List<Dish> = [
  :butter, :salt, :bread, :roast, :potatoes, :salad, :sugar, :berries,
]

// Each of these dinners has an opening of its own, and then follows the plan.

// Peppercorn hauls butter to Breadford, and banks on every lap.
pub fn butter_run(plan: Plan = [], until: Int = 0) -> Journal {
  opening: Plan = [(0, :set_route(0, [:butter, :bread, :sugar]))]
  dinner(opening + plan, until: until)
}

// Peppercorn hauls butter and Caraway hauls salt. Neither banks, so the bowl soon runs low.
pub fn two_ships(plan: Plan = [], until: Int = 0) -> Journal {
  opening: Plan = [
    (0, :buy_ship),
    (0, :set_route(0, [:butter, :bread])),
    (0, :set_route(1, [:salt, :soup])),
  ]
  dinner(opening + plan, until: until)
}

// Peppercorn hauls butter and Caraway hauls salt, and both bank on every lap.
pub fn two_banking_ships(plan: Plan = [], until: Int = 0) -> Journal {
  opening: Plan = [(0, :buy_ship), (0, :set_route(1, [:salt, :soup, :sugar]))]
  butter_run(opening + plan, until: until)
}

// Peppercorn changes its route for the fish. The bowl holds 4,880 at 215 s, and 5,960 at 230 s.
pub fn prosperous(plan: Plan = [], until: Int = 0) -> Journal {
  opening: Plan = [
    (0, :set_route(0, paying_route)),
    (1200, :set_route(0, [:lemons, :fish, :salad, :sugar])),
  ]
  dinner(opening + plan, until: until)
}

// At 241 s, Breadford's 24 soup are opened to ships.
pub fn soup_stockpile(plan: Plan = [], until: Int = 2410) -> Journal {
  opening: Plan = [
    (0, :set_route(0, paying_route)),
    (700, :build_warehouse(:bread)),
    (700, :stockpile(:bread, :soup)),
    (700, :buy_ship),
    (700, :set_route(1, [:soup, :bread])),
    (2410, :open_warehouse(:bread)),
  ]
  dinner(opening + plan, until: until)
}
