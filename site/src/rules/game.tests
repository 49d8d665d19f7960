import ./cargo { CargoOrders }
import ./dinners { next_call, routed }
import ./ship { laden }

pub fn rich_game(bowl: Size) -> Game { Game { ..Game(1), bowl } }

pub fn with_empty_bowl(take game: Game, take ships: List<Ship>) -> Game {
  Game { ..game, ships, bowl: 0 }
}

pub fn with_warehouse(take game: Game, dish: Dish, take warehouse: Warehouse) -> Game {
  game.ports[dish].warehouse = warehouse
  game
}

// A call's port as it was before and after, and the ticks and the ship's profit up to then.
pub data SeenCall { before: Port, after: Port, ticks: Int, profit: Int }

// A dish that the Log says is being passed is put where the real game then sets it down.
fn with_passes_over(take game: Game) -> Game {
  for entry in copy game.chronicle {
    :passed(pass) = entry.news else continue
    if entry.tick + 30 <= game.tick { continue }
    var later = copy game
    later.run_until(entry.tick + 30)
    game.ports[pass.dish].place = later.ports[pass.dish].place
  }

  game
}

// Sails three laps in the real game, with the diners and the other ships taken away. This is the
// model for a route's summary.
pub fn calls_in_three_laps(
  route: [Dish],
  orders: CargoOrders,
  ship: Ship,
  plotted_in: Game,
) -> List<SeenCall> {
  dinner = with_passes_over(plotted_in)
  evening = Evening { first_places: Map.of(dinner.dishes(), it => (it, dinner.ports[it].place)) }
  var sailor = ship
  sailor.voyage = voyage.Voyage(dinner.ports[route[0]].place)
  sailor.voyage.follow(route)
  var game = Game { ..dinner, evening, ships: [sailor], bowl: 10_000_000 }
  expect game.obey(:set_cargo(0, orders))
  game.sail_fleet()
  var ticks = 0
  var calls: List<SeenCall> = [
    SeenCall {
      before: dinner.ports[route[0]],
      after: game.ports[route[0]],
      ticks,
      profit: game.ships[0].profit,
    },
  ]
  lull = dinner.tick - dinner.tick % clock.clearing_ticks
  while calls.count(call => call.before.dish == route[0]) < 4 {
    // The clock is put back by whole seconds, so the waiter never comes.
    game.tick = lull + game.tick % clock.ticks_per_second
    var unvisited = Game { ..game, ships: [] }
    game.step()
    ticks += 1
    if game.ships[0].voyage.motion != :docked(voyage.docking_ticks) { continue }
    unvisited.step()
    here = game.ships[0].voyage.port
    calls.push(SeenCall {
      before: unvisited.ports[here],
      after: game.ports[here],
      ticks,
      profit: game.ships[0].profit,
    })
  }

  calls
}

test "each course has just the ports that the menu promised" (course: Course) {
  var game = Game(1)
  game.run_until(course.starts_at())
  expect game.dishes() == menu.dishes_during(course)
}

test "takings aren't in the bowl until the ship brings them" {
  var game = routed([:butter, :bread])
  while game.ports[:bread].delivered == 0 { game.step() }

  // The butter cost 9 to 16 and fetched 44 to 37, and crumbs for the way back cost 7 to 14.
  expect game.bowl == 700 - 100 and game.sugar_aloft() == 324 - 84
  game.ships[0].voyage.recall()
  game.run_until(clock.coffee_tick - 1)
  expect game.bowl == 840 and game.sugar_aloft() == 0

  // The crumbs reached the bowl too, and fetch 12 down to 5 at coffee.
  game.step()
  expect game.bowl == 840 + 68
}

test "sugar that's still aloft at coffee doesn't count" {
  var game = Game(1)
  game.run_until(Course.dessert.starts_at())
  game.ships[0].voyage.follow([:cream, :tart])
  game.run_until(clock.coffee_tick - 1)
  game.ships[0].voyage.recall()
  for _ in 0..300 { game.step() }

  // The bowl paid 21 to 28 a crumb for the first load of cream.
  expect game.bowl == 700 - 196 and game.sugar_aloft() > 1000 and game.tick == clock.coffee_tick
}

// A skiff with this much butter, docked at a dish and waiting for orders.
fn moored(dish: Dish, butter: Int, game: Game) -> Ship {
  var ship = laden(:skiff, [(:butter, butter)])
  ship.voyage.follow([dish])
  while ship.voyage.motion != :docked(0) {
    _ = ship.voyage.advance(game.ports[dish].place, ship.hull.speed)
  }

  ship
}

test "at coffee, every ship that's home sells its cargo, and no other does" {
  var game = Game(1)
  game.run_until(clock.coffee_tick - 1)
  var late = moored(:tart, 8, game)
  late.voyage.recall()
  game.ships = [late, moored(:sugar, 2, game), moored(:tart, 5, game), moored(:sugar, 1, game)]
  game.step()
  expect game.bowl == 700 + 16 + 15 + 14
  expect game.ships.map(ship => ship.hold.total()) == [8, 0, 5, 0]
}

test "a ship that docks on the very last tick is in time" {
  var game = Game(1)
  game.run_until(clock.coffee_tick - 1)
  game.ships = [moored(:sugar, 1, game)]
  expect game.obey(:set_route(0, [:sugar, :tart])) and not game.ships[0].voyage.is_home()
  game.step()
  expect game.bowl == 700 + 16
}

test "a warehouse goes with its plate, and one on another plate stays" {
  var game = Game(1), warehouse = Warehouse {}
  expect warehouse.stock.load(:salt)
  game.ports[:soup].warehouse = warehouse
  game.ports[:bread].warehouse = warehouse
  game.run_until(1150)
  expect game.dishes().filter(dish => game.ports[dish].warehouse is not none) == [:bread]
  expect game.chronicle.last() == Entry { tick: 1150, news: :warehouse_lost(:soup, 1) }
  expect game.lost() == 1
}

test "warehouses that go together are all counted, and nothing is paid for them" {
  var game = Game(1)
  game.run_until(3549)
  for i, dish in [Dish.bread, :salad, :roast, :berries] {
    game.ports[dish].warehouse = Warehouse { stock: laden(:skiff, [(:salt, i), (:roe, 1)]).hold }
  }

  game.step()
  expect Dish.all.filter(dish => game.has_warehouse(dish)) == [:berries]
  expect game.lost() == 1 + 2 + 3 and game.bowl == 700
  expect not game.obey(:open_warehouse(:bread)) and not game.obey(:build_warehouse(:bread))
}

test "a ship that's bound for the soup diverts as it's cleared" (seed: u8, lead: u8) {
  var game = Game(seed)
  game.run_until(1149 - Int(lead))
  game.ships[0].voyage.follow([:soup])
  game.run_until(1149)
  place = game.ships[0].voyage.place
  game.step()
  nearest = game.dishes().map(dish => place.distance_to(game.evening.place_of(dish, 1150.0))).min()
  refuge = game.ships[0].voyage.port
  expect place.distance_to(game.ports[refuge].place) == nearest
  expect place.distance_to(game.ships[0].voyage.place) <= 7.501
  expect game.chronicle.last()?.news == :diverted("Peppercorn", refuge)
}

test "the log names just the ships that were diverted" {
  var game = Game(1)
  game.run_until(1149)
  expect game.obey(:buy_ship) and game.obey(:set_route(1, [:soup, :salt]))
  game.step()
  expect game.chronicle.filter(entry => entry.news is :diverted(_, _))
    == [Entry { tick: 1150, news: :diverted("Caraway", :sugar) }]
}

fn times_of(game: Game, is_sought: fn(News) -> Bool) -> List<Int> {
  game.chronicle.filter(entry => is_sought(entry.news)).map(entry => entry.tick)
}

test "the log has each course, clearing, craving and pass, once and on time" {
  var game = Game(1)
  game.run_until(clock.coffee_tick)
  expect times_of(game, news => news is :served(_)) == [0, 1200, 2400, 3600]
  expect times_of(game, news => news is :cleared(_)) == [1150, 2350, 2350] + List.filled(6, 3550)
  expect times_of(game, news => news is :craved(_)) == [480, 1680, 2880, 4080]
  expect times_of(game, news => news is :passed(_)) == game.evening.passes.map(pass => pass.tick)
}

test "a receipt says what a call made or cost, and what was banked" {
  var game = routed([:butter, :bread, :sugar]), receipts = List<(Int, Int)>()
  while receipts.size < 3 and not game.is_over() {
    game.step()
    receipt = game.ships[0].receipt else continue
    if receipt.tick == game.tick { receipts.push((receipt.takings, receipt.banked)) }
  }

  expect receipts == [(-100, 0), (324 - 84, 0), (0, 240)]
}

test "a craving doubles a price, which then goes back" {
  var game = Game(1)
  craving = game.evening.cravings[0]
  usual = game.ports[craving.dish].stall(craving.good).bid
  game.run_until(820)
  expect game.ports[craving.dish].stall(craving.good).bid == 2 * usual
  game.run_until(1140)
  expect game.ports[craving.dish].stall(craving.good).bid == usual
}

test "soup can be moved between warehouses after the tureen has gone, and sold to the roast" {
  var game = routed([:soup, :butter])
  game.bowl = 9000
  expect game.obey(:build_warehouse(:butter)) and game.obey(:stockpile(:butter, :soup))
  game.run_until(1200)
  expect game.goods_on_hand().has(:soup) and not game.goods_on_hand().has(:gravy)
  expect game.obey(:build_warehouse(:salad)) and game.obey(:stockpile(:salad, :soup))
  expect game.obey(:open_warehouse(:butter)) and game.obey(:set_route(0, [:butter, :salad]))
  game.run_until(2400)
  stored = game.ports[:salad].warehouse?.stock.count(:soup) else 0
  expect stored >= 32 and game.ports[:butter].warehouse?.stock.total() == 0
  expect game.obey(:open_warehouse(:salad)) and game.obey(:set_route(0, [:salad, :roast]))
  while game.ports[:roast].delivered == 0 { game.step() }
  expect game.ports[:roast].stall(:soup).bid == 142
}

test "a ship whose route is broken up keeps its cargo for the next one" (seed: u8) {
  var game = Game(seed)
  game.run_until(3300)
  expect game.obey(:set_route(0, [:bread, :salad]))
  while game.ships[0].hold.total() == 0 { game.step() }
  expect game.obey(:recall)
  game.run_until(3549)
  expect game.obey(:set_route(0, [:salad, :berries]))
  game.run_until(3800)
  expect game.ships[0].hold.count(:crumbs) == 8
}

test "leftover soup stays aboard at the tureen, and is sold off at the next stop" {
  var game = routed([:soup, :bread])
  expect next_call(edit game) == (62, :soup) and game.ships[0].hold.count(:soup) == 8
  game.run_until(100)
  expect game.obey(:set_route(0, [:soup, :sugar]))
  expect next_call(edit game) == (125, :soup) and game.ships[0].hold.count(:soup) == 8
  expect next_call(edit game) == (200, :sugar) and game.ships[0].hold.total() == 0
  expect game.bowl == 708
}

// If two skiffs could sink the price of soup at its maker, it would drift up between two calls.
test "a quick resale gains nothing, whenever the prices drift" {
  delay = each(0..10)
  var game = Game(1)
  expect game.obey(:buy_ship)
  for ship in 0..2 {
    expect game.obey(:set_route(ship, [:soup, :bread]))
    while game.ships[ship].hold.total() == 0 { game.step() }
    expect game.obey(:recall)
  }

  game.run_until(400 + delay)
  for ship in 0..2 { expect game.obey(:set_route(ship, [:soup, :sugar])) }
  expect next_call(edit game).1 == :soup
  before = game.bowl + game.sugar_aloft()
  for buyer in [Dish.bread, :sugar] {
    expect game.obey(:set_route(0, [:soup, buyer]))
    expect next_call(edit game).1 == :soup
  }

  expect game.bowl + game.sugar_aloft() == before
}
