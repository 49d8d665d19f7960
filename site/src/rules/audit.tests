// Watches random dinners from outside, a tick at a time. The claims are mostly about one part of a
// tick, and this checks that the parts add up. It has its own figures, so as not to share a slip.
import random
import ./dinners { paying_route, routed }
import ./game { Game }
import ./menu { Dish, Good }
import ./point { Point }
import ./ship { Hull }
import ./whims { any_change_of_cargo, any_order }

table speed_of(hull: Hull) -> F64 {
  :skiff   => 7.5
  :brig    => 7.0
  :galleon => 6.2
}

fn gap(from: Point, to: Point) -> F64 { (to.x - from.x).hypot(to.y - from.y) }

fn is_about(actual: F64, expected: F64) -> Bool { (actual - expected).abs() < 1e-6 }

fn audit_flights(before: Game, after: Game) {
  for _, port in after.ports {
    expect 0.0 < port.place.x < 1200.0 and 0.0 < port.place.y < 800.0
  }

  for i, ship in before.ships {
    (start, end) = (ship.voyage, after.ships[i].voyage)
    if start.motion != :flying and after.ports.has(start.port) {
      expect end.place == after.ports[start.port].place
      expect end.port == start.port or end.motion == :flying
      continue
    }

    harbor = after.ports[end.port].place
    distance = gap(start.place, harbor)
    flown = min(distance, speed_of(ship.hull))
    expect is_about(gap(start.place, end.place), flown)
    expect is_about(gap(end.place, harbor), distance - flown)
    if end.port != start.port {
      expect after.ports.all((_, port) => gap(start.place, port.place) > distance - 1e-6)
    }
  }
}

// What a price would be after this tick, if nobody traded.
fn drifted_price(dish: Dish, good: Good, before: Game) -> Int {
  tick = before.tick + 1
  if tick % 10 != 0 { return before.ports[dish].stall(good).bid }
  usual = if dish.makes == good {
    good.home_price
  } else {
    dish.offer_for(good) else (2 * good.home_price)
  }

  if not before.ports.has(dish) { return usual }
  is_craved = before.evening.cravings.any(
    it => it.dish == dish and it.good == good and it.tick <= tick < it.tick + 350
  )
  price = before.ports[dish].stall(good).bid
  shortfall = (if is_craved { 2 * usual } else { usual }) - price
  price + (if shortfall > 0 { shortfall.ceil_div(10) } else { shortfall.floor_div(10) })
}

fn has_trader(dish: Dish, before: Game, after: Game) -> Bool {
  for i, ship in after.ships {
    if ship.voyage.port != dish or ship.voyage.motion == :flying { continue }
    if before.ships[i].voyage.motion == :flying or before.ships[i].voyage.port != dish {
      return true
    }

    if dish == :sugar and after.tick == 4800 { return true }
  }

  false
}

fn aboard(good: Good, game: Game) -> Int { game.ships.sum(ship => ship.hold.count(good)) }

// Works out from the prices alone what was bought and sold, and for how much.
fn audit_trade(before: Game, after: Game) {
  var takings = 0
  for good in Good.all {
    var loaded = 0
    for dish, port in after.ports {
      (start, end) = (drifted_price(dish, good, before), port.stall(good).bid)
      stored = port.stored(good) - (before.ports.get(dish)?.stored(good) else 0)
      expect (end == start and stored == 0) or has_trader(dish, before, after)

      // Nothing is sold where it can be bought, so no wait can make a resale pay.
      expect if dish.makes == good { end >= start } else { end <= start }
      loaded += end - start - stored
      for price in (start + 1)..=end { takings -= price }
      for price in (end + 1)..=start { takings += price }
    }

    expect aboard(good, after) == aboard(good, before) + loaded
  }

  expect after.bowl + after.sugar_aloft() == before.bowl + before.sugar_aloft() + takings
}

// This goes by the orders that a ship had before the tick, for wherever it has just docked.
fn audit_cargo_orders(before: Game, after: Game) {
  for i, ship in after.ships {
    given = before.ships[i].voyage.cargo_orders
    expect ship.voyage.cargo_orders
      == Map.of(given.keys().filter(it => after.ports.has(it)), it => (it, given[it]))
    if ship.receipt?.tick != after.tick { continue }
    orders = given.get(ship.voyage.port) else continue
    for good in Good.all {
      (was, now) = (before.ships[i].hold.count(good), ship.hold.count(good))
      if orders.unload == :nothing { expect now >= was }
      if orders.load == :nothing { expect now <= was }
      if orders.load is :up_to(quota, it) { expect now <= was or (it == good and now <= quota) }
    }
  }
}

// A ship that was launched within the minute had made nothing before it.
fn audit_last_minute(profits_a_minute_ago: [Int], game: Game) {
  for i, ship in game.ships {
    expect ship.made_in_last_minute(game.tick) == ship.profit - (profits_a_minute_ago.get(i) else 0)
  }
}

test "every flight, price, crumb and grain is accounted for, at every tick" (seed: Int) {
  set_time_limit(120s)
  has_cargo_orders = each(false, true)
  var game = routed(paying_route, seed: seed), rng = random.new(seed)

  // Only some ships are home in time.
  recall_tick = 4700 + rng.below(100)
  var profits: List<List<Int>> = [[0]]
  while not game.is_over() {
    if game.tick > 600 and rng.below(20) == 0 { _ = game.obey(any_order(game, edit rng)) }
    if has_cargo_orders and game.tick > 600 and rng.below(20) == 0 {
      expect game.obey(any_change_of_cargo(game, edit rng))
    }

    if game.tick == recall_tick { expect game.obey(:recall) }
    before = copy game
    game.step()
    audit_flights(before, game)
    audit_trade(before, game)
    audit_cargo_orders(before, game)
    profits.push(game.ships.map(ship => ship.profit))
    audit_last_minute(profits[max(0, game.tick - 600)], game)
  }
}
