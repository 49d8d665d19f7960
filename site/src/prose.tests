import random
import ./rules/clock
import ./rules/game { calls_in_three_laps }
import ./rules/port { Port }
import ./rules/ship { Hull, laden }
import ./rules/whims { any_of, any_order, any_route }

fn opening_summary(route: [Dish], hull: Hull = :skiff, cargo: [(Good, Int)] = []) -> Text {
  route_summary(route, laden(hull, cargo), Game(1))
}

test "a skiff leaves behind what it has no room for, and a galleon takes it" {
  expect opening_summary([:bread, :butter, :salt, :soup])
    == "Hauls crumbs to Soupthampton and soup to Breadford. "
      + "Leaves butter and salt behind. A lap takes 34 s."
  expect opening_summary([:bread, :butter, :salt], hull: :galleon)
    .starts_with("Hauls crumbs to Butterwick, butter to Breadford and salt to Butterwick. A lap")
}

test "a haul on the first lap counts, unless cargo that's already aboard crowds it out" {
  expect opening_summary([:salt, :bread, :butter])
    == "Hauls salt to Butterwick, crumbs to Butterwick and butter to Breadford. A lap takes 24 s."
  expect opening_summary([:salt, :bread, :butter], cargo: [(:butter, 8)])
    == "Hauls crumbs to Butterwick and butter to Breadford. Leaves salt behind. A lap takes 24 s."
}

test "a route with nothing to trade says so, even if it sells off leftovers" {
  expect opening_summary([:salt, :sugar], cargo: [(:butter, each(0, 8))])
    == "No stop wants what another sells. A lap takes 15 s, and banks the takings."
}

test "hauls that come only from cargo already aboard go first" {
  expect opening_summary([:salt, :sugar], cargo: [(:soup, 1)])
    .starts_with("Hauls soup to Saltcombe. A lap")
  expect opening_summary([:butter, :bread], cargo: [(:soup, 1)])
    .starts_with("Hauls soup to Breadford, butter to Breadford and crumbs to Butterwick. A lap")

  // Saltcombe is on this route, but only the galleon ever has room for more salt.
  expect opening_summary([:bread, :butter, :salt], cargo: [(:salt, 1)])
    .starts_with("Hauls salt to Butterwick, crumbs to Butterwick and butter to Breadford. A lap")
  expect opening_summary([:bread, :butter, :salt], hull: :galleon, cargo: [(:salt, 1)])
    .starts_with("Hauls crumbs to Butterwick, butter to Breadford and salt to Butterwick. A lap")
}

test "more than three hauls are cut down to their goods" {
  expect opening_summary([:soup, :bread, :butter], hull: :galleon)
    .starts_with("Hauls crumbs, butter and soup. A lap")
}

test "an open warehouse's sales to its own port are a haul, in its usual place" {
  var game = Game(1)
  expect game.obey(:build_warehouse(:bread)) and game.obey(:stockpile(:bread, :soup))
  expect game.obey(:set_route(0, [:soup, :bread]))
  while game.ports[:bread].stored(:soup) == 0 { game.step() }
  expect game.obey(:open_warehouse(:bread))
  expect route_summary([:butter, :bread], laden(:skiff, [(:soup, each(0, 1))]), game)
    .starts_with("Hauls butter to Breadford, crumbs to Butterwick and soup to Breadford. A lap")
}

expect cargo_summary(Forecast { hauls: [], left_behind: [:salt] }) == "Leaves salt behind."

fn is_delivered(good: Good, before: Port, after: Port) -> Bool {
  is_sold = after.stall(good).bid < before.stall(good).bid
  (is_sold and after.dish.is_buyer_of(good)) or after.stored(good) > before.stored(good)
}

fn is_offered(good: Good, port: Port) -> Bool {
  port.dish.makes == good
    or (port.warehouse is some(it) and it.stockpiling is none and it.stock.count(good) > 0)
}

fn is_sought(good: Good, port: Port) -> Bool {
  port.dish.wanted().has(good)
    or (port.warehouse is some(it) and it.stockpiling == good and it.stock.room() > 0)
}

// What a summary lists between two phrases, in alphabetical order.
fn named_in(summary: Str, opening: Str, closing: Str) -> List<Text> {
  rest = summary.cut_text(opening).1 else return []
  names = rest.cut_text(closing).0.replace(" and ", ", ")
  names.split_text(", ").map(name => Text(name)).sorted()
}

fn expect_true_summary(route: [Dish], ship: Ship, game: Game) {
  calls = calls_in_three_laps(route, ship, game)
  ports = route.map(stop => game.ports[stop])
  var hauls = List<Text>(), hauled = List<Text>(), left = List<Text>()
  for good in Good.all {
    deliveries = calls.filter(((before, after)) => is_delivered(good, before, after))
    for stop in Set.of(deliveries.map(call => call.0.dish)) {
      hauls.push("{good.name} to {stop.town}")
    }

    if not deliveries.is_empty() {
      hauled.push(good.name)
    } else if ports.any(it => is_offered(good, it)) and ports.any(it => is_sought(good, it)) {
      left.push(good.name)
    }
  }

  summary = route_summary(route, ship, game)
  expect named_in(summary, "Hauls ", ".") == (if hauls.size > 3 { hauled } else { hauls }).sorted()
  expect named_in(summary, "Leaves ", " behind.") == left.sorted()
  expect summary.contains("No stop wants") == (hauls.is_empty() and left.is_empty())
}

test "all through a dinner, a summary names just what the ship then delivers" (seed: Int) {
  var game = Game(seed), rng = random.new(seed)

  // This route pays for the orders that follow.
  expect game.obey(:set_route(0, [:salt, :soup, :bread, :sugar]))
  while not game.is_over() {
    route = any_route(game, edit rng)
    expect_true_summary(route, any_of(game.ships, edit rng), game)
    for _ in 0..12 {
      game.run_until(game.tick + rng.below(4 * clock.ticks_per_second))
      if game.tick > 600 { _ = game.obey(any_order(game, edit rng)) }
    }
  }
}
