import random
import ./rules/clock
import ./rules/dinners { both, butter_run, paying_route, played, routed, soup_stockpile, told }
import ./rules/game { SeenCall, calls_in_three_laps }
import ./rules/port { Port }
import ./rules/ship { Hull, laden }
import ./rules/whims { any_cargo_orders, any_of, any_order, any_route }

fn opening_summary(route: [Dish], hull: Hull = :skiff, cargo: [(Good, Int)] = []) -> Text {
  route_summary(route, Map(), laden(hull, cargo), Game(1))
}

test "a skiff leaves behind what it has no room for, and a galleon takes it" {
  expect opening_summary([:bread, :butter, :salt, :soup])
    == "Hauls crumbs to Soupthampton and soup to Breadford. "
      + "Leaves butter and salt behind. A lap takes 34 s. "
      + "Earns about 550 a minute."
  expect opening_summary([:bread, :butter, :salt], hull: :galleon)
    .starts_with("Hauls crumbs to Butterwick, butter to Breadford and salt to Butterwick. A lap")
}

test "a haul on the first lap counts, unless cargo that's already aboard crowds it out" {
  expect opening_summary([:salt, :bread, :butter])
    == "Hauls salt to Butterwick, crumbs to Butterwick and butter to Breadford. A lap takes 24 s. "
      + "Earns about 850 a minute."
  expect opening_summary([:salt, :bread, :butter], cargo: [(:butter, 8)])
    == "Hauls crumbs to Butterwick and butter to Breadford. Leaves salt behind. A lap takes 24 s. "
      + "Earns about 850 a minute."
}

test "a route with nothing to trade says so, even if it sells off leftovers" {
  expect opening_summary([:salt, :sugar], cargo: [(:butter, each(0, 8))])
    == "No stop wants what another sells. A lap takes 15 s, and banks the takings. "
      + "Earns nothing."
}

test "hauls that come only from cargo already aboard go first" {
  expect opening_summary([:salt, :sugar], cargo: [(:soup, 1)])
    .starts_with("Hauls soup to Saltcombe. A lap")
  expect opening_summary([:butter, :bread], cargo: [(:soup, 1)])
    .starts_with("Hauls soup to Breadford, butter to Breadford and crumbs to Butterwick. A lap")

  // Saltcombe is on this route, but only the galleon ever has room for more salt.
  expect opening_summary([:bread, :butter, :salt], cargo: [(:salt, 1)])
    .starts_with("Hauls salt to Butterwick, crumbs to Butterwick and butter to Breadford. A lap")
  expect opening_summary([:bread, :butter, :salt], hull: :galleon, cargo: [(:salt, 1)])
    .starts_with("Hauls crumbs to Butterwick, butter to Breadford and salt to Butterwick. A lap")
}

test "more than three hauls are cut down to their goods" {
  expect opening_summary([:soup, :bread, :butter], hull: :galleon)
    .starts_with("Hauls crumbs, butter and soup. A lap")
}

test "an open warehouse's sales to its own port are a haul, in its usual place" {
  var game = Game(1)
  expect game.obey(:build_warehouse(:bread)) and game.obey(:stockpile(:bread, :soup))
  expect game.obey(:set_route(0, [:soup, :bread]))
  while game.ports[:bread].stored(:soup) == 0 { game.step() }
  expect game.obey(:open_warehouse(:bread))
  expect route_summary([:butter, :bread], Map(), laden(:skiff, [(:soup, each(0, 1))]), game)
    .starts_with("Hauls butter to Breadford, crumbs to Butterwick and soup to Breadford. A lap")
}

test "a stockpile that's kept for a better buyer is hauled there alone" {
  game = played(soup_stockpile())
  summary = route_summary([:bread, :roast], Map(), game.ships[0], game)
  expect summary.starts_with("Hauls soup to Roastock. A lap")
  expect summary.ends_with("Earns about 2,910 a minute.")
}

expect cargo_summary(Forecast { hauls: [], left_behind: [:salt], earnings: 0 })
  == "Leaves salt behind."

test "a summary ends with what the route earns or costs" {
  expect opening_summary([:butter, :bread]).ends_with(" s. Earns about 1,230 a minute.")
  expect opening_summary([:bread, :salt]).ends_with(" s. Earns nothing.")
  var game = Game(1)
  expect game.obey(:build_warehouse(:butter)) and game.obey(:stockpile(:butter, :butter))
  expect route_summary([:butter, :sugar], Map(), game.ships[0], game)
    .ends_with("takings. Costs about 630 a minute.")
}

test "a dish counts as where it's going, from the tick that its pass begins" {
  (tick, ending) = each(
    (2199, "A lap takes 10 s. Earns about 2,060 a minute."),
    (2212, "A lap takes 17 s. Earns about 1,190 a minute."),
    (2230, "A lap takes 17 s. Earns about 1,190 a minute."),
  )
  game = played(butter_run(until: tick))
  expect route_summary([:butter, :bread], Map(), game.ships[0], game).ends_with(ending)
}

fn summary_as_told(route: [Dish], orders: CargoOrders) -> Text {
  route_summary(route, orders, laden(:skiff, []), Game(1))
}

test "Unload all nearly doubles what a clogged route earns" {
  route: List<Dish> = [:butter, :bread, :soup, :salt]
  orders = both(told(:butter, unload: :everything), told(:salt, unload: :everything))
  expect opening_summary(route).ends_with("Earns about 680 a minute.")
  expect summary_as_told(route, orders).ends_with("Earns about 1,320 a minute.")
}

test "a quota makes room for what was left behind" {
  expect opening_summary([:butter, :bread, :salt])
    == "Hauls butter to Breadford and crumbs to Butterwick. Leaves salt behind. A lap takes 24 s. Earns about 850 a minute."
  expect summary_as_told([:butter, :bread, :salt], told(:bread, load: :up_to(4, :crumbs)))
    == "Hauls butter to Breadford, crumbs to Butterwick and salt to Butterwick. A lap takes 24 s. Earns about 1,000 a minute."
}

test "a good is left behind if its only buyer unloads nothing" {
  expect summary_as_told([:butter, :bread], told(:bread, unload: :nothing))
    == "Hauls crumbs to Butterwick. Leaves butter behind. A lap takes 17 s. Earns about 410 a minute."
}

fn is_delivered(good: Good, before: Port, after: Port) -> Bool {
  is_sold = after.stall(good).bid < before.stall(good).bid
  (is_sold and after.dish.is_buyer_of(good)) or after.stored(good) > before.stored(good)
}

fn is_offered(good: Good, port: Port) -> Bool {
  port.dish.makes == good
    or (port.warehouse is some(it) and it.stockpiling is none and it.stock.count(good) > 0)
}

fn is_sought(good: Good, port: Port) -> Bool {
  port.dish.wanted().has(good)
    or (port.warehouse is some(it) and it.stockpiling == good and it.stock.room() > 0)
}

// What a summary lists between two phrases, in alphabetical order.
fn named_in(summary: Str, opening: Str, closing: Str) -> List<Text> {
  rest = summary.cut_text(opening).1 else return []
  names = rest.cut_text(closing).0.replace(" and ", ", ")
  names.split_text(", ").map(name => Text(name)).sorted()
}

fn true_ending(calls: [SeenCall]) -> Text {
  at_first_stop = calls.filter(call => call.before.dish == calls[0].before.dish)
  (second, fourth) = (at_first_stop[1], at_first_stop[3])
  rate = F64((fourth.profit - second.profit) * 600) / F64(fourth.ticks - second.ticks)
  figure = 10 * (rate.abs() / 10.0 + 0.5).floor().to_int_clamped()
  if figure == 0 { return ". Earns nothing." }
  if rate > 0.0 {
    ". Earns about {figure.with_commas()} a minute."
  } else {
    ". Costs about {figure.with_commas()} a minute."
  }
}

fn expect_true_summary(route: [Dish], orders: CargoOrders, ship: Ship, game: Game) {
  calls = calls_in_three_laps(route, orders, ship, game)
  ports = route.map(stop => game.ports[stop])
  var hauls = List<Text>(), hauled = List<Text>(), left = List<Text>()
  for good in Good.all {
    deliveries = calls.filter(call => is_delivered(good, call.before, call.after))
    for stop in Set.of(deliveries.map(call => call.before.dish)) {
      hauls.push("{good.name} to {stop.town}")
    }

    if not deliveries.is_empty() {
      hauled.push(good.name)
    } else if ports.any(it => is_offered(good, it)) and ports.any(it => is_sought(good, it)) {
      left.push(good.name)
    }
  }

  summary = route_summary(route, orders, ship, game)
  expect named_in(summary, "Hauls ", ".") == (if hauls.size > 3 { hauled } else { hauls }).sorted()
  expect named_in(summary, "Leaves ", " behind.") == left.sorted()
  expect summary.contains("No stop wants") == (hauls.is_empty() and left.is_empty())
  expect summary.contains("A lap takes {calls[route.size].ticks.ceil_div(10)} s")
  expect summary.ends_with(true_ending(calls))
}

test "all through a dinner, a summary says just what the ship then delivers and earns" (seed: Int) {
  set_time_limit(120s)
  var game = routed(paying_route, seed: seed), rng = random.new(seed)
  while not game.is_over() {
    route = any_route(game, edit rng)
    ship = any_of(game.ships, edit rng)
    expect_true_summary(route, Map(), ship, game)
    expect_true_summary(route, any_cargo_orders(route, game, edit rng), ship, game)
    for _ in 0..12 {
      game.run_until(game.tick + rng.below(4 * clock.ticks_per_second))
      if game.tick > 600 { _ = game.obey(any_order(game, edit rng)) }
    }
  }
}

test "a summary is true just before a stop is passed, on its way, and as it lands" (seed: Int) {
  set_time_limit(120s)
  var game = Game(seed), rng = random.new(seed)
  for pass in rng.sample(game.evening.passes, 4).sorted_by(it => it.tick) {
    game.run_until(pass.tick - 1)
    var route = any_route(game, edit rng)
    if not route.has(pass.dish) { route[rng.below(route.size)] = pass.dish }
    ship = laden(any_of(Hull.all, edit rng), [])
    for tick in [pass.tick - 1, pass.tick, pass.tick + 1 + rng.below(29), pass.tick + 30] {
      game.run_until(tick)
      expect_true_summary(route, any_cargo_orders(route, game, edit rng), ship, game)
    }
  }
}
