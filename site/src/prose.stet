// The sentences that the page makes up from the state of the game.
import ./rules/cargo { CargoOrders, StopOrders }
import ./rules/flights
import ./rules/forecast { Forecast }
import ./rules/game { Game }
import ./rules/idleness
import ./rules/menu { Dish, Good }
import ./rules/ship { Ship }

pub fn listed(names: [Text]) -> Text {
  if names.size < 2 { return names.join("") }
  "{names[..names.size - 1].join(", ")} and {names[names.size - 1]}"
}

pub fn towns(dishes: [Dish]) -> Text { listed(dishes.map(dish => Text(dish.town))) }

pub fn route_summary(stops: [Dish], orders: CargoOrders, ship: Ship, game: Game) -> Text {
  require stops.size >= 2

  forecast = Forecast(stops, orders, ship, game)
  banking = if stops.has(:sugar) { ", and banks the takings" } else { "" }
  lap = "A lap takes {flights.lap_seconds(stops, ship.hull, game)} s{banking}."
  "{cargo_summary(forecast)} {lap} {earnings_summary(forecast.earnings)}"
}

fn earnings_summary(earnings: Int) -> Text {
  if earnings == 0 { return "Earns nothing." }
  verb = if earnings > 0 { "Earns" } else { "Costs" }
  "{verb} about {earnings.abs().with_commas()} a minute."
}

fn cargo_summary(forecast: Forecast) -> Text {
  var sentences = List<Text>()
  if not forecast.hauls.is_empty() { sentences.push(hauls_summary(forecast.hauls)) }
  if not forecast.left_behind.is_empty() {
    sentences.push("Leaves {listed(forecast.left_behind.map(good => Text(good.name)))} behind.")
  }

  if sentences.is_empty() { "No stop wants what another sells." } else { sentences.join(" ") }
}

// A long route's hauls are cut down to their goods, to keep this to a line or two.
fn hauls_summary(hauls: [(Good, Dish)]) -> Text {
  in_full = hauls.map(((good, stop)) => "{good.name} to {stop.town}")
  goods = Good.all.filter(good => hauls.any(haul => haul.0 == good)).map(good => Text(good.name))
  "Hauls {listed(if hauls.size <= 3 { in_full } else { goods })}."
}

// This is empty for a stop that's left to the captain.
pub fn orders_summary(orders: StopOrders) -> Text {
  var parts = List<Text>()
  match orders.load {
    :captains_choice => {}
    :up_to(quota, good) => parts.push("Load up to {quota} {good.name}")
    :nothing => parts.push("Load nothing")
  }

  if orders.unload != :captains_choice { parts.push(unload_title(orders.unload)) }
  parts.join(" · ")
}

pub table unload_title(unload: cargo.Unload) -> Str {
  :captains_choice => "Captain's choice"
  :everything      => "Unload all"
  :nothing         => "Unload nothing"
}

pub fn doing(ship: Ship, game: Game) -> Text {
  voyage = ship.voyage
  if voyage.is_recalled {
    return if voyage.is_home() { "Home" } else { "Flying home" }
  }

  if idleness.needs_route(ship, game) { return "Needs a route" }
  heading = voyage.announced_port()
  if voyage.is_at(heading) { "At {heading.town}" } else { "Bound for {heading.town}" }
}

pub fn last_minute(ship: Ship, game: Game) -> Text {
  made = ship.made_in_last_minute(game.tick)
  verb = if made < 0 { "Spent" } else { "Made" }
  "{verb} {made.abs().with_commas()} in the last minute"
}

pub fn fate(dish: Dish) -> Text {
  if dish.cleared_at() is none {
    "Stays until coffee"
  } else {
    "Cleared after the {dish.last.name}"
  }
}

pub fn about(dish: Dish) -> Text {
  if dish == :sugar { return "Ships bank their takings here." }
  sells = if dish.makes is some(good) { "Sells {good.name}. " } else { "" }
  "{sells}Wants {listed(dish.wanted().map(good => Text(good.name)))}. {fate(dish)}."
}
