// What the player has selected, and the route that's being plotted.
import ./rules/cargo { CargoOrders, StopOrders }
import ./rules/menu { Dish }
import ./rules/trades
import ./session

pub var ship = 0

// The dinner waits while there's a draft, so its stops can't be cleared from under it.
pub var draft: List<Dish>? = none

pub var drafts_begun = 0

// The draft's cargo orders, and the stop whose orders are showing.
pub var cargo_orders: CargoOrders = Map()
pub var open_stop: Dish? = none

// The ship whose cargo orders have been reopened. The draft is then its route, and stays as it is.
pub var reopened: Int? = none
pub live drafted_ship = @reopened else @ship

pub fn reset() {
  @ship = 0
  cancel()
}

pub fn select_ship(index: Int) { @ship = index }
pub fn select_idle_ship() { @ship = trades.first_idle_ship(session.game) else @ship }

// Starts a new route, which has no cargo orders.
pub fn plot(stops: [Dish]) {
  cancel()
  set_stops(stops)
}

// A stop that stays keeps its orders.
pub fn set_stops(stops: [Dish]) {
  if session.game.is_over() { return }
  if @draft is none { @drafts_begun += 1 }
  @draft = stops.filter(stop => session.game.ports.has(stop))
  @cargo_orders.retain((stop, _) => stops.has(stop))
  if @open_stop is some(stop) and not stops.has(stop) { @open_stop = none }
}

pub fn plot_for(index: Int) {
  @ship = index
  plot([])
}

pub fn plot_for_newest() { plot_for(session.game.ships.size - 1) }

pub fn reopen_orders(index: Int) {
  voyage = session.game.ships[index].voyage
  @ship = index
  plot(voyage.route)
  @reopened = index
  @cargo_orders = voyage.cargo_orders
  @open_stop = voyage.route.first_where(stop => stop != :sugar)
}

pub fn add_stops(stops: [Dish]) {
  if @reopened is not none { return }
  so_far = @draft else []
  set_stops(so_far + stops.filter(stop => not so_far.has(stop)))
}

pub fn toggle_stop(dish: Dish) {
  so_far = @draft else []
  if not so_far.has(dish) {
    add_stops([dish])
  } else if @reopened is none {
    set_stops(so_far.filter(stop => stop != dish))
  } else if dish != :sugar {
    @open_stop = dish
  }
}

pub fn toggle_orders_at(stop: Dish) {
  @open_stop = if @open_stop == stop { none } else { stop }
}

pub fn set_orders_at(stop: Dish, orders: StopOrders) {
  @cargo_orders[stop] = orders
  @cargo_orders.retain((_, it) => it != StopOrders {})
}

pub fn cancel() {
  @draft = none
  @cargo_orders = Map()
  @open_stop = none
  @reopened = none
}

pub fn confirm() {
  if @reopened is some(index) { save_orders(index) } else { set_sail() }
}

fn save_orders(index: Int) {
  if session.give(:set_cargo(index, @cargo_orders)) { cancel() }
}

// The first route starts the dinner. The next idle ship is selected afterward, since that's likely
// to be the next one plotted for.
fn set_sail() {
  stops = @draft else return
  if not session.give(:set_route(@ship, stops)) { return }
  if not @cargo_orders.is_empty() { session.give(:set_cargo(@ship, @cargo_orders)) }
  cancel()
  if session.game.tick == 0 { session.play_at(session.speed) }
  select_idle_ship()
}
