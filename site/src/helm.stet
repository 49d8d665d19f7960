// What the player has selected, and the route that's being plotted.
import ./rules/menu { Dish }
import ./rules/trades
import ./session

pub var ship = 0

// The dinner waits while there's a draft, so its stops can't be cleared from under it.
pub var draft: List<Dish>? = none

pub fn reset() {
  @ship = 0
  @draft = none
}

pub fn select_ship(index: Int) { @ship = index }
pub fn select_idle_ship() { @ship = trades.first_idle_ship(session.game) else @ship }

pub fn plot(stops: [Dish]) {
  if not session.game.is_over() { @draft = stops.filter(stop => session.game.ports.has(stop)) }
}

pub fn plot_for(index: Int) {
  @ship = index
  plot([])
}

pub fn plot_for_newest() { plot_for(session.game.ships.size - 1) }

pub fn add_stops(stops: [Dish]) {
  so_far = @draft else []
  plot(so_far + stops.filter(stop => not so_far.has(stop)))
}

pub fn toggle_stop(dish: Dish) {
  so_far = @draft else []
  if so_far.has(dish) { plot(so_far.filter(stop => stop != dish)) } else { add_stops([dish]) }
}

pub fn cancel() { @draft = none }

// The first route starts the dinner. The next idle ship is selected afterward, since that's likely
// to be the next one plotted for.
pub fn set_sail() {
  stops = @draft else return
  if not session.give(:set_route(@ship, stops)) { return }
  @draft = none
  if session.game.tick == 0 { session.play_at(session.speed) }
  select_idle_ship()
}
