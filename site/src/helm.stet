// Which ship the player has selected, and the draft that's being edited.
import ./draft { Draft }
import ./rules/cargo { StopOrders }
import ./rules/idleness
import ./rules/menu { Dish }
import ./session

pub var ship = 0

// The dinner waits while there's a draft, so its stops can't be cleared from under it.
pub var draft: Draft? = none
pub live drafted_ship = @draft?.ship(@ship) else @ship

// HelmBar scrolls the table into view whenever a draft begins. It can't tell that from `draft`,
// since one may replace another just like it.
pub var drafts_begun = 0

pub fn reset() {
  @ship = 0
  cancel()
}

pub fn select_ship(index: Int) { @ship = index }
pub fn select_idle_ship() { @ship = idleness.first_idle_ship(session.game) else @ship }

fn begin(take fresh: Draft) {
  if session.game.is_over() { return }
  @draft = fresh
  @drafts_begun += 1
}

pub fn plot(stops: [Dish]) { begin(Draft.new_route(stops)) }

pub fn plot_for(index: Int) {
  @ship = index
  plot([])
}

pub fn plot_for_newest() { plot_for(session.game.ships.size - 1) }

pub fn reopen_orders(index: Int) {
  @ship = index
  begin(Draft.reopened_orders(index, session.game.ships[index].voyage))
}

pub fn pick_dish(dish: Dish) {
  if edit @draft is some(it) { it.pick(dish) } else { plot([dish]) }
}

// The dish that a drag began on may have been cleared before it ended.
pub fn join_dishes(from: Dish, to: Dish) {
  dishes = [from, to].filter(dish => session.game.ports.has(dish))
  if edit @draft is some(it) { it.add_stops(dishes) } else { plot(dishes) }
}

pub fn set_stops(stops: [Dish]) {
  if edit @draft is some(it) { it.set_stops(stops) }
}

pub fn toggle_orders_at(stop: Dish) {
  if edit @draft is some(it) { it.toggle_orders_at(stop) }
}

pub fn set_open_orders(orders: StopOrders) {
  if edit @draft is some(it) { it.set_open_orders(orders) }
}

pub fn cancel() { @draft = none }

pub fn confirm() {
  finished = @draft else return
  match finished.purpose {
    :new_route => set_sail(finished)
    :reopened_orders(index) => save_orders(index, finished)
  }
}

fn save_orders(index: Int, finished: Draft) {
  if session.give(:set_cargo(index, finished.cargo_orders)) { cancel() }
}

// The first route starts the dinner. The next idle ship is selected afterward, since that's likely
// to be the next one plotted for.
fn set_sail(finished: Draft) {
  if not session.give(:set_route(@ship, finished.stops)) { return }
  if not finished.cargo_orders.is_empty() { session.give(:set_cargo(@ship, finished.cargo_orders)) }
  cancel()
  if session.game.tick == 0 { session.play_at(session.speed) }
  select_idle_ship()
}
