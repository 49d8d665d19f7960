// What the helm's panel is editing, until it's given to a ship or canceled.
import ./rules/cargo { CargoOrders, StopOrders }
import ./rules/menu { Dish }
import ./rules/voyage { Voyage }

// A new route is for whichever ship is selected. Reopened orders stay with their own ship, and
// their stops are fixed.
pub type Purpose = new_route | reopened_orders(ship: Int)

// `open_stop` is the one whose orders are showing.
pub type Draft {
  pub readonly purpose: Purpose,
  pub readonly stops: List<Dish>,
  pub readonly cargo_orders: CargoOrders = Map(),
  pub readonly open_stop: Dish? = none,
}
  // Orders are only ever kept or shown for the draft's own stops.
  claim every stop, _ in @cargo_orders { @stops.has(stop) }
  claim if @open_stop is some(stop) { @stops.has(stop) }

pub fn Draft.new_route(stops: [Dish]) -> Draft { Draft { purpose: :new_route, stops } }

pub fn Draft.reopened_orders(ship: Int, voyage: Voyage) -> Draft {
  Draft {
    purpose: :reopened_orders(ship),
    stops: voyage.route,
    cargo_orders: voyage.cargo_orders,
    open_stop: voyage.route.first_where(stop => stop != :sugar),
  }
}

pub fn Draft.ship(self, selected: Int) -> Int {
  if @purpose is :reopened_orders(ship) { ship } else { selected }
}

// A ship's own route may be down to one stop, and its orders there can still be changed.
pub fn Draft.is_ready(self) -> Bool { @purpose != :new_route or @stops.size >= 2 }

// The player has picked one dish on the table.
pub fn Draft.pick(edit self, dish: Dish) {
  match (@purpose, @stops.has(dish)) {
    (:new_route, false) => @add_stops([dish])
    (:new_route, true) => @set_stops(@stops.filter(stop => stop != dish))
    (:reopened_orders(_), true) if dish != :sugar => @open_stop = dish
    else => {}
  }
}

pub fn Draft.add_stops(edit self, dishes: [Dish]) {
  @set_stops(@stops + dishes.filter(dish => not @stops.has(dish)))
}

// Only a new route's stops can change. One that stays keeps its orders.
pub fn Draft.set_stops(edit self, take stops: List<Dish>) {
  if @purpose != :new_route { return }
  @cargo_orders.retain((stop, _) => stops.has(stop))
  if @open_stop is some(stop) and not stops.has(stop) { @open_stop = none }
  @stops = stops
}

pub fn Draft.toggle_orders_at(edit self, stop: Dish) {
  @open_stop = if @open_stop != stop and @stops.has(stop) { stop } else { none }
}

// A stop that's left to the captain isn't listed.
pub fn Draft.set_open_orders(edit self, orders: StopOrders) {
  stop = @open_stop else return
  @cargo_orders[stop] = orders
  @cargo_orders.retain((_, it) => it != StopOrders {})
}
