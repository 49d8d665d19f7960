import ./cargo { CargoOrders }
import ./menu { Dish, Good }
import ./point { Point }
import ./port { Port }

pub const docking_ticks = 13

pub type Ports = Map<Dish, Port>

// A docked ship with no ticks left has finished its call, and has nowhere to go.
pub type Motion = flying | docked(ticks_left: Size)

// Where a ship is, and where it's going. `port` is the one that it's bound for or docked at, which
// is off its route after a diversion or on a trip to the bank.
pub type Voyage {
  pub readonly place: Point,
  pub readonly port: Dish = :sugar,
  pub readonly motion: Motion = :docked(0),
  pub readonly route: List<Dish> = [],
  pub readonly cargo_orders: CargoOrders = Map(),
  pub readonly is_recalled: Bool = false,
  next: Size = 0,

  // Errands that outlast a call or a diversion. The ship owes the sugar bowl a visit, or has yet to
  // cast off on a route that it has been given.
  is_banking: Bool = false,
  has_new_route: Bool = false,
}
  claim not (@is_banking and @port == :sugar and @motion != :flying)
  // Cargo orders are only ever for stops on the route, and never for the sugar bowl.
  claim every dish, _ in @cargo_orders { dish != :sugar and @route.has(dish) }

pub fn Voyage.new(place: Point) -> Voyage { Voyage { place } }

pub spec fn Voyage.keeps_to(self, ports: Ports) -> Bool {
  ports.has(@port) and every stop in @route { ports.has(stop) }
}

// Its orders let it load this good here, and another stop that it may unload at wants that and pays
// more. Unload all is an order to sell here regardless.
pub spec fn Voyage.could_sell_dearer(self, good: Good, here: Port, ports: Ports) -> Bool {
  orders = cargo.at(here.dish, @cargo_orders)
  orders.unload != :everything and orders.load.allows(1, good) and any stop in @route {
    stop != here.dish
      and stop.is_buyer_of(good)
      and cargo.at(stop, @cargo_orders).unload != :nothing
      and ports[stop].stall(good).bid > here.stall(good).bid
  }
}

pub fn Voyage.is_home(self) -> Bool { @is_at(:sugar) }
pub fn Voyage.is_at(self, dish: Dish) -> Bool { @port == dish and @motion != :flying }

pub fn Voyage.call_ticks_left(self) -> Int {
  if @motion is :docked(left) { left } else { 0 }
}

pub spec fn Voyage.has_just_docked(self) -> Bool { @motion == :docked(docking_ticks) }

// The route's next stop, whatever else the ship has been told to do first.
fn Voyage.stop_due(self) -> Dish? {
  if @route.is_empty() { none } else { @route[@next % @route.size] }
}

// Where to turn or cast off for, as soon as the ship is free to. Banking comes before the route.
// It's none if the ship should stay, or fly on as it is.
fn Voyage.port_to_turn_for(self) -> Dish? {
  if @is_banking { return :sugar }
  if @is_recalled { return none }
  stop = try @stop_due()
  if stop != @port or @has_new_route { stop } else { none }
}

// Where the ship will dock next, if anywhere. In a call, this looks past the port that it's at.
pub fn Voyage.next_docking(self) -> Dish? {
  if @motion == :flying { @port } else { @port_to_turn_for() }
}

// Where the ship's card says that it's at or bound for. In a call, this is the port that it's at,
// unless the player has since sent it to bank or on a new route. In flight, it's the next docking.
pub fn Voyage.announced_port(self) -> Dish {
  if @is_banking or @has_new_route { @next_docking() else @port } else { @port }
}

fn Voyage.head_for(edit self, dish: Dish) {
  @port = dish
  @motion = :flying
}

// Turns or casts off, unless the ship is still making a call.
fn Voyage.set_course(edit self) {
  if @call_ticks_left() > 0 { return }
  dish = @port_to_turn_for() else return
  @has_new_route = false
  @head_for(dish)
}

pub fn Voyage.follow(edit self, route: [Dish]) {
  require route.size > 0

  @route = route
  @cargo_orders = Map()
  @next = 0
  @is_recalled = false
  @is_banking = false
  @has_new_route = true
  @set_course()
}

pub fn Voyage.set_cargo_orders(edit self, orders: CargoOrders) {
  proved require every dish, _ in orders { dish != :sugar and @route.has(dish) }

  @cargo_orders = orders
}

pub fn Voyage.bank(edit self) {
  if @is_home() { return }
  @is_banking = true
  @set_course()
}

// A recalled ship stays at the sugar bowl, but remembers its route.
pub fn Voyage.recall(edit self) {
  claim @is_recalled and @is_sent_home()

  @is_recalled = true
  @bank()
}

pub fn Voyage.resume(edit self) { @is_recalled = false }

// A ship may be turned, or cast off once its call is over. It can't be moved, or docked somewhere
// else, and its call can't be shortened.
pub spec fn Voyage.has_only_turned(self, before: Voyage) -> Bool {
  identical(@place, before.place)
    and ((@port, @motion) == (before.port, before.motion)
      or (@motion == :flying and before.call_ticks_left() == 0))
}

// It's on its way there, or has only its call to finish first.
pub spec fn Voyage.is_sent_to(self, dish: Dish) -> Bool {
  @next_docking() == dish and (@motion == :flying or @call_ticks_left() > 0)
}

pub spec fn Voyage.is_sent_home(self) -> Bool {
  @is_home() or (@is_banking and @is_sent_to(:sugar))
}

// It's doing the same thing, and still has to bank or begin a new route just if it had to before.
pub spec fn Voyage.has_course_of(self, before: Voyage) -> Bool {
  (@port, @motion) == (before.port, before.motion) and @has_banking_and_new_route_of(before)
}

spec fn Voyage.has_banking_and_new_route_of(self, before: Voyage) -> Bool {
  @is_banking == before.is_banking and @has_new_route == before.has_new_route
}

// It has the same stops, and the same one is due next.
pub spec fn Voyage.has_route_of(self, before: Voyage) -> Bool {
  @route == before.route and @next == before.next
}

// In one tick, a docked ship goes where its dish goes, and stays until its call has run out. Any
// other, even one whose dish has just been cleared from under it, flies toward its port, and can
// dock only once it's there, for a whole call.
pub spec fn Voyage.is_a_tick_after(self, before: Voyage, ports: Ports, speed: F64) -> Bool {
  if before.motion != :flying and ports.has(before.port) {
    return identical(@place, ports[before.port].place)
      and (@motion == :flying or @port == before.port)
      and @call_ticks_left() == max(0, before.call_ticks_left() - 1)
  }

  ports.has(@port)
    and (@port == before.port or not ports.has(before.port))
    and identical(@place, before.place.toward(ports[@port].place, speed))
    and (if @place == ports[@port].place { @has_just_docked() } else { @motion == :flying })
}

// Moves on by one tick, and returns true if the ship has just docked. `harbor` is where its port is
// now, since a diner may be passing it.
pub fn Voyage.advance(edit self, harbor: Point, speed: F64) -> Bool {
  claim @route == old @route and (@port == old @port or @port == :sugar or @route.has(@port))
  claim identical(@cargo_orders, old @cargo_orders)
  claim if result {
    @port == old @port and @place == harbor and @motion != :flying
  }

  // It casts off for the stop that's due, unless it has to bank first.
  claim if old @motion != :flying and @motion == :flying {
    @port == (if old @is_banking { :sugar } else { old @stop_due() })
  }

  // That stop stays due until the ship docks, and a call to bank passes no stop but the bowl.
  spec is_extra_call = old @is_banking and old @port == :sugar and old @stop_due() != :sugar
  claim if not result or is_extra_call { @has_route_of(old self) }

  // A ship that has been called home stays there.
  claim if old @is_recalled and old @is_home() { @is_recalled and @is_home() }

  if @motion is :docked(ticks_left) {
    @place = harbor
    if ticks_left > 0 { @motion = :docked(ticks_left - 1) }
    @set_course()
    return false
  }

  @place = @place.toward(harbor, speed)
  if @place != harbor { return false }
  @dock()
  true
}

// A ship that diverts to one of its stops goes on from that place in its route. A trip to the bank
// doesn't lose its place, and a new route still begins at its first stop.
fn Voyage.dock(edit self) {
  keeps_place = @has_new_route or (@is_banking and @port == :sugar)
  if not keeps_place and @route.find(@port) is some(at) { @next = at }
  if @port == :sugar { @is_banking = false }
  @motion = :docked(docking_ticks)
  @count_call()
}

// A call at the stop that's due is that stop, whatever brought the ship there.
fn Voyage.count_call(edit self) {
  if @stop_due() != @port { return }
  @next = @next % @route.size + 1
  @has_new_route = false
}

// Strikes cleared ports off the route. If the ship's own port has gone, it diverts.
pub fn Voyage.adapt_to(edit self, ports: Ports) {
  proved require ports.has(:sugar)
  claim @keeps_to(ports) and @is_adapted_from(old self, ports)

  @next = @route[..min(@next, @route.size)].count(stop => ports.has(stop))
  @route.retain(stop => ports.has(stop))
  @cargo_orders.retain((stop, _) => ports.has(stop))
  if not ports.has(@port) { @head_for(nearest_port(ports, @place)) }

  // A ship that came to the bowl to bank may find that the bowl is now due.
  if @is_home() and not @has_new_route { @count_call() }
}

// A ship whose port is removed diverts to the nearest remaining one, and any other holds its
// course. Either way, it starts from where it is, keeps its errands and cargo orders, and has the
// rest of its route in order.
pub spec fn Voyage.is_adapted_from(self, before: Voyage, ports: Ports) -> Bool {
  identical(@place, before.place)
    and @is_recalled == before.is_recalled
    and @has_banking_and_new_route_of(before)
    and @route == before.route.filter(stop => ports.has(stop))
    and @has_cargo_orders_left_from(before, ports)
    and if ports.has(before.port) {
      @port == before.port and @motion == before.motion
    } else {
      @motion == :flying and is_nearest(@port, ports, before.place)
    }
}

spec fn Voyage.has_cargo_orders_left_from(self, before: Voyage, ports: Ports) -> Bool {
  every dish: Dish {
    @cargo_orders.get(dish) == (if ports.has(dish) { before.cargo_orders.get(dish) } else { none })
  }
}

pub proof fn needs_no_adapting(voyage: Voyage, ports: Ports) {
  require voyage.keeps_to(ports)
  claim voyage.is_adapted_from(voyage, ports)
}

spec fn is_nearest(dish: Dish, ports: Ports, place: Point) -> Bool {
  chosen = ports.get(dish) else return false
  every _, other in ports {
    not (place.distance_to(other.place) < place.distance_to(chosen.place))
  }
}

fn nearest_port(ports: Ports, place: Point) -> Dish {
  proved require ports.has(:sugar)
  claim is_nearest(result, ports, place)

  var nearest = Dish.sugar
  for dish, port in ports {
    if place.distance_to(port.place) < place.distance_to(ports[nearest].place) { nearest = dish }
  }

  nearest
}
