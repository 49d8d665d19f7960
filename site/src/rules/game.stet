// The state of one dinner, and what happens in it as time passes.
import ./captain { Outlook }
import ./cargo
import ./clock { Course }
import ./evening { Craving, Evening, Pass }
import ./ledger { books }
import ./menu { Dish, Good }
import ./orders { Order }
import ./point { Point }
import ./port { Port, Warehouse }
import ./ship { Refit, Ship }
import ./voyage { Ports }

pub const starting_sugar = 700

pub const ship_names: List<Text> = [
  "Peppercorn", "Caraway", "Saffron", "Juniper", "Clove", "Sorrel",
]

pub type News =
  | served(Course)
  | passed(Pass)
  | craved(Craving)
  | cleared(Port)
  | warehouse_lost(dish: Dish, crumbs: Int)
  | diverted(ship: Text, to: Dish)
  | launched(ship: Text)

pub data Entry { tick: Int, news: News }

// `bowl` is the sugar in the sugar bowl, which pays for everything and is the score at coffee.
pub type Game {
  pub readonly evening: Evening,
  pub readonly ports: Ports,
  pub readonly tick: Int = 0,
  pub readonly bowl: Size = starting_sugar,
  pub readonly ships: List<Ship> = [],
  pub readonly chronicle: List<Entry> = [],
}
  // The sugar bowl is never cleared, so there's always somewhere to divert to.
  claim @ports.has(:sugar)
  // Ports come and go when the menu says.
  claim 0 <= @tick <= clock.coffee_tick
  claim every dish: Dish { @ports.has(dish) == dish.is_on_table_at(@tick) }
  claim every dish, port in @ports { port.dish == dish }
  // No ship is ever docked at, bound for or routed through a port that has gone.
  claim every ship in @ships { ship.voyage.keeps_to(@ports) }
  // Takings that have reached the sugar bowl are in it.
  claim every ship in @ships {
    if ship.voyage.is_home() { ship.strongbox == 0 }
  }

pub fn Game.new(seed: Int) -> Game {
  evening = Evening(seed)
  var ports = Map<Dish, Port>()
  serve(:soup, edit ports, evening)
  var game = Game { evening, ports }
  game.record(:served(:soup))
  game.launch_ship()
  game
}

pub fn Game.course(self) -> Course { clock.course_at(@tick) }
pub fn Game.is_over(self) -> Bool { @tick >= clock.coffee_tick }
pub fn Game.dishes(self) -> List<Dish> { Dish.all.filter(dish => @ports.has(dish)) }
pub fn Game.sugar_aloft(self) -> Int { @ships.sum(ship => ship.strongbox) }
pub fn Game.is_fleet_recalled(self) -> Bool { @ships.all(ship => ship.voyage.is_recalled) }

pub fn Game.has_warehouse(self, dish: Dish) -> Bool { @ports.get(dish)?.warehouse is not none }

pub fn Game.delivered(self) -> Int { Dish.all.sum(dish => @last_seen(dish).delivered) }

pub fn Game.lost(self) -> Int {
  @chronicle.sum(entry => if entry.news is :warehouse_lost(_, crumbs) { crumbs } else { 0 })
}

// A port as it is now, as it was when it was cleared, or as it will be when it's served.
pub fn Game.last_seen(self, dish: Dish) -> Port {
  if @ports.get(dish) is some(port) { return port }
  for entry in @chronicle {
    if entry.news is :cleared(port) and port.dish == dish { return port }
  }

  Port(dish, @evening.place_of(dish, 0.0))
}

// Where a dish stands, or where it's going if it's being passed. Routes are planned by this.
pub fn Game.resting_place(self, dish: Dish) -> Point {
  @evening.latest_pass(dish, F64(@tick))?.to else @ports[dish].place
}

// Whatever is made on the table, stored there or aboard a ship.
pub fn Game.goods_on_hand(self) -> List<Good> {
  Good.all.filter(good => {
    @ports.any((dish, port) => dish.makes == good or port.stored(good) > 0)
      or @ships.any(ship => ship.hold.count(good) > 0)
  })
}

pub fn Game.craved_at(self, dish: Dish) -> Good? {
  craving = try @evening.craving_at(@tick)
  if craving.dish == dish { craving.good } else { none }
}

// The refit that a ship's card offers to undo. Its cargo may still be in the way.
pub fn Game.refit_to_undo(self, index: Int) -> Refit? {
  refit = try @ships.get(index)?.last_refit
  if @tick - refit.tick < clock.undo_ticks and not @is_over() { refit } else { none }
}

// Returns false if the order is refused.
pub fn Game.obey(edit self, order: Order) -> Bool {
  claim result == order.is_allowed_in(old self)
  claim if result {
    order.price_in(old self) == old @bowl - @bowl
  } else {
    identical(self, old self)
  }

  // The coffee settles the score.
  claim if old @is_over() { not result }

  // An order does what it says, to just the ships that it's for.
  claim if result { order.was_carried_out(old self, self) }
  claim @ships.size == old @ships.size + (if result and order == :buy_ship { 1 } else { 0 })
  claim every i, before in old @ships { order.is_for_ship(i) or identical(@ships[i], before) }

  // It does nothing else to them, and nothing to any port but its own.
  claim every i, before in old @ships { order.has_left_the_rest(before, @ships[i]) }
  claim every dish, before in old @ports {
    order.is_for_port(dish) or identical(@ports[dish], before)
  }

  claim if order is :refit(_) | :undo_refit(_) { @has_table_of(old self) }

  // No order changes the time, a price or what's in a warehouse, or takes a warehouse away.
  claim @tick == old @tick
  claim every dish, before in old @ports {
    @ports.get(dish) is some(port) and port.has_wares_of(before)
  }

  // No order moves a ship, cuts its call short, or touches its cargo or its takings.
  claim every i, before in old @ships {
    @ships[i].voyage.has_only_turned(before.voyage) and @ships[i].has_same_load(before)
  }

  price = order.price_in(self) else return false
  if price > @bowl { return false }
  @bowl -= price
  match order {
    :buy_ship => @launch_ship()
    :refit(index) => @ships[index].refit(@tick)
    :undo_refit(index) => @ships[index].undo_refit()
    :set_route(index, stops) => @ships[index].voyage.follow(stops)
    :set_cargo(index, orders) => @ships[index].voyage.set_cargo_orders(orders)
    :bank(index) => @ships[index].voyage.bank()
    :recall => for edit ship in @ships { ship.voyage.recall() }
    :resume => for edit ship in @ships { ship.voyage.resume() }
    :build_warehouse(dish) => @ports[dish].warehouse = Warehouse {}
    :stockpile(dish, good) => @ports[dish].set_stockpiling(good)
    :open_warehouse(dish) => @ports[dish].set_stockpiling(none)
  }

  true
}

// Everything but the bowl and the ships is the same.
pub spec fn Game.has_table_of(self, before: Game) -> Bool {
  @tick == before.tick
    and identical(@evening, before.evening)
    and identical(@ports, before.ports)
    and identical(@chronicle, before.chronicle)
}

fn Game.launch_ship(edit self) {
  name = ship_names[@ships.size]
  @ships.push(Ship(name, @ports[:sugar].place))
  @record(:launched(name))
}

pub fn Game.step(edit self) {
  // Nothing that arrives after the coffee counts.
  claim if old @is_over() { identical(self, old self) } else { @tick == old @tick + 1 }

  // The score never grows unless a ship is at the sugar bowl.
  claim @bowl <= old @bowl or @has_ship_home()

  // It changes by just what the ships pay in, and one that isn't at the bowl pays in nothing.
  claim @bowl - old @bowl == @paid_in() - old @paid_in()
  claim @ships.size == old @ships.size
  claim every i, ship in @ships { ship.has_traded_only_in_port((old @ships)[i]) }

  // Neither a call nor anything else that time brings changes a hull, or the record of its refit.
  claim every i, ship in @ships { ship.has_same_hull((old @ships)[i]) }

  // No ship gets anywhere without flying there.
  claim old @is_over() or @has_flown_from(old @ships)

  // A warehouse lasts for just as long as its plate.
  claim every dish: Dish {
    @has_warehouse(dish) == ((old self).has_warehouse(dish) and dish.is_on_table_at(@tick))
  }

  // Until then it keeps its instructions, and its stock too unless a ship is there.
  claim every dish: Dish {
    if @has_warehouse(dish) { @keeps_warehouse_of(old self, dish) }
  }

  if @is_over() { return }
  @follow_menu()
  @heed_diners()
  if @tick % clock.ticks_per_second == 0 { @recover_prices() }
  prove every dish: Dish {
    identical(
      @warehouse_at(dish),
      if dish.is_on_table_at(@tick) { (old self).warehouse_at(dish) } else { none },
    )
  }

  @sail_fleet()
  prove @has_flown_from(old @ships)
  prove every dish: Dish {
    @has_warehouse(dish) == ((old self).has_warehouse(dish) and dish.is_on_table_at(@tick))
  }

  if @is_over() { @pour_coffee() }
}

pub fn Game.run_until(edit self, tick: Int) {
  while @tick < tick and not @is_over() { @step() }
}

fn Game.record(edit self, take news: News) { @chronicle.push(Entry { tick: @tick, news }) }

// The clock and the ports have to move together, so the helpers here get only the fields they need.
fn Game.follow_menu(edit self) {
  proved require not @is_over()
  claim @tick == old @tick + 1
  claim are_kept_or_new(@ports, old @ports)

  // Nothing is saved from a cleared plate, or paid for it.
  claim @bowl == old @bowl and @ships.size == old @ships.size
  claim every i, ship in @ships { ship.has_same_load((old @ships)[i]) }

  // No ship turns unless its port has gone.
  claim every i, ship in @ships { ship.voyage.is_adapted_from((old @ships)[i].voyage, @ports) }

  tick = @tick + 1
  course = clock.course_at(tick)
  leaving = menu.leaving_at(tick)
  var news = List<News>()
  @tick = tick
  if tick == course.starts_at() {
    news.push(:served(course))
    serve(course, edit @ports, @evening)
  }

  prove are_kept_or_new(@ports, old @ports)
  prove every ship in @ships { ship.voyage.is_adapted_from(ship.voyage, @ports) } by {
    voyage.needs_no_adapting(ship.voyage, @ports)
  }

  if not leaving.is_empty() { news += clear_away(leaving, edit @ports, edit @ships) }
  for item in news { @record(item) }
}

// A port that stays is untouched, and a new one has no warehouse.
spec fn are_kept_or_new(ports: Ports, before: Ports) -> Bool {
  every dish, port in ports {
    if before.has(dish) {
      identical(port, before[dish])
    } else {
      port.dish == dish and port.warehouse is none
    }
  }
}

fn serve(course: Course, edit ports: Ports, evening: Evening) {
  claim every dish: Dish {
    ports.has(dish) == ((old ports).has(dish) or menu.dishes_during(course).has(dish))
  }

  claim are_kept_or_new(ports, old ports)

  dishes = menu.dishes_during(course)
  for at, dish in dishes {
    invariant every it: Dish {
      ports.has(it) == ((old ports).has(it) or dishes[..at].has(it))
    }

    if not ports.has(dish) {
      ports[dish] = Port(dish, evening.place_of(dish, F64(course.starts_at())))
    }
  }
}

fn clear_away(leaving: [Dish], edit ports: Ports, edit ships: List<Ship>) -> List<News> {
  proved require ports.has(:sugar) and not leaving.has(:sugar)

  var news = List<News>()
  for dish in leaving {
    news.push(:cleared(ports[dish]))
    if ports[dish].warehouse?.stock.total() is some(lost) { news.push(:warehouse_lost(dish, lost)) }
  }

  was_bound_for = ships.map(ship => ship.voyage.port)
  remove_ports(leaving, edit ports, edit ships)
  for i, dish in was_bound_for {
    if leaving.has(dish) { news.push(:diverted(ships[i].name, ships[i].voyage.port)) }
  }

  news
}

// The ports all go before any ship turns, so that none diverts to a plate that's leaving too.
fn remove_ports(leaving: [Dish], edit ports: Ports, edit ships: List<Ship>) {
  proved require ports.has(:sugar) and not leaving.has(:sugar)
  claim every dish: Dish {
    ports.has(dish) == ((old ports).has(dish) and not leaving.has(dish))
  }

  claim every dish, port in ports { identical(port, (old ports)[dish]) }
  claim ships.size == old ships.size
  claim every i, ship in ships { ship.voyage.is_adapted_from((old ships)[i].voyage, ports) }

  ports.retain((dish, _) => not leaving.has(dish))
  for edit ship in ships { ship.voyage.adapt_to(ports) }
}

spec fn Game.has_warehouses_of(self, before: Game) -> Bool {
  every dish: Dish { identical(@warehouse_at(dish), before.warehouse_at(dish)) }
}

spec fn Game.warehouse_at(self, dish: Dish) -> Warehouse? { @ports.get(dish)?.warehouse }

spec fn Game.keeps_warehouse_of(self, before: Game, dish: Dish) -> Bool {
  opaque

  (was, now) = (before.warehouse_at(dish), @warehouse_at(dish))
  (now is none) == (was is none)
    and now?.stockpiling == was?.stockpiling
    and (identical(now, was) or any ship in @ships { ship.voyage.is_at(dish) })
}

fn Game.heed_diners(edit self) {
  claim @has_warehouses_of(old self)

  for dish in @dishes() { @ports[dish].place = @evening.place_of(dish, F64(@tick)) }
  if @evening.passes.first_where(it => it.tick == @tick) is some(pass) { @record(:passed(pass)) }
  if @evening.craving_at(@tick) is some(craving) and craving.tick == @tick {
    @record(:craved(craving))
  }
}

fn Game.recover_prices(edit self) {
  claim @has_warehouses_of(old self)

  for dish in @dishes() {
    craved = @craved_at(dish)
    @ports[dish].recover(craved)
  }
}

spec fn Game.has_ship_home(self) -> Bool {
  any ship in @ships { ship.voyage.is_home() }
}

spec fn Game.paid_in(self) -> Int { @ships.sum(ship => ship.paid_in()) }

spec fn Game.has_flown_from(self, before: [Ship]) -> Bool {
  @ships.size == before.size and every i, ship in @ships {
    ship.voyage.is_a_tick_after(before[i].voyage, @ports, before[i].hull.speed)
  }
}

fn Game.sail_fleet(edit self) {
  claim @has_flown_from(old @ships)
  claim every dish: Dish { @keeps_warehouse_of(old self, dish) }
  claim @bowl <= old @bowl or @has_ship_home()
  claim @bowl - old @bowl == @paid_in() - old @paid_in()
  claim @ships.size == old @ships.size
  claim every i, ship in @ships { ship.has_traded_only_in_port((old @ships)[i]) }

  for index in 0..@ships.size {
    // The ships before this one have had their turn, and the others are still as they were.
    invariant every i, ship in @ships {
      if i < index {
        ship.voyage.is_a_tick_after((old @ships)[i].voyage, @ports, (old @ships)[i].hull.speed)
      } else {
        identical(ship, (old @ships)[i])
      }
    }

    invariant @bowl <= old @bowl or any i in 0..index { @ships[i].voyage.is_home() }
    invariant every dish: Dish {
      identical(@warehouse_at(dish), (old self).warehouse_at(dish))
        or any i in 0..index { @ships[i].voyage.is_at(dish) }
    }

    @sail(index)
  }
}

fn Game.sail(edit self, index: Int) {
  require 0 <= index < @ships.size
  spec before = old @ships[index]
  spec dish = before.voyage.port
  claim @ships.size == old @ships.size and @ports.has(dish)
  claim books(@ports[dish], @ships[index].hold, @ships[index].strongbox + @bowl)
    == books((old @ports)[dish], before.hold, before.strongbox + old @bowl)
  claim @bowl - old @bowl == @paid_in() - old @paid_in()
  claim @ships[index].has_traded_only_in_port(before)
  claim cargo.at(dish, before.voyage.cargo_orders).were_kept(before.hold, @ships[index].hold)
  claim @ships[index].voyage.is_a_tick_after(before.voyage, @ports, before.hull.speed)
  claim @ships[index].voyage.is_at(dish) or identical(@ports[dish], (old @ports)[dish])

  // No stock is sold to its own plate that this ship could load for a stop that pays more.
  claim before Port.sell_stored(market, good, _) {
    not before.voyage.could_sell_dearer(good, market, old @ports)
  }

  // No other ship or port is touched.
  claim every i, ship in @ships { i == index or identical(ship, (old @ships)[i]) }
  claim every other: Dish {
    other == dish or identical(@ports.get(other), (old @ports).get(other))
  }

  edit ship = @ships[index]
  here = ship.voyage.port
  if not ship.voyage.advance(@ports[here].place, ship.hull.speed) { return }
  outlook = Outlook.along(ship.voyage.route, ship.voyage.cargo_orders, here, @ports)
  ship.call_at(edit @ports[here], edit @bowl, outlook, @tick)
}

fn Game.pour_coffee(edit self) {
  claim every dish: Dish { @has_warehouse(dish) == (old self).has_warehouse(dish) }
  claim every dish: Dish { @keeps_warehouse_of(old self, dish) }
  claim if old @has_ship_home() { @has_ship_home() } else { @bowl == old @bowl }
  claim @bowl - old @bowl == @paid_in() - old @paid_in()
  claim @ships.size == old @ships.size
  claim every i, ship in @ships { ship.voyage.is_home() or identical(ship, (old @ships)[i]) }
  claim every i, ship in @ships { identical(ship.voyage, (old @ships)[i].voyage) }
  claim every dish, port in @ports { identical(port.place, (old @ports)[dish].place) }

  // The bowl pays its own prices, which sink as they do anywhere.
  claim 2 * (@bowl - old @bowl)
    == old @ports[:sugar].twice_the_climbs() - @ports[:sugar].twice_the_climbs()

  for edit ship in @ships {
    if ship.voyage.is_home() { ship.sell_up(edit @ports[:sugar], edit @bowl, @tick) }
  }

  prove every dish: Dish {
    dish == :sugar or identical(@warehouse_at(dish), (old self).warehouse_at(dish))
  }

  prove @warehouse_at(:sugar)?.stockpiling == (old self).warehouse_at(:sugar)?.stockpiling
  prove @has_ship_home() or identical(@warehouse_at(:sugar), (old self).warehouse_at(:sugar))
}
