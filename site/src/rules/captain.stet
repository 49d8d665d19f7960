// How a captain trades in port. This only decides what to try. The port carries it out a crumb at
// a time, so no decision here can break the rules of trade.
import ./cargo { CargoOrders, Quota, StopOrders }
import ./hold { Hold }
import ./ledger { books }
import ./menu { Dish, Good }
import ./port { Port }
import ./stall { Stall }
import ./voyage { Ports }

// The most that a captain pays for a crumb that's only going into a warehouse.
pub const stockpile_limit = 40

// A captain's orders for this call, and what it knows about the rest of the route.
pub type Outlook {
  pub readonly orders: StopOrders,
  sells_leftovers: Bool,
  goods_to_load: List<Good>,
  buyers: List<Stall> = [],
  stockpile_room: Map<Good, Int> = Map(),
}

pub fn Outlook.along(route: [Dish], orders: CargoOrders, here: Dish, ports: Ports) -> Outlook {
  claim result.orders == cargo.at(here, orders)
  claim every _, it in orders {
    if it.load is :up_to(_, good) { result.goods_to_load.has(good) }
  }

  // No buyer is overlooked.
  claim every stop in route {
    if stop != here and cargo.at(stop, orders).unload != :nothing {
      ports.get(stop) is some(port) and result.counts_on(port)
    }
  }

  var outlook = Outlook {
    orders: cargo.at(here, orders),
    sells_leftovers: route.size >= 2,
    goods_to_load: cargo.goods_to_load(orders),
  }

  for stop in route {
    if stop != here and cargo.at(stop, orders).unload != :nothing { outlook.add(ports[stop]) }
  }

  outlook
}

spec fn Outlook.counts_on(self, port: Port) -> Bool {
  every good: Good {
    not port.dish.is_buyer_of(good) or @buyers.has(port.stall(good))
  }
}

fn Outlook.add(edit self, port: Port) {
  claim @counts_on(port)
  claim every stall in old @buyers { @buyers.has(stall) }

  for good in port.dish.wanted() { @buyers.push(port.stall(good)) }
  if port.warehouse is some(warehouse) and warehouse.stockpiling is some(good) {
    @stockpile_room.get_or_insert(good, 0) += warehouse.stock.room()
  }
}

// How many crumbs of a good would each be worth more than this price farther along the route.
fn Outlook.demand_above(self, good: Good, price: Int) -> Int {
  to_sell = @buyers.sum(stall => if stall.good == good { max(0, stall.bid - price) } else { 0 })
  to_store = if price <= stockpile_limit { @stockpile_room.get(good) else 0 } else { 0 }
  to_sell + to_store
}

// Whether a crumb in the warehouse here is kept back for a stop that pays more than this price.
fn Outlook.keeps_back(self, good: Good, price: Int) -> Bool {
  may_load = match @orders.load {
    :captains_choice => true
    :up_to(_, it) => it == good
    :nothing => false
  }

  may_load
    and @orders.unload != :everything
    and @buyers.any(stall => stall.good == good and stall.bid > price)
}

fn Outlook.is_leftover(self, good: Good) -> Bool {
  @sells_leftovers and @demand_above(good, 0) == 0 and not @goods_to_load.has(good)
}

// What became of a crumb. A delivery is a sale to a port that wants it, or a move into a warehouse.
// Selling off a leftover isn't one, and goes unreported.
pub type Move = loaded(Good) | delivered_from_hold(Good) | delivered_from_warehouse(Good)
pub type Moves = List<Move>

// Returns the moves in the order that they were made.
pub fn trade(
  edit port: Port,
  edit hold: Hold,
  edit cash: Int,
  outlook: Outlook,
) -> ignorable Moves {
  claim books(port, hold, cash) == old books(port, hold, cash)

  // A ship never loads beyond its orders, and nothing leaves its hold where it's to unload nothing.
  claim outlook.orders.were_kept(old hold, hold)

  // That's so of each crumb too, so none goes through the hold on its way to or from a warehouse.
  claim before Port.buy(_, good, aboard, _) {
    outlook.orders.load.allows(aboard.count(good) + 1, good)
  }

  claim before Port.fetch(_, good, aboard) {
    outlook.orders.load.allows(aboard.count(good) + 1, good)
  }

  claim if outlook.orders.unload == :nothing { Port.sell never called and Port.store never called }

  // Stock isn't sold to its own plate by way of the hold.
  claim before Port.sell(_, _, _, _) { Port.fetch never called }

  // A good that the ship has orders to load is never sold off as a leftover.
  claim before Port.sell(market, good, _, _) {
    market.dish.is_buyer_of(good) or not outlook.goods_to_load.has(good)
  }

  claim if outlook.orders.load is :up_to(quota, good) {
    cargo.is_topped_up(good, quota, port, hold, cash)
  }

  var moves: Moves = []
  if outlook.orders.unload != :nothing { moves += unload(edit port, edit hold, edit cash, outlook) }
  moves += supply_market(edit port, hold, edit cash, outlook)
  match outlook.orders.load {
    :captains_choice => moves += load_for_route(edit port, edit hold, edit cash, outlook)
    :up_to(quota, good) => moves += top_up(good, quota, edit port, edit hold, edit cash)
    :nothing => {}
  }

  moves
}

fn unload(edit port: Port, edit hold: Hold, edit cash: Int, outlook: Outlook) -> Moves {
  claim books(port, hold, cash) == old books(port, hold, cash)
  claim outlook.orders.load == :captains_choice or (old hold).has_all_of(hold)
  claim every good: Good { is_unloaded(good, port, hold, outlook.orders) }

  var moves: Moves = []
  if port.warehouse?.stockpiling is some(good) {
    moves += stockpile(good, edit port, edit hold, edit cash, outlook.orders)
  }

  goods = hold.goods()
  for at, good in goods {
    invariant every it: Good {
      goods[at..].has(it) or is_unloaded(it, port, hold, outlook.orders)
    }

    moves += sell(good, edit port, edit hold, edit cash, outlook)
  }

  moves
}

// Unload all leaves nothing aboard that the stop wants, unless its price is down to nothing.
spec fn is_unloaded(good: Good, port: Port, hold: Hold, orders: StopOrders) -> Bool {
  orders.unload != :everything
    or not port.dish.is_buyer_of(good)
    or hold.count(good) == 0
    or port.stall(good).bid == 0
}

// Stores what's aboard. If the good is made here and the loading is left to the captain, it then
// buys one more load for the store.
fn stockpile(
  good: Good,
  edit port: Port,
  edit hold: Hold,
  edit cash: Int,
  orders: StopOrders,
) -> Moves {
  claim books(port, hold, cash) == old books(port, hold, cash)
  claim orders.load == :captains_choice or (old hold).has_all_of(hold)

  var moves: Moves = []
  while port.store(good, edit hold) { moves.push(:delivered_from_hold(good)) }
  if port.dish.makes == good and orders.load == :captains_choice {
    room = port.warehouse?.stock.room() else 0
    while hold.count(good) < room and port.stall(good).ask() <= stockpile_limit {
      if not port.buy(good, edit hold, edit cash) { break }
      moves.push(:loaded(good))
    }

    while port.store(good, edit hold) { moves.push(:delivered_from_hold(good)) }
  }

  moves
}

// Sells every crumb that wouldn't fetch more at a later stop, or all that's wanted if those are the
// orders. Cargo that no stop wants is sold off to free the hold, except to its maker, or by a ship
// that has orders to load it or is waiting for a new route.
fn sell(good: Good, edit port: Port, edit hold: Hold, edit cash: Int, outlook: Outlook) -> Moves {
  claim books(port, hold, cash) == old books(port, hold, cash)
  claim hold.differs_only_in(good, old hold) and hold.count(good) <= old hold.count(good)
  claim is_unloaded(good, port, hold, outlook.orders)

  if port.dish.makes == good { return [] }
  is_wanted = port.dish.is_buyer_of(good)
  if not is_wanted and not outlook.is_leftover(good) { return [] }
  sells_all = outlook.orders.unload == :everything
  var moves: Moves = []
  while sells_all or hold.count(good) > outlook.demand_above(good, port.stall(good).bid) {
    if not port.sell(good, edit hold, edit cash) { break }
    if not is_wanted { continue }
    port.delivered += 1
    moves.push(:delivered_from_hold(good))
  }

  moves
}

// The crew carries up to a shipload of each good from an open warehouse to this port's own market,
// until another stop would pay more for the next crumb.
fn supply_market(edit port: Port, hold: Hold, edit cash: Int, outlook: Outlook) -> Moves {
  claim books(port, hold, cash) == old books(port, hold, cash)

  if not port.has_open_warehouse() { return [] }
  var moves: Moves = []
  for good in port.dish.wanted() {
    invariant books(port, hold, cash) == old books(port, hold, cash)

    for _ in 0..min(hold.capacity, port.stall(good).bid - good.home_price) {
      invariant books(port, hold, cash) == old books(port, hold, cash)

      if outlook.keeps_back(good, port.stall(good).bid) { break }
      if port.sell_stored(good, edit cash) {
        port.delivered += 1
        moves.push(:delivered_from_warehouse(good))
      }
    }
  }

  moves
}

// Loads what the other stops want, from an open warehouse and then from the market.
fn load_for_route(edit port: Port, edit hold: Hold, edit cash: Int, outlook: Outlook) -> Moves {
  claim books(port, hold, cash) == old books(port, hold, cash)
  claim hold.has_all_of(old hold)

  var moves: Moves = []
  for good in Good.all.filter(it => port.has_open_warehouse() and port.stored(it) > 0) {
    invariant hold.has_all_of(old hold)

    demand = outlook.demand_above(good, good.home_price)
    while hold.count(good) < demand and port.fetch(good, edit hold) { moves.push(:loaded(good)) }
  }

  if port.dish.makes is some(good) { moves += buy(good, edit port, edit hold, edit cash, outlook) }
  moves
}

// Loads until the quota is aboard, from an open warehouse and then from the market, at any price.
fn top_up(good: Good, quota: Quota, edit port: Port, edit hold: Hold, edit cash: Int) -> Moves {
  claim books(port, hold, cash) == old books(port, hold, cash)
  claim cargo.is_topped_up(good, quota, port, hold, cash)
  claim hold.differs_only_in(good, old hold)
  claim old hold.count(good) <= hold.count(good) <= max(quota, old hold.count(good))

  var moves: Moves = []
  if port.has_open_warehouse() {
    while hold.count(good) < quota and port.fetch(good, edit hold) {
      invariant hold.differs_only_in(good, old hold)
      invariant old hold.count(good) <= hold.count(good) <= max(quota, old hold.count(good))

      moves.push(:loaded(good))
    }
  }

  prove hold.count(good) >= quota
    or hold.room() == 0
    or not port.has_open_warehouse()
    or port.stored(good) == 0
  spec warehouse = port.warehouse
  spec fetched = hold
  if port.dish.makes == good {
    while hold.count(good) < quota and port.buy(good, edit hold, edit cash) {
      invariant hold.differs_only_in(good, old hold) and identical(port.warehouse, warehouse)
      invariant old hold.count(good) <= hold.count(good) <= max(quota, old hold.count(good))
      invariant hold.count(good) >= fetched.count(good) and hold.room() <= fetched.room()

      moves.push(:loaded(good))
    }
  }

  moves
}

// Buys for as long as the next crumb would still be worth more than it costs.
fn buy(good: Good, edit port: Port, edit hold: Hold, edit cash: Int, outlook: Outlook) -> Moves {
  proved require port.dish.makes == good
  claim books(port, hold, cash) == old books(port, hold, cash)
  claim hold.has_all_of(old hold)

  var moves: Moves = []
  while hold.count(good) < outlook.demand_above(good, port.stall(good).ask()) {
    invariant hold.has_all_of(old hold)

    if not port.buy(good, edit hold, edit cash) { break }
    moves.push(:loaded(good))
  }

  moves
}

// At coffee there's nothing left to save cargo for, so the bowl is sold all that it will take.
pub fn sell_up(edit port: Port, edit hold: Hold, edit cash: Int) {
  proved require port.dish == :sugar
  claim books(port, hold, cash) == old books(port, hold, cash)

  for good in hold.goods() {
    while port.sell(good, edit hold, edit cash) {}
  }
}
