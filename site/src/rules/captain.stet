// How a captain trades in port. This only decides what to try. The port carries it out a crumb at
// a time, so no decision here can break the rules of trade.
import ./hold { Hold }
import ./ledger { books }
import ./menu { Dish, Good }
import ./port { Port }
import ./stall { Stall }
import ./voyage { Ports }

// The most that a captain pays for a crumb that's only going into a warehouse.
pub const stockpile_limit = 40

// What a captain knows about the other stops on the route.
pub data Outlook {
  sells_leftovers: Bool = false,
  buyers: List<Stall> = [],
  stockpile_room: Map<Good, Int> = Map(),
}

pub fn Outlook.along(route: [Dish], here: Dish, ports: Ports) -> Outlook {
  var outlook = Outlook { sells_leftovers: route.size >= 2 }
  for stop in route {
    if stop != here { outlook.add(ports[stop]) }
  }

  outlook
}

fn Outlook.add(edit self, port: Port) {
  for good in port.dish.wanted() { @buyers.push(port.stall(good)) }
  if port.warehouse is some(warehouse) and warehouse.stockpiling is some(good) {
    @stockpile_room.get_or_insert(good, 0) += warehouse.stock.room()
  }
}

// How many crumbs of a good would each be worth more than this price farther along the route.
fn Outlook.demand_above(self, good: Good, price: Int) -> Int {
  to_sell = @buyers.sum(stall => if stall.good == good { max(0, stall.bid - price) } else { 0 })
  to_store = if price <= stockpile_limit { @stockpile_room.get(good) else 0 } else { 0 }
  to_sell + to_store
}

// What became of a crumb. A delivery is a sale to a port that wants it, or a move into a warehouse.
// Selling off a leftover isn't one, and goes unreported.
pub type Move = loaded(Good) | delivered_from_hold(Good) | delivered_from_warehouse(Good)
pub type Moves = List<Move>

// Returns the moves in the order that they were made.
pub fn trade(
  edit port: Port,
  edit hold: Hold,
  edit cash: Int,
  outlook: Outlook,
) -> ignorable Moves {
  claim books(port, hold, cash) == old books(port, hold, cash)

  var moves: Moves = []
  if port.warehouse?.stockpiling is some(good) {
    moves += stockpile(good, edit port, edit hold, edit cash)
  }

  for good in hold.goods() {
    moves += sell(good, edit port, edit hold, edit cash, outlook)
  }

  moves += draw_on_warehouse(edit port, edit hold, edit cash, outlook)
  if port.dish.makes is some(good) { moves += buy(good, edit port, edit hold, edit cash, outlook) }

  moves
}

// Stores what's aboard, and then buys one more load for the store if the good is made here.
fn stockpile(good: Good, edit port: Port, edit hold: Hold, edit cash: Int) -> Moves {
  claim books(port, hold, cash) == old books(port, hold, cash)

  var moves: Moves = []
  while port.store(good, edit hold) { moves.push(:delivered_from_hold(good)) }
  if port.dish.makes == good {
    var outlook = Outlook {}
    outlook.stockpile_room[good] = port.warehouse?.stock.room() else 0
    moves += buy(good, edit port, edit hold, edit cash, outlook)
    while port.store(good, edit hold) { moves.push(:delivered_from_hold(good)) }
  }

  moves
}

// Sells every crumb that wouldn't fetch more at a later stop. So cargo that no stop wants is sold
// off to free the hold, except to its maker, or by a ship that's waiting for a new route.
fn sell(good: Good, edit port: Port, edit hold: Hold, edit cash: Int, outlook: Outlook) -> Moves {
  claim books(port, hold, cash) == old books(port, hold, cash)

  if port.dish.makes == good { return [] }
  is_wanted = port.dish.is_buyer_of(good)
  if not is_wanted and (not outlook.sells_leftovers or outlook.demand_above(good, 0) > 0) {
    return []
  }

  var moves: Moves = []
  while hold.count(good) > outlook.demand_above(good, port.stall(good).bid) {
    if not port.sell(good, edit hold, edit cash) { break }
    if not is_wanted { continue }
    port.delivered += 1
    moves.push(:delivered_from_hold(good))
  }

  moves
}

// The crew carries up to a shipload of each good from an open warehouse to this port's own market,
// and then loads what the other stops want.
fn draw_on_warehouse(edit port: Port, edit hold: Hold, edit cash: Int, outlook: Outlook) -> Moves {
  claim books(port, hold, cash) == old books(port, hold, cash)

  if port.warehouse is none or port.warehouse?.stockpiling is not none { return [] }
  var moves: Moves = []
  for good in port.dish.wanted() {
    for _ in 0..min(hold.capacity, port.stall(good).bid - good.home_price) {
      if port.sell_stored(good, edit cash) {
        port.delivered += 1
        moves.push(:delivered_from_warehouse(good))
      }
    }
  }

  for good in Good.all.filter(it => port.stored(it) > 0) {
    invariant books(port, hold, cash) == old books(port, hold, cash)

    demand = outlook.demand_above(good, good.home_price)
    while hold.count(good) < demand and port.fetch(good, edit hold) { moves.push(:loaded(good)) }
  }

  moves
}

// Buys for as long as the next crumb would still be worth more than it costs.
fn buy(good: Good, edit port: Port, edit hold: Hold, edit cash: Int, outlook: Outlook) -> Moves {
  proved require port.dish.makes == good
  claim books(port, hold, cash) == old books(port, hold, cash)

  var moves: Moves = []
  while hold.count(good) < outlook.demand_above(good, port.stall(good).ask()) {
    if not port.buy(good, edit hold, edit cash) { break }
    moves.push(:loaded(good))
  }

  moves
}
