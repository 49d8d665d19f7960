// How a captain trades in port. This only decides what to try. Stalls and holds carry it out a
// crumb at a time, so no decision here can break their rules.
import ./hold { Hold }
import ./menu { Good }
import ./port { Port }
import ./stall { Stall }

// The most that a captain pays for a crumb that's only going into a warehouse.
pub const stockpile_limit = 40

// What a captain knows about the other stops on the route.
pub data Outlook {
  sells_leftovers: Bool = false,
  buyers: List<Stall> = [],
  stockpile_room: Map<Good, Int> = Map(),
}

pub fn Outlook.add(edit self, port: Port) {
  for good in port.dish.wanted() { @buyers.push(port.stall(good)) }
  if port.warehouse is some(warehouse) and warehouse.stockpiling is some(good) {
    @stockpile_room.get_or_insert(good, 0) += warehouse.stock.room()
  }
}

// How many crumbs of a good would each be worth more than this price farther along the route.
fn Outlook.demand_above(self, good: Good, price: Int) -> Int {
  to_sell = @buyers.sum(stall => if stall.good == good { max(0, stall.bid - price) } else { 0 })
  to_store = if price <= stockpile_limit { @stockpile_room.get(good) else 0 } else { 0 }
  to_sell + to_store
}

pub fn trade(edit port: Port, edit hold: Hold, edit cash: Int, outlook: Outlook) {
  if port.warehouse?.stockpiling is some(good) { stockpile(good, edit port, edit hold, edit cash) }
  for good in hold.goods() { sell(good, edit port, edit hold, edit cash, outlook) }
  draw_on_warehouse(edit port, edit hold, edit cash, outlook)
  if port.dish.makes is some(good) { buy(edit port.stall(good), edit hold, edit cash, outlook) }
}

// Stores what's aboard, and then buys one more load for the store if the good is made here.
fn stockpile(good: Good, edit port: Port, edit hold: Hold, edit cash: Int) {
  var warehouse = port.warehouse.take() else return
  while hold.transfer(good, edit warehouse.stock) {}
  if port.dish.makes == good {
    var outlook = Outlook {}
    outlook.stockpile_room[good] = warehouse.stock.room()
    buy(edit port.stall(good), edit hold, edit cash, outlook)
    while hold.transfer(good, edit warehouse.stock) {}
  }

  port.warehouse = warehouse
}

// Sells every crumb that wouldn't fetch more at a later stop. So cargo that no stop wants is sold
// off to free the hold, except by a ship that's waiting for a new route.
fn sell(good: Good, edit port: Port, edit hold: Hold, edit cash: Int, outlook: Outlook) {
  is_wanted = port.dish.is_buyer_of(good)
  if not is_wanted and (not outlook.sells_leftovers or outlook.demand_above(good, 0) > 0) { return }
  while hold.count(good) > outlook.demand_above(good, port.stall(good).bid) {
    if not port.stall(good).sell(edit hold, edit cash) { return }
    if is_wanted { port.delivered += 1 }
  }
}

// The crew carries up to a shipload of each good from an open warehouse to this port's own market,
// and then loads what the other stops want.
fn draw_on_warehouse(edit port: Port, edit hold: Hold, edit cash: Int, outlook: Outlook) {
  if port.warehouse?.stockpiling is not none { return }
  var warehouse = port.warehouse.take() else return
  for good in port.dish.wanted() {
    for _ in 0..min(hold.capacity, port.stall(good).bid - good.home_price) {
      if port.stall(good).sell(edit warehouse.stock, edit cash) { port.delivered += 1 }
    }
  }

  for good in warehouse.stock.goods() {
    demand = outlook.demand_above(good, good.home_price)
    while hold.count(good) < demand and warehouse.stock.transfer(good, edit hold) {}
  }

  port.warehouse = warehouse
}

// Buys for as long as the next crumb would still be worth more than it costs.
fn buy(edit stall: Stall, edit hold: Hold, edit cash: Int, outlook: Outlook) {
  while hold.count(stall.good) < outlook.demand_above(stall.good, stall.ask()) {
    if not stall.buy(edit hold, edit cash) { return }
  }
}
