import ./cargo { Load }
import ./dinners { told }
import ./menu { Dish }
import ./point { Point }
import ./port { Warehouse }

// A ship's call at `port`. The rest of its route is among `others`.
data Visit { port: Port, others: Ports, hold: Hold = Hold(10), cash: Int = 1000 }

// Every port is as it was served.
fn visit_to(dish: Dish) -> Visit {
  Visit { port: Port(dish, Point {}), others: Map.of(Dish.all, it => (it, Port(it, Point {}))) }
}

// Trades on a route of this port and then these stops.
fn Visit.trade_before(edit self, stops: [Dish], orders: CargoOrders = Map()) -> ignorable Moves {
  outlook = Outlook.along([@port.dish] + stops, orders, @port.dish, @others)
  trade(edit @port, edit @hold, edit @cash, outlook)
}

fn filled(capacity: Size, good: Good, count: Int) -> Hold {
  var hold = Hold(capacity)
  for _ in 0..count { _ = hold.load(good) }
  hold
}

test "butter for the bread costs 9 to 18 a crumb, and sells for 44 down to 35" {
  var visit = visit_to(:butter)
  visit.trade_before([:bread])
  expect visit.hold.count(:butter) == 10 and visit.cash == 1000 - 135
  visit.port = Port(:bread, Point {})
  visit.trade_before([:sugar])
  expect visit.hold.total() == 0 and visit.cash == 865 + 395
  expect visit.port.stall(:butter).bid == 34 and visit.port.delivered == 10
}

test "a port is glutted once its price has sunk by more than a quarter" {
  var visit = Visit { ..visit_to(:bread), hold: filled(12, :butter, 12) }
  visit.trade_before([])
  expect visit.port.mood_for(:butter) == :glutted
  visit.port.recover(:soup)
  expect visit.port.mood_for(:butter) == :steady and visit.port.mood_for(:soup) == :eager
}

test "a captain buys nothing that the route doesn't want" {
  var visit = visit_to(:butter)
  visit.trade_before([:salt, :sugar])
  expect visit.hold.total() == 0 and visit.cash == 1000
}

test "a large ship stops buying where the two prices would meet" {
  var visit = Visit { ..visit_to(:butter), hold: Hold(40) }
  visit.trade_before([:bread])

  // The 18th costs 26 and fetches 27, and the 19th would cost 27 and fetch 26.
  expect visit.hold.count(:butter) == 18
}

test "a captain spends no more than there is" {
  var visit = Visit { ..visit_to(:butter), cash: 25 }
  visit.trade_before([:bread])
  expect visit.hold.count(:butter) == 2 and visit.cash == 6
}

test "cargo is shared between two stops that want it" {
  var visit = Visit { ..visit_to(:salt), hold: filled(10, :soup, 10) }
  visit.trade_before([:bread])

  // Three fetch 34 to 32 here, and the other seven will fetch 38 to 32 at the bread.
  expect visit.hold.count(:soup) == 7
}

test "cargo that no stop wants is sold off, unless the ship is waiting for orders" {
  var visit = Visit { ..visit_to(:sugar), hold: filled(10, :soup, 2) }
  visit.trade_before([])
  visit.trade_before([:bread])
  expect visit.hold.total() == 2
  visit.trade_before([:butter])
  expect visit.hold.total() == 0 and visit.cash == 1000 + 18 + 17 and visit.port.delivered == 0
  expect visit.port.stall(:soup).bid == 16
}

test "a captain buys for a stockpile on the route, up to the limit" {
  var visit = Visit { ..visit_to(:soup), hold: Hold(40) }
  visit.others[:butter].warehouse = Warehouse { stockpiling: :soup }
  visit.trade_before([:butter])
  expect visit.hold.count(:soup) == 31 and visit.port.stall(:soup).bid == 40
}

test "a stockpile takes its good in, and gives none up even to a buyer" {
  var visit = Visit { ..visit_to(:salt), hold: filled(10, :soup, 10) }
  visit.port.warehouse = Warehouse { stockpiling: :soup }
  visit.trade_before([:bread])
  expect visit.port.warehouse?.stock.count(:soup) == 10
  expect visit.hold.total() == 0 and visit.cash == 1000
}

test "a stockpile of the port's own good grows by a load at each call" {
  var visit = visit_to(:bread)
  visit.port.warehouse = Warehouse { stockpiling: :crumbs }
  visit.trade_before([:sugar])
  expect visit.port.warehouse?.stock.count(:crumbs) == 10 and visit.cash == 1000 - 115
}

test "buying for the port's own stockpile stops at the limit, or once that would be full" {
  (stored, after) = each((0, 34), (117, 120))
  var visit = Visit { ..visit_to(:bread), hold: Hold(40) }
  visit.port.warehouse = Warehouse { stock: filled(120, :crumbs, stored), stockpiling: :crumbs }
  visit.trade_before([:sugar])
  expect visit.port.stored(:crumbs) == after and visit.hold.total() == 0
}

test "an open warehouse supplies its own port while no stop pays more, and then the route" {
  (buyer, takings, left) = each((Dish.salt, 180, 10), (Dish.roast, 0, 15))
  var visit = visit_to(:bread)
  visit.port.warehouse = Warehouse { stock: filled(120, :soup, 25) }
  visit.trade_before([buyer])
  expect visit.cash == 1000 + takings and visit.hold.count(:soup) == 10
  expect visit.port.warehouse?.stock.count(:soup) == left
}

test "a stockpile on the route is no reason for a warehouse to keep anything back" {
  var visit = visit_to(:bread)
  visit.others[:butter].warehouse = Warehouse { stockpiling: :soup }
  visit.port.warehouse = Warehouse { stock: filled(120, :soup, 25) }
  visit.trade_before([:butter])
  expect visit.cash == 1000 + 335 and visit.hold.count(:soup) == 10
  expect visit.port.warehouse?.stock.count(:soup) == 5
}

test "a captain reports each crumb that's loaded or delivered, but none that's sold off" {
  var visit = Visit { ..visit_to(:bread), hold: filled(2, :butter, 1) }
  expect visit.hold.load(:roe)
  visit.port.warehouse = Warehouse { stock: filled(120, :soup, 3) }
  expect visit.trade_before([:salt, :butter]) == [
    :delivered_from_hold(:butter), :delivered_from_warehouse(:soup),
    :delivered_from_warehouse(:soup), :loaded(:soup), :loaded(:crumbs),
  ]
}

test "a captain reports what goes into a stockpile" {
  var visit = Visit { ..visit_to(:bread), hold: filled(1, :crumbs, 1) }
  visit.port.warehouse = Warehouse { stockpiling: :crumbs }
  expect visit.trade_before([:sugar])
    == [:delivered_from_hold(:crumbs), :loaded(:crumbs), :delivered_from_hold(:crumbs)]
}

test "a captain tops up to the quota, though no stop wants the good" {
  (aboard, after, cost) = each((0, 3, 30), (2, 3, 9), (3, 3, 0), (7, 7, 0))
  var visit = Visit { ..visit_to(:butter), hold: filled(10, :butter, aboard) }
  visit.trade_before([:salt], told(:butter, load: :up_to(3, :butter)))
  expect visit.hold.count(:butter) == after and visit.cash == 1000 - cost
}

test "topping up stops for want of room or money, and not at any price" {
  (room, cash, bought) = each((10, 2000, 10), (40, 71, 2), (40, 2000, 30))
  var visit = Visit { ..visit_to(:cheese), hold: Hold(room), cash }
  visit.trade_before([:tart], told(:cheese, load: :up_to(30, :cheese)))
  expect visit.hold.count(:cheese) == bought
}

test "an open warehouse supplies its market first, and then the quota, and nothing else is loaded" {
  var visit = visit_to(:bread)
  visit.port.warehouse = Warehouse { stock: filled(120, :soup, 14) }
  visit.trade_before([:roast, :butter], told(:bread, load: :up_to(6, :soup), unload: :everything))
  expect visit.cash == 1000 + 335 and visit.hold.count(:soup) == 4 and visit.hold.total() == 4
}

test "a stockpile gives nothing up for a quota, and nothing is bought for it under a Load order" {
  (load, aboard) = each((Load.up_to(3, :crumbs), 3), (Load.up_to(3, :soup), 0), (Load.nothing, 0))
  var visit = Visit { ..visit_to(:bread), hold: filled(10, :crumbs, 2) }
  visit.port.warehouse = Warehouse { stock: filled(120, :soup, 5), stockpiling: :crumbs }
  visit.trade_before([:butter], told(:bread, load: load))
  expect (visit.port.stored(:crumbs), visit.port.stored(:soup)) == (2, 5)
  expect visit.hold.total() == aboard and visit.port.stall(:crumbs).bid == 6 + aboard
}

test "an open warehouse supplies its market, though the ship loads and unloads nothing" {
  var visit = Visit { ..visit_to(:bread), hold: filled(10, :butter, 2) }
  visit.port.warehouse = Warehouse { stock: filled(120, :soup, 25) }
  visit.trade_before([:roast, :butter], told(:bread, load: :nothing, unload: :nothing))
  expect visit.cash == 1000 + 335 and visit.hold == filled(10, :butter, 2)
}

test "Unload all saves nothing for a later stop, until the price is nothing" {
  (aboard, left) = each((10, 0), (40, 6))
  var visit = Visit { ..visit_to(:salt), hold: filled(40, :soup, aboard) }
  visit.trade_before([:roast], told(:salt, unload: :everything))
  expect visit.hold.count(:soup) == left and visit.port.delivered == aboard - left
}

test "Unload all stockpiles first, sells off leftovers, and keeps what only a later stop wants" {
  var visit = Visit { ..visit_to(:salt), hold: filled(10, :soup, 4) }
  expect visit.hold.load(:butter) and visit.hold.load(:roe)
  visit.port.warehouse = Warehouse { stock: filled(120, :soup, 117), stockpiling: :soup }
  visit.trade_before([:bread], told(:salt, unload: :everything))
  expect visit.port.stored(:soup) == 120 and visit.hold.goods() == [:butter]
  expect visit.cash == 1000 + 34 + 28
}

test "Unload nothing sells, sells off and stores nothing, and buys nothing for the stockpile" {
  var visit = Visit { ..visit_to(:bread), hold: filled(10, :crumbs, 2) }
  expect visit.hold.load(:butter) and visit.hold.load(:roe)
  visit.port.warehouse = Warehouse { stockpiling: :crumbs }
  before = copy visit
  visit.trade_before([:salt], told(:bread, unload: :nothing))
  expect visit == before
}

test "a stop that unloads nothing isn't counted on as a buyer or a stockpile" {
  var ports = Map.of([Dish.bread], dish => (dish, Port(dish, Point {})))
  ports[:bread].warehouse = Warehouse { stockpiling: :butter }
  outlook = Outlook.along([:butter, :bread], told(:bread, unload: :nothing), :butter, ports)
  expect outlook.demand_above(:butter, 0) == 0
}

test "a good that's to be loaded anywhere isn't sold off, but is sold where it's wanted" {
  (dish, left) = each((Dish.sugar, 2), (Dish.salt, 2), (Dish.bread, 0))
  var visit = Visit { ..visit_to(dish), hold: filled(10, :butter, 2) }
  visit.trade_before([:butter], told(:butter, load: :up_to(1, :butter)))
  expect visit.hold.count(:butter) == left
}

test "selling up at coffee leaves aboard only what's worth nothing by then" {
  var visit = Visit { ..visit_to(:sugar), hold: filled(30, :crumbs, 14) }
  expect visit.hold.load(:roe)
  sell_up(edit visit.port, edit visit.hold, edit visit.cash)

  // Twelve crumbs fetch 12 down to 1, and the roe fetches 28.
  expect visit.cash == 1000 + 78 + 28 and visit.hold.count(:crumbs) == 2 and visit.hold.total() == 2
}
