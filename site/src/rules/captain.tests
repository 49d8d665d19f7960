import ./menu { Dish }
import ./point { Point }
import ./port { Warehouse }

data Visit { port: Port, hold: Hold = Hold(10), cash: Int = 1000 }

fn visit_to(dish: Dish) -> Visit { Visit { port: Port(dish, Point {}) } }

fn Visit.trade_before(edit self, stops: [Dish]) -> ignorable Moves {
  var outlook = Outlook { sells_leftovers: not stops.is_empty() }
  for dish in stops { outlook.add(Port(dish, Point {})) }
  trade(edit @port, edit @hold, edit @cash, outlook)
}

fn filled(capacity: Size, good: Good, count: Int) -> Hold {
  var hold = Hold(capacity)
  for _ in 0..count { _ = hold.load(good) }
  hold
}

test "butter for the bread costs 9 to 18 a crumb, and sells for 44 down to 35" {
  var visit = visit_to(:butter)
  visit.trade_before([:bread])
  expect visit.hold.count(:butter) == 10 and visit.cash == 1000 - 135
  visit.port = Port(:bread, Point {})
  visit.trade_before([:sugar])
  expect visit.hold.total() == 0 and visit.cash == 865 + 395
  expect visit.port.stall(:butter).bid == 34 and visit.port.delivered == 10
}

test "a port is glutted once its price has sunk by more than a quarter" {
  var visit = Visit { ..visit_to(:bread), hold: filled(12, :butter, 12) }
  visit.trade_before([])
  expect visit.port.mood_for(:butter) == :glutted
  visit.port.recover(:soup)
  expect visit.port.mood_for(:butter) == :steady and visit.port.mood_for(:soup) == :eager
}

test "a captain buys nothing that the route doesn't want" {
  var visit = visit_to(:butter)
  visit.trade_before([:salt, :sugar])
  expect visit.hold.total() == 0 and visit.cash == 1000
}

test "a large ship stops buying where the two prices would meet" {
  var visit = Visit { ..visit_to(:butter), hold: Hold(40) }
  visit.trade_before([:bread])

  // The 18th costs 26 and fetches 27, and the 19th would cost 27 and fetch 26.
  expect visit.hold.count(:butter) == 18
}

test "a captain spends no more than there is" {
  var visit = Visit { ..visit_to(:butter), cash: 25 }
  visit.trade_before([:bread])
  expect visit.hold.count(:butter) == 2 and visit.cash == 6
}

test "cargo is shared between two stops that want it" {
  var visit = Visit { ..visit_to(:salt), hold: filled(10, :soup, 10) }
  visit.trade_before([:bread])

  // Three fetch 34 to 32 here, and the other seven will fetch 38 to 32 at the bread.
  expect visit.hold.count(:soup) == 7
}

test "cargo that no stop wants is sold off, unless the ship is waiting for orders" {
  var visit = Visit { ..visit_to(:sugar), hold: filled(10, :soup, 2) }
  visit.trade_before([])
  visit.trade_before([:bread])
  expect visit.hold.total() == 2
  visit.trade_before([:butter])
  expect visit.hold.total() == 0 and visit.cash == 1000 + 18 + 17 and visit.port.delivered == 0
  expect visit.port.stall(:soup).bid == 16
}

test "a captain buys for a stockpile on the route, up to the limit" {
  var shed = Port(:butter, Point {}), outlook = Outlook {}
  shed.warehouse = Warehouse { stockpiling: :soup }
  outlook.add(shed)
  var visit = Visit { ..visit_to(:soup), hold: Hold(40) }
  trade(edit visit.port, edit visit.hold, edit visit.cash, outlook)
  expect visit.hold.count(:soup) == 31 and visit.port.stall(:soup).bid == 40
}

test "a stockpile takes its good in, and gives none up even to a buyer" {
  var visit = Visit { ..visit_to(:salt), hold: filled(10, :soup, 10) }
  visit.port.warehouse = Warehouse { stockpiling: :soup }
  visit.trade_before([:bread])
  expect visit.port.warehouse?.stock.count(:soup) == 10
  expect visit.hold.total() == 0 and visit.cash == 1000
}

test "a stockpile of the port's own good grows by a load at each call" {
  var visit = visit_to(:bread)
  visit.port.warehouse = Warehouse { stockpiling: :crumbs }
  visit.trade_before([:sugar])
  expect visit.port.warehouse?.stock.count(:crumbs) == 10 and visit.cash == 1000 - 115
}

test "an open warehouse supplies its own port and the route" {
  var visit = visit_to(:bread)
  visit.port.warehouse = Warehouse { stock: filled(120, :soup, 25) }
  visit.trade_before([:roast])
  expect visit.cash == 1000 + 335 and visit.hold.count(:soup) == 10
  expect visit.port.warehouse?.stock.count(:soup) == 5
}

test "a captain reports each crumb that's loaded or delivered, but none that's sold off" {
  var visit = Visit { ..visit_to(:bread), hold: filled(2, :butter, 1) }
  expect visit.hold.load(:roe)
  visit.port.warehouse = Warehouse { stock: filled(120, :soup, 3) }
  expect visit.trade_before([:salt, :butter]) == [
    :delivered_from_hold(:butter), :delivered_from_warehouse(:soup),
    :delivered_from_warehouse(:soup), :loaded(:soup), :loaded(:crumbs),
  ]
}

test "a captain reports what goes into a stockpile" {
  var visit = Visit { ..visit_to(:bread), hold: filled(1, :crumbs, 1) }
  visit.port.warehouse = Warehouse { stockpiling: :crumbs }
  expect visit.trade_before([:sugar])
    == [:delivered_from_hold(:crumbs), :loaded(:crumbs), :delivered_from_hold(:crumbs)]
}
