import ../rules/hold { Hold }

test "a card shows what the next crumb would cost or fetch" {
  var port = Port(:bread, Point {}), hold = Hold(1), cash = 0
  for _ in 0..12 {
    expect hold.load(:butter) and port.sell(:butter, edit hold, edit cash)
  }

  expect selling_price(port) == Price { good: :crumbs, grains: 7 }
  expect buying_prices(port)
    == [Price { good: :butter, grains: 32, mood: :glutted }, Price { good: :soup, grains: 38 }]
}
