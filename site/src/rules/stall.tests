test "each crumb costs a grain more than the last, and selling them back only refunds that" {
  var stall = Stall(:salt, 7), hold = Hold(8), cash = 100
  for _ in 0..3 { expect stall.buy(edit hold, edit cash) }
  expect cash == 100 - 8 - 9 - 10
  for _ in 0..3 { expect stall.sell(edit hold, edit cash) }
  expect cash == 100 and stall.bid == 7 and hold.total() == 0
}

test "a glutted stall takes no more" {
  var stall = Stall(:salt, 1), hold = Hold(8), cash = 0
  expect hold.load(:salt) and hold.load(:salt)
  expect stall.sell(edit hold, edit cash) and not stall.sell(edit hold, edit cash)
  expect cash == 1 and hold.total() == 1
}

test "a price recovers quickly at first, and then settles" {
  var stall = Stall(:salt, 10)
  stall.recover(48)
  expect stall.bid == 14
  for _ in 0..30 { stall.recover(48) }
  expect stall.bid == 48
}
