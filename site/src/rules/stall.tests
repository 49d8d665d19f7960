test "each crumb costs a grain more than the last, and selling them back only refunds that" {
  var stall = Stall(:salt, 7), hold = Hold(8)
  expect cash_after([:buy, :buy, :buy], edit stall, edit hold, 100) == 100 - 8 - 9 - 10
  expect cash_after([:sell, :sell, :sell], edit stall, edit hold, 73) == 100
  expect stall.bid == 7 and hold.total() == 0
}

test "a glutted stall takes no more" {
  var stall = Stall(:salt, 1), hold = Hold(8)
  expect hold.load(:salt) and hold.load(:salt)
  expect cash_after([:sell, :sell], edit stall, edit hold, 0) == 1
  expect hold.total() == 1
}

test "a price recovers quickly at first, and then settles" {
  var stall = Stall(:salt, 10)
  stall.recover(48)
  expect stall.bid == 14
  for _ in 0..30 { stall.recover(48) }
  expect stall.bid == 48
}
