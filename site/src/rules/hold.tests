test "a hold fills with a mix of goods, and then takes no more" {
  var hold = Hold(3)
  expect hold.load(:salt) and hold.load(:butter) and hold.load(:salt)
  expect not hold.load(:soup)
  expect hold.goods() == [:butter, :salt] and hold.count(:salt) == 2 and hold.room() == 0
  hold.resize(4)
  expect hold.load(:soup) and hold.total() == 4
}

test "a crumb stays where it is if the other hold is full" {
  var ship = Hold(2), shed = Hold(1)
  expect ship.load(:salt) and ship.load(:salt)
  expect not ship.transfer(:soup, edit shed)
  expect ship.transfer(:salt, edit shed)
  expect not ship.transfer(:salt, edit shed)
  expect ship.total() == 1 and shed.total() == 1
}
