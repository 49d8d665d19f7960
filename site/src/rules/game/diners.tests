test "a craving doubles a price, which then goes back" {
  var game = Game(1)
  craving = game.evening.cravings[0]
  usual = game.ports[craving.dish].stall(craving.good).bid
  game.run_until(820)
  expect game.ports[craving.dish].stall(craving.good).bid == 2 * usual
  game.run_until(1140)
  expect game.ports[craving.dish].stall(craving.good).bid == usual
}
