import ./dinners { routed }

test "a ship needs no route while it has cargo to deliver, or has been called home" {
  var game = routed([:butter, :bread])
  while game.ships[0].hold.total() == 0 { game.step() }
  expect game.obey(:set_route(0, [:bread, :sugar])) and first_idle_ship(game) is none
  game.run_until(300)
  expect first_idle_ship(game) == 0
  expect game.obey(:recall) and first_idle_ship(game) is none
}
