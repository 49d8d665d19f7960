import ./idleness { first_idle_ship }

test "the soup course opens with seven trades" {
  game = Game(1)
  found = among(game.dishes(), game).map(it => "{it.good.name} to {it.to.name} {it.margin()}")
  expect found == [
    "crumbs to butter 21", "crumbs to soup 33", "butter to bread 35", "salt to butter 28",
    "salt to soup 40", "soup to bread 28", "soup to salt 24",
  ]
}

test "a route is worth sailing while it has a stockpile to fill or a warehouse to empty" {
  var game = Game(1)
  expect game.obey(:set_route(0, [:bread, :salt])) and first_idle_ship(game) == 0
  expect game.obey(:build_warehouse(:salt)) and game.obey(:stockpile(:salt, :crumbs))
  expect possible_hauls([:bread, :salt], game) == [(:crumbs, :salt)]
    and first_idle_ship(game) is none
  game.run_until(600)
  expect possible_hauls([:salt, :butter], game) == [(:salt, :butter)]
  expect game.obey(:open_warehouse(:salt))
  expect possible_hauls([:salt, :butter], game) == [(:crumbs, :butter), (:salt, :butter)]
}
