import ./dinners { next_call, routed }
import ./game { rich_game }

test "the soup course opens with seven trades" {
  game = Game(1)
  found = among(game.dishes(), game).map(it => "{it.good.name} to {it.to.name} {it.margin()}")
  expect found == [
    "crumbs to butter 21", "crumbs to soup 33", "butter to bread 35", "salt to butter 28",
    "salt to soup 40", "soup to bread 28", "soup to salt 24",
  ]
}

test "the times that are quoted are the times that a ship takes" {
  var game = routed([:sugar, :bread])
  expect next_call(edit game) == (1, :sugar)
  quoted_lap = lap_seconds([:sugar, :bread], :skiff, game)
  expect next_call(edit game).1 == :bread and next_call(edit game).1 == :sugar
  expect quoted_lap == clock.seconds_in(game.tick - 1)
  expect next_call(edit game).1 == :bread
  (quoted_flight, recalled_at) = (seconds_from_home(game), game.tick)
  expect game.obey(:recall) and next_call(edit game).1 == :sugar
  expect quoted_flight == clock.seconds_in(game.tick - recalled_at)
}

test "the time from home is the last ship's, at its own speed" {
  var game = rich_game(5000)
  expect game.obey(:buy_ship) and game.obey(:refit(1)) and game.obey(:refit(1))
  expect game.obey(:set_route(1, [:salt, :soup]))
  while game.ships[1].voyage.motion == :flying { game.step() }

  // Saltcombe is 460 from the bowl, which is 75 ticks for a galleon and 62 for a skiff. The call
  // takes 13 more.
  expect seconds_from_home(game) == 9
}

test "the time from home counts the rest of a call, unless that's at the bowl" {
  var game = routed([:sugar, :bread])
  expect next_call(edit game) == (1, :sugar)
  expect seconds_from_home(game) == 0
  expect next_call(edit game) == (49, :bread)

  // A call takes 13 ticks, and the flight takes 35.
  waited = each(0..=13)
  game.run_until(game.tick + waited)
  expect seconds_from_home(game) == (if waited < 8 { 5 } else { 4 })
  expect game.obey(:recall) and next_call(edit game) == (49 + 13 + 35, :sugar)
}

test "a ship needs no route while it has cargo to deliver, or has been called home" {
  var game = routed([:butter, :bread])
  while game.ships[0].hold.total() == 0 { game.step() }
  expect game.obey(:set_route(0, [:bread, :sugar])) and first_idle_ship(game) is none
  game.run_until(300)
  expect first_idle_ship(game) == 0
  expect game.obey(:recall) and first_idle_ship(game) is none
}

test "a route is worth sailing while it has a stockpile to fill or a warehouse to empty" {
  var game = Game(1)
  expect game.obey(:set_route(0, [:bread, :salt])) and first_idle_ship(game) == 0
  expect game.obey(:build_warehouse(:salt)) and game.obey(:stockpile(:salt, :crumbs))
  expect possible_hauls([:bread, :salt], game) == [(:crumbs, :salt)]
    and first_idle_ship(game) is none
  game.run_until(600)
  expect possible_hauls([:salt, :butter], game) == [(:salt, :butter)]
  expect game.obey(:open_warehouse(:salt))
  expect possible_hauls([:salt, :butter], game) == [(:crumbs, :butter), (:salt, :butter)]
}
