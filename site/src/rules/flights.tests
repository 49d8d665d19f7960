import ./dinners { next_call, routed }
import ./game { rich_game }

test "the times that are quoted are the times that a ship takes" {
  var game = routed([:sugar, :bread])
  expect next_call(edit game) == (1, :sugar)
  quoted_lap = lap_seconds([:sugar, :bread], :skiff, game)
  expect next_call(edit game).1 == :bread and next_call(edit game).1 == :sugar
  expect quoted_lap == clock.seconds_in(game.tick - 1)
  expect next_call(edit game).1 == :bread
  (quoted_flight, recalled_at) = (seconds_from_home(game), game.tick)
  expect game.obey(:recall) and next_call(edit game).1 == :sugar
  expect quoted_flight == clock.seconds_in(game.tick - recalled_at)
}

test "the time from home is the last ship's, at its own speed" {
  var game = rich_game(5000)
  expect game.obey(:buy_ship) and game.obey(:refit(1)) and game.obey(:refit(1))
  expect game.obey(:set_route(1, [:salt, :soup]))
  while game.ships[1].voyage.motion == :flying { game.step() }

  // Saltcombe is 460 from the bowl, which is 75 ticks for a galleon and 62 for a skiff. The call
  // takes 13 more.
  expect seconds_from_home(game) == 9
}

test "the time from home counts the rest of a call, unless that's at the bowl" {
  var game = routed([:sugar, :bread])
  expect next_call(edit game) == (1, :sugar)
  expect seconds_from_home(game) == 0
  expect next_call(edit game) == (49, :bread)

  // A call takes 13 ticks, and the flight takes 35.
  waited = each(0..=13)
  game.run_until(game.tick + waited)
  expect seconds_from_home(game) == (if waited < 8 { 5 } else { 4 })
  expect game.obey(:recall) and next_call(edit game) == (49 + 13 + 35, :sugar)
}
