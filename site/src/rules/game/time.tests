fn times_of(game: Game, is_sought: fn(News) -> Bool) -> List<Int> {
  game.chronicle.filter(entry => is_sought(entry.news)).map(entry => entry.tick)
}

test "the log has each course, clearing, craving and pass, once and on time" {
  var game = Game(1)
  game.run_until(clock.coffee_tick)
  expect times_of(game, news => news is :served(_)) == [0, 1200, 2400, 3600]
  expect times_of(game, news => news is :cleared(_)) == [1150, 2350, 2350] + List.filled(6, 3550)
  expect times_of(game, news => news is :craved(_)) == [480, 1680, 2880, 4080]
  expect times_of(game, news => news is :passed(_)) == game.evening.passes.map(pass => pass.tick)
}
