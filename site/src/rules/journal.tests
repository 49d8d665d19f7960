test "a saved dinner is restored exactly" (seed: Int, plan: List<(u8, Order)>) {
  var game = Game(seed), journal = Journal { seed }
  opening: List<(u8, Order)> = [(200, :set_route(0, [:salt, :soup, :bread, :sugar]))]
  for (delay, order) in opening + plan {
    if game.obey(order) { journal.orders.push(Given { tick: game.tick, order }) }
    game.run_until(game.tick + delay)
  }

  journal.tick = game.tick
  expect json.decode<Journal>(json.encode(journal)).replay() == game
}

test "any journal at all can be replayed" (journal: Journal) {
  expect 0 <= journal.replay().tick <= 4800
}
