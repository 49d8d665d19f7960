// These play whole dinners, to keep the prices and the ranks in balance.
import ./clock
import ./game { Game }
import ./idleness
import ./menu { Dish }
import ./trades

type Style = frugal | expanding | speculating

// The pairs of ports with the best margins there and back.
fn best_pairs(game: Game) -> List<List<Dish>> {
  dishes = game.dishes()
  var pairs = List<List<Dish>>()
  for i, first in dishes {
    for second in dishes[..i] { pairs.push([first, second]) }
  }

  pairs.sorted_by(pair => -trades.among(pair, game).sum(trade => trade.margin()))
}

fn manage_fleet(edit game: Game, style: Style) {
  if style != :frugal and game.tick < 3900 { _ = game.obey(:buy_ship) }
  for i in 0..game.ships.size {
    if style != :frugal and game.tick < 3900 and game.ships.size > 3 { _ = game.obey(:refit(i)) }
    if idleness.needs_route(game.ships[i], game) or game.tick % clock.course_ticks == 0 {
      if best_pairs(game).get(i) is some(pair) { _ = game.obey(:set_route(i, pair)) }
    }

    if game.ships[i].strongbox > 600 + game.tick { _ = game.obey(:bank(i)) }
  }
}

// Lays in crumbs at the fruit bowl during the roast, and sells them to the cheese.
fn speculate(edit game: Game) {
  if game.tick >= 2700 and game.obey(:build_warehouse(:berries)) {
    expect game.obey(:stockpile(:berries, :crumbs))
    expect game.obey(:set_route(game.ships.size - 1, [:bread, :berries]))
  } else if game.tick == 3600 {
    expect game.obey(:open_warehouse(:berries))
  }
}

fn score(seed: Int, style: Style) -> Int {
  var game = Game(seed)
  while not game.is_over() {
    if game.tick % 50 == 0 { manage_fleet(edit game, style) }
    if style == :speculating { speculate(edit game) }
    if game.tick == clock.coffee_tick - 150 { _ = game.obey(:recall) }
    game.step()
  }

  game.bowl
}

fn typical_score(style: Style) -> Int { [1, 2, 3, 4, 5].sum(seed => score(seed, style)) / 5 }

test "ships and warehouses both pay for themselves" {
  expect typical_score(:expanding) > 2 * typical_score(:frugal)
  expect typical_score(:speculating) > typical_score(:expanding) + 5000
}

test "the top rank takes more than plain good sense" {
  expect Style.all.map(style => for_score(typical_score(style))) == [:merchant, :baron, :baron]
}

expect [0, 4999, 5000, 80_000].map(for_score) == [:sweeper, :sweeper, :pedlar, :doge]
