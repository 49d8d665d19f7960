// Random choices that make sense in a dinner, for the tests that play one through.
import random
import ./game { Game }
import ./menu { Dish }
import ./orders { Order }

pub fn any_of<T: Copy>(items: [T], edit rng: random.Rng) -> T { items[rng.below(items.size)] }

pub fn any_route(game: Game, edit rng: random.Rng) -> List<Dish> {
  rng.sample(game.dishes(), 2 + rng.below(game.dishes().size - 1))
}

pub fn any_order(game: Game, edit rng: random.Rng) -> Order {
  (ship, dish) = (rng.below(game.ships.size), any_of(game.dishes(), edit rng))
  match rng.below(10) {
    0 => :buy_ship
    1 => :refit(ship)
    2 => :bank(ship)
    3 => :build_warehouse(dish)
    4 | 5 => :stockpile(dish, any_of(game.goods_on_hand(), edit rng))
    6 | 7 => :open_warehouse(dish)
    else => :set_route(ship, any_route(game, edit rng))
  }
}

pub fn any_sailing_order(game: Game, edit rng: random.Rng) -> Order {
  ship = rng.below(game.ships.size)
  any_of(
    [Order.bank(ship), :recall, :resume, :set_route(ship, any_route(game, edit rng))],
    edit rng,
  )
}
