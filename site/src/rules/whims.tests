// Random choices that make sense in a dinner, for the tests that play one through.
import random
import ./cargo { CargoOrders, Load, StopOrders, Unload }
import ./game { Game }
import ./menu { Dish, Good }
import ./orders { Order }
import ./port { Warehouse }

pub fn any_of<T: Copy>(items: [T], edit rng: random.Rng) -> T { items[rng.below(items.size)] }

pub fn any_route(game: Game, edit rng: random.Rng) -> List<Dish> {
  rng.sample(game.dishes(), 2 + rng.below(game.dishes().size - 1))
}

pub fn any_order(game: Game, edit rng: random.Rng) -> Order {
  (ship, dish) = (rng.below(game.ships.size), any_of(game.dishes(), edit rng))
  match rng.below(10) {
    0 => :buy_ship
    1 => :refit(ship)
    2 => :bank(ship)
    3 => :build_warehouse(dish)
    4 | 5 => :stockpile(dish, any_of(game.goods_on_hand(), edit rng))
    6 | 7 => :open_warehouse(dish)
    else => :set_route(ship, any_route(game, edit rng))
  }
}

pub fn any_sailing_order(game: Game, edit rng: random.Rng) -> Order {
  ship = rng.below(game.ships.size)
  any_of(
    [Order.bank(ship), :recall, :resume, :set_route(ship, any_route(game, edit rng))],
    edit rng,
  )
}

pub fn any_cargo_orders(route: [Dish], game: Game, edit rng: random.Rng) -> CargoOrders {
  var orders: CargoOrders = Map()
  for stop in route {
    if stop == :sugar or rng.below(3) == 0 { continue }
    var loads: List<Load> = [:captains_choice, :nothing]
    for good in Good.all.filter(it => stop.makes == it or game.ports[stop].stored(it) > 0) {
      loads.push(:up_to(1 + rng.below(any_of([8, 30], edit rng)), good))
    }

    if game.has_warehouse(stop) {
      loads.push(:up_to(1 + rng.below(30), any_of(Good.all, edit rng)))
    }

    orders[stop] = StopOrders {
      load: any_of(loads, edit rng),
      unload: any_of(Unload.all, edit rng),
    }
  }

  orders
}

pub fn any_change_of_cargo(game: Game, edit rng: random.Rng) -> Order {
  ship = rng.below(game.ships.size)
  :set_cargo(ship, any_cargo_orders(game.ships[ship].voyage.route, game, edit rng))
}

// It's open, and has up to 40 crumbs of each of two of these goods.
pub fn any_warehouse(goods: [Good], edit rng: random.Rng) -> Warehouse {
  var warehouse = Warehouse {}
  for good in rng.sample(goods, 2) {
    for _ in 0..rng.below(41) { expect warehouse.stock.load(good) }
  }

  warehouse
}
