// Works out which hauls are worth making, for the player to read.
import ./game { Game }
import ./menu { Dish, Good }

pub data Trade { good: Good, from: Dish, to: Dish, ask: Int, bid: Int }

pub fn Trade.margin(self) -> Int { @bid - @ask }

// Every good that one of these ports makes and another wants, at the present prices.
pub fn among(dishes: [Dish], game: Game) -> List<Trade> {
  var found = List<Trade>()
  for from in dishes {
    good = from.makes else continue
    ask = game.ports[from].stall(good).ask()
    for to in dishes.filter(dish => dish.is_buyer_of(good)) {
      found.push(Trade { good, from, to, ask, bid: game.ports[to].stall(good).bid })
    }
  }

  found
}

// Each good that this route offers, with each stop that has a use for it. Unlike `among`, this
// counts warehouses. A ship may never make some of these hauls, and a Forecast says which it would.
pub fn possible_hauls(route: [Dish], game: Game) -> List<(Good, Dish)> {
  goods = route.flat_map(stop => game.ports[stop].supplies())
  var found = List<(Good, Dish)>()
  for good in Set.of(goods) {
    for stop in route.filter(it => game.ports[it].has_use_for(good)) { found.push((good, stop)) }
  }

  found
}
