// What the player tells a captain to load and unload at each stop.
import ./menu { Dish, Good }

pub const largest_quota = 30

pub type Quota = Int where 1 <= it <= largest_quota
pub type Load = captains_choice | up_to(quota: Quota, good: Good) | nothing
pub type Unload = captains_choice | everything | nothing
pub data StopOrders { load: Load = :captains_choice, unload: Unload = :captains_choice }

// A stop that isn't listed is left to the captain.
pub type CargoOrders = Map<Dish, StopOrders>

pub fn at(dish: Dish, orders: CargoOrders) -> StopOrders { orders.get(dish) else StopOrders {} }

pub fn goods_to_load(orders: CargoOrders) -> List<Good> {
  orders.values().filter_map(it => if it.load is :up_to(_, good) { some(good) } else { none })
}
