// What the player tells a captain to load and unload at each stop.
import ./hold { Hold }
import ./menu { Dish, Good }
import ./port { Port }

pub const largest_quota = 30

pub type Quota = Int where 1 <= it <= largest_quota
pub type Load = captains_choice | up_to(quota: Quota, good: Good) | nothing
pub type Unload = captains_choice | everything | nothing
pub data StopOrders { load: Load = :captains_choice, unload: Unload = :captains_choice }

// A stop that isn't listed is left to the captain.
pub type CargoOrders = Map<Dish, StopOrders>

pub fn at(dish: Dish, orders: CargoOrders) -> StopOrders { orders.get(dish) else StopOrders {} }

pub fn goods_to_load(orders: CargoOrders) -> List<Good> {
  orders.values().filter_map(it => if it.load is :up_to(_, good) { some(good) } else { none })
}

// No good is aboard in greater number than before, unless the orders allow that many, and none in
// smaller number if they're to unload nothing.
pub spec fn StopOrders.were_kept(self, before: Hold, after: Hold) -> Bool {
  every good: Good {
    (after.count(good) <= before.count(good) or @load.allows(after.count(good), good))
      and (@unload != :nothing or after.count(good) >= before.count(good))
  }
}

pub spec fn Load.allows(self, count: Int, good: Good) -> Bool {
  match self {
    :captains_choice => true
    :up_to(quota, it) => it == good and count <= quota
    :nothing => false
  }
}

// The quota is aboard, or else the room has run out, or the stock and the money have.
pub spec fn is_topped_up(good: Good, quota: Int, port: Port, hold: Hold, cash: Int) -> Bool {
  hold.count(good) >= quota
    or hold.room() == 0
    or ((port.warehouse?.stockpiling is not none or port.stored(good) == 0)
      and (port.dish.makes != good or cash <= port.stall(good).bid))
}
