import ./hold { Hold }
import ./ledger { books }
import ./menu { Dish, Good }
import ./point { Point }
import ./stall { Stall, twice_the_climb }

pub const warehouse_capacity = 120

// While it's stockpiling a good, ships bring that in and take nothing out. Otherwise it's open, and
// they help themselves to whatever they can sell.
pub data Warehouse { stock: Hold = Hold(warehouse_capacity), stockpiling: Good? = none }

// The settlement on a dish. Its warehouse is part of it, so the two can only be cleared together.
pub type Port {
  pub readonly dish: Dish,
  pub place: Point,
  pub warehouse: Warehouse? = none,
  pub delivered: Int = 0,
  stalls: List<Stall>,
}
  // Every good has a stall of its own.
  claim @stalls.size == Good.all.size
  claim every good: Good { @stalls[Int(good)].good == good }

pub fn Port.new(dish: Dish, place: Point) -> Port {
  Port { dish, place, stalls: Good.all.map(good => Stall(good, usual_price(dish, good))) }
}

// A port that neither makes nor wants a good will still take it, at a poor price.
pub fn usual_price(dish: Dish, good: Good) -> Int {
  if dish.makes == good { return good.home_price }
  dish.offer_for(good) else (2 * good.home_price)
}

pub fn Port.stall(self, good: Good) -> read Stall { @stalls[Int(good)] }

pub spec fn Port.twice_the_climbs(self) -> Int { @stalls.sum(stall => twice_the_climb(stall.bid)) }

// Each of the next five moves one crumb, and returns false if that can't be done. A good is bought
// only where it's made and sold only elsewhere, so it's never sold back where it was bought.
pub fn Port.buy(edit self, good: Good, edit hold: Hold, edit cash: Int) -> Bool {
  proved require @dish.makes == good
  claim books(self, hold, cash) == old books(self, hold, cash)

  @stalls[Int(good)].buy(edit hold, edit cash)
}

pub fn Port.sell(edit self, good: Good, edit hold: Hold, edit cash: Int) -> Bool {
  proved require @dish.makes != good
  claim books(self, hold, cash) == old books(self, hold, cash)

  @stalls[Int(good)].sell(edit hold, edit cash)
}

pub fn Port.sell_stored(edit self, good: Good, edit cash: Int) -> Bool {
  proved require @dish.makes != good
  claim every hold: Hold { books(self, hold, cash) == books(old self, hold, old cash) }

  edit warehouse = @warehouse else return false
  @stalls[Int(good)].sell(edit warehouse.stock, edit cash)
}

pub fn Port.store(edit self, good: Good, edit hold: Hold) -> Bool {
  claim books(self, hold, 0) == old books(self, hold, 0)

  edit warehouse = @warehouse else return false
  hold.transfer(good, edit warehouse.stock)
}

pub fn Port.fetch(edit self, good: Good, edit hold: Hold) -> Bool {
  claim books(self, hold, 0) == old books(self, hold, 0)

  edit warehouse = @warehouse else return false
  warehouse.stock.transfer(good, edit hold)
}

// What a ship can load here, from the market or from an open warehouse.
pub fn Port.supplies(self) -> List<Good> {
  Good.all.filter(good => @dish.makes == good or (@has_open_warehouse() and @stored(good) > 0))
}

pub fn Port.has_open_warehouse(self) -> Bool {
  @warehouse is some(warehouse) and warehouse.stockpiling is none
}

pub fn Port.can_be_told_to_load(self, good: Good) -> Bool {
  @dish.makes == good or @warehouse is not none
}

pub fn Port.stored(self, good: Good) -> Int { @warehouse?.stock.count(good) else 0 }

pub spec fn Port.has_wares_of(self, before: Port) -> Bool {
  identical(@stalls, before.stalls)
    and (before.warehouse is none or @warehouse is not none)
    and every good: Good { @stored(good) == before.stored(good) }
}

pub fn Port.has_use_for(self, good: Good) -> Bool {
  @dish.is_buyer_of(good) or (@warehouse?.stockpiling == good and @warehouse?.stock.room() != 0)
}

pub type Mood = glutted | steady | eager

pub fn Port.mood_for(self, good: Good) -> Mood {
  (bid, usual) = (@stall(good).bid, usual_price(@dish, good))
  if bid > usual { :eager } else if 4 * bid < 3 * usual { :glutted } else { :steady }
}

pub fn Port.recover(edit self, craved: Good?) {
  for edit stall in @stalls {
    stall.recover(usual_price(@dish, stall.good) * (if craved == stall.good { 2 } else { 1 }))
  }
}

pub fn Port.set_stockpiling(edit self, good: Good?) {
  if edit @warehouse is some(warehouse) { warehouse.stockpiling = good }
}

pub proof fn dearer_climbs_cost_more(cheap: Port, dear: Port) {
  require every good: Good { cheap.stall(good).bid <= dear.stall(good).bid }
  claim cheap.twice_the_climbs() <= dear.twice_the_climbs()

  compare_climbs(cheap.stalls, dear.stalls)
}

proof fn compare_climbs(low: [Stall], high: [Stall]) {
  require low.size == high.size and every i in 0..low.size { low[i].bid <= high[i].bid }
  claim low.sum(stall => twice_the_climb(stall.bid))
    <= high.sum(stall => twice_the_climb(stall.bid))

  if low.size > 0 { compare_climbs(low[1..], high[1..]) }
}
