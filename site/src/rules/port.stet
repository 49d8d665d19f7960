import ./hold { Hold }
import ./menu { Dish, Good }
import ./point { Point }
import ./stall { Stall }

pub const warehouse_capacity = 120

// While it's stockpiling a good, ships bring that in and take nothing out. Otherwise it's open, and
// they help themselves to whatever they can sell.
pub data Warehouse { stock: Hold = Hold(warehouse_capacity), stockpiling: Good? = none }

// The settlement on a dish. Its warehouse is part of it, so the two can only be cleared together.
pub type Port {
  pub readonly dish: Dish,
  pub place: Point,
  pub warehouse: Warehouse? = none,
  pub delivered: Int = 0,
  stalls: List<Stall>,
}

pub fn Port.new(dish: Dish, place: Point) -> Port {
  Port { dish, place, stalls: Good.all.map(good => Stall(good, usual_price(dish, good))) }
}

// A port that neither makes nor wants a good will still take it, at a poor price.
pub fn usual_price(dish: Dish, good: Good) -> Int {
  if dish.makes == good { return good.home_price }
  dish.offer_for(good) else (2 * good.home_price)
}

pub fn Port.stall(self, good: Good) -> edit Stall { @stalls[Int(good)] }

// What a ship can load here, from the market or from an open warehouse.
pub fn Port.supplies(self) -> List<Good> {
  is_open = @warehouse?.stockpiling is none
  Good.all.filter(good => @dish.makes == good or (is_open and @stored(good) > 0))
}

pub fn Port.stored(self, good: Good) -> Int { @warehouse?.stock.count(good) else 0 }

pub fn Port.has_use_for(self, good: Good) -> Bool {
  @dish.is_buyer_of(good) or (@warehouse?.stockpiling == good and @warehouse?.stock.room() != 0)
}

pub type Mood = glutted | steady | eager

pub fn Port.mood_for(self, good: Good) -> Mood {
  (bid, usual) = (@stall(good).bid, usual_price(@dish, good))
  if bid > usual { :eager } else if 4 * bid < 3 * usual { :glutted } else { :steady }
}

pub fn Port.recover(edit self, craved: Good?) {
  for edit stall in @stalls {
    stall.recover(usual_price(@dish, stall.good) * (if craved == stall.good { 2 } else { 1 }))
  }
}

pub fn Port.set_stockpiling(edit self, good: Good?) {
  if edit @warehouse is some(warehouse) { warehouse.stockpiling = good }
}
