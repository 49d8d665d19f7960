// What the panels, the first mate and the canvas ask about a dinner.
part of game

pub fn Game.sugar_aloft(self) -> Int { @ships.sum(ship => ship.strongbox) }
pub fn Game.is_fleet_recalled(self) -> Bool { @ships.all(ship => ship.voyage.is_recalled) }

pub fn Game.delivered(self) -> Int { Dish.all.sum(dish => @last_seen(dish).delivered) }

pub fn Game.lost(self) -> Int {
  @chronicle.sum(entry => if entry.news is :warehouse_lost(_, crumbs) { crumbs } else { 0 })
}

// A port as it is now, as it was when it was cleared, or as it will be when it's served.
pub fn Game.last_seen(self, dish: Dish) -> Port {
  if @ports.get(dish) is some(port) { return port }
  for entry in @chronicle {
    if entry.news is :cleared(port) and port.dish == dish { return port }
  }

  Port(dish, @evening.place_of(dish, 0.0))
}

// Where a dish stands, or where it's going if it's being passed. Routes are planned by this.
pub fn Game.resting_place(self, dish: Dish) -> Point {
  @evening.latest_pass(dish, F64(@tick))?.to else @ports[dish].place
}

// Whatever is made on the table, stored there or aboard a ship.
pub fn Game.goods_on_hand(self) -> List<Good> {
  Good.all.filter(good => {
    @ports.any((dish, port) => dish.makes == good or port.stored(good) > 0)
      or @ships.any(ship => ship.hold.count(good) > 0)
  })
}
