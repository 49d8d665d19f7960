// What a tick does, and what the player can count on from one.
part of game

fn Game.play_tick(edit self) {
  proved require not @is_over()

  @follow_menu()
  @heed_diners()
  if @tick % clock.ticks_per_second == 0 { @recover_prices() }
  @sail_fleet()
  if @is_over() { @pour_coffee() }
}

// Plays a tick, unless the dinner is over.
pub fn Game.step(edit self) {
  // Nothing that arrives after the coffee counts.
  claim if old @is_over() { identical(self, old self) } else { @tick == old @tick + 1 }

  // The score never grows unless a ship is at the sugar bowl.
  claim @bowl <= old @bowl or @has_ship_home()

  // It changes by just what the ships pay in, and one that isn't at the bowl pays in nothing.
  claim @bowl - old @bowl == @paid_in() - old @paid_in()
  claim @ships.size == old @ships.size
  claim every i, ship in @ships { ship.has_traded_only_in_port((old @ships)[i]) }

  // Neither a call nor anything else that time brings changes a hull, or the record of its refit.
  claim every i, ship in @ships { ship.has_same_hull((old @ships)[i]) }

  // No ship gets anywhere without flying there.
  claim old @is_over() or @has_flown_from(old @ships)

  // A warehouse lasts for just as long as its plate.
  claim every dish: Dish {
    @has_warehouse(dish) == ((old self).has_warehouse(dish) and dish.is_on_table_at(@tick))
  }

  // Until then it keeps its instructions, and its stock too unless a ship is there.
  claim every dish: Dish {
    if @has_warehouse(dish) { @keeps_warehouse_of(old self, dish) }
  }

  if not @is_over() { @play_tick() }
}

pub fn Game.run_until(edit self, tick: Int) {
  while @tick < tick and not @is_over() { @step() }
}
