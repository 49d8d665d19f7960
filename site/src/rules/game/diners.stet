// The diners pass dishes and have cravings, and prices drift toward what they want.
part of game

fn Game.heed_diners(edit self) {
  claim @has_warehouses_of(old self)

  for dish in @dishes() { @ports[dish].place = @evening.place_of(dish, F64(@tick)) }
  if @evening.passes.first_where(it => it.tick == @tick) is some(pass) { @record(:passed(pass)) }
  if @evening.craving_at(@tick) is some(craving) and craving.tick == @tick {
    @record(:craved(craving))
  }
}

fn Game.recover_prices(edit self) {
  claim @has_warehouses_of(old self)

  for dish in @dishes() {
    craved = @craved_at(dish)
    @ports[dish].recover(craved)
  }
}

pub fn Game.craved_at(self, dish: Dish) -> Good? {
  craving = try @evening.craving_at(@tick)
  if craving.dish == dish { craving.good } else { none }
}
