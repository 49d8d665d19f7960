import ../rules/clock { Course }
import ../rules/game { Game }

test "a dish is drawn where ships find it, and is out of sight in other courses" (seed: u8) {
  var game = Game(seed)
  while not game.is_over() {
    for dish in Dish.all {
      drawn = carried_place(dish, game.evening, F64(game.tick))
      is_changeover = game.tick >= game.course().ends_at() - clock.clearing_ticks
      if game.ports.has(dish) or not is_changeover { expect drawn == game.ports.get(dish)?.place }
    }

    game.step()
  }
}
