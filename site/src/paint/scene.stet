// Paints one frame of everything that moves, from the cloth upward.
import ./brush { Brush, alarm, paper }
import ./camera { Camera }
import ./fleet
import ./food
import ./giants
import ./labels
import ./routes
import ./town
import ../rules/clock
import ../rules/game { Game }
import ../rules/menu { Dish }
import ../rules/point { Point }

// What a frame needs besides the game. `time` is in ticks, and runs on smoothly between them.
// `seconds` is for idle motion, which goes on while the dinner is paused.
pub data Scene {
  camera: Camera,
  time: F64,
  seconds: F64,
  is_running: Bool,
  selected: Int,
  draft: List<Dish>?,
  pointer: Point?,
  hovered: Dish?,
  dragged: Dish?,
}

pub fn Scene.center_of(self, dish: Dish, game: Game) -> Point {
  @camera.project(game.evening.place_of(dish, @time))
}

pub fn paint(brush: Brush, scene: Scene, game: Game) {
  giants.paint_destination(brush, scene, game.evening)
  routes.paint_buyers(brush, scene, game)
  routes.paint(brush, scene, game)
  for dish in Dish.all {
    place = giants.carried_place(dish, game.evening, scene.time) else continue
    brush.at(scene.camera.project(place), () => paint_dish(brush, dish, game))
  }

  giants.paint_arms(brush, scene, game.evening)
  routes.paint_draft(brush, scene, game)
  fleet.paint(brush, scene, game)
  for dish in game.dishes() {
    brush.at(scene.center_of(dish, game), () => paint_signs(brush, scene, dish, game))
  }

  // A receipt would hang over the prices for as long as the dinner was paused.
  if scene.is_running { fleet.paint_receipts(brush, scene, game) }
  giants.paint_remarks(brush, scene, game.evening)
}

fn paint_dish(brush: Brush, dish: Dish, game: Game) {
  food.paint(brush, dish)
  if dish == :sugar { food.paint_sugar(brush, game.bowl) }
  town.paint(brush, game.last_seen(dish))
}

fn paint_signs(brush: Brush, scene: Scene, dish: Dish, game: Game) {
  (radius, scale) = (food.radius_of(dish), scene.camera.label_scale())
  if dish.clearing_warning(game.tick) is some(ticks) {
    brush.ring(radius + 5.0, 4.0, alarm, share: F64(ticks) / F64(clock.warning_ticks))
    brush.at(Point(0.0, radius - 24.0 * scale), () => {
      brush.box(-60.0, -10.0, 120.0, 21.0, 10.0, alarm)
      brush.write("Cleared in {clock.seconds_in(ticks)} s", 0.0, 1.0, 15.0, paper)
    }, scale: scale)
  }

  brush.at(Point(0.0, radius + 2.0), () => {
    labels.paint(brush, game.ports[dish], scale > 1.1)
  }, scale: scale)
}
