// Paints one frame of everything that moves, from the cloth upward.
import ./brush { Brush }
import ./camera { Camera }
import ./food
import ./labels
import ./town
import ../rules/game { Game }
import ../rules/menu { Dish }
import ../rules/point { Point }

// What a frame needs besides the game. `time` is in ticks, and runs on smoothly between them.
pub data Scene { camera: Camera, time: F64 }

pub fn Scene.center_of(self, dish: Dish, game: Game) -> Point {
  @camera.project(game.evening.place_of(dish, @time))
}

pub fn paint(brush: Brush, scene: Scene, game: Game) {
  for dish in game.dishes() {
    brush.at(scene.center_of(dish, game), () => paint_port(brush, dish, game))
  }

  for dish, port in game.ports {
    foot = scene.center_of(dish, game) + Point(0.0, food.radius_of(dish) + 2.0)
    brush.at(foot, () => labels.paint(brush, port), scale: scene.camera.label_scale())
  }
}

fn paint_port(brush: Brush, dish: Dish, game: Game) {
  food.paint(brush, dish)
  if dish == :sugar { food.paint_sugar(brush, game.bowl) }
  town.paint(brush, game.ports[dish])
}
