// Routes are stitched across the cloth, each in its ship's color.
import ./brush { Brush, paper }
import ./fleet
import ./food
import ./scene { Scene }
import ../rules/game { Game }
import ../rules/menu { Dish }
import ../rules/point { Point }

fn path_through(points: [Point]) -> Text {
  ending = if points.size > 2 { "Z" } else { "" }
  "M" + points.map(point => "{point.x} {point.y}").join("L") + ending
}

fn stitch(brush: Brush, points: [Point], width: F64, color: Str, offset: F64) {
  if points.size < 2 { return }
  brush.dashed(9.0, 9.0, offset, () => brush.line(path_through(points), width, color))
}

pub fn paint(brush: Brush, scene: Scene, game: Game) {
  for i, ship in game.ships {
    points = ship.voyage.route.map(stop => scene.center_of(stop, game) + fleet.lane_of(i))
    width = if i == scene.selected { 4.0 } else { 2.2 }
    opacity = if scene.draft is none { 0.85 } else { 0.35 }
    brush.faded(opacity, () => stitch(brush, points, width, fleet.color_of(i), 0.0))
  }

  // Before the dinner starts, a faint thread shows the route that the first mate suggests.
  suggestion: List<Dish> = if game.tick == 0 { [:butter, :bread] } else { [] }
  points = (scene.draft else suggestion).map(stop => scene.center_of(stop, game))
  brush.faded(if scene.draft is none { 0.4 } else { 1.0 }, () => {
    stitch(brush, points, 5.0, fleet.color_of(scene.selected), scene.seconds * 24.0)
  })
}

// Numbers the draft's stops, and draws the thread that's being dragged.
pub fn paint_draft(brush: Brush, scene: Scene, game: Game) {
  color = fleet.color_of(scene.selected)
  for i, stop in scene.draft else [] {
    radius = food.radius_of(stop) + 4.0
    brush.at(scene.center_of(stop, game), () => {
      brush.ring(radius, 5.0, color)
      brush.disc(-radius, 0.0, 15.0, color)
      brush.write("{i + 1}", -radius, 1.0, 19.0, paper)
    })
  }

  if scene.dragged is some(dish) and scene.pointer is some(place) {
    stitch(brush, [scene.center_of(dish, game), scene.camera.project(place)], 5.0, color, 0.0)
  }
}

// Lights up the ports that want what the dish under the pointer sells.
pub fn paint_buyers(brush: Brush, scene: Scene, game: Game) {
  seller = if scene.dragged is none { scene.hovered } else { scene.dragged }
  good = seller?.makes else return
  for dish in game.dishes().filter(it => it.is_buyer_of(good)) {
    radius = food.radius_of(dish)
    brush.at(
      scene.center_of(dish, game),
      () => brush.glow(radius, radius + 34.0, "#35b85cc0", "#35b85c00"),
    )
  }
}
