import browser
import ./brush { Brush, ink, paper }
import ./glyphs
import ./scene { Scene }
import ../rules/game { Game }
import ../rules/point { Point }
import ../rules/ship { Hull, Receipt, Ship }

const receipt_ticks = 28.0
const envelope = "M-30-14Q-20-30 4-29Q28-28 30-14Q28 0 4 1Q-20 2-30-14"

pub table color_of(ship: Int) -> Literal {
  0    => "#c8372d"
  1    => "#1f78b8"
  2    => "#d9860b"
  3    => "#27895a"
  4    => "#8348b5"
  else => "#d6488f"
}

table size_of(hull: Hull) -> F64 {
  :skiff   => 0.9
  :brig    => 1.12
  :galleon => 1.36
}

// Each ship is drawn a little to one side of where it is, so that none hides another in port.
pub table lane_of(ship: Int) -> Point {
  0    => Point(26.0, -17.0)
  1    => Point(-30.0, 2.0)
  2    => Point(-22.0, -30.0)
  3    => Point(38.0, 10.0)
  4    => Point(8.0, -42.0)
  else => Point(0.0, 18.0)
}

pub fn paint(brush: Brush, scene: Scene, game: Game) {
  for i, ship in game.ships {
    harbor = game.evening.place_of(ship.voyage.port, scene.time)
    is_flying = ship.voyage.motion == :flying
    flown = ship.hull.speed * (scene.time - F64(game.tick))
    place = if is_flying { ship.voyage.place.toward(harbor, flown) } else { harbor }
    faces_left = scene.camera.project(harbor - ship.voyage.place).x < 0.0 and is_flying
    bob = Point(0.0, 2.0 * (scene.seconds * 2.0 + F64(i)).sin())
    brush.at(scene.camera.project(place) + lane_of(i) + bob, () => {
      brush.oval(6.0, 36.0, 24.0, 6.0, "#3a1a0830")
      if i == scene.selected and game.ships.size > 1 { brush.shape("M-6-44H6L0-35Z", ink) }
      if faces_left { brush.pen.scale(-1, 1) }
      paint_ship(brush, ship, color_of(i), if is_flying { scene.time } else { 0.0 })
    }, scale: size_of(ship.hull))
  }
}

// The ship faces right. `spin` turns its propeller.
fn paint_ship(brush: Brush, ship: Ship, color: Str, spin: F64) {
  fins = "M-20-20L-36-29L-33-14L-36 1L-20-8Z"
  brush.line("{envelope}{fins}", 5.0, paper)
  brush.line("M-16-3L-10 13M16-2L10 13", 1.1, ink)
  brush.shape(fins, ink)
  brush.shape(envelope, color)
  brush.line("M-29-14Q2-26 29-15M-29-14Q2-3 29-13", 1.2, "#ffffff90")
  brush.line(envelope, 1.2, ink)
  goods = ship.hold.goods()
  for i, good in goods {
    x = 10.0 * F64(i) - 5.0 * F64(goods.size - 1)
    brush.at(Point(x, 7.0), () => glyphs.paint(brush, good), scale: 0.85)
  }

  paint_gondola(brush, ship.hull)
  brush.oval(-19.0, 15.0, 1.6, 2.0 + 6.0 * (spin * 2.3).cos().abs(), ink)
}

table gondola_of(hull: Hull) -> (Literal, Literal) {
  :skiff   => ("M-17 12Q0 16 19 10Q12 22 0 22Q-12 22-17 12", "#74b543")
  :brig    => ("M-15 13H15Q14 26 0 26Q-14 26-15 13M-6 16Q-9 19-5 23M5 16Q8 19 4 23", "#b07a42")
  :galleon => ("M-14 13H14L11 25Q0 31-11 25ZM-13 17H13M-6 21V22M0 22V23M6 21V22", "#cdd2da")
}

fn paint_gondola(brush: Brush, hull: Hull) {
  (outline, color) = gondola_of(hull)
  brush.shape(outline, color)
  brush.line(outline, 1.1, ink)
}

// What each ship has just made or spent floats up from its port.
pub fn paint_receipts(brush: Brush, scene: Scene, game: Game) {
  for i, ship in game.ships {
    receipt = ship.receipt else continue
    age = (scene.time - F64(receipt.tick)) / receipt_ticks
    (words, color) = caption_for(receipt) else continue
    place = scene.camera.project(receipt.place) + lane_of(i) - Point(0.0, 40.0 + 34.0 * age)
    brush.faded(
      3.0 * (1.0 - age),
      () => brush.write(words, place.x, place.y, 25.0, color, is_outlined: true),
    )
  }
}

fn caption_for(receipt: Receipt) -> (Text, Literal)? {
  if receipt.banked > 0 { return ("{receipt.banked.with_commas()} banked", "#1e3f8f") }
  if receipt.takings > 0 { return ("+{receipt.takings.with_commas()}", "#17702f") }
  if receipt.takings < 0 { return ("−{receipt.takings.abs().with_commas()}", "#7a6654") }
  none
}
