// The parts of the table that never move. They have a canvas of their own, under the rest.
import browser
import math { pi }
import ./brush { Brush }
import ./camera { Camera }
import ../rules/evening { Diner, table_height, table_width }
import ../rules/point { Point }

const linen = "#f3e9d4"
const hem = 30.0

pub fn paint(brush: Brush, camera: Camera) {
  if camera.is_turned() { brush.pen.transform(0, 1, 1, 0, 0, 0) }
  brush.box(6.0, 12.0, table_width - 12.0, table_height - 24.0, 26.0, "#4a2a18")
  paint_linen(brush)
  for diner in Diner.all {
    brush.at(
      diner.seat,
      () => paint_setting(brush),
      angle: if diner.seat.y > 0.0 { pi } else { 0.0 },
    )
  }

  // The candles don't quite light the corners.
  brush.pen.global_composite_operation = :source_atop
  brush.at(Point(600.0, 400.0), () => brush.glow(330.0, 800.0, "#5a2c1000", "#3a1a0880"))
  for x in [108.0, 1092.0] { brush.at(Point(x, 392.0), () => paint_candle(brush)) }
  brush.pen.global_composite_operation = :source_over
}

fn paint_linen(brush: Brush) {
  (width, height) = (table_width - 2.0 * hem, table_height - 2.0 * hem)
  for i in 0..=57 {
    along = hem + 20.0 * F64(i)
    for y in [hem, hem + height] { paint_scallop(brush, along, y) }
    if along <= hem + height {
      for x in [hem, hem + width] { paint_scallop(brush, x, along) }
    }
  }

  brush.box(hem + 3.0, hem + 3.0, width - 6.0, height - 6.0, 0.0, linen)
  for i in 0..19 {
    brush.box(45.0 + 60.0 * F64(i), hem + 6.0, 30.0, height - 12.0, 0.0, "#b5452f14")
  }

  for i in 0..12 {
    brush.box(hem + 6.0, 55.0 + 60.0 * F64(i), width - 12.0, 30.0, 0.0, "#b5452f14")
  }

  // These are the creases from the linen cupboard, and a ring from somebody's glass.
  brush.line("M400 36V764M800 36V764M36 400H1164", 3.0, "#ffffff40")
  brush.line("M403 36V764M803 36V764M36 403H1164", 2.0, "#5a3a1a10")
  brush.at(Point(585.0, 92.0), () => brush.ring(21.0, 3.0, "#7d1f3526", share: 0.8))
}

fn paint_scallop(brush: Brush, x: F64, y: F64) {
  brush.disc(x, y, 10.6, linen)
  brush.disc(x, y, 2.2, "#4a2a1880")
}

fn paint_candle(brush: Brush) {
  brush.glow(20.0, 230.0, "#ffe9a8b0", "#ffe9a800")
  brush.disc(2.0, 4.0, 35.0, "#4a2a1830")
  brush.glow(10.0, 33.0, "#f2d27a", "#a97c26")
  brush.ring(25.0, 1.5, "#fff0b8")
  brush.disc(0.0, 0.0, 14.0, "#fff6e0")
  brush.glow(2.0, 30.0, "#ffd34de0", "#ffd34d00")
  brush.shape("M0 4C-9 2-5-10 1-19C4-10 9 2 0 4", "#ff9d2e")
  brush.oval(0.0, -2.0, 2.6, 5.0, "#fffbe0")
}

// A diner's napkin, cutlery and glass, with the diner at the origin and facing down.
fn paint_setting(brush: Brush) {
  brush.shape("M-34 52L36 48L38 104L-31 108Z", "#4a2a1820")
  brush.shape("M-36 49L34 45L36 100L-33 104Z", "#fffdf6")
  brush.line("M-30 54L29 51L30 95L-28 98Z", 1.0, "#7c9bc0")
  brush.line("M-12 50V96M8 50V82", 5.0, "#a3a7ad")
  brush.line("M-18 116V100Q-12 90-6 100V116M-12 96V116", 2.4, "#a3a7ad")
  brush.shape("M5 80H14Q16 108 5 120Z", "#c2c6cb")
  brush.at(Point(-66.0, 62.0), () => {
    brush.disc(4.0, 6.0, 17.0, "#7d1f3528")
    brush.disc(0.0, 0.0, 18.0, "#ffffff90")
    brush.glow(2.0, 13.0, "#a82a48", "#64122a")
    brush.ring(17.5, 1.2, "#ffffff")
    brush.line("M-9-4Q-8-8-4-9", 2.0, "#ffffff90")
  })
}
