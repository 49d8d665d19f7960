// The card under each dish, with its name and its prices.
import ./brush { Brush, alarm, ink, paper }
import ./glyphs
import ../rules/menu { Good }
import ../rules/point { Point }
import ../rules/port { Mood, Port }

const name_size = 17.0
const price_width = 55.0

table color_of(mood: Mood) -> Str {
  :glutted => alarm
  :steady  => ink
  :eager   => "#17702f"
}

data Price { good: Good, grains: Int, mood: Mood = :steady }

fn selling_price(port: Port) -> Price? {
  port.dish.makes.map(good => Price { good, grains: port.stall(good).ask() })
}

fn buying_prices(port: Port) -> List<Price> {
  port.dish.wanted()
    .map(good => Price { good, grains: port.stall(good).bid, mood: port.mood_for(good) })
}

// A compact card leaves out the word "wants", so that enlarged cards don't run into each other.
pub fn paint(brush: Brush, port: Port, is_compact: Bool) {
  if not port.dish.wanted().is_empty() { paint_wants(brush, port, is_compact) }
  paint_name(brush, port)
}

fn paint_name(brush: Brush, port: Port) {
  name_width = brush.width_of(port.dish.town, name_size) + 20.0
  width = name_width + (if port.dish.makes is none { 0.0 } else { price_width })
  brush.box(-width / 2.0, -13.0, width, 26.0, 13.0, ink)
  brush.write(port.dish.town, (name_width - width) / 2.0, 1.0, name_size, paper)
  price = selling_price(port) else return
  left = width / 2.0 - price_width - 2.0
  brush.box(left, -11.0, price_width, 22.0, 11.0, "#ecd9ae")
  paint_price(brush, Point(left + 2.0, 0.0), price)
}

fn paint_wants(brush: Brush, port: Port, is_compact: Bool) {
  prices = buying_prices(port)
  lead = if is_compact { 3.0 } else { 46.0 }
  width = lead + 2.0 + price_width * F64(prices.size)
  left = -width / 2.0
  brush.box(left + 1.0, 14.0, width, 28.0, 6.0, "#3a1a0830")
  brush.box(left, 12.0, width, 28.0, 6.0, paper)
  if not is_compact { brush.write("wants", left + 24.0, 27.0, 14.0, "#7a6654") }
  for i, price in prices {
    place = Point(left + lead + price_width * F64(i), 27.0)
    paint_price(brush, place, price)
  }
}

fn paint_price(brush: Brush, left: Point, price: Price) {
  brush.at(left + Point(12.0, 0.0), () => glyphs.paint(brush, price.good), scale: 0.95)
  brush.write("{price.grains}", left.x + 37.5, left.y + 1.0, 17.0, color_of(price.mood))
}
