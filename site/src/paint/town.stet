// The buildings on a dish's rim.
import math { pi }
import ./brush { Brush, ink }
import ./food
import ../rules/point { Point }
import ../rules/port { Port, Warehouse }

const roofs: List<Text> = ["#b8452f", "#3f6591", "#c98a2b", "#55793f", "#7d4a78"]

// A town grows with the cargo that's delivered to it.
fn house_count(delivered: Int) -> Int { min(3 + (delivered / 4).isqrt(), 11) }

expect [0, 8, 100, 9999].map(house_count) == [3, 4, 8, 11]

pub fn paint(brush: Brush, port: Port) {
  rim = food.radius_of(port.dish) - 7.0
  brush.at(Point(0.0, -rim), () => paint_mast(brush))
  for i in 0..house_count(port.delivered) {
    side = if i % 2 == 0 { -1.0 } else { 1.0 }
    angle = -pi / 2.0 + side * F64(i / 2 + 1) * 15.0 / rim
    brush.at(Point.polar(angle, rim), () => paint_house(brush, i + Int(port.dish)))
  }

  if port.warehouse is some(warehouse) {
    brush.at(Point(rim + 2.0, 26.0), () => paint_warehouse(brush, warehouse))
  }
}

fn paint_mast(brush: Brush) {
  tower = "M-5 3L-3-24H3L5 3Z"
  brush.shape(tower, "#fff6e2")
  brush.shape("M-4.4-4H4.4L4-10H-4ZM-5-24L0-32L5-24Z", "#b8452f")
  brush.line(tower, 1.0, ink)
  brush.at(Point(0.0, -20.0), () => brush.glow(1.5, 9.0, "#ffc933", "#ffc93300"))
}

fn paint_house(brush: Brush, style: Int) {
  eaves = -7.0 - 2.5 * F64(style % 3)
  walls = "M-5.5 3V{eaves}H5.5V3Z"
  brush.oval(2.0, 3.5, 9.0, 2.6, "#3a1a0838")
  brush.shape(walls, "#fff1d6")
  brush.line(walls, 1.0, ink)
  brush.shape("M-8 {eaves}l8-8.5l8 8.5Z", roofs[style % roofs.size])
  brush.box(-1.8, eaves + 3.0, 3.6, 4.0, 0.6, "#e79a1c")
}

// The door shows how full it is.
fn paint_warehouse(brush: Brush, warehouse: Warehouse) {
  height = 18.0 * F64(warehouse.stock.total()) / F64(warehouse.stock.capacity)
  brush.oval(3.0, 5.0, 23.0, 5.0, "#3a1a0848")
  brush.shape("M-17 5V-16L0-28L17-16V5Z", "#9c3524")
  brush.line("M-20-15L0-29L20-15", 4.0, ink)
  brush.box(-9.0, -14.0, 18.0, 18.0, 1.0, "#3b1810")
  brush.box(-9.0, 4.0 - height, 18.0, height, 1.0, "#f3c455")
  brush.line("M-9 4V-14H9V4", 1.5, "#fff1d6")
}
