import browser
import ./brush { Brush }
import ../rules/evening { table_width }
import ../rules/point { Point }

// How the table fits a canvas. On one that's taller than it's wide, the table runs down the screen.
pub data Camera { width: F64, height: F64 }

pub fn Camera.of(canvas: HTMLCanvasElement) -> Camera {
  Camera { width: F64(canvas.client_width), height: F64(canvas.client_height) }
}

pub fn Camera.is_turned(self) -> Bool { @height > @width }
pub fn Camera.scale(self) -> F64 { max(max(@width, @height), 1.0) / table_width }

// Words are drawn larger on a small canvas, so that they can still be read.
pub fn Camera.label_scale(self) -> F64 { (0.68 / @scale()).clamp(1.0, 1.3) }

// Where to draw a place on the table. Swapping twice changes nothing, so this also goes back.
pub fn Camera.project(self, place: Point) -> Point {
  if @is_turned() { Point(place.y, place.x) } else { place }
}

pub fn Camera.place_at(self, pixel: Point) -> Point { @project(pixel / @scale()) }

// Wipes the canvas, and returns a brush that draws on it sharply, in the table's units.
pub fn Camera.prepare(self, canvas: HTMLCanvasElement) -> Brush? {
  pen = try canvas.get_context("2d")
  density = min(window.device_pixel_ratio, 2.0)
  (width, height) = ((@width * density).to_int_clamped(), (@height * density).to_int_clamped())
  if canvas.width != width { canvas.width = width }
  if canvas.height != height { canvas.height = height }
  pen.reset_transform()
  pen.clear_rect(0, 0, width, height)
  pen.scale(density * @scale(), density * @scale())
  pen.line_cap = :round
  pen.line_join = :round
  pen.text_align = :center
  pen.text_baseline = :middle
  Brush { pen }
}
