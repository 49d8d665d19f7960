import browser
import math { tau }
import ../rules/point { Point }

pub const ink = "#38271c"
pub const paper = "#fffaf0"
pub const alarm = "#b3261e"

const serif = `"Iowan Old Style", "Palatino Linotype", Palatino, Georgia, "Liberation Serif", serif`

// A canvas's pen, with a call for each whole shape.
pub data Brush { pen: CanvasRenderingContext2D }

// Draws with the origin moved, and then puts the pen back as it was.
pub fn Brush.at(self, origin: Point, draw: fn(), angle: F64 = 0.0, scale: F64 = 1.0) {
  @pen.save()
  @pen.translate(origin.x, origin.y)
  @pen.rotate(angle)
  @pen.scale(scale, scale)
  draw()
  @pen.restore()
}

pub fn Brush.faded(self, opacity: F64, draw: fn()) {
  @pen.save()
  @pen.global_alpha = @pen.global_alpha * opacity.clamp(0.0, 1.0)
  draw()
  @pen.restore()
}

// Draws copies evenly around the origin, each with its x axis pointing outward.
pub fn Brush.around(self, count: Int, radius: F64, draw: fn(Int)) {
  for i in 0..count {
    angle = tau * F64(i) / F64(count)
    @at(Point.polar(angle, radius), () => draw(i), angle: angle)
  }
}

// Fills a circle with copies, spaced like a sunflower's seeds, from the outside in.
pub fn Brush.scatter(self, count: Int, radius: F64, draw: fn(Int)) {
  for i in reverse 0..count {
    angle = F64(i) * 2.39996
    @at(
      Point.polar(angle, radius * ((F64(i) + 0.5) / F64(count)).sqrt()),
      () => draw(i),
      angle: angle,
    )
  }
}

pub fn Brush.oval(self, x: F64, y: F64, radius_x: F64, radius_y: F64, color: Str) {
  @pen.begin_path()
  @pen.ellipse(x, y, radius_x, radius_y, 0, 0, tau)
  @pen.fill_style = color
  @pen.fill()
}

pub fn Brush.disc(self, x: F64, y: F64, radius: F64, color: Str) {
  @oval(x, y, radius, radius, color)
}

// A disc at the origin that shades from one color, at the inner radius, to another at its edge.
pub fn Brush.glow(self, inner: F64, outer: F64, from: Str, to: Str) {
  shades = @pen.create_radial_gradient(0, 0, inner, 0, 0, outer)
  shades.add_color_stop(0, from)
  shades.add_color_stop(1, to)
  @pen.begin_path()
  @pen.arc(0, 0, outer, 0, tau)
  @pen.fill_style = shades
  @pen.fill()
}

// A circle around the origin, or a share of one that runs clockwise from the top.
pub fn Brush.ring(self, radius: F64, width: F64, color: Str, share: F64 = 1.0) {
  @pen.begin_path()
  @pen.arc(0, 0, radius, -tau / 4.0, tau * (share - 0.25))
  @pen.stroke_style = color
  @pen.line_width = width
  @pen.stroke()
}

pub fn Brush.box(self, x: F64, y: F64, width: F64, height: F64, corner: F64, color: Str) {
  @pen.begin_path()
  @pen.round_rect(x, y, width, height, corner)
  @pen.fill_style = color
  @pen.fill()
}

// `path` is written as in SVG, here and for `line`.
pub fn Brush.shape(self, path: Str, color: Str) {
  @pen.fill_style = color
  @pen.fill(Path2D(path))
}

pub fn Brush.line(self, path: Str, width: F64, color: Str) {
  @pen.stroke_style = color
  @pen.line_width = width
  @pen.stroke(Path2D(path))
}

pub fn Brush.dashed(self, dash: F64, gap: F64, offset: F64, draw: fn()) {
  @pen.save()
  @pen.set_line_dash([dash, gap])
  @pen.line_dash_offset = -offset
  draw()
  @pen.restore()
}

// Writes text centered on a point, with a pale outline if it has to stand out from the table.
pub fn Brush.write(
  self,
  text: Str,
  x: F64,
  y: F64,
  size: F64,
  color: Str,
  is_outlined: Bool = false,
) {
  @pen.font = "bold {size}px {serif}"
  if is_outlined {
    @pen.stroke_style = paper
    @pen.line_width = 5
    @pen.stroke_text(text, x, y)
  }

  @pen.fill_style = color
  @pen.fill_text(text, x, y)
}

pub fn Brush.width_of(self, text: Str, size: F64) -> F64 {
  @pen.font = "bold {size}px {serif}"
  @pen.measure_text(text).width
}
