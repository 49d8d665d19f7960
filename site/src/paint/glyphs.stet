import ./brush { Brush, ink }
import ../rules/menu { Good }

// A good's emblem, which fits between -10 and 10 each way. Its body is filled, and its marks are
// drawn over that. The canvas and the panels share these.
pub data Glyph { color: Literal, body: Literal, marks: Literal }

fn Glyph.new(color: Literal, body: Literal, marks: Literal) -> Glyph {
  Glyph { color, body, marks }
}

pub table of(good: Good) -> Glyph {
  :crumbs  => Glyph("#d9963f", "M-9 6Q-10-7 0-7Q10-7 9 6Z", "M-3-3L-4 1M3-3L2 1")
  :butter  => Glyph("#fbdb5a", "M-9-1L-4-6H9V1L4 6H-9Z", "M-9-1H4V6M4-1L9-6")
  :salt    => Glyph("#e9f2fa", "M-6 9L-4-4Q0-13 4-4L6 9Z", "M-4-3H4M0 2V4")
  :soup    => Glyph("#e2582b", "M-9-1H9Q8 9 0 9Q-8 9-9-1", "")
  :lemon   => Glyph("#f6ef55", "M0-8A8 8 0 0 0 0 8A8 8 0 0 0 0-8", "M0-5V5M-4-3L4 3M4-3L-4 3")
  :roe     => Glyph("#f2a08f", "M-9 0Q-3-10 5-1L9-5V5L5 1Q-3 10-9 0", "M-4-1V0")
  :cress   => Glyph("#6db544", "M-8 8Q-10-8 8-8Q9 9-8 8", "M-8 8L3-3")
  :gravy   => Glyph("#a55e2b", "M0-9Q13 8 0 9Q-13 8 0-9", "")
  :mash    => Glyph("#f6e3ae", "M-8 7Q-12 0-6-1Q-6-9 1-7Q7-7 6-1Q12 1 8 7Z", "M-3 2Q0-1 3 2")
  :berries => Glyph("#d92f55", "M0-5Q12-9 7 2Q3 9 0 9Q-3 9-7 2Q-12-9 0-5", "M0-4L1-9M-3 0V1M3 0V1")
  :cheese  => Glyph("#f5ad33", "M-9 7V0L4-7L9-1V7Z", "M-9 0L9-1M-4 3H-3M3 4H4")
  :cream   => Glyph("#a9cbf0", "M-9-8H4V-5H9V3H5V9H-6V-3Z", "M4-5L5 3")
}

pub fn paint(brush: Brush, good: Good) {
  glyph = of(good)
  brush.shape(glyph.body, glyph.color)
  brush.line("{glyph.body}{glyph.marks}", 1.2, ink)
}
