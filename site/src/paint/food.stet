// Each dish as it looks from above, drawn around the origin.
import ./brush { Brush }
import ../rules/menu { Dish }
import ../rules/point { Point }

const delft = "#3d64a3"
const gilt = "#c9a03c"
const leaf = "M0 0Q10-12 26 0Q10 12 0 0"

pub table radius_of(dish: Dish) -> F64 {
  :roast                          => 84.0
  :soup or :fish or :tart         => 78.0
  :bread or :salad or :cheese     => 72.0
  :potatoes or :berries or :sugar => 66.0
  :butter or :lemons              => 60.0
  :salt or :cream                 => 56.0
}

pub fn paint(brush: Brush, dish: Dish) {
  radius = radius_of(dish)
  brush.at(Point(4.0, 7.0), () => brush.glow(radius - 10.0, radius + 9.0, "#3a1a0860", "#3a1a0800"))
  match dish {
    :sugar => paint_sugar_bowl(brush, radius)
    :bread => paint_bread(brush, radius)
    :butter => paint_butter(brush, radius)
    :salt => paint_salt(brush, radius)
    :soup => paint_soup(brush, radius)
    :fish => paint_fish(brush, radius)
    :lemons => paint_lemons(brush, radius)
    :salad => paint_salad(brush, radius)
    :roast => paint_roast(brush, radius)
    :potatoes => paint_mash(brush, radius)
    :berries => paint_berries(brush, radius)
    :cheese => paint_cheese(brush, radius)
    :cream => paint_cream(brush, radius)
    :tart => paint_tart(brush, radius)
  }
}

fn paint_plate(brush: Brush, radius: F64, trim: Str) {
  brush.glow(radius * 0.8, radius, "#ffffff", "#ece7dd")
  brush.ring(radius - 2.5, 2.2, trim)
  brush.around(24, radius * 0.86, i => brush.oval(0.0, 0.0, 1.4, 1.4 + 2.4 * F64(i % 2), trim))
  brush.glow(radius * 0.6, radius * 0.76, "#fbf9f4", "#ddd7cb")
}

fn paint_wood(brush: Brush, radius: F64) {
  brush.glow(radius * 0.3, radius, "#c8945a", "#96612f")
  for i in 1..=6 { brush.ring(radius * F64(i) / 6.2, 1.4, "#5c351544") }
}

fn paint_sugar_bowl(brush: Brush, radius: F64) {
  brush.around(2, radius + 3.0, _ => brush.ring(13.0, 6.0, gilt))
  brush.glow(radius * 0.7, radius, "#3f68b5", "#1e3670")
  brush.ring(radius - 2.0, 3.0, gilt)
  brush.around(16, radius * 0.85, _ => brush.shape("M-4 0L0-3L4 0L0 3Z", "#f0d78a"))
  brush.glow(radius * 0.3, radius * 0.72, "#c9d3e6", "#7f90b5")
  brush.ring(radius * 0.72, 2.5, gilt)
}

// The bowl fills with lumps as the score grows.
pub fn paint_sugar(brush: Brush, grains: Int) {
  lumps = (F64(grains).sqrt() / 5.0).ceil().to_int_clamped(0, 50)
  brush.scatter(lumps, 5.4 * F64(lumps).sqrt(), _ => {
    brush.box(-8.0, -8.0, 16.0, 16.0, 3.0, "#97a3bd")
    brush.box(-7.5, -7.5, 14.0, 14.0, 2.5, "#ffffff")
  })
}

fn paint_bread(brush: Brush, radius: F64) {
  brush.disc(0.0, 0.0, radius - 2.0, "#7a5226")
  for inset in [5.0, 13.0] {
    brush.around(26, radius - inset, _ => brush.line("M-2-6L2 6", 5.5, "#cfa562"))
  }

  brush.shape("M0-66Q22-30 66 0Q26 28 0 66Q-24 28-66 0Q-26-26 0-66", "#fdf8ec")
  brush.around(3, 25.0, _ => {
    brush.oval(1.0, 1.0, 23.0, 30.0, "#8a4d1c")
    brush.oval(0.0, 0.0, 21.0, 28.0, "#c9822f")
    brush.oval(-1.0, -1.0, 15.0, 22.0, "#dfa24c")
    brush.line("M-9-16L9-10M-11-3L11 3M-9 10L9 16", 4.5, "#f7deab")
  })
}

fn paint_butter(brush: Brush, radius: F64) {
  paint_plate(brush, radius, delft)
  brush.at(Point(0.0, 2.0), () => {
    brush.box(-33.0, -19.0, 68.0, 44.0, 9.0, "#f4dc7a70")
    brush.box(-30.0, -18.0, 60.0, 38.0, 5.0, "#e5b93a")
    brush.box(-30.0, -18.0, 57.0, 32.0, 5.0, "#fbe07a")
    brush.line("M-20-8Q-8-13 4-8M-20 2Q-8-3 4 2", 2.5, "#fff3bb")
    brush.line("M14-17V13", 1.5, "#dcae30")
  }, angle: -0.25)
}

fn paint_salt(brush: Brush, radius: F64) {
  brush.around(14, radius - 11.0, _ => brush.glow(4.0, 12.0, "#eef1f5", "#969ea9"))
  brush.glow(radius * 0.5, radius - 10.0, "#4f7fa8", "#274566")
  brush.glow(8.0, 35.0, "#ffffff", "#d5dee8")
  brush.scatter(46, 39.0, i => {
    brush.box(-2.0, -2.0, 4.0, 4.0, 0.5, if i % 3 == 0 { "#b9c7d6" } else { "#ffffff" })
  })
}

fn paint_soup(brush: Brush, radius: F64) {
  brush.around(2, radius, _ => brush.ring(14.0, 7.0, "#dcd5c6"))
  paint_plate(brush, radius, delft)
  brush.glow(10.0, radius * 0.73, "#f0793a", "#c5401d")
  brush.line("M2 0Q10 10-4 15Q-22 14-19-6Q-12-28 12-22Q36-10 28 16Q22 30 8 34", 4.0, "#ffe7c7c0")
  brush.scatter(13, 48.0, _ => brush.oval(0.0, 0.0, 3.4, 1.8, "#4b7a2b"))
}

fn paint_fish(brush: Brush, radius: F64) {
  paint_plate(brush, radius, "#2f8079")
  brush.around(7, 26.0, _ => brush.shape(leaf, "#8fb85c"))
  brush.at(Point(0.0, 4.0), () => {
    brush.shape("M36 0L66-20Q58 0 66 20ZM-8-20L14-32L20-14Z", "#54717c")
    brush.shape("M-64 0Q-24-44 46-3V3Q-24 42-64 0", "#7f9da6")
    brush.shape("M-62 3Q-10 8 46 2Q-24 42-62 3", "#e4e9e4")
    brush.line("M-30 1Q4 4 38 0", 6.0, "#e59a94")
    brush.line("M-38-14Q-28 0-38 15", 1.6, "#47606a")
    for i in 0..9 {
      brush.disc(-24.0 + 6.0 * F64(i), -7.0 - 5.0 * F64(i % 2), 1.3, "#33474f")
    }

    brush.disc(-49.0, -3.0, 4.2, "#ffffff")
    brush.disc(-49.0, -3.0, 2.2, "#1e2528")
  }, angle: -0.2)
}

fn paint_lemons(brush: Brush, radius: F64) {
  paint_plate(brush, radius, "#2f8079")
  brush.around(3, 19.0, _ => {
    brush.disc(0.0, 0.0, 23.0, "#e8bd10")
    brush.disc(0.0, 0.0, 20.0, "#fffbdc")
    brush.around(8, 2.0, _ => brush.shape("M0 0L15-6Q18 0 15 6Z", "#f9e04a"))
  })
}

fn paint_salad(brush: Brush, radius: F64) {
  paint_wood(brush, radius)
  brush.disc(0.0, 0.0, radius - 13.0, "#2d4d1d")
  brush.scatter(44, 38.0, i => {
    brush.shape(leaf, ["#5c9c37", "#86c04d", "#417d2c", "#abd46c"][i % 4])
    brush.line("M2 0H20", 0.9, "#e6f5c080")
  })

  brush.scatter(6, 44.0, _ => {
    brush.disc(0.0, 0.0, 7.0, "#cf3350")
    brush.disc(0.0, 0.0, 5.2, "#fff1ef")
  })
}

fn paint_roast(brush: Brush, radius: F64) {
  paint_plate(brush, radius, "#96303a")
  brush.glow(40.0, 61.0, "#6b3514", "#93582a")
  brush.around(11, 40.0, _ => brush.shape(leaf, "#5f8d3c"))
  brush.line("M-27 26L-13 56M27 26L13 56", 7.0, "#f8eed8")
  for side in [-1.0, 1.0] {
    brush.oval(side * 37.0, -14.0, 11.0, 21.0, "#8b4513")
    brush.at(Point(side * 29.0, 22.0), () => brush.glow(3.0, 20.0, "#d68a35", "#8b4513"))
  }

  brush.at(Point(0.0, -6.0), () => brush.glow(6.0, 38.0, "#eaa94f", "#9c4f16"))
  brush.line("M0-38V24", 1.8, "#7a3b1060")
  brush.line("M-22-14Q-20-28-9-32", 4.0, "#ffe2a890")
  brush.scatter(16, 28.0, _ => brush.oval(0.0, 0.0, 2.0, 0.9, "#4a4a18"))
}

fn paint_mash(brush: Brush, radius: F64) {
  paint_plate(brush, radius, "#96303a")
  brush.scatter(15, 35.0, _ => brush.glow(6.0, 17.0, "#fdf3cf", "#e6cd8c"))
  brush.oval(0.0, 1.0, 15.0, 12.0, "#f5c93f")
  brush.box(-6.0, -5.0, 12.0, 10.0, 2.0, "#ffe98f")
  brush.scatter(14, 42.0, _ => brush.line("M0 0L3 3", 1.8, "#4f8a30"))
}

fn paint_berry(brush: Brush, kind: Int) {
  (light, dark) = [("#f0556a", "#a3142f"), ("#6f7fd0", "#2b2f6e"), ("#d6395b", "#7c1030")][kind % 3]
  brush.glow(1.0, 8.5, light, dark)
  brush.disc(-2.0, -2.5, 1.5, "#ffffff90")
}

fn paint_berries(brush: Brush, radius: F64) {
  paint_plate(brush, radius, gilt)
  brush.disc(0.0, 0.0, 45.0, "#4d1230")
  brush.scatter(38, 42.0, i => paint_berry(brush, i))
  brush.around(3, 0.0, _ => brush.at(Point {}, () => brush.shape(leaf, "#63ad4b"), scale: 0.6))
}

fn paint_cheese(brush: Brush, radius: F64) {
  paint_wood(brush, radius)
  brush.shape("M-8 2L30-20A44 44 0 1 0 30 24Z", "#c9772a")
  brush.shape("M-10 0L24-20A40 40 0 1 0 24 20Z", "#f7cf5e")
  brush.shape("M12 6L54-12Q64 8 54 28Z", "#c9772a")
  brush.shape("M12 4L51-12Q59 6 51 23Z", "#f7cf5e")
  for (x, y, size) in [
    (-30.0, -8.0, 6.0), (-10.0, -24.0, 4.5), (-16.0, 20.0, 7.0), (43.0, 5.0, 4.0),
  ] {
    brush.disc(x, y, size, "#dba636")
  }
}

fn paint_cream(brush: Brush, radius: F64) {
  paint_plate(brush, radius, gilt)
  brush.line("M30 0H54", 10.0, "#4f7fb8")
  brush.shape("M-54 0L-26-24A35 35 0 1 1-26 24Z", "#6a9bd1")
  brush.shape("M-46 0L-21-19A28 28 0 1 1-21 19Z", "#fff8e2")
  brush.line("M0 0Q8 6-2 11Q-16 8-11-6Q0-20 15-7", 2.2, "#ecdcae")
}

fn paint_tart(brush: Brush, radius: F64) {
  paint_plate(brush, radius, gilt)
  brush.around(24, 54.0, _ => brush.glow(2.0, 8.5, "#e7b264", "#b9772e"))
  brush.glow(30.0, 53.0, "#ffe9a0", "#f0c35c")
  brush.around(16, 23.0, _ => {
    brush.shape(leaf, "#e8862e")
    brush.line("M4 0Q12-5 22 0", 2.0, "#ffc774")
  })

  brush.scatter(7, 15.0, i => paint_berry(brush, i))
}
