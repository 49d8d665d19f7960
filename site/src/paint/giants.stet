// All that a sailor ever sees of the diners and the waiter is an arm coming out of the dark.
import ./brush { Brush, ink, paper }
import ./food
import ./scene { Scene }
import ../rules/evening { Diner, Evening, Pass, table_height }
import ../rules/menu { Dish }
import ../rules/point { Point, eased }

// A diner asks for a dish this many ticks before it moves, which gives the player fair warning.
const notice_ticks = 60.0
const reach_ticks = 8.0
const carry_ticks = 16.0

data Arm { sleeve: Literal, skin: Literal }

const waiter = Arm { sleeve: "#1d1b21", skin: "#f7f7f7" }

table arm_of(diner: Diner) -> Arm {
  :aunt    => Arm { sleeve: "#6d3f7a", skin: "#f2c9a8" }
  :colonel => Arm { sleeve: "#9b2a24", skin: "#e2a982" }
  :vicar   => Arm { sleeve: "#3a3f4a", skin: "#9a6644" }
  :child   => Arm { sleeve: "#3c76b0", skin: "#d9a273" }
}

// Rises from 0 to 1 just before `from`, and falls back just after `to`.
fn reach_between(time: F64, from: F64, to: F64) -> F64 {
  eased(time, from - reach_ticks, reach_ticks) - eased(time, to, reach_ticks)
}

// The waiter stands behind whichever long side of the table is nearer.
fn waiter_near(place: Point) -> Point {
  Point(place.x, if place.y < table_height / 2.0 { -400.0 } else { table_height + 400.0 })
}

// Where a dish is to be seen, which is off the table before it's served and after it's cleared.
pub fn carried_place(dish: Dish, plan: Evening, time: F64) -> Point? {
  served = eased(time, F64(dish.served_at()) - reach_ticks - carry_ticks, carry_ticks)
  cleared = dish.cleared_at().map(tick => eased(time, F64(tick), carry_ticks)) else 0.0
  if served == cleared { return none }
  place = plan.place_of(dish, time)
  place.mix(waiter_near(place), 0.7 * (1.0 - served + cleared))
}

pub fn paint_arms(brush: Brush, scene: Scene, plan: Evening) {
  for pass in plan.passes { paint_pass(brush, scene, plan, pass) }
  for dish in Dish.all {
    place = carried_place(dish, plan, scene.time) else continue
    letting_go = eased(scene.time, F64(dish.served_at()) - reach_ticks, reach_ticks)
    taking = dish.cleared_at().map(tick => eased(scene.time, F64(tick) - reach_ticks, reach_ticks))
    paint_reach(
      brush,
      scene,
      waiter,
      waiter_near(place),
      dish,
      place,
      1.0 - letting_go + (taking else 0.0),
    )
  }
}

// A dish that crosses to another diner changes hands halfway.
fn paint_pass(brush: Brush, scene: Scene, plan: Evening, pass: Pass) {
  (start, end) = (F64(pass.tick), F64(pass.tick + evening.pass_ticks))
  if reach_between(scene.time, start, end) == 0.0 { return }
  middle = (start + end) / 2.0
  (giver, taker) = (evening.diner_nearest(pass.from), evening.diner_nearest(pass.to))
  place = plan.place_of(pass.dish, scene.time)
  for diner in Diner.all.filter(it => it == giver or it == taker) {
    from = if diner == giver { start } else { middle }
    to = if diner == taker { end } else { middle }
    shoulder = Point(diner.seat.x, waiter_near(diner.seat).y)
    paint_reach(
      brush,
      scene,
      arm_of(diner),
      shoulder,
      pass.dish,
      place,
      reach_between(scene.time, from, to),
    )
  }
}

fn paint_reach(
  brush: Brush,
  scene: Scene,
  arm: Arm,
  shoulder: Point,
  dish: Dish,
  place: Point,
  reach: F64,
) {
  if reach <= 0.0 { return }
  rim = place.toward(shoulder, food.radius_of(dish))
  angle = scene.camera.project(place - shoulder).angle()
  brush.at(
    scene.camera.project(shoulder.mix(rim, reach)),
    () => paint_arm(brush, arm),
    angle: angle,
  )
}

// The fingers are at the origin, and the arm trails away to the left.
fn paint_arm(brush: Brush, arm: Arm) {
  fingers = "M-40-22L8-27M-36-8L16-9M-36 8L13 9M-40 21L0 26M-72-22Q-58-48-32-50"
  brush.line("M-1200 16H-40", 84.0, "#3a1a0828")
  brush.line(fingers, 17.0, "#5a3a2a80")
  brush.line(fingers, 15.0, arm.skin)
  brush.shape("M-120-24L-80-28Q-30-40-28 0Q-30 36-80 28L-120 24Z", arm.skin)
  brush.box(-128.0, -33.0, 26.0, 66.0, 5.0, "#fffdf6")
  brush.shape("M-122-38L-1200-70V70L-122 38Z", arm.sleeve)
  brush.line("M-135-24L-1200-48", 9.0, "#ffffff18")
  for x in [-140.0, -156.0] { brush.disc(x, 24.0, 4.5, "#d9b24c") }
}

fn coming_pass(plan: Evening, time: F64) -> Pass? {
  plan.passes.first_where(pass => -notice_ticks <= time - F64(pass.tick) < F64(evening.pass_ticks))
}

// Marks the spot where a dish is about to be put down.
pub fn paint_destination(brush: Brush, scene: Scene, plan: Evening) {
  pass = coming_pass(plan, scene.time) else return
  radius = food.radius_of(pass.dish)
  from = scene.camera.project(plan.place_of(pass.dish, scene.time))
  to = scene.camera.project(pass.to)
  edge = to.toward(from, radius)
  brush.dashed(1.0, 9.0, scene.time, () => {
    brush.line("M{from.x} {from.y}L{edge.x} {edge.y}", 3.0, "#5a3a2a70")
    brush.at(to, () => brush.ring(radius, 3.0, "#5a3a2a90"))
  })
}

pub fn paint_remarks(brush: Brush, scene: Scene, plan: Evening) {
  if coming_pass(plan, scene.time) is some(pass) {
    paint_remark(brush, scene, evening.diner_nearest(pass.to), "Do pass the {pass.dish.vessel}.")
  } else if plan.craving_at(scene.time.to_int_clamped()) is some(craving) {
    paint_remark(
      brush,
      scene,
      craving.diner,
      "The {craving.dish.vessel} needs {craving.good.name}!",
    )
  }
}

fn paint_remark(brush: Brush, scene: Scene, diner: Diner, words: Str) {
  width = brush.width_of(words, 18.0) + 28.0
  by_seat = diner.seat.toward(Point(diner.seat.x, table_height / 2.0), 44.0)

  // A turned table has no room beside the seats, so the remark goes at its head.
  place = if scene.camera.is_turned() { Point(44.0, table_height / 2.0) } else { by_seat }
  brush.at(scene.camera.project(place), () => {
    brush.box(-width / 2.0 - 2.0, -26.0, width + 4.0, 52.0, 18.0, arm_of(diner).sleeve)
    brush.box(-width / 2.0, -24.0, width, 48.0, 16.0, paper)
    brush.write(diner.title, 0.0, -11.0, 14.0, arm_of(diner).sleeve)
    brush.write(words, 0.0, 9.0, 18.0, ink)
  }, scale: scene.camera.label_scale())
}
