// What the diners will do. It's all drawn from one seed before the soup is served, so the same
// dinner can be played again.
import random
import ./clock { Course, ticks_per_second }
import ./menu { Dish, Good }
import ./point { Point, eased }

pub const table_width = 1200.0
pub const table_height = 800.0

// The places where a dish can stand, in three staggered rows. The first is the middle of the table.
const spots: List<Point> = [
  Point(600.0, 378.0), Point(330.0, 378.0), Point(870.0, 378.0),
  Point(195.0, 160.0), Point(465.0, 160.0), Point(735.0, 160.0), Point(1005.0, 160.0),
  Point(195.0, 596.0), Point(465.0, 596.0), Point(735.0, 596.0), Point(1005.0, 596.0),
]

pub const pass_ticks = 3 * ticks_per_second
pub const craving_ticks = 35 * ticks_per_second

// When things happen, in seconds from the start of each course.
const pass_seconds = [20, 40, 60, 80, 100]
const craving_second = 48

pub table Diner | title: Str    | seat: Point {
  aunt          | "Aunt Maud"   | Point(330.0, 0.0)
  colonel       | "The Colonel" | Point(870.0, 0.0)
  vicar         | "The Vicar"   | Point(330.0, table_height)
  child         | "Little Pip"  | Point(870.0, table_height)
}

pub data Pass { tick: Int, dish: Dish, from: Point, to: Point }

// A diner wants more of a good on a dish, which doubles what it fetches there for a while.
pub data Craving { tick: Int, diner: Diner, dish: Dish, good: Good }

pub fn Craving.ends_at(self) -> Int { @tick + craving_ticks }

pub data Evening {
  first_places: Map<Dish, Point> = Map(),
  passes: List<Pass> = [],
  cravings: List<Craving> = [],
}

pub fn Evening.new(seed: Int) -> Evening {
  var rng = random.new(seed)
  var evening = Evening {}
  for course in Course.all {
    evening.serve(course, edit rng)
    evening.pass_dishes(course, edit rng)
    evening.crave(course, edit rng)
  }

  evening
}

// Where a dish is. `time` is in ticks, and may fall between two, for drawing.
pub fn Evening.place_of(self, dish: Dish, time: F64) -> Point {
  pass = @latest_pass(dish, time) else {
    return @first_places.get(dish) else panic("every dish is given a place")
  }

  pass.from.mix(pass.to, eased(time, F64(pass.tick), F64(pass_ticks)))
}

// The last of a dish's passes to have begun by this time.
pub fn Evening.latest_pass(self, dish: Dish, time: F64) -> Pass? {
  @passes.last_where(it => it.dish == dish and F64(it.tick) <= time)
}

pub fn Evening.craving_at(self, tick: Int) -> Craving? {
  @cravings.first_where(craving => craving.tick <= tick < craving.ends_at())
}

pub fn diner_nearest(place: Point) -> Diner {
  Diner.all.min_by(diner => diner.seat.distance_to(place)) else panic("there are diners")
}

// Picks a spot that's empty once all the passes that have been planned so far are over.
fn Evening.free_spot(self, course: Course, edit rng: random.Rng) -> Point {
  served = menu.dishes_during(course).filter(dish => @first_places.has(dish))
  taken = served.map(dish => @place_of(dish, F64(clock.coffee_tick)))
  rng.choice(spots.filter(spot => not taken.has(spot))) else panic("the table has room to spare")
}

fn Evening.serve(edit self, course: Course, edit rng: random.Rng) {
  for dish in menu.served_with(course) {
    @first_places[dish] = if dish == :sugar { spots[0] } else { @free_spot(course, edit rng) }
  }
}

fn Evening.pass_dishes(edit self, course: Course, edit rng: random.Rng) {
  for i, dish in rng.sample(menu.dishes_during(course), pass_seconds.size) {
    tick = course.starts_at() + pass_seconds[i] * ticks_per_second
    to = @free_spot(course, edit rng)
    @passes.push(Pass { tick, dish, from: @place_of(dish, F64(tick)), to })
  }
}

fn Evening.crave(edit self, course: Course, edit rng: random.Rng) {
  wishes = menu.dishes_during(course).flat_map(dish => dish.wanted().map(good => (dish, good)))
  possible = wishes.filter(wish => not wish.1.is_scarce_during(course))
  (dish, good) = rng.choice(possible) else panic("every course has some trade")
  diner = Diner.all[rng.below(Diner.all.size)]
  tick = course.starts_at() + craving_second * ticks_per_second
  @cravings.push(Craving { tick, diner, dish, good })
}
