// The menu says which dishes come with each course, and what their settlements make and want.
// Prices are in grains of sugar for one crumb.
import ./clock { Course }

pub table Good | home_price: Int {
  crumbs       | 6
  butter       | 8
  salt         | 7
  soup         | 9
  lemon        | 12
  roe          | 14
  cress        | 11
  gravy        | 16
  mash         | 14
  berries      | 18
  cheese       | 22
  cream        | 20
}

// A dish is on the table from its first course to its last.
pub table Dish | town: Str      | vessel: Str  | makes: Good? | first: Course | last: Course {
  sugar        | "Sugar Bowl"   | "sugar bowl" | none         | :soup         | :dessert
  bread        | "Breadford"    | "bread"      | :crumbs      | :soup         | :roast
  butter       | "Butterwick"   | "butter"     | :butter      | :soup         | :roast
  salt         | "Saltcombe"    | "salt"       | :salt        | :soup         | :roast
  soup         | "Soupthampton" | "soup"       | :soup        | :soup         | :soup
  fish         | "Fishguard"    | "trout"      | :roe         | :fish         | :fish
  lemons       | "Lemonster"    | "lemon"      | :lemon       | :fish         | :fish
  salad        | "Saladbury"    | "salad"      | :cress       | :fish         | :roast
  roast        | "Roastock"     | "roast"      | :gravy       | :roast        | :roast
  potatoes     | "Spudleigh"    | "mash"       | :mash        | :roast        | :roast
  berries      | "Canterberry"  | "fruit"      | :berries     | :roast        | :dessert
  cheese       | "Cheeseter"    | "cheese"     | :cheese      | :dessert      | :dessert
  cream        | "Creamona"     | "cream"      | :cream       | :dessert      | :dessert
  tart         | "Tartmouth"    | "tart"       | none         | :dessert      | :dessert
}

// What a settlement wants, and what it pays while nobody has delivered any. The best prices are for
// goods whose makers have already been cleared away, which is what makes a warehouse worth having.
pub table wants(dish: Dish) -> List<(Good, Int)> {
  :sugar    => []
  :bread    => [(:butter, 44), (:soup, 38)]
  :butter   => [(:salt, 36), (:crumbs, 28)]
  :salt     => [(:soup, 34), (:cress, 48)]
  :soup     => [(:salt, 48), (:crumbs, 40)]
  :fish     => [(:lemon, 72), (:butter, 60), (:salt, 52)]
  :lemons   => [(:roe, 54), (:cress, 56)]
  :salad    => [(:roe, 68), (:lemon, 58), (:crumbs, 50)]
  :roast    => [(:soup, 150), (:berries, 92), (:cress, 78), (:mash, 70)]
  :potatoes => [(:gravy, 90), (:butter, 76), (:salt, 66)]
  :berries  => [(:cream, 96), (:cheese, 84)]
  :cheese   => [(:crumbs, 170), (:berries, 98)]
  :cream    => [(:berries, 80), (:cheese, 76)]
  :tart     => [(:lemon, 230), (:butter, 160), (:cream, 124), (:berries, 108)]
}

pub fn Dish.offer_for(self, good: Good) -> Int? {
  wants(self).first_where(want => want.0 == good).map(want => want.1)
}

pub fn Dish.is_buyer_of(self, good: Good) -> Bool { @offer_for(good) is not none }
pub fn Dish.wanted(self) -> List<Good> { wants(self).map(want => want.0) }
pub fn Dish.served_at(self) -> Int { @first.starts_at() }

// This is none for a dish that stays until the coffee.
pub fn Dish.cleared_at(self) -> Int? {
  if @last == :dessert { none } else { @last.ends_at() - clock.clearing_ticks }
}

// What the menu promises. It shares no function with the code that serves and clears.
pub spec fn Dish.is_on_table_at(self, tick: Int) -> Bool {
  Int(@first) * clock.course_ticks <= tick
    and (@last == :dessert or tick + clock.clearing_ticks < (Int(@last) + 1) * clock.course_ticks)
}

// The ticks that a dish has left, once that's few enough to warn of.
pub fn Dish.clearing_warning(self, tick: Int) -> Int? {
  left = (try @cleared_at()) - tick
  if left <= clock.warning_ticks { left } else { none }
}

pub fn served_with(course: Course) -> List<Dish> { Dish.all.filter(dish => dish.first == course) }

pub fn leaving_at(tick: Int) -> List<Dish> {
  claim every dish: Dish {
    result.has(dish) == (dish.is_on_table_at(tick - 1) and not dish.is_on_table_at(tick))
  }

  Dish.all.filter(dish => dish.cleared_at() == tick)
}

pub fn dishes_during(course: Course) -> List<Dish> {
  claim every dish: Dish { result.has(dish) == dish.is_on_table_at(course.starts_at()) }

  Dish.all.filter(dish => Int(dish.first) <= Int(course) <= Int(dish.last))
}

// A scarce good is one that nothing on the table makes during that course.
pub fn Good.is_scarce_during(self, course: Course) -> Bool {
  not dishes_during(course).any(dish => dish.makes == self)
}

// Only these are worth stockpiling. Other scarce goods can't be had until their makers come.
pub fn Good.is_gone_by(self, course: Course) -> Bool {
  Dish.all.all(dish => dish.makes != self or Int(dish.last) < Int(course))
}
