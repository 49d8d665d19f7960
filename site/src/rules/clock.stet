// The dinner's clock, which counts ticks from the moment that the soup is served.

pub const ticks_per_second = 10
pub const ticks_per_minute = 60 * ticks_per_second
pub const course_ticks = 120 * ticks_per_second
pub const coffee_tick = 4 * course_ticks

// A course's plates go a little before the next is served, so the waiter has time for both.
pub const clearing_ticks = 5 * ticks_per_second

// How long the player is warned for, before a plate is cleared or the coffee comes.
pub const warning_ticks = 25 * ticks_per_second
pub const last_call_tick = coffee_tick - warning_ticks

// A refit can be undone for less than this long.
pub const undo_ticks = 20 * ticks_per_second

// The sailors count eight years to a course, which makes a dinner about a generation.
pub const year_ticks = course_ticks / 8

pub table Course | title: Str {
  soup           | "Soup"
  fish           | "Fish"
  roast          | "Roast"
  dessert        | "Dessert"
}

pub fn Course.starts_at(self) -> Int { Int(self) * course_ticks }
pub fn Course.ends_at(self) -> Int { @starts_at() + course_ticks }
pub fn Course.next(self) -> Course? { Course.all.get(Int(self) + 1) }

// Dessert is still on the table when the coffee comes.
pub fn course_at(tick: Int) -> Course {
  Course.all.first_where(course => tick < course.ends_at()) else :dessert
}

pub fn year_at(tick: Int) -> Int { min(tick, coffee_tick - 1) / year_ticks + 1 }

// This rounds up, so that a countdown shows zero only when the time has run out.
pub fn seconds_in(ticks: Int) -> Int { ticks.ceil_div(ticks_per_second) }

pub fn countdown(ticks: Int) -> Text {
  seconds = seconds_in(ticks)
  "{seconds / 60}:{(seconds % 60).zero_pad(2)}"
}

expect [0, 1199, 1200, 4800].map(course_at) == [:soup, :soup, :fish, :dessert]
expect [0, 149, 150, 4800].map(year_at) == [1, 1, 2, 32]
expect [0, 1, 591, 1200].map(countdown) == ["0:00", "0:01", "1:00", "2:00"]
