// A place on the table, with y pointing down.
pub data Point { x: F64 = 0.0, y: F64 = 0.0 }
pub Point is vector

pub fn Point.new(x: F64, y: F64) -> Point { Point { x, y } }
pub fn Point.polar(angle: F64, length: F64) -> Point { Point(angle.cos(), angle.sin()) * length }

pub fn Point.length(self) -> F64 { (@x * @x + @y * @y).sqrt() }
pub fn Point.angle(self) -> F64 { @y.atan2(@x) }

pub fn Point.distance_to(self, other: Point) -> F64 {
  // A distance is measured in a straight line, to within rounding.
  spec across = other.x - @x
  spec down = other.y - @y
  claim if @is_near_table() and other.is_near_table() {
    result >= 0.0 and (result * result - (across * across + down * down)).abs() <= 0.001
  }

  (other - self).length()
}

pub fn Point.mix(self, other: Point, share: F64) -> Point { self + (other - self) * share }

// Proofs about rounding need a range. This one takes in the whole table, which is 1,200 by 800.
spec fn Point.is_near_table(self) -> Bool { @x.abs() <= 2000.0 and @y.abs() <= 2000.0 }

// Goes up to `step` toward the goal, and never past it.
pub fn Point.toward(self, goal: Point, step: F64) -> Point {
  claim if @is_near_table() and goal.is_near_table() and 1.0 <= step <= 100.0 {
    @distance_to(result) <= step + 0.001
  }

  distance = @distance_to(goal)
  if distance <= step { goal } else { @mix(goal, step / distance) }
}

// How far along a movement is that starts and stops gently, from 0 before it to 1 after it.
pub fn eased(time: F64, start: F64, duration: F64) -> F64 {
  share = ((time - start) / duration).clamp(0.0, 1.0)
  share * share * (3.0 - 2.0 * share)
}

expect Point(0.0, 0.0).toward(Point(6.0, 8.0), 5.0) == Point(3.0, 4.0)
expect Point(0.0, 0.0).toward(Point(6.0, 8.0), 50.0) == Point(6.0, 8.0)
