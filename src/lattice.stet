// Exact coordinates for the pattern's corners, in units of one tile's side.
//
// Every corner is a sum of unit steps at multiples of 36°. Four of those steps are enough to write
// all ten, and no whole-number mix of the four adds up to nothing. So a corner has exactly one set
// of coordinates, and `==` says whether two corners are the same place.
import math { pi }
import vectors { Vec2, vec2 }

// The number of steps taken at 0°, 36°, 72° and 108°.
pub data Point { a: Int, b: Int, c: Int, d: Int }

// A multiple of 36°, counterclockwise from the x axis.
pub type Direction = Int where 0 <= it <= 9

pub const origin = Point { a: 0, b: 0, c: 0, d: 0 }
pub const golden_ratio = (1.0 + F64(5).sqrt()) / 2.0

pub fn Point.plus(self, other: Point) -> Point {
  Point { a: @a + other.a, b: @b + other.b, c: @c + other.c, d: @d + other.d }
}

pub fn Point.minus(self, other: Point) -> Point {
  Point { a: @a - other.a, b: @b - other.b, c: @c - other.c, d: @d - other.d }
}

pub fn Point.times(self, factor: Int) -> Point {
  Point { a: @a * factor, b: @b * factor, c: @c * factor, d: @d * factor }
}

// Returns the point that's farther from the origin by the golden ratio.
pub fn Point.inflated(self) -> Point {
  Point { a: @a + @b - @d, b: @c + @d, c: @a + @b, d: @c + @d - @a }
}

// Returns the direction that's `tenths` of a full turn counterclockwise from this one.
pub fn turn(direction: Direction, tenths: Int) -> Direction { (direction + tenths).floor_mod(10) }

pub table step(direction: Direction) -> Point {
  0 => Point { a: 1, b: 0, c: 0, d: 0 }
  1 => Point { a: 0, b: 1, c: 0, d: 0 }
  2 => Point { a: 0, b: 0, c: 1, d: 0 }
  3 => Point { a: 0, b: 0, c: 0, d: 1 }
  4 => Point { a: -1, b: 1, c: -1, d: 1 }
  5 => Point { a: -1, b: 0, c: 0, d: 0 }
  6 => Point { a: 0, b: -1, c: 0, d: 0 }
  7 => Point { a: 0, b: 0, c: -1, d: 0 }
  8 => Point { a: 0, b: 0, c: 0, d: -1 }
  9 => Point { a: 1, b: -1, c: 1, d: -1 }
}

// The golden ratio is 2 cos 36°, so an inflated step is the sum of the steps on either side of it.
claim every direction: Direction {
  step(direction).inflated() == step(turn(direction, 1)).plus(step(turn(direction, -1)))
}

const at_36 = vec2((pi / 5.0).cos(), (pi / 5.0).sin())
const at_72 = vec2((2.0 * pi / 5.0).cos(), (2.0 * pi / 5.0).sin())

// Returns where the point is in the plane. This is where rounding begins, so use the answer to
// measure and draw, and never to decide whether two corners are the same.
pub fn Point.place(self) -> Vec2<F64> {
  vec2(
    F64(@a) + F64(@b) * at_36.x + F64(@c - @d) * at_72.x,
    F64(@b) * at_36.y + F64(@c + @d) * at_72.y,
  )
}
