test "each step is one unit long, in its direction" {
  direction: Direction = each(0..10)
  angle = (36.0 * F64(direction)).to_radians()
  expect (step(direction).place() - vec2(angle.cos(), angle.sin())).length() < 1e-12
}

test "inflating a point scales it by the golden ratio" (a: i16, b: i16, c: i16, d: i16) {
  point = Point { a, b, c, d }
  expect (point.inflated().place() - point.place().scale(1.618033988749895)).length() < 1e-9
}

test "different coordinates are different places" (a: i8, b: i8, c: i8, d: i8) {
  point = Point { a, b, c, d }
  expect (point.place().length() < 1e-9) == (point == origin)
}

test "five steps around a pentagon come back exactly" {
  var at = origin
  for side in 0..5 { at = at.plus(step(turn(0, 2 * side))) }
  expect at == origin
}
