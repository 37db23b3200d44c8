import vectors { vec2 }

fn shape(corners: [(Int, Int)]) -> Polygon { corners.map(((x, y)) => vec2(F64(x), F64(y))) }

fn box(left: Int, bottom: Int, right: Int, top: Int) -> Polygon {
  shape([(left, bottom), (right, bottom), (right, top), (left, top)])
}

// Three teeth that point up, and are 1, 2 and 3 wide.
const comb = shape([
  (0, 0),
  (10, 0),
  (10, 6),
  (7, 6),
  (7, 2),
  (5, 2),
  (5, 6),
  (3, 6),
  (3, 2),
  (1, 2),
  (1, 6),
  (0, 6),
])

fn areas_inside(convex: [Spot]) -> List<F64> {
  pieces_inside(comb, convex).map(piece => area(piece).round_to(9)).sorted_by(size => size)
}

expect area(comb) == 44.0
expect contains(comb, vec2(4.0, 2.0)) and not contains(comb, vec2(2.0, 3.0))
expect not contains(comb, vec2(-1.0, 6.0)) and not contains(comb, vec2(-1.0, 2.0))

test "distance is measured to the nearest side or corner" {
  (spot, distance) = each((vec2(13.0, 10.0), 5.0), (vec2(5.0, -2.0), 2.0), (vec2(8.0, 1.0), 1.0))
  expect outline_is_within(comb, distance + 0.01, spot)
  expect not outline_is_within(comb, distance - 0.01, spot)
}

test "a cut across the teeth leaves a piece of each" {
  expect areas_inside(box(-1, 4, 11, 5)) == [1.0, 2.0, 3.0]
  expect areas_inside(box(-1, 1, 11, 3)) == [16.0]
}

test "a shape that only touches the outline isn't crossed by it" {
  expect not outline_crosses(comb, box(0, 0, 2, 2))
  expect not outline_crosses(comb, box(1, 2, 3, 6))
  expect areas_inside(box(0, 0, 2, 2)) == [4.0]
  expect areas_inside(box(1, 2, 3, 6)) == []
}

test "a polygon may be all inside the shape" {
  expect outline_crosses(comb, box(-1, -1, 11, 7))
  expect areas_inside(box(-1, -1, 11, 7)) == [44.0]
}

// The slow way: count the comb's unit squares in a box, in groups that share a side.
fn areas_by_squares(left: Int, bottom: Int, right: Int, top: Int) -> List<F64> {
  var squares = Set<(Int, Int)>()
  for x in max(left, 0)..min(right, 10) {
    for y in max(bottom, 0)..min(top, 6) {
      if y < 2 or not [1, 2, 5, 6].has(x) { squares.add((x, y)) }
    }
  }

  group_areas(squares)
}

fn group_areas(take squares: Set<(Int, Int)>) -> List<F64> {
  var areas = List<F64>()
  while squares.keys().first() is some(first) {
    var waiting: List<(Int, Int)> = [first], size = 0.0
    while waiting.pop() is some((x, y)) {
      if not squares.has((x, y)) { continue }
      _ = squares.swap_remove((x, y))
      size += 1.0
      waiting.extend([(x + 1, y), (x - 1, y), (x, y + 1), (x, y - 1)])
    }

    areas.push(size)
  }

  areas.sorted_by(size => size)
}

// Most of these boxes have sides that lie exactly along the comb's.
test "every box on the grid gets the pieces that counting squares does" {
  for left in -1..11 {
    for right in left + 1..=11 {
      for bottom in -1..7 {
        for top in bottom + 1..=7 {
          window = box(left, bottom, right, top)
          expected = areas_by_squares(left, bottom, right, top)
          is_all_or_nothing = expected == [] or expected == [area(window)]
          expect areas_inside(window) == expected
          expect outline_crosses(comb, window) == not is_all_or_nothing
        }
      }
    }
  }
}

// Its holes are a U, a post that stands in the U, and a bar.
const yard = Region {
  outline: box(0, 0, 11, 8),
  holes: [
    shape([(2, 2), (2, 6), (3, 6), (3, 3), (6, 3), (6, 6), (7, 6), (7, 2)]),
    box(4, 4, 5, 5).reversed(),
    box(8, 1, 9, 7).reversed(),
  ],
}

const yard_squares = [
  "...........",
  "........#..",
  "..#####.#..",
  "..#...#.#..",
  "..#.#.#.#..",
  "..#...#.#..",
  "........#..",
  "...........",
]

// Returns each piece's area, and how many holes it has.
fn Region.measured_inside(self, convex: [Spot]) -> List<(F64, Int)> {
  @pieces_inside(convex)
    .map(piece => (piece.area().round_to(9), Int(piece.holes.size)))
    .sorted_by(piece => piece.0)
}

expect yard.area() == 70.0
expect yard.contains(vec2(3.5, 4.0)) and not yard.contains(vec2(2.5, 4.0))

test "a hole stays with the piece that's around it, and isn't in its area" {
  expect yard.measured_inside(box(-1, -1, 12, 9)) == [(70.0, 3)]
  expect yard.measured_inside(shape([(0, 3), (8, 3), (8, 6), (0, 6)]))
    == [(3.0, 0), (6.0, 0), (8.0, 1)]
}

test "every box on the grid gets the pieces around holes that counting squares does" {
  for left in -1..12 {
    for right in left + 1..=12 {
      for bottom in -1..9 {
        for top in bottom + 1..=9 {
          var squares = Set<(Int, Int)>()
          for x in max(left, 0)..min(right, 11) {
            for y in max(bottom, 0)..min(top, 8) {
              if yard_squares[y][x] == '.' { squares.add((x, y)) }
            }
          }

          pieces = yard.measured_inside(box(left, bottom, right, top))
          expect pieces.map(piece => piece.0) == group_areas(squares)
        }
      }
    }
  }
}

test "a hole that touches the shape at one point leaves one piece" {
  tip = each((0, 0), (0, 4), (4, 0))
  region = Region { outline: box(-5, -5, 15, 15), holes: [shape([tip, (4, 6), (6, 4)])] }
  window = box(0, 0, 10, 10)
  first = each(0..4)
  areas = region.measured_inside(window[first..] + window[..first]).map(piece => piece.0)
  expect areas == [if tip == (0, 0) { 90.0 } else { 94.0 }]
}

test "a hole that's thinner than rounding doesn't become a piece" {
  region = Region { outline: box(0, 0, 10, 10), holes: [shape([(2, 2), (3, 3), (4, 4)])] }
  expect region.measured_inside(box(1, 1, 5, 5)) == [(16.0, 1)]
}

test "the inner spot is well inside, where the middle isn't" {
  frame = Region { outline: box(0, 0, 10, 10), holes: [box(1, 1, 9, 9).reversed()] }
  region = each(frame, Region { outline: comb }, yard)
  spot = region.inner_spot()
  expect region.contains(spot)
  expect not region.borders().any(border => outline_is_within(border, 0.49, spot))
}

expect Region { outline: shape([(1, 2), (3, 2), (5, 2)]) }.inner_spot() == vec2(1.0, 2.0)
