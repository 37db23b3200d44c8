// Measuring and cutting polygons, whose sides don't cross.
//
// A room, a tile and a piece go counterclockwise, and an obstacle or any other hole goes clockwise.
// Most of these functions take a polygon either way around. But `area` and `pieces_inside` need it
// to go counterclockwise, and so does every shape that's called `convex`.
import vectors { Vec2, vec2 }

pub type Spot = Vec2<F64>
pub type Polygon = List<Spot>

// A polygon less its holes, which are inside it and apart. A hole's corners go clockwise, so the
// region is to the left of every side.
pub data Region { outline: Polygon, holes: List<Polygon> = [] }

fn next_corner(polygon: [Spot], at: Int) -> Spot {
  polygon[if at + 1 == polygon.size { 0 } else { at + 1 }]
}

// This is positive to the left of the line from `from` to `to`, and negative to its right.
fn leftness(spot: Spot, from: Spot, to: Spot) -> F64 { (to - from).cross(spot - from) }

pub fn area(polygon: [Spot]) -> F64 {
  // Even rounding can't make a piece less than 0% of its tile.
  claim not (result < 0.0)

  signed = signed_area(polygon)
  if signed < 0.0 { 0.0 } else { signed }
}

pub fn Region.area(self) -> F64 {
  claim not (result < 0.0)

  var left = area(@outline)
  for hole in @holes { left += signed_area(hole) }
  if left < 0.0 { 0.0 } else { left }
}

// This is negative if the corners go clockwise.
fn signed_area(polygon: [Spot]) -> F64 {
  var twice = 0.0
  for i, corner in polygon {
    twice += leftness(next_corner(polygon, i), polygon[0], corner)
  }

  twice / 2.0
}

// Returns twice the area over the perimeter, which for a long strip is about its width.
pub fn breadth(polygon: [Spot]) -> F64 {
  var perimeter = 0.0
  for i, corner in polygon { perimeter += (next_corner(polygon, i) - corner).length() }
  2.0 * signed_area(polygon).abs() / perimeter
}

// Returns the average of the corners.
pub fn middle(polygon: [Spot]) -> Spot {
  var total: Spot = Vec2.zero()
  for corner in polygon { total = total + corner }
  total.scale(1.0 / F64(polygon.size))
}

// Returns how far the farthest corner is from (0, 0).
pub fn reach(polygon: [Spot]) -> F64 {
  farthest = polygon.max_by(corner => corner.length()) else panic("a polygon has corners")
  farthest.length()
}

// A spot that's on the outline itself may count either way.
pub fn contains(polygon: [Spot], spot: Spot) -> Bool {
  var is_inside = false
  for i, from in polygon {
    to = next_corner(polygon, i)
    is_level = (from.y > spot.y) != (to.y > spot.y)
    if is_level and (leftness(spot, from, to) > 0.0) == (to.y > from.y) {
      is_inside = not is_inside
    }
  }

  is_inside
}

pub fn Region.contains(self, spot: Spot) -> Bool {
  contains(@outline, spot) and not @holes.any(hole => contains(hole, spot))
}

// Returns a spot in the region, whatever its shape. Level lines through its corners slice it into
// trapezoids, and this is the middle of the largest. If it has no area, it's a corner.
pub fn Region.inner_spot(self) -> Spot {
  borders = @borders()
  heights = borders.flat_map(border => border.map(corner => corner.y)).sorted_by(y => y)
  var spot = @outline[0], largest = 0.0
  for i in 1..heights.size {
    y = (heights[i - 1] + heights[i]) / 2.0
    for ends in borders.flat_map(border => crossings(border, y)).sorted_by(x => x).chunks(2) {
      size = (ends[1] - ends[0]) * (heights[i] - heights[i - 1])
      if size > largest {
        spot = vec2((ends[0] + ends[1]) / 2.0, y)
        largest = size
      }
    }
  }

  spot
}

// Returns each x at which the outline crosses a level line. There's an even number of them.
fn crossings(polygon: [Spot], y: F64) -> List<F64> {
  var found = List<F64>()
  for i, from in polygon {
    to = next_corner(polygon, i)
    if (from.y > y) != (to.y > y) { found.push(from.mix(to, (y - from.y) / (to.y - from.y)).x) }
  }

  found
}

pub fn outline_is_within(polygon: [Spot], distance: F64, spot: Spot) -> Bool {
  for i, from in polygon {
    side = next_corner(polygon, i) - from
    share = ((spot - from).dot(side) / side.length_squared()).clamp(0.0, 1.0)
    if (from + side.scale(share) - spot).length_squared() <= distance * distance { return true }
  }

  false
}

// Whether the outline goes through the inside of a convex shape. Touching it isn't enough.
pub fn outline_crosses(polygon: [Spot], convex: [Spot]) -> Bool {
  for i, from in polygon {
    if segment_crosses(from, next_corner(polygon, i), convex) { return true }
  }

  false
}

// If they're apart, then the segment's line or one of the shape's sides lies between them.
fn segment_crosses(from: Spot, to: Spot, convex: [Spot]) -> Bool {
  for i, corner in convex {
    next = next_corner(convex, i)
    if leftness(from, corner, next) <= 0.0 and leftness(to, corner, next) <= 0.0 { return false }
  }

  convex.any(corner => leftness(corner, from, to) > 0.0)
    and convex.any(corner => leftness(corner, from, to) < 0.0)
}

// Returns each separate piece of the polygon that's inside a convex shape.
//
// There are two cutters. This one goes on to cut each piece by itself. A region with holes needs
// all of its borders cut together, since a line can join a hole to the outline. That cutter can't
// stand in for this one:
// - It lists a divided tile's pieces in another order, which would change the plan.
// - It takes a piece that rounding has turned inside out for a hole, where this one keeps it.
// - It's slower, and most cut tiles have no obstacle.
pub fn pieces_inside(polygon: [Spot], convex: [Spot]) -> List<Polygon> {
  var pieces: List<Polygon> = [copy polygon]
  for i, from in convex {
    pieces = pieces.flat_map(piece => pieces_left_of(piece, from, next_corner(convex, i)))
  }

  pieces
}

// This is `borders_left_of` for a single border. Calling that instead gives the same pieces, but
// its extra lists cost a whole run up to 6% more instructions.
fn pieces_left_of(polygon: [Spot], from: Spot, to: Spot) -> List<Polygon> {
  outside =
    polygon.find_where(corner => leftness(corner, from, to) <= 0.0) else return [copy polygon]

  link_along(runs_left_of(polygon, from, to, start: outside), to - from)
}

// Returns each separate piece of the region that's inside a convex shape. This is the cutter for
// holes, and `pieces_inside` says why it leaves other regions to that one.
pub fn Region.pieces_inside(self, convex: [Spot]) -> List<Region> {
  if @holes.is_empty() {
    return pieces_inside(@outline, convex).map(outline => Region { outline })
  }

  var borders = @borders()
  for i, from in convex {
    borders = borders_left_of(borders, from, next_corner(convex, i))
  }

  // Rounding can turn a very thin hole inside out, so one that wasn't cut is known by its corners.
  var pieces = List<Region>(), holes = List<Polygon>()
  for border in take borders {
    is_hole = signed_area(border) < 0.0 or @holes.has(border)
    if is_hole { holes.push(border) } else { pieces.push(Region { outline: border }) }
  }

  // A corner may be on its piece's outline, so a hole goes to the piece that has most of them.
  for hole in take holes {
    around = pieces.find_max_by(piece => hole.count(corner => contains(piece.outline, corner)))
    if around is some(at) { pieces[at].holes.push(hole) }
  }

  pieces
}

pub fn Region.borders(self) -> List<Polygon> { [copy @outline] + @holes }

// A hole that the line goes through opens out, and becomes a part of the outlines around it.
fn borders_left_of(borders: [Polygon], from: Spot, to: Spot) -> List<Polygon> {
  var uncut = List<Polygon>(), runs = List<List<Spot>>()
  for border in borders {
    match border.find_where(corner => leftness(corner, from, to) <= 0.0) {
      some(outside) => runs.append(runs_left_of(border, from, to, start: outside))
      none => uncut.push(border)
    }
  }

  link_along(runs, to - from) + uncut
}

// Returns the stretches of outline that are left of the line, each from where it crosses the line
// to where it crosses back. The corner at `start` isn't in any of them.
fn runs_left_of(polygon: [Spot], from: Spot, to: Spot, start: Int) -> List<List<Spot>> {
  var runs = List<List<Spot>>(), run = List<Spot>()
  for count in 0..polygon.size {
    at = (start + count) % polygon.size
    (corner, next) = (polygon[at], next_corner(polygon, at))
    (here, there) = (leftness(corner, from, to), leftness(next, from, to))
    if (here > 0.0) != (there > 0.0) { run.push(corner.mix(next, here / (here - there))) }

    if there > 0.0 { run.push(next) } else if here > 0.0 { runs.push(replace(edit run, [])) }
  }

  runs
}

// Closes the runs into polygons. Along the line, the end of one run and the start of another take
// turns, so the nth end leads to the nth start. Sorting the two apart keeps that true even where
// rounding puts a start just before its end.
fn link_along(take runs: List<List<Spot>>, direction: Spot) -> List<Polygon> {
  // This is by far the commonest case, and a lone run can only lead to itself.
  if runs.size == 1 { return runs }

  indexes = List.filled_by(runs.size, i => i)
  by_start = indexes.sorted_by(i => runs[i][0].dot(direction))
  by_end = indexes.sorted_by(i => runs[i][runs[i].size - 1].dot(direction))
  var leads_to = Map.of(indexes, n => (by_end[n], by_start[n]))

  var polygons = List<Polygon>()
  for first in indexes {
    var polygon = List<Spot>(), at = first
    while leads_to.swap_remove(at) is some(next) {
      polygon.extend(runs[at])
      at = next
    }

    if not polygon.is_empty() { polygons.push(polygon) }
  }

  polygons
}
