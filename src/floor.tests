import math { pi }
import vectors { vec2 }
import ./counts { Counts }
import ./fitting { Percent, Piece }
import ./lattice { Point, golden_ratio }
import ./measures { twice_the_area }
import ./polygon { Region, Spot }
import ./room { Corner, Room }
import ./samples { Sample, Star, nudged, position_of, with_stars }
import ./search
import ./tiles { middle_of }

type TestSide = Int where 100 <= it <= 3000

fn regions_of(laid: LaidTile) -> List<Region> {
  match laid.fit {
    :whole => [Region { outline: laid.tile.shape()[..] }]
    :cut(pieces) => pieces.map(piece => piece.region)
  }
}

fn Floor.covered_area(self) -> F64 {
  var area = 0.0
  for laid in @tiles {
    for region in regions_of(laid) { area += region.area() }
  }

  area
}

test "the tiles and pieces add up to the room's area" (
  sample: Sample,
  side: TestSide,
  x: i16,
  y: i16,
) {
  area = lay(sample.job(F64(side)), position_of(x, y)).covered_area()
  expect (area * F64(side * side) / 1e6).is_near(sample.square_meters, 1e-9)
}

test "a spot in the room is covered once, and one outside isn't" (sample: Sample, x: i16, y: i16) {
  floor = lay(sample.job(300.0), position_of(x, y))
  regions = floor.tiles.flat_map(laid => regions_of(laid))
  for i in -8..30 {
    for j in -8..30 {
      spot = floor.site.outline[0] + vec2(F64(i) * 0.2513 + 0.0171, F64(j) * 0.2371 + 0.0313)
      expected = if floor.site.region().contains(spot) { 1 } else { 0 }
      expect regions.count(region => region.contains(spot)) == expected
    }
  }
}

test "a sliver is a piece with less than the given share of its tile" (percent: Percent) {
  job = Job { ..Sample.partitioned.job(200.0), sliver_percent: percent }
  floor = lay(job, vec2(3.3, 7.1))
  var slivers = 0
  for laid in floor.tiles {
    full = if laid.tile.kind() == :thick { 0.9510565163 } else { 0.5877852523 }
    if laid.fit is :cut(pieces) {
      slivers += pieces.count(piece => 100.0 * piece.region.area() / full < F64(percent))
    }
  }

  expect Counts(floor).slivers == slivers
}

test "a share of 0% leaves no sliver in a room that's thinner than rounding" {
  room = Room.read("-1000000000 -1000000000\n1000000000 999999999\n999999999 999999998")
  job = Job { room, side: 1e9, sliver_percent: 0 }
  expect Counts(lay(job, vec2(3.3, 7.1).scale(F64(each(1..10))))).slivers == 0
}

test "a thin partition cuts some tiles in two" {
  floor = lay(Sample.partitioned.job(200.0), vec2(3.3, 7.1))
  expect floor.tiles.any(laid => regions_of(laid).size == 2)
}

test "each small piece of a divided tile is a sliver" {
  floor = lay(Job { ..Sample.partitioned.job(200.0), sliver_percent: 100 }, vec2(3.3, 7.1))
  pieces = floor.tiles.sum(laid => if laid.fit is :whole { 0 } else { regions_of(laid).size })
  expect Counts(floor).slivers == pieces and pieces > Counts(floor).cut()
}

test "a room inside one tile takes one cut tile" {
  counts = Counts(lay(Sample.speck.job(each(500.0, 1e9)), vec2(3.3, 7.1)))
  expect (counts.whole(), counts.cut(), counts.slivers) == (0, 1, 1)
}

// Five thick tiles meet at the pattern's middle. Their tips are 1.618 from it.
test "a square around the middle star holds it whole" {
  room = Room.read("0 0\n330 0\n330 330\n0 330")
  counts = Counts(lay(Job { room, side: 100.0, sliver_percent: 20 }, vec2(-1.65, -1.65)))
  expect counts.thick.whole == 5
}

type Radius = Int where 20 <= it <= 1500

test "any spiky room is filled exactly, by tiles that match" (radii: [Radius; 11], x: i16, y: i16) {
  corners = List.filled_by(11, i => {
    angle = F64(i) * 0.57
    Corner {
      x: (F64(radii[i]) * angle.cos()).to_int_clamped(-1500, 1500),
      y: (F64(radii[i]) * angle.sin()).to_int_clamped(-1500, 1500),
    }
  })

  floor = lay(Job { room: Room(corners), side: 200.0, sliver_percent: 20 }, position_of(x, y))
  edges = Set.of(floor.tiles.flat_map(laid => laid.tile.edges().map(edge => edge)))
  expect edges.size == 4 * floor.tiles.size
  for edge in edges {
    middle = edge.from.plus(edge.to).place().scale(0.5)
    is_on_wall = polygon.outline_is_within(floor.site.outline, 1e-6, middle)
    if polygon.contains(floor.site.outline, middle) and not is_on_wall {
      expect edges.has(edge.facing())
    }
  }

  twice = twice_the_area(Room(corners).corners)
  expect (2.0 * floor.covered_area() * 200.0 * 200.0).is_near(F64(twice), 0.01)
}

// The pattern's middle is at (0, 0) in this room, and a thick tile runs from there to (-162, 0).
fn around_the_star(obstacle: Str) -> Floor {
  room = Room.read("-500 -500\n500 -500\n500 500\n-500 500\nobstacle\n{obstacle}") catch e {
    panic("it's a room: {e}")
  }

  lay(Job { room, side: 100.0, sliver_percent: 20 }, vec2(-5.0, -5.0))
}

// Returns the pieces of the cut tiles that are away from the walls.
fn Floor.inner_pieces(self) -> List<List<Piece>> {
  @tiles.filter_map(laid => {
    :cut(pieces) = laid.fit else return none
    if middle_of(laid.tile.shape()).length() < 3.0 { pieces } else { none }
  })
}

test "a pipe inside a tile makes a cut tile with a hole" {
  [[piece]] =
    around_the_star("-70 -10\n-90 -10\n-90 10\n-70 10").inner_pieces()[..] else panic("one piece")
  expect piece.region.holes.size == 1 and not piece.is_sliver
  expect piece.region.area().is_near(0.9510565163 - 0.04, 1e-9)
}

test "a frame around an obstacle is one piece, and a sliver by what's left" {
  [[piece]] =
    around_the_star("-4 0\n-81 -56\n-158 0\n-81 56").inner_pieces()[..] else panic("one piece")
  expect piece.is_sliver and piece.region.area().is_near(0.9510565163 - 0.8624, 1e-9)
}

test "a tile that two obstacles cut is one cut tile" {
  floor = around_the_star("-50 -5\n-60 -5\n-60 5\nobstacle\n-100 -5\n-110 -5\n-110 5")
  expect floor.inner_pieces().map(pieces => pieces.map(piece => Int(piece.region.holes.size)))
    == [[2]]
}

type Holder = Sample where it is :rectangle | :partitioned

test "nothing is laid under an obstacle, and all the rest is covered once" (
  sample: Holder,
  stars: [Star; 6],
  side: TestSide,
  x: i16,
  y: i16,
) {
  job = with_stars(sample.job(F64(side)), stars)
  floor = lay(job, position_of(x, y))
  twice = twice_the_area(job.room.corners) + job.room.obstacles.sum(each => twice_the_area(each))
  expect (2.0 * floor.covered_area() * F64(side * side)).is_near(F64(twice), 0.01)

  // Each obstacle is probed on both sides of each side, however small it is.
  var spots = List.filled_by(400, i => {
    floor.site.outline[0]
      + vec2(F64(i % 20) * 100.3 + 7.1, F64(i / 20) * 75.7 + 3.3).scale(1.0 / job.side)
  })

  for obstacle in floor.site.obstacles {
    for i, from in obstacle.outline {
      to = obstacle.outline[(i + 1) % obstacle.outline.size]
      for aside in [-0.00123, 0.00123] {
        spots.push(from.mix(to, 0.4321) + (to - from).perpendicular().scale(aside))
      }
    }
  }

  regions = floor.tiles.flat_map(laid => regions_of(laid))
  for spot in spots {
    is_under = floor.site.obstacles.any(obstacle => polygon.contains(obstacle.outline, spot))
    expected = if polygon.contains(floor.site.outline, spot) and not is_under { 1 } else { 0 }
    expect regions.count(region => region.contains(spot)) == expected
  }
}

test "an obstacle changes just the tiles that it takes some of, and by that much" (
  sample: Holder,
  stars: [Star; 6],
  side: TestSide,
  x: i16,
  y: i16,
) {
  bare = sample.job(F64(side))
  position = nudged(position_of(x, y))
  floor = lay(with_stars(bare, stars), position)
  var after = Map.of(floor.tiles, laid => (laid.tile, laid))
  for before in lay(bare, position).tiles {
    taken = floor.site.obstacles.flat_map(each => {
      polygon.pieces_inside(each.outline.reversed(), before.tile.shape())
    })

    laid = after.swap_remove(before.tile)
    if taken.is_empty() {
      expect laid == before
      continue
    }

    var left = 0.0
    for region in regions_of(before) { left += region.area() }
    for part in taken { left -= polygon.area(part) }
    if laid is some(cut) {
      expect cut.fit is :cut(_)
      for region in regions_of(cut) { left -= region.area() }
    }

    expect left.is_near(0.0, 1e-9)
  }

  expect after.is_empty()
}

// Tiles this small can be far inside the island, or a star.
type MosaicSide = Int where 12 <= it <= 20

test "every tile that's worked out is on the floor or within ten sides of it" (
  stars: [Star; 6],
  side: MosaicSide,
  x: i16,
  y: i16,
) {
  sample = each(Sample.rectangle, Sample.island)
  floor = lay(with_stars(sample.job(F64(side)), stars), position_of(x, y))
  (region, borders) = (floor.site.region(), floor.site.region().borders())
  for tile in floor.site.tiles_near() {
    middle = middle_of(tile.shape())
    expect region.contains(middle)
      or borders.any(border => polygon.outline_is_within(border, 10.0, middle))
  }
}

// This slow model works out the tiles under the obstacles too, and judges each by itself.
test "skipping what's under the obstacles changes no tile, nor their order" (
  stars: [Star; 6],
  side: MosaicSide,
  x: i16,
  y: i16,
) {
  job = with_stars(each(Sample.rectangle, Sample.island).job(F64(side)), stars)
  floor = lay(job, position_of(x, y))
  every_tile = Site { outline: floor.site.outline }.tiles_near()
  expect floor.tiles == every_tile.filter_map(tile => fitted(tile, floor.site, job.sliver_percent))
}

// Returns how far a corner is from another, in half sides. Pattern corners can only be a round
// distance apart along the x axis or level with each other, and there this has no rounding.
fn half_sides_between(from: Point, to: Point) -> Spot {
  Point { a, b, c, d } = to.minus(from)
  vec2(
    F64(2 * a - c + d) + F64(b + c - d) * golden_ratio,
    2.0 * (pi / 5.0).sin() * (F64(b) + F64(c + d) * golden_ratio),
  )
}

// Whether some of a tile's inside is in a box. If not, a side of one of them lies between them.
fn reaches_into(corners: [Spot], low: Spot, high: Spot) -> Bool {
  box = [low, vec2(high.x, low.y), high, vec2(low.x, high.y)]
  corners.any(spot => spot.x > low.x)
    and corners.any(spot => spot.x < high.x)
    and corners.any(spot => spot.y > low.y)
    and corners.any(spot => spot.y < high.y)
    and [0, 1, 2, 3].all(i => {
      box.any(spot => (corners[(i + 1) % 4] - corners[i]).cross(spot - corners[i]) > 1e-9)
    })
}

fn Floor.corner_at(self, spot: Spot) -> Point {
  corners = @tiles.flat_map(laid => laid.tile.corners().map(corner => corner))
  corners.first_where(corner => (corner.place() - spot).length() < 1e-9) else panic("it's a corner")
}

type Halves = Int where 1 <= it <= 4

// The island's far side is on the chalk line, and its ends and the walls are round distances away.
test "a tile that only touches a wall or an obstacle isn't cut, and leaves no piece beyond it" (
  left: Halves,
  gap: Halves,
  x: i16,
  y: i16,
) {
  // A unit is a whole number of half sides, even where the side isn't exact in floating point.
  (side, unit, halves) = each((200.0, 100, 1.0), (152.4, 381, 5.0))
  (low, high) = (vec2(F64(-left), -3.0).scale(halves), vec2(9.0, 2.0).scale(halves))
  (near, far) = (vec2(F64(gap), -2.0).scale(halves), vec2(7.0, 0.0).scale(halves))
  room = Room(box_of(-left * unit, -3 * unit, 9 * unit, 2 * unit), [
    box_of(gap * unit, -2 * unit, 7 * unit, 0),
  ])
  start = Corner { x: 0, y: 0 }
  job = Job { room, side, sliver_percent: 20, start }
  floor = lay(job, position_of(x, y))
  a = floor.corner_at(job.place(start, floor.site.outline[0]))
  for laid in floor.tiles {
    corners = laid.tile.corners().map(corner => half_sides_between(a, corner))
    expect reaches_into(corners, low, high) and not corners.all(spot => is_in_box(spot, near, far))

    is_clear =
      corners.all(spot => is_in_box(spot, low, high)) and not reaches_into(corners, near, far)
    expect (laid.fit is :whole) == is_clear
    expect regions_of(laid).all(region => polygon.breadth(region.outline) > 1e-9)
  }

  square_millimeters = (5 * (9 + left) - 2 * (7 - gap)) * unit * unit
  expect (floor.covered_area() * side * side).is_near(F64(square_millimeters), 0.1)
}

fn box_of(left: Int, bottom: Int, right: Int, top: Int) -> List<Corner> {
  [(left, bottom), (right, bottom), (right, top), (left, top)].map(((x, y)) => Corner { x, y })
}

fn is_in_box(spot: Spot, low: Spot, high: Spot) -> Bool {
  low.x <= spot.x <= high.x and low.y <= spot.y <= high.y
}

test "exactly half a tile isn't under 50% of it, but it's under 51%" {
  percent = each(50, 51)

  // At about one position in ten, a wall that's half a side from A runs along a tile's diagonal.
  start = Corner { x: 100, y: 700 }
  job = Job { ..Sample.rectangle.job(200.0), sliver_percent: percent, start }
  var halves = 0
  for position in search.positions(1, 400) {
    for laid in lay(job, position).tiles {
      :cut(pieces) = laid.fit else continue
      if not pieces[0].region.area().is_near(polygon.area(laid.tile.shape()) / 2.0, 1e-9) {
        continue
      }

      halves += 1
      expect pieces[0].is_sliver == (percent == 51)
    }
  }

  expect halves > 20
}

// The claim on the allowance goes by how far the room is from the pattern's middle.
test "an ordinary room's allowance is under a 10-billionth of a side" (seed: Int, side: TestSide) {
  job = Job { ..Sample.island.job(F64(side)), start: Corner { x: 100, y: 700 } }
  expect 0.0 < lay(job, search.positions(seed, 1)[0]).site.allowance < 1e-10
}

test "the smallest room that has a start is laid, even in the largest tiles" (seed: Int) {
  room = Room.read("0 0\n2 0\n2 2\n0 2")
  job = Job { room, side: 1e9, sliver_percent: 20, start: Corner { x: 1, y: 1 } }
  floor = lay(job, search.positions(seed, 1)[0])
  expect floor.tiles.size >= 3 and Counts(floor).slivers == floor.tiles.size
}
