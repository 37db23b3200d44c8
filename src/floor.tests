import ./samples { Sample }

type TestSide = Int where 100 <= it <= 3000

// Whole numbers put corners and edges of the pattern exactly on the walls, so they come up often.
fn position_of(x: i16, y: i16) -> Position { vec2(F64(x) / 4.0, F64(y) / 4.0) }

fn LaidTile.outlines(self) -> List<Polygon> {
  match @fit {
    :whole => [copy @tile.shape()[..]]
    :cut(pieces) => pieces.map(piece => piece.outline)
  }
}

fn Floor.covered_area(self) -> F64 {
  var area = 0.0
  for laid in @tiles {
    for outline in laid.outlines() { area += polygon.area(outline) }
  }

  area
}

test "the tiles and pieces add up to the room's area" (
  sample: Sample,
  side: TestSide,
  x: i16,
  y: i16,
) {
  area = sample.job(F64(side)).lay(position_of(x, y)).covered_area()
  expect (area * F64(side * side) / 1e6).is_near(sample.square_meters, 1e-9)
}

test "a spot in the room is covered once, and one outside isn't" (sample: Sample, x: i16, y: i16) {
  floor = sample.job(300.0).lay(position_of(x, y))
  outlines = floor.tiles.flat_map(laid => laid.outlines())
  for i in -8..30 {
    for j in -8..30 {
      spot = floor.outline[0] + vec2(F64(i) * 0.2513 + 0.0171, F64(j) * 0.2371 + 0.0313)
      expected = if polygon.contains(floor.outline, spot) { 1 } else { 0 }
      expect outlines.count(outline => polygon.contains(outline, spot)) == expected
    }
  }
}

test "a sliver is a piece with less than the given share of its tile" (percent: Percent) {
  job = Job { ..Sample.partitioned.job(200.0), sliver_percent: percent }
  floor = job.lay(vec2(3.3, 7.1))
  var slivers = 0
  for laid in floor.tiles {
    full = if laid.tile.kind() == :thick { 0.9510565163 } else { 0.5877852523 }
    if laid.fit is :cut(pieces) {
      slivers += pieces.count(piece => 100.0 * polygon.area(piece.outline) / full < F64(percent))
    }
  }

  expect floor.counts().slivers == slivers
}

test "a share of 0% leaves no sliver in a room that's thinner than rounding" {
  room = Room.read("-1000000000 -1000000000\n1000000000 999999999\n999999999 999999998")
  job = Job { room, side: 1e9, sliver_percent: 0 }
  expect job.lay(vec2(3.3, 7.1).scale(F64(each(1..10)))).counts().slivers == 0
}

test "a thin partition cuts some tiles in two" {
  floor = Sample.partitioned.job(200.0).lay(vec2(3.3, 7.1))
  expect floor.tiles.any(laid => laid.outlines().size == 2)
}

test "each small piece of a divided tile is a sliver" {
  floor = Job { ..Sample.partitioned.job(200.0), sliver_percent: 100 }.lay(vec2(3.3, 7.1))
  pieces = floor.tiles.sum(laid => if laid.fit is :whole { 0 } else { laid.outlines().size })
  expect floor.counts().slivers == pieces and pieces > floor.counts().cut()
}

test "a room inside one tile takes one cut tile" {
  counts = Sample.speck.job(each(500.0, 1e9)).lay(vec2(3.3, 7.1)).counts()
  expect (counts.whole(), counts.cut(), counts.slivers) == (0, 1, 1)
}

// Five thick tiles meet at the pattern's middle. Their tips are 1.618 from it.
test "a square around the middle star holds it whole" {
  room = Room.read("0 0\n330 0\n330 330\n0 330")
  counts = Job { room, side: 100.0, sliver_percent: 20 }.lay(vec2(-1.65, -1.65)).counts()
  expect counts.thick.whole == 5
}

type Radius = Int where 20 <= it <= 1500

test "any spiky room is filled exactly, by tiles that match" (radii: [Radius; 11], x: i16, y: i16) {
  corners = List.filled_by(11, i => {
    angle = F64(i) * 0.57
    Corner {
      x: (F64(radii[i]) * angle.cos()).to_int_clamped(-1500, 1500),
      y: (F64(radii[i]) * angle.sin()).to_int_clamped(-1500, 1500),
    }
  })

  floor = Job { room: Room(corners), side: 200.0, sliver_percent: 20 }.lay(position_of(x, y))
  edges = Set.of(floor.tiles.flat_map(laid => laid.tile.edges().map(edge => edge)))
  expect edges.size == 4 * floor.tiles.size
  for edge in edges {
    middle = edge.from.plus(edge.to).place().scale(0.5)
    is_on_wall = polygon.outline_is_within(floor.outline, 1e-6, middle)
    if polygon.contains(floor.outline, middle) and not is_on_wall {
      expect edges.has(edge.facing())
    }
  }

  twice_the_area =
    Room(corners).walls().sum(wall => wall.from.x * wall.to.y - wall.to.x * wall.from.y)
  expect (2.0 * floor.covered_area() * 200.0 * 200.0).is_near(F64(twice_the_area), 0.01)
}
