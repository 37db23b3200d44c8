import vectors { vec2 }
import ./lattice { Point }
import ./measures { tiles_in }
import ./samples { far_spot_of, nudged }

fn Disc.holds(self, point: Point) -> Bool { (point.place() - @center).length() <= @radius }

fn Tile.covers(self, spot: Vec2<F64>) -> Bool {
  corners = @corners().map(corner => corner.place())
  [0, 1, 2, 3].all(i => (corners[(i + 1) % 4] - corners[i]).cross(spot - corners[i]) > 0.0)
}

test "the wheel's halves match along their legs" {
  for half in wheel() {
    for leg in [half.gold_leg(), half.blue_leg()] {
      expect wheel().count(other => other.has_edge(leg.facing())) == 1
    }
  }
}

test "each edge has one tile on each side, and their marks match" (x: i16, y: i16) {
  region = Disc { center: vec2(F64(x), F64(y)), radius: 6.0 }
  var edges = Set<Edge>()
  for tile in tiles_in(region) {
    for edge in tile.edges() {
      expect not edges.has(edge)
      edges.add(edge)
    }
  }

  expect edges.count(edge => region.holds(edge.from)) > 400
  for edge in edges {
    if region.holds(edge.from) or region.holds(edge.to) { expect edges.has(edge.facing()) }
  }
}

// The claims let a tile be left out once these bounds are refused, so they mustn't be too small.
test "a half's bounds hold all of every tile that it leads to" {
  start = Half {
    kind: each(halves.Kind.all),
    apex: Point { a: 3, b: -1, c: 4, d: 2 },
    toward_gold: each(0, 3, 7),
    is_mirrored: each(false, true),
  }

  var made: List<Half> = [start]
  for levels in 0..7 {
    bounds = Pending { half: start, levels }.bounds()
    for half in made {
      other_apex = half.gold_corner().plus(half.blue_corner()).minus(half.apex)
      corners = [half.apex, half.gold_corner(), other_apex, half.blue_corner()]
      expect corners.all(corner => bounds.holds(corner))
    }

    made = made.flat_map(half => half.subdivided())
  }
}

test "any spot is under exactly one tile" (x: i32, y: i32) {
  spot = nudged(far_spot_of(x, y))
  expect tiles_in(Disc { center: spot, radius: 0.0 }).count(tile => tile.covers(spot)) == 1
}

test "the wheel is large enough, right up to where it has to grow" {
  angle = (F64(each(0..20)) * 18.0 + 0.01).to_radians()
  for tenths in 40..80 {
    spot = vec2(angle.cos(), angle.sin()).scale(F64(tenths) / 10.0)
    expect tiles_in(Disc { center: spot, radius: 0.0 }).count(tile => tile.covers(spot)) == 1
  }
}

fn near_middle(reach: F64) -> Set<Tile> {
  Set.of(tiles_over(reach, disc => disc.center.length() <= disc.radius + 30.0))
}

test "a larger wheel has the same pattern in its middle" {
  expect near_middle(each(100.0, 1000.0, 1e6)) == near_middle(35.0)
}

test "the middle has five-fold symmetry" {
  middle = Disc { center: Vec2.zero(), radius: 8.0 }
  corners = Set.of(tiles_in(middle).flat_map(tile => tile.corners().map(corner => corner))).keys()
  fifth = vec2((0.4 * pi).cos(), (0.4 * pi).sin())
  for corner in corners.filter(corner => middle.holds(corner)) {
    expect corners.any(other => (other.place() - corner.place().rotate(fifth)).length() < 1e-9)
  }
}

// A pattern that repeated would have a fraction here.
test "thick tiles outnumber thin ones by the golden ratio" {
  found = tiles_in(Disc { center: vec2(31.0, -17.0), radius: 80.0 })
  thick = found.count(tile => tile.kind() == :thick)
  expect (F64(thick) / F64(found.size - thick)).is_near(1.618, 0.01)
}
