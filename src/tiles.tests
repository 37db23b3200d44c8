// Returns a tile with one apex at the origin.
fn tile_of(kind: Kind, toward_gold: Direction) -> Tile {
  left = Half { kind, apex: lattice.origin, toward_gold, is_mirrored: false }
  right = Half {
    kind,
    apex: left.gold_corner().plus(left.blue_corner()),
    toward_gold: lattice.turn(toward_gold, kind.apex_angle + 5),
    is_mirrored: true,
  }

  expect Tile.join(left, right) == Tile.join(right, left)
  Tile.join(left, right)
}

test "a thick tile has an angle of 108°, and a thin one of 36°" {
  (kind, degrees) = each((Kind.thick, 108.0), (Kind.thin, 36.0))
  corners = tile_of(kind, each(0..10)).corners().map(corner => corner.place())
  angle = corners[1].cross(corners[3]).atan2(corners[1].dot(corners[3]))
  expect angle.to_degrees().is_near(degrees, 1e-9)
}

test "each arc runs counterclockwise around a corner, at its radius" {
  tile = tile_of(each(Kind.all), each(0..10))
  for (arc, corner) in [(tile.arcs()[0], tile.corners()[1]), (tile.arcs()[1], tile.corners()[3])] {
    from = arc.from.minus(corner.times(4)).place()
    to = arc.to.minus(corner.times(4)).place()
    expect from.length().is_near(F64(arc.radius), 1e-9)
    expect to.length().is_near(F64(arc.radius), 1e-9)
    expect from.cross(to) > 0.0
  }
}
