import ./measures { tiles_in }
import ./pattern { Disc }
import ./samples { far_spot_of }

// The corners that have another of the same tile one side to their right.
fn left_ends_in(region: Disc) -> List<Point> {
  tiles_in(region).flat_map(tile => {
    corners = tile.corners()
    corners.filter(corner => corners.has(corner.plus(lattice.step(0))))
  })
}

fn check_nearest(spot: Spot, ends: [Point]) {
  found = nearest_left_end(spot)
  expect ends.has(found)
  expect ends.all(end => (end.place() - spot).length() >= (found.place() - spot).length())
}

test "no level edge begins nearer to a spot than the one that's found" (x: i32, y: i32) {
  spot = far_spot_of(x, y)
  check_nearest(spot, left_ends_in(Disc { center: spot, radius: 8.0 }))
}

// The middle has ties, and the smallest wheel ends a little way out from it.
test "the nearest level edge is found all around the pattern's middle" {
  ends = left_ends_in(Disc { center: vec2(0.0, 0.0), radius: 16.0 })
  for x in -16..=16 {
    for y in -16..=16 { check_nearest(vec2(F64(x), F64(y)).scale(0.5), ends) }
  }
}
