// The tests' own ways of finding tiles and areas, which several modules' tests share.
import ./pattern { Disc }
import ./room { Corner }
import ./tiles { Tile }

// Returns every tile that touches a disc, and some that are close to it.
pub fn tiles_in(region: Disc) -> List<Tile> {
  pattern.tiles_over(
    region.center.length() + region.radius,
    disc => (disc.center - region.center).length() <= disc.radius + region.radius,
  )
}

// In square millimeters. It's negative if the corners go clockwise, as an obstacle's do.
pub fn twice_the_area(corners: [Corner]) -> Int {
  List
    .filled_by(corners.size, i => (corners[i], corners[(i + 1) % corners.size]))
    .sum(((from, to)) => from.x * to.y - to.x * from.y)
}
