// The slide for --start, which brings the left end of a level edge onto the chosen point.
import vectors { vec2 }
import ./lattice { Point }
import ./polygon { Spot }
import ./site { Site }
import ./tiles { Tile }

// Returns the shortest move, in tile sides, that takes a spot of the pattern onto such an end.
pub fn shortest_from(spot: Spot) -> Spot { nearest_left_end(spot).place() - spot }

// Returns the nearest left end of a tile's edge that's parallel to the x axis.
fn nearest_left_end(spot: Spot) -> Point {
  claim any tile: Tile {
    tile.has_edge_right_from(result) and any level: Int { tile.is_in_level(level) }
  }

  var radius = 1.0
  loop {
    (up, down) = (vec2(radius, radius), vec2(radius, -radius))
    near = Site { outline: [spot - up, spot + down, spot + up, spot - down] }.tiles_near()
    ends = near.flat_map(tile => tile.edges().filter_map(edge => edge.left_end()))
    nearest = ends.min_by(end => (end.place() - spot).length())

    // Beyond the radius, a tile that wasn't found might have a nearer one.
    if nearest is some(end) and (end.place() - spot).length() <= radius { return end }
    radius *= 2.0
  }
}
