// The allowance for rounding.
//
// A chosen start can put a tile's corner or edge exactly on a wall, where rounding would decide
// whether it's cut. So each tile is then shrunk by a tiny share, the allowance, before it's fitted.
// Without a chosen start, the allowance is 0.
import ./polygon { Spot }
import ./tiles { Tile, middle_of }

// Returns an allowance that's just enough to outweigh the rounding of any spot in the room.
pub fn allowance_for(outline: [Spot]) -> F64 {
  claim is_slight(result, outline)

  1e-13 * (polygon.reach(outline) + 2.0)
}

pub fn shrunk(tile: Tile, allowance: F64) -> [Spot; 4] {
  spec full = tile.shape()
  claim every i in 0..4 {
    has_barely_moved(full[i], result[i], middle_of(full), allowance)
  }

  shape = tile.shape()
  if not (allowance > 0.0) { return shape }

  middle = middle_of(shape)
  [
    drawn_in(shape[0], middle, allowance),
    drawn_in(shape[1], middle, allowance),
    drawn_in(shape[2], middle, allowance),
    drawn_in(shape[3], middle, allowance),
  ]
}

fn drawn_in(corner: Spot, middle: Spot, allowance: F64) -> Spot {
  claim has_barely_moved(corner, result, middle, allowance)

  corner.mix(middle, allowance)
}

// A piece of exactly the given percentage is no sliver, though shrinking may take more of it than
// of the offcut. This lowers the percentage by twice what it can lose.
pub fn lowered(percent: Int, allowance: F64) -> F64 {
  F64(percent) - 4.0 * allowance * F64(100 - percent)
}

// Whether an allowance is too small to do more than outweigh rounding, which grows with the
// distance from the pattern's middle. The widest room in the smallest tiles reaches 2e9 sides.
pub spec fn is_slight(allowance: F64, outline: [Spot]) -> Bool {
  every far: F64 {
    if 10.0 <= far <= 1e10
        and outline.all(corner => corner.x.abs() <= far and corner.y.abs() <= far) {
      0.0 <= allowance <= 2e-13 * far
    }
  }
}

// Whether a corner that's within a side of its tile's middle has moved by no more than the
// allowance, give or take rounding.
spec fn has_barely_moved(from: Spot, to: Spot, middle: Spot, allowance: F64) -> Bool {
  is_close(from.x, to.x, middle.x, allowance) and is_close(from.y, to.y, middle.y, allowance)
}

spec fn is_close(from: F64, to: F64, middle: F64, allowance: F64) -> Bool {
  is_in_range = 0.0 <= allowance <= 1.0 and from.abs() <= 1e10 and (middle - from).abs() <= 1.0
  not is_in_range or (to - from).abs() <= allowance + 1e-14 * (from.abs() + 1.0)
}
