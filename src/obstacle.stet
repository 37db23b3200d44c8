// An obstacle that's been placed on the pattern, and what it takes of a tile or a patch.
//
// A patch is a part of the pattern that hasn't been subdivided into tiles yet. It's known only by a
// disc that holds it.
import ./pattern { Disc }
import ./polygon { Polygon, Spot }
import ./tiles { middle_of }

// Its outline goes clockwise, as a hole's does. It's all in the box from `low` to `high`.
pub type Obstacle { pub readonly outline: Polygon, low: Spot, high: Spot }

pub fn Obstacle.new(take outline: Polygon) -> Obstacle {
  var low = outline[0], high = outline[0]
  for corner in outline {
    low = low.min(corner)
    high = high.max(corner)
  }

  Obstacle { outline, low, high }
}

// What the obstacles do to a tile. If some cut it, these are their outlines.
pub type Effect = clear | cut_by(List<Polygon>) | covered

pub fn effect_on_tile(obstacles: [Obstacle], shape: [Spot; 4]) -> Effect {
  claim (result is :covered) == obstacles.any(obstacle => obstacle.covers_tile(shape))
  claim if result is :clear {
    every obstacle in obstacles { not obstacle.cuts_tile(shape) }
  }

  // Most tiles are near no obstacle, which takes just one pass to find.
  first_near = obstacles.find_where(obstacle => obstacle.is_near_tile(shape)) else return :clear
  rest = obstacles[first_near..]
  if rest.any(obstacle => obstacle.covers_tile(shape)) { return :covered }

  outlines = rest.filter(obstacle => obstacle.cuts_tile(shape)).map(obstacle => obstacle.outline)
  if outlines.is_empty() { :clear } else { :cut_by(outlines) }
}

// Quickly rules out most tiles. No part of one is a whole side from its middle.
fn Obstacle.is_near_tile(self, shape: [Spot; 4]) -> Bool {
  middle = middle_of(shape)
  @low.x - 1.0 < middle.x < @high.x + 1.0 and @low.y - 1.0 < middle.y < @high.y + 1.0
}

// Whether it takes some of a tile, but not all.
pub fn Obstacle.cuts_tile(self, shape: [Spot; 4]) -> Bool {
  @is_near_tile(shape) and polygon.outline_crosses(@outline, shape)
}

// Whether it takes all of a tile.
pub fn Obstacle.covers_tile(self, shape: [Spot; 4]) -> Bool {
  @is_near_tile(shape) and polygon.contains(@outline, middle_of(shape)) and not @cuts_tile(shape)
}

// Whether a patch is found to be wholly under one of the obstacles. The smallest patches are most
// of them, and hold so few tiles that it's quicker not to look.
pub fn any_covers_patch(obstacles: [Obstacle], patch: Disc) -> Bool {
  patch.radius > 5.0 and obstacles.any(obstacle => obstacle.covers_patch(patch))
}

fn Obstacle.covers_patch(self, patch: Disc) -> Bool {
  Disc { center, radius } = patch
  @low.x + radius < center.x < @high.x - radius
    and @low.y + radius < center.y < @high.y - radius
    and polygon.contains(@outline, center)
    and not polygon.outline_is_within(@outline, radius, center)
}
