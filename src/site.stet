// A room that's been moved and scaled onto the pattern, so lengths here are in tile sides.
import ./allowance { shrunk }
import ./obstacle { Obstacle, any_covers_patch }
import ./pattern { Disc }
import ./polygon { Polygon, Region }
import ./tiles { Tile }

pub data Site {
  outline: Polygon,
  obstacles: List<Obstacle> = [],
  allowance: F64 = 0.0,  // the share that tiles are shrunk by to be fitted
}

// The room less its obstacles.
pub fn Site.region(self) -> Region {
  Region { outline: @outline, holes: @obstacles.map(obstacle => obstacle.outline) }
}

// Returns every tile that's on the floor, and some that are close to it. The pattern carries on
// behind the obstacles, but it isn't worked out there.
pub fn Site.tiles_near(self) -> List<Tile> {
  pattern.tiles_over(polygon.reach(@outline), patch => @floor_touches(patch))
}

pub fn Site.floor_touches(self, patch: Disc) -> Bool {
  @room_touches(patch) and not any_covers_patch(@obstacles, patch)
}

fn Site.room_touches(self, patch: Disc) -> Bool {
  polygon.contains(@outline, patch.center)
    or polygon.outline_is_within(@outline, patch.radius, patch.center)
}

pub fn Site.any_obstacle_cuts(self, tile: Tile) -> Bool {
  shape = shrunk(tile, @allowance)
  @obstacles.any(obstacle => obstacle.cuts_tile(shape))
}

// How often the wheel is subdivided to cover the room.
pub spec fn Site.level(self) -> Int { pattern.levels_to_cover(polygon.reach(@outline)) }

// Whether a tile is in a patch of the pattern that's found to be wholly under an obstacle.
pub spec fn Site.is_in_covered_patch(self, tile: Tile) -> Bool {
  pattern.refuses(tile, @level(), patch => not any_covers_patch(@obstacles, patch))
}
