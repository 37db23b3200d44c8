// Fits one tile to the floor: it's laid whole, cut to the walls and obstacles, or left out.
import ./allowance { lowered, shrunk }
import ./obstacle { effect_on_tile }
import ./polygon { Polygon, Region, Spot }
import ./site { Site }
import ./tiles { Tile, middle_of }

pub type Percent = Int where 0 <= it <= 100, "has to be from 0 to 100"

pub data Piece { region: Region, is_sliver: Bool }

// An obstacle, or a wall that sticks into the room, can cut one tile into several pieces.
pub type Fit = whole | cut(List<Piece>)

pub data LaidTile { tile: Tile, fit: Fit }

// A piece that's a sliver, and the tile that it's cut from.
pub data Sliver { tile: Tile, region: Region }

// Returns none for a tile that's outside the room, or under an obstacle.
pub fn fitted(tile: Tile, site: Site, sliver_percent: Percent) -> LaidTile? {
  claim if result is some(laid) {
    laid.tile == tile and laid.has_marked_slivers(sliver_percent, site.allowance)
  }

  claim if result is some(laid) { laid.keeps_off_obstacles(site) }
  claim if result is some(laid) and laid.fit is :cut(pieces) { not pieces.is_empty() }

  shape = shrunk(tile, site.allowance)
  fit = match effect_on_tile(site.obstacles, shape) {
    :covered => none
    :cut_by(holes) => cut(shape, site, holes, sliver_percent)
    :clear if polygon.outline_crosses(site.outline, shape) => cut(shape, site, [], sliver_percent)
    :clear => if polygon.contains(site.outline, middle_of(shape)) { Fit.whole } else { none }
  }

  LaidTile { tile, fit: try fit }
}

// Cuts a tile to the walls, and around the outlines of the obstacles that cut it.
fn cut(shape: [Spot; 4], site: Site, take holes: List<Polygon>, sliver_percent: Percent) -> Fit? {
  least_area = sliver_limit(shape, sliver_percent, site.allowance)
  pieces = Region { outline: site.outline, holes }.pieces_inside(shape)
    .map(region => Piece { region, is_sliver: region.area() < least_area })

  // A wall that grazes a corner can leave nothing, once it's rounded.
  if pieces.is_empty() { none } else { :cut(pieces) }
}

// Returns the least area that a piece of this tile can have and not be a sliver.
fn sliver_limit(shape: [Spot; 4], percent: Percent, allowance: F64) -> F64 {
  polygon.area(shape) * lowered(percent, allowance) / 100.0
}

// Whether the pieces that are marked as slivers are just those under the given share of the tile.
pub spec fn LaidTile.has_marked_slivers(self, sliver_percent: Percent, allowance: F64) -> Bool {
  :cut(pieces) = @fit else return true
  percent = F64(sliver_percent) - 4.0 * allowance * F64(100 - sliver_percent)
  share = polygon.area(shrunk(@tile, allowance)) * percent / 100.0
  every piece in pieces { piece.is_sliver == (piece.region.area() < share) }
}

pub spec fn LaidTile.keeps_off_obstacles(self, site: Site) -> Bool {
  shape = shrunk(@tile, site.allowance)
  every obstacle in site.obstacles {
    not obstacle.covers_tile(shape) and (@fit is :cut(_) or not obstacle.cuts_tile(shape))
  }
}

// Each piece counts, so a tile that's divided may leave several.
pub spec fn LaidTile.sliver_count(self) -> Int {
  match @fit {
    :whole => 0
    :cut(pieces) => pieces.count(piece => piece.is_sliver)
  }
}

pub spec fn LaidTile.slivers(self) -> [Sliver] {
  match @fit {
    :whole => []
    :cut(pieces) => slivers_among(pieces, @tile)
  }
}

pub spec fn slivers_among(pieces: [Piece], tile: Tile) -> [Sliver] {
  pieces.filter(piece => piece.is_sliver).map(piece => Sliver { tile, region: piece.region })
}
