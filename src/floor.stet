// The pattern laid in a room at one position, with its tiles cut to the walls and obstacles.
import ./allowance { is_slight, shrunk }
import ./exact { Place }
import ./fitting { LaidTile, Sliver, fitted, slivers_among }
import ./halves { Edge }
import ./job { Job, Position }
import ./pattern
import ./penrose { Border, Triangle }
import ./site { Site }
import ./tiles { Tile }

part proofs/floor

pub type Floor { pub readonly site: Site, pub readonly tiles: List<LaidTile> }
  claim any level: Int {
    every laid in @tiles { laid.tile.is_in_level(level) }
  }

pub fn lay(job: Job, position: Position) -> Floor {
  spec level = result.site.level()
  claim every laid in result.tiles { laid.tile.is_in_level(level) }
  claim every half in penrose.level(level) {
    result.tiles.any(laid => laid.tile.has_half(half))
      or is_passed_over(job, half, level, result.site)
  }

  claim if job.start is none { identical(result.site.allowance, 0.0) }
  claim is_slight(result.site.allowance, result.site.outline)
  claim every laid in result.tiles {
    laid.has_marked_slivers(job.sliver_percent, result.site.allowance)
  }

  // No tile is laid under an obstacle, and one that an obstacle cuts isn't laid whole.
  claim every laid in result.tiles { laid.keeps_off_obstacles(result.site) }
  claim every laid in result.tiles { not result.site.is_in_covered_patch(laid.tile) }
  claim result.site.obstacles.size == job.room.obstacles.size

  // The setter isn't told to cut a tile of which nothing is laid.
  claim every laid in result.tiles {
    if laid.fit is :cut(pieces) { not pieces.is_empty() }
  }

  site = job.site(position)
  tiles = site.tiles_near().filter_map(tile => fitted(tile, site, job.sliver_percent))
  Floor { site, tiles }
}

pub fn Floor.slivers(self) -> List<Sliver> {
  claim result.size == @sliver_count()
  claim identical(result, @tiles.flat_map(laid => laid.slivers()))

  var slivers = List<Sliver>()
  for done, laid in @tiles {
    // The slivers so far are those of the tiles that are done.
    invariant identical(slivers, @tiles[..done].flat_map(each => each.slivers()))

    :cut(pieces) = laid.fit else continue
    spec before = slivers
    for at, piece in pieces {
      // The slivers so far are the earlier tiles', and then this one's.
      invariant identical(slivers, before + slivers_among(pieces[..at], laid.tile))

      if piece.is_sliver {
        slivers.push(Sliver { tile: laid.tile, region: piece.region })
      }
    }
  }

  slivers
}

// The rest is never run. First come the terms that claims use, and then what holds of every floor.

spec fn Floor.has(self, tile: Tile) -> Bool { @tiles.any(laid => laid.tile == tile) }

// The only reasons not to lay a tile of the pattern: it lies across the wheel's rim, its bounds
// don't touch the floor, or it has no piece on the floor. Tests check these, since they use
// floating point.
spec fn is_passed_over(job: Job, half: Triangle, level: Int, site: Site) -> Bool {
  pattern.is_left_out(half, level, patch => site.floor_touches(patch)) or any tile: Tile {
    tile.has_half(half) and fitted(tile, site, job.sliver_percent) is none
  }
}

pub spec fn Floor.sliver_count(self) -> Int { @tiles.sum(laid => laid.sliver_count()) }
pub spec fn Floor.cut_count(self) -> Int { @tiles.count(laid => laid.fit is not :whole) }

// No two tiles overlap, and no corner is partway along another tile's edge. Any spot that's on both
// is a corner of each, or on an edge that they share from end to end, with the same mark.
pub proof fn tiles_meet_edge_to_edge(floor: Floor, one: Tile, other: Tile, spot: Place) {
  require floor.has(one), floor.has(other), one != other

  claim one.fits_at(other, spot)

  prove every level: Int {
    if one.is_in_level(level) and other.is_in_level(level) { one.fits_at(other, spot) }
  } by {
    tiles.have_no_overlap(level, one, other, spot)
  }
}

// Wherever two tiles have edges between the same two corners, an arc carries on in the same color.
pub proof fn arcs_always_continue(floor: Floor, one: Tile, edge: Edge, other: Tile, shared: Edge) {
  require floor.has(one), floor.has(other), one != other
  require one.edges().has(edge), other.edges().has(shared)
  require (shared.from, shared.to) == (edge.from, edge.to)
    or (shared.to, shared.from) == (edge.from, edge.to)

  claim (one.has_arc_across(edge, :gold) and other.has_arc_across(edge, :gold))
    or (one.has_arc_across(edge, :blue) and other.has_arc_across(edge, :blue))

  prove every level: Int {
    if one.is_in_level(level) and other.is_in_level(level) { shared == edge.facing() }
  } by {
    tiles.shared_edges_match(level, one, edge, other, shared)
  }

  tiles.arcs_continue(one, other, edge)
}

// Across each edge of a laid tile is another that matches it, unless the floor ends there.
pub proof fn leaves_no_gap(job: Job, position: Position, floor: Floor, tile: Tile, border: Border) {
  require lay(job, position) returns _, identical(floor, lay(job, position))
  require floor.has(tile), tile.borders().has(border)

  spec level = floor.site.level()
  claim floor.tiles.any(other => other.tile.borders().has(border.facing()))
    or penrose.rim(level).has(border)
    or penrose.level(level)
      .any(half => half.has(border.facing()) and is_passed_over(job, half, level, floor.site))

  tiles.has_halves_around_it(level, tile)
  if penrose.level(level).first_where(each => each.has(border.facing())) is some(half) {
    if floor.tiles.first_where(each => each.tile.has_half(half)) is some(other) {
      tiles.faces_a_border(tile, border, other.tile, half)
    } else {
      has_or_passes_over(job, position, floor, half)
    }
  }
}

// At the same position, a tile that no obstacle cuts or covers, by itself or with a patch around
// it, is laid just as in the bare room.
pub proof fn obstacles_leave_other_tiles_alone(
  job: Job,
  bare: Job,
  position: Position,
  laid: LaidTile,
) {
  require job.room.corners == bare.room.corners, bare.room.obstacles.is_empty()
  require identical(job.side, bare.side), job.sliver_percent == bare.sliver_percent
  require job.start == bare.start
  require lay(job, position) returns _, lay(bare, position) returns _
  require every obstacle in lay(job, position).site.obstacles {
    shape = shrunk(laid.tile, lay(job, position).site.allowance)
    not obstacle.cuts_tile(shape) and not obstacle.covers_tile(shape)
  }

  require not lay(job, position).site.is_in_covered_patch(laid.tile)

  claim lay(job, position).tiles.any(each => identical(each, laid))
    == lay(bare, position).tiles.any(each => identical(each, laid))

  spec (site, bare_site) = (lay(job, position).site, lay(bare, position).site)
  prove identical(site.outline, bare_site.outline)
  is_near_either_way(laid.tile, site, bare_site)
  prove identical(
    fitted(laid.tile, site, job.sliver_percent),
    fitted(laid.tile, bare_site, bare.sliver_percent),
  )

  lays_what_fits(job, position, laid)
  lays_what_fits(bare, position, laid)
}
