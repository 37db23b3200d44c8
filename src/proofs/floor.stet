// Why a floor has no gap, and why an obstacle leaves the tiles that it doesn't touch alone.
part of floor

// This is one case of a claim on `lay`, which is much quicker to prove apart from the borders.
proof fn has_or_passes_over(job: Job, position: Position, floor: Floor, half: Triangle) {
  require lay(job, position) returns _, identical(floor, lay(job, position))

  spec level = floor.site.level()
  claim if penrose.level(level).has(half) {
    floor.tiles.any(laid => laid.tile.has_half(half))
      or is_passed_over(job, half, level, floor.site)
  }
}

proof fn lays_what_fits(job: Job, position: Position, laid: LaidTile) {
  require lay(job, position) returns _

  spec floor = lay(job, position)
  claim floor.tiles.any(each => identical(each, laid))
    == (floor.site.tiles_near().has(laid.tile)
      and fitted(laid.tile, floor.site, job.sliver_percent) is some(found)
      and identical(found, laid))
}

proof fn is_near_either_way(tile: Tile, site: Site, bare: Site) {
  require identical(site.outline, bare.outline), bare.obstacles.is_empty()
  require not site.is_in_covered_patch(tile)
  require site.tiles_near() returns _, bare.tiles_near() returns _

  claim site.tiles_near().has(tile) == bare.tiles_near().has(tile)

  prove pattern.refuses(tile, site.level(), patch => site.floor_touches(patch))
    == pattern.refuses(tile, site.level(), patch => bare.floor_touches(patch))
}
