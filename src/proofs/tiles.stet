// Carries what's proved of the pattern's triangles over to the tiles that they're halves of.
part of tiles

pub proof fn has_both_halves(tile: Tile, one: Triangle, other: Half) {
  require tile.has_half(one), one.base() == other.triangle().base().facing()

  claim tile.has_half(other.triangle())

  prove tile.left.triangle().base() == tile.right.triangle().base().facing()

  halves.is_fixed_by_its_base(other, if other.is_mirrored { tile.right } else { tile.left })
}

proof fn has_the_marked_arc(tile: Tile, edge: Edge) {
  require tile.edges().has(edge)

  claim tile.has_arc_across(edge, if edge.mark == :gold { :gold } else { :blue })
}

pub proof fn shared_edges_match(level: Int, one: Tile, edge: Edge, other: Tile, shared: Edge) {
  require one.is_in_level(level), other.is_in_level(level), one != other
  require one.edges().has(edge),
    other.edges().has(shared),
    shared.border().joins(edge.border().from, edge.border().to)

  claim shared == edge.facing()

  half = if one.left.triangle().has(edge.border()) { one.left } else { one.right }
  other_half = if other.left.triangle().has(shared.border()) { other.left } else { other.right }
  is_fixed_by_a_half(one, other)
  penrose.shared_borders_match(
    level,
    half.triangle(),
    edge.border(),
    other_half.triangle(),
    shared.border(),
  )
}

pub proof fn is_fixed_by_a_half(one: Tile, other: Tile) {
  claim one == other or not other.halves().any(half => one.has_half(half))

  if one.has_half(other.left.triangle()) {
    has_both_halves(one, other.left.triangle(), other.right)
  }

  if one.has_half(other.right.triangle()) {
    has_both_halves(one, other.right.triangle(), other.left)
  }
}

pub proof fn have_no_overlap(level: Int, one: Tile, other: Tile, spot: Place) {
  require one.is_in_level(level), other.is_in_level(level), one != other

  claim one.fits_at(other, spot)

  is_fixed_by_a_half(one, other)
  prove every half in one.halves() {
    half.fits_at(other.left.triangle(), spot) and half.fits_at(other.right.triangle(), spot)
  } by {
    penrose.has_no_overlap(level, half, other.left.triangle(), spot)
    penrose.has_no_overlap(level, half, other.right.triangle(), spot)
  }
}

pub proof fn has_halves_around_it(level: Int, tile: Tile) {
  require tile.is_in_level(level)

  claim every border in tile.borders() { border.is_matched_in(level) } by {
    half = if tile.left.triangle().has(border) { tile.left } else { tile.right }
    penrose.has_no_gap(level, half.triangle(), border)
  }
}

// What faces a tile's border is a leg and not a base, so it's a border of the tile across it too.
pub proof fn faces_a_border(tile: Tile, border: Border, other: Tile, half: Triangle) {
  require tile.borders().has(border), other.has_half(half), half.has(border.facing())

  claim other.borders().has(border.facing())
}
