// Why tiles_over loses no tile: once both of its halves have been added, neither is left waiting.
part of pattern

proof fn both_halves_make_a_tile(joiner: Joiner, half: Triangle, other: Triangle) {
  require joiner.has(half), joiner.has(other), other.base() == half.base().facing()

  claim joiner.found.any(tile => tile.has_half(half))

  if joiner.found.first_where(tile => tile.has_half(other)) is some(tile) {
    prove every _, each in joiner.unjoined {
      if each.triangle() == half { tile.has_half(half) }
    } by {
      tiles.has_both_halves(tile, other, each)
    }
  }
}
