// Why tiles_over loses no tile: once both of its halves have been added, neither is left waiting.
// And why it keeps none that's refused: there's only one way down to each half.
part of pattern

proof fn both_halves_make_a_tile(joiner: Joiner, half: Triangle, other: Triangle) {
  require joiner.has(half), joiner.has(other), other.base() == half.base().facing()

  claim joiner.found.any(tile => tile.has_half(half))

  if joiner.found.first_where(tile => tile.has_half(other)) is some(tile) {
    prove every _, each in joiner.unjoined {
      if each.triangle() == half { tile.has_half(half) }
    } by {
      tiles.has_both_halves(tile, other, each)
    }
  }
}

proof fn finds_the_tile(joiner: Joiner, tile: Tile) {
  require every half in tile.halves() { joiner.has(half) }

  claim joiner.found.has(tile)

  (one, other) = (tile.halves()[0], tile.halves()[1])
  both_halves_make_a_tile(joiner, one, other)
  if joiner.found.first_where(each => each.has_half(one)) is some(found) {
    tiles.is_fixed_by_a_half(found, tile)
  }
}

spec fn Pending.is_child_of(self, parent: Pending) -> Bool {
  opaque

  @levels == parent.levels - 1 and parent.half.triangle().children().has(@half.triangle())
}

// Whether it's one of the wheel's own halves, or its parent is listed.
spec fn Pending.comes_from(self, listed: [Pending], levels: Int) -> Bool {
  @levels == levels or listed.any(parent => @is_child_of(parent))
}

// A half has one line of ancestors, so a list with the parent of each of its items has them all.
proof fn has_every_ancestor(
  listed: [Pending],
  one: Pending,
  larger: Pending,
  half: Triangle,
  levels: Int,
) {
  require every each in listed { each.is_in_wheel(levels) and each.comes_from(listed, levels) }
  require listed.has(one), one.leads_to(half)
  require larger.is_in_wheel(levels), larger.leads_to(half), larger.levels >= one.levels
  decreases larger.levels - one.levels

  claim listed.has(larger)

  if larger.levels == one.levels {
    is_the_only_ancestor(one, larger, half, levels)
  } else if listed.first_where(each => one.is_child_of(each)) is some(parent) {
    parent_leads_there_too(one, parent, half)
    has_every_ancestor(listed, parent, larger, half, levels)
  }
}

proof fn parent_leads_there_too(child: Pending, parent: Pending, half: Triangle) {
  require child.is_child_of(parent), child.levels >= 0, child.leads_to(half)

  claim parent.leads_to(half), parent.levels == child.levels + 1
}

proof fn is_the_only_ancestor(one: Pending, other: Pending, half: Triangle, levels: Int) {
  require one.is_in_wheel(levels), other.is_in_wheel(levels), one.levels == other.levels
  require one.leads_to(half), other.leads_to(half)

  claim one == other

  penrose.has_one_ancestor(
    half,
    levels - one.levels,
    one.levels,
    one.half.triangle(),
    other.half.triangle(),
  )
}
