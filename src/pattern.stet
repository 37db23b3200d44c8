// The endless pattern, which is worked out only where it's wanted.
import math { pi }
import vectors { Vec2 }
import ./halves { Edge, Half }
import ./lattice { golden_ratio, turn }
import ./penrose { Triangle }
import ./tiles { Tile }

part proofs/pattern

// A round part of the plane, in units of one tile's side.
pub data Disc { center: Vec2<F64>, radius: F64 }

// A half that has `levels` subdivisions to go, and so will grow by the golden ratio that often.
data Pending { half: Half, levels: Int }

// Returns a disc that holds every tile that this half will be a part of. The half itself is within
// one leg of the middle of its base, and no tile reaches a whole side beyond either of its halves.
fn Pending.bounds(self) -> Disc {
  leg = golden_ratio.powi(@levels)
  twice_the_middle = @half.gold_corner().plus(@half.blue_corner()).place()
  Disc { center: twice_the_middle.scale(leg / 2.0), radius: leg + 1.0 }
}

// Ten thin halves around the origin. Each is the mirror image of the next, so their legs match.
fn wheel() -> List<Half> {
  claim result.size == 10, every n in 0..10 { result[n].triangle() == penrose.spoke(n) }

  List.filled_by(10, spoke => Half {
    kind: :thin,
    apex: lattice.origin,
    toward_gold: turn(0, spoke + spoke % 2),
    is_mirrored: spoke % 2 == 1,
  })
}

// Returns how often to subdivide the wheel for it to hold every tile within `reach` of the origin.
// Its middle looks the same again after four subdivisions, so going by fours makes every room a
// part of one and the same pattern.
pub fn levels_to_cover(reach: F64) -> Int {
  var levels = 4
  while golden_ratio.powi(levels) * (pi / 10.0).cos() < reach + 1.0 { levels += 4 }
  levels
}

spec fn Pending.leads_to(self, half: Triangle) -> Bool { @half.triangle().leads_to(half, @levels) }

// Whether this half comes up as the wheel is subdivided so many times.
spec fn Pending.is_in_wheel(self, levels: Int) -> Bool {
  0 <= @levels <= levels and @half.is_in_level(levels - @levels)
}

// Adds this half's children to the list.
fn Pending.subdivide(self, edit pending: List<Pending>) {
  require @levels > 0

  claim every half: Triangle {
    if @leads_to(half) or (old pending).any(each => each.leads_to(half)) {
      pending.any(each => each.leads_to(half))
    }
  }

  claim every each in pending {
    (old pending).has(each)
      or (each.levels == @levels - 1 and @half.triangle().children().has(each.half.triangle()))
  }

  children = @half.subdivided()
  for i, half in children {
    invariant pending
      == old pending + children[..i].map(each => Pending { half: each, levels: @levels - 1 })

    pending.push(Pending { half, levels: @levels - 1 })
  }

  prove every i, child in @half.triangle().children() {
    pending[(old pending).size + i].half.triangle() == child
  }
}

// Whether `touches` is false of the bounds of this half, or of a larger one that it comes from.
// Only the wheel's own halves count. Far beyond them the bounds overflow, and may touch nothing.
spec fn is_refused(half: Triangle, levels: Int, touches: fn(Disc) -> Bool) -> Bool {
  any larger: Pending {
    larger.is_in_wheel(levels) and larger.leads_to(half) and not touches(larger.bounds())
  }
}

// Whether either half of a tile is refused.
pub spec fn refuses(tile: Tile, levels: Int, touches: fn(Disc) -> Bool) -> Bool {
  any half: Triangle { tile.has_half(half) and is_refused(half, levels, touches) }
}

// Whether this half's tile lies across the wheel's rim, or has a half that's refused.
pub spec fn is_left_out(half: Triangle, levels: Int, touches: fn(Disc) -> Bool) -> Bool {
  penrose.rim(levels).has(half.base())
    or is_refused(half, levels, touches)
    or penrose.level(levels)
      .any(other => other.base() == half.base().facing() and is_refused(other, levels, touches))
}

// Pairs halves into tiles. A half waits under its base until the one across that base comes.
type Joiner { unjoined: Map<Edge, Half> = Map(), found: List<Tile> = [] }
  claim every base, half in @unjoined {
    base.border() == half.triangle().base() and not @unjoined.has(base.facing())
  }

spec fn Joiner.has(self, half: Triangle) -> Bool {
  @found.any(tile => tile.has_half(half)) or any _, each in @unjoined { each.triangle() == half }
}

fn Joiner.add(edit self, half: Half) {
  claim every each: Triangle {
    @has(each) == (each == half.triangle() or (old self).has(each))
  }

  base = half.base()
  if @unjoined.swap_remove(base.facing()) is some(other) {
    @found.push(Tile.join(half, other))
  } else {
    proof if @unjoined.get(base) is some(same) { halves.is_fixed_by_its_base(same, half) }
    @unjoined[base] = half
  }
}

// Returns every tile that touches a region, each once, and some that are close to it. The region is
// within `reach` of the origin, and `touches` has to be true of any disc that touches it.
pub fn tiles_over(reach: F64, touches: fn(Disc) -> Bool) -> List<Tile> {
  spec level = levels_to_cover(reach)
  claim every tile in result {
    tile.is_in_level(level) and not refuses(tile, level, touches)
  }

  claim every tile: Tile {
    if tile.is_in_level(level) and not refuses(tile, level, touches) { result.has(tile) }
  }

  claim every half in penrose.level(level) {
    result.any(tile => tile.has_half(half)) or is_left_out(half, level, touches)
  }

  levels = levels_to_cover(reach)
  var pending = wheel().map(half => Pending { half, levels }), joiner = Joiner {}
  prove every half in penrose.level(levels) { pending.any(each => each.leads_to(half)) } by {
    penrose.has_an_ancestor(half, 0, levels)
  }

  spec var touched: [Pending] = []
  while pending.pop() is some(next) {
    invariant every each in pending { each.is_in_wheel(levels) }

    invariant every half: Triangle {
      if joiner.has(half) { penrose.level(levels).has(half) }
    }

    // Whatever has got this far comes only from halves that touched.
    invariant every each in touched { touches(each.bounds()) }
    invariant every each in touched {
      each.is_in_wheel(levels) and each.comes_from(touched, levels)
    }

    invariant every each in pending { each.comes_from(touched, levels) }
    invariant every half: Triangle {
      if joiner.has(half) {
        touched.any(each => each.levels == 0 and each.leads_to(half))
      }
    }

    invariant every half in penrose.level(levels) {
      is_refused(half, levels, touches)
        or pending.any(each => each.leads_to(half))
        or joiner.has(half)
    }

    if not touches(next.bounds()) { continue }

    spec touched = touched + [next]
    if next.levels > 0 {
      proof penrose.has_every_child(levels - next.levels, next.half.triangle())
      next.subdivide(edit pending)
    } else {
      joiner.add(next.half)
    }
  }

  prove every half in penrose.level(levels) {
    joiner.found.any(tile => tile.has_half(half)) or is_left_out(half, levels, touches)
  } by {
    penrose.has_no_gap(levels, half, half.base())
    if penrose.level(levels).first_where(each => each.has(half.base().facing())) is some(other) {
      prove other.base() == half.base().facing()
      if joiner.has(half) and joiner.has(other) { both_halves_make_a_tile(joiner, half, other) }
    }
  }

  prove every half: Triangle {
    every larger: Pending {
      if joiner.has(half) and larger.is_in_wheel(levels) and larger.leads_to(half) {
        touched.has(larger)
      }
    }
  } by {
    if touched.first_where(each => each.levels == 0 and each.leads_to(half)) is some(last) {
      has_every_ancestor(touched, last, larger, half, levels)
    }
  }

  prove every half: Triangle {
    if joiner.has(half) { not is_refused(half, levels, touches) }
  }

  prove every tile: Tile {
    if tile.is_in_level(levels) and not refuses(tile, levels, touches) { joiner.found.has(tile) }
  } by {
    finds_the_tile(joiner, tile)
  }

  // The halves that are left belong to tiles that don't touch the region.
  take joiner.found
}
