// The endless pattern, which is worked out only where it's wanted.
import math { pi }
import vectors { Vec2 }
import ./halves { Edge, Half }
import ./lattice { golden_ratio, turn }
import ./penrose
import ./tiles { Tile }

// A round part of the plane, in units of one tile's side.
pub data Disc { center: Vec2<F64>, radius: F64 }

// A half that has `levels` subdivisions to go, and so will grow by the golden ratio that often.
data Pending { half: Half, levels: Int }

// Returns a disc that holds every tile that this half will be a part of. The half itself is within
// one leg of the middle of its base, and no tile reaches a whole side beyond either of its halves.
fn Pending.bounds(self) -> Disc {
  leg = golden_ratio.powi(@levels)
  twice_the_middle = @half.gold_corner().plus(@half.blue_corner()).place()
  Disc { center: twice_the_middle.scale(leg / 2.0), radius: leg + 1.0 }
}

// Ten thin halves around the origin. Each is the mirror image of the next, so their legs match.
fn wheel() -> List<Half> {
  claim result.size == 10, every n in 0..10 { result[n].triangle() == penrose.spoke(n) }

  List.filled_by(10, spoke => Half {
    kind: :thin,
    apex: lattice.origin,
    toward_gold: turn(0, spoke + spoke % 2),
    is_mirrored: spoke % 2 == 1,
  })
}

// Returns how often to subdivide the wheel for it to hold every tile within `reach` of the origin.
// Its middle looks the same again after four subdivisions, so going by fours makes every room a
// part of one and the same pattern.
fn levels_to_cover(reach: F64) -> Int {
  var levels = 4
  while golden_ratio.powi(levels) * (pi / 10.0).cos() < reach + 1.0 { levels += 4 }
  levels
}

// Returns every tile that touches a region, each once, and some that are close to it. The region is
// within `reach` of the origin, and `touches` has to be true of any disc that touches it.
pub fn tiles_over(reach: F64, touches: fn(Disc) -> Bool) -> List<Tile> {
  claim every tile in result { tile.is_in_level(levels_to_cover(reach)) }

  levels = levels_to_cover(reach)
  var pending = wheel().map(half => Pending { half, levels })
  var unjoined = Map<Edge, Half>(), found = List<Tile>()
  while pending.pop() is some(next) {
    invariant every each in pending {
      0 <= each.levels <= levels and each.half.is_in_level(levels - each.levels)
    }

    invariant every _, half in unjoined { half.is_in_level(levels) }
    invariant every tile in found { tile.is_in_level(levels) }

    if not touches(next.bounds()) { continue }

    if next.levels > 0 {
      proof penrose.has_every_child(levels - next.levels, next.half.triangle())
      for half in next.half.subdivided() { pending.push(Pending { half, levels: next.levels - 1 }) }
    } else if unjoined.swap_remove(next.half.base().facing()) is some(other) {
      found.push(Tile.join(next.half, other))
    } else {
      unjoined[next.half.base()] = next.half
    }
  }

  // The halves that are left belong to tiles that don't touch the region.
  found
}
