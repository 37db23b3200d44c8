// The whole Penrose pattern, as a textbook draws it, for claims to compare the code's tiles with.
//
// The code works out only the halves near a room, in 64 bits, by turning directions. Here each
// level has all of its triangles, and they're cut at points of their sides.
import ./exact { Place }
import ./halves { Kind, Mark }
import ./lattice { Direction, step }

part proofs/no_gaps

pub spec data Triangle { kind: Kind, apex: Place, gold: Place, blue: Place, is_mirrored: Bool }

// The same as an Edge, with no limit on where it is.
pub spec data Border { mark: Mark, from: Place, to: Place, is_on_left: Bool }

pub spec fn Border.facing(self) -> Border { Border { ..self, is_on_left: not @is_on_left } }

pub spec fn Triangle.gold_leg(self) -> Border {
  match @kind {
    :thin => Border { mark: :gold, from: @apex, to: @gold, is_on_left: not @is_mirrored }
    :thick => Border { mark: :gold, from: @gold, to: @apex, is_on_left: @is_mirrored }
  }
}

pub spec fn Triangle.blue_leg(self) -> Border {
  Border { mark: :blue, from: @apex, to: @blue, is_on_left: @is_mirrored }
}

pub spec fn Triangle.base(self) -> Border {
  mark: Mark = if @kind == :thick { :thick_base } else { :thin_base }
  Border { mark, from: @gold, to: @blue, is_on_left: not @is_mirrored }
}

pub spec fn Triangle.has(self, border: Border) -> Bool {
  border == @gold_leg() or border == @blue_leg() or border == @base()
}

// Where an inflated border is divided in the golden ratio. Its longer part comes first.
spec fn Border.cut(self) -> Place { @from.inflated().plus(@to.minus(@from)) }

// The borders that subdividing makes of this one.
spec fn Border.pieces(self) -> [Border] {
  (from, cut, to) = (@from.inflated(), @cut(), @to.inflated())
  (forward, backward) = (@is_on_left, not @is_on_left)
  match @mark {
    :blue => [Border { mark: :thick_base, from: to, to: from, is_on_left: backward }]
    :thin_base => [Border { mark: :blue, from: to, to: from, is_on_left: backward }]
    :gold => [
      Border { mark: :blue, from: cut, to: from, is_on_left: backward },
      Border { mark: :thin_base, from: cut, to, is_on_left: forward },
    ]
    :thick_base => [
      Border { mark: :thick_base, from: cut, to: from, is_on_left: backward },
      Border { mark: :gold, from: to, to: cut, is_on_left: backward },
    ]
  }
}

// Robinson's rule for cutting up an inflated triangle.
pub spec fn Triangle.children(self) -> [Triangle] {
  (apex, gold, blue) = (@apex.inflated(), @gold.inflated(), @blue.inflated())
  (on_leg, on_base) = (@gold_leg().cut(), @base().cut())
  (same, flipped) = (@is_mirrored, not @is_mirrored)
  match @kind {
    :thin => [
      Triangle { kind: :thin, apex: blue, gold: on_leg, blue: gold, is_mirrored: same },
      Triangle { kind: :thick, apex: on_leg, gold: blue, blue: apex, is_mirrored: same },
    ]
    :thick => [
      Triangle { kind: :thick, apex: on_base, gold: blue, blue: apex, is_mirrored: same },
      Triangle { kind: :thick, apex: on_leg, gold: on_base, blue: gold, is_mirrored: flipped },
      Triangle { kind: :thin, apex: on_base, gold: on_leg, blue: apex, is_mirrored: flipped },
    ]
  }
}

// One of the ten thin triangles around the origin.
pub spec fn spoke(n: Direction) -> Triangle {
  (first, second) = (exact.place(step(n)), exact.place(step((n + 1) % 10)))
  apex = exact.place(lattice.origin)
  if n % 2 == 0 {
    Triangle { kind: :thin, apex, gold: first, blue: second, is_mirrored: false }
  } else {
    Triangle { kind: :thin, apex, gold: second, blue: first, is_mirrored: true }
  }
}

// All that subdividing the wheel this many times makes.
pub spec fn level(times: Int) -> [Triangle] {
  if times <= 0 { return range_list(0, 10).map(n => spoke(n)) }
  level(times - 1).flat_map(parent => parent.children())
}

pub proof fn has_every_child(times: Int, parent: Triangle) {
  require times >= 0, level(times).has(parent)

  claim every child in parent.children() { level(times + 1).has(child) }
}

// Whether subdividing this triangle so many times makes the other.
pub spec fn Triangle.leads_to(self, other: Triangle, times: Int) -> Bool {
  decreases times

  if times <= 0 { return self == other }
  @children().any(child => child.leads_to(other, times - 1))
}

pub proof fn has_an_ancestor(triangle: Triangle, first: Int, times: Int) {
  require first >= 0, times >= 0, level(first + times).has(triangle)
  decreases times

  claim level(first).any(ancestor => ancestor.leads_to(triangle, times))

  if times > 0 {
    has_an_ancestor(triangle, first + 1, times - 1)
    if level(first + 1).first_where(each => each.leads_to(triangle, times - 1)) is some(child) {
      if level(first).first_where(parent => parent.children().has(child)) is some(parent) {
        prove parent.leads_to(triangle, times)
      }
    }
  }
}

// The borders around the outside of a level.
pub spec fn rim(times: Int) -> [Border] {
  if times <= 0 { return level(0).map(triangle => triangle.base()) }
  rim(times - 1).flat_map(border => border.pieces())
}

pub spec fn Border.is_matched_in(self, times: Int) -> Bool {
  rim(times).has(self) or level(times).any(other => other.has(@facing()))
}

// At every level, each border inside the rim has a triangle across it, with the same ends and mark.
pub proof fn has_no_gap(times: Int, triangle: Triangle, border: Border) {
  require times >= 0, level(times).has(triangle), triangle.has(border)
  decreases times

  claim border.is_matched_in(times)

  if times == 0 {
    spokes_match(triangle, border)
  } else if level(times - 1).first_where(parent => parent.children().has(triangle))
      is some(parent) {
    children_match_each_other(parent, triangle, border)
    has_every_child(times - 1, parent)
    if [parent.gold_leg(), parent.blue_leg(), parent.base()].first_where(
      whole => whole.pieces().has(border)
    ) is some(whole) {
      has_no_gap(times - 1, parent, whole)
      pieces_stay_matched(times - 1, whole, border)
    }
  }
}
