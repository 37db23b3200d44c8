// The whole Penrose pattern, as a textbook draws it, for claims to compare the code's tiles with.
//
// The code works out only the halves near a room, in 64 bits, by turning directions. Here each
// level has all of its triangles, and they're cut at points of their sides.
import ./exact { Number, Place, whole }
import ./halves { Kind, Mark }
import ./lattice { Direction, step }

part proofs/no_gaps, proofs/no_overlaps

pub spec data Triangle { kind: Kind, apex: Place, gold: Place, blue: Place, is_mirrored: Bool }

// The same as an Edge, with no limit on where it is.
pub spec data Border { mark: Mark, from: Place, to: Place, is_on_left: Bool }

pub spec fn Border.facing(self) -> Border { Border { ..self, is_on_left: not @is_on_left } }

pub spec fn Border.joins(self, one: Place, other: Place) -> Bool {
  (@from == one and @to == other) or (@from == other and @to == one)
}

pub spec fn Triangle.gold_leg(self) -> Border {
  match @kind {
    :thin => Border { mark: :gold, from: @apex, to: @gold, is_on_left: not @is_mirrored }
    :thick => Border { mark: :gold, from: @gold, to: @apex, is_on_left: @is_mirrored }
  }
}

pub spec fn Triangle.blue_leg(self) -> Border {
  Border { mark: :blue, from: @apex, to: @blue, is_on_left: @is_mirrored }
}

pub spec fn Triangle.base(self) -> Border {
  mark: Mark = if @kind == :thick { :thick_base } else { :thin_base }
  Border { mark, from: @gold, to: @blue, is_on_left: not @is_mirrored }
}

pub spec fn Triangle.has(self, border: Border) -> Bool {
  border == @gold_leg() or border == @blue_leg() or border == @base()
}

spec fn Border.cut(self) -> Place { exact.cut(@from, @to) }

// The borders that subdividing makes of this one.
spec fn Border.pieces(self) -> [Border] {
  (from, cut, to) = (@from.inflated(), @cut(), @to.inflated())
  (forward, backward) = (@is_on_left, not @is_on_left)
  match @mark {
    :blue => [Border { mark: :thick_base, from: to, to: from, is_on_left: backward }]
    :thin_base => [Border { mark: :blue, from: to, to: from, is_on_left: backward }]
    :gold => [
      Border { mark: :blue, from: cut, to: from, is_on_left: backward },
      Border { mark: :thin_base, from: cut, to, is_on_left: forward },
    ]
    :thick_base => [
      Border { mark: :thick_base, from: cut, to: from, is_on_left: backward },
      Border { mark: :gold, from: to, to: cut, is_on_left: backward },
    ]
  }
}

// Robinson's rule for cutting up an inflated triangle.
pub spec fn Triangle.children(self) -> [Triangle] {
  (apex, gold, blue) = (@apex.inflated(), @gold.inflated(), @blue.inflated())
  (on_leg, on_base) = (@gold_leg().cut(), @base().cut())
  (same, flipped) = (@is_mirrored, not @is_mirrored)
  match @kind {
    :thin => [
      Triangle { kind: :thin, apex: blue, gold: on_leg, blue: gold, is_mirrored: same },
      Triangle { kind: :thick, apex: on_leg, gold: blue, blue: apex, is_mirrored: same },
    ]
    :thick => [
      Triangle { kind: :thick, apex: on_base, gold: blue, blue: apex, is_mirrored: same },
      Triangle { kind: :thick, apex: on_leg, gold: on_base, blue: gold, is_mirrored: flipped },
      Triangle { kind: :thin, apex: on_base, gold: on_leg, blue: apex, is_mirrored: flipped },
    ]
  }
}

// One of the ten thin triangles around the origin.
pub spec fn spoke(n: Direction) -> Triangle {
  (first, second) = (exact.place(step(n)), exact.place(step((n + 1) % 10)))
  apex = exact.place(lattice.origin)
  if n % 2 == 0 {
    Triangle { kind: :thin, apex, gold: first, blue: second, is_mirrored: false }
  } else {
    Triangle { kind: :thin, apex, gold: second, blue: first, is_mirrored: true }
  }
}

// All that subdividing the wheel this many times makes.
pub spec fn level(times: Int) -> [Triangle] {
  if times <= 0 { return range_list(0, 10).map(n => spoke(n)) }
  level(times - 1).flat_map(parent => parent.children())
}

pub proof fn has_every_child(times: Int, parent: Triangle) {
  require times >= 0, level(times).has(parent)

  claim every child in parent.children() { level(times + 1).has(child) }
}

// Whether subdividing this triangle so many times makes the other.
pub spec fn Triangle.leads_to(self, other: Triangle, times: Int) -> Bool {
  decreases times

  if times <= 0 { return self == other }
  @children().any(child => child.leads_to(other, times - 1))
}

pub proof fn has_an_ancestor(triangle: Triangle, first: Int, times: Int) {
  require first >= 0, times >= 0, level(first + times).has(triangle)
  decreases times

  claim level(first).any(ancestor => ancestor.leads_to(triangle, times))

  if times > 0 {
    has_an_ancestor(triangle, first + 1, times - 1)
    if level(first + 1).first_where(each => each.leads_to(triangle, times - 1)) is some(child) {
      if level(first).first_where(parent => parent.children().has(child)) is some(parent) {
        prove parent.leads_to(triangle, times)
      }
    }
  }
}

pub proof fn has_one_ancestor(
  triangle: Triangle,
  first: Int,
  times: Int,
  one: Triangle,
  other: Triangle,
) {
  require first >= 0, level(first).has(one), level(first).has(other)
  require one.leads_to(triangle, times), other.leads_to(triangle, times)
  decreases times

  claim one == other

  if times <= 0 { return }
  if one.children().first_where(each => each.leads_to(triangle, times - 1)) is some(child) {
    if other.children().first_where(each => each.leads_to(triangle, times - 1))
        is some(other_child) {
      // Both children are in the next level, where they have to be one and the same.
      has_every_child(first, one)
      has_every_child(first, other)
      has_one_ancestor(triangle, first + 1, times - 1, child, other_child)
      has_one_parent(first, one, other, child)
    }
  }
}

// The borders around the outside of a level.
pub spec fn rim(times: Int) -> [Border] {
  if times <= 0 { return level(0).map(triangle => triangle.base()) }
  rim(times - 1).flat_map(border => border.pieces())
}

pub spec fn Border.is_matched_in(self, times: Int) -> Bool {
  rim(times).has(self) or level(times).any(other => other.has(@facing()))
}

// At every level, each border inside the rim has a triangle across it, with the same ends and mark.
pub proof fn has_no_gap(times: Int, triangle: Triangle, border: Border) {
  require times >= 0, level(times).has(triangle), triangle.has(border)
  decreases times

  claim border.is_matched_in(times)

  if times == 0 {
    spokes_match(triangle, border)
  } else if level(times - 1).first_where(parent => parent.children().has(triangle))
      is some(parent) {
    children_match_each_other(parent, triangle, border)
    has_every_child(times - 1, parent)
    if [parent.gold_leg(), parent.blue_leg(), parent.base()].first_where(
      longer => longer.pieces().has(border)
    ) is some(longer) {
      has_no_gap(times - 1, parent, longer)
      pieces_stay_matched(times - 1, longer, border)
    }
  }
}

// A spot as a mix of a triangle's corners. These are its barycentric coordinates.
pub spec data Mix { apex: Number, gold: Number, blue: Number }

// The share of this triangle's area that a triangle with these corners has.
spec fn Triangle.share(self, a: Place, b: Place, c: Place) -> Number {
  area = if @is_mirrored { exact.area(a, c, b) } else { exact.area(a, b, c) }
  if @kind == :thick { area.over_phi() } else { area }
}

pub spec fn Triangle.mix_at(self, spot: Place) -> Mix {
  Mix {
    apex: @share(spot, @gold, @blue),
    gold: @share(spot, @blue, @apex),
    blue: @share(spot, @apex, @gold),
  }
}

pub spec fn Mix.total(self) -> Number { @apex.plus(@gold).plus(@blue) }

pub spec fn Mix.is_inside(self) -> Bool {
  @apex.sign() >= 0 and @gold.sign() >= 0 and @blue.sign() >= 0
}

// Its borders and corners count too.
pub spec fn Triangle.covers(self, spot: Place) -> Bool { @mix_at(spot).is_inside() }

// Where a spot is on a triangle. On a border, it's some share of the way along.
pub spec type Part = corner(Place) | along(Border, Number) | inside

pub spec fn Triangle.part(self, mix: Mix) -> Part {
  match (mix.apex == whole(0), mix.gold == whole(0), mix.blue == whole(0)) {
    (_, true, true) => :corner(@apex)
    (true, _, true) => :corner(@gold)
    (true, true, _) => :corner(@blue)
    (true, _, _) => :along(@base(), mix.blue)
    (_, true, _) => :along(@blue_leg(), mix.blue)
    (_, _, true) => :along(@gold_leg(), if @kind == :thin { mix.gold } else { mix.apex })
    else => :inside
  }
}

pub spec fn Part.meets(self, other: Part) -> Bool {
  match self {
    :corner(_) => other == self
    :along(border, share) => other == :along(border.facing(), share)
    :inside => false
  }
}

// If two triangles both cover the spot, then it's a corner of both, or on a border that they share
// from end to end, with the same mark.
pub spec fn Triangle.fits_at(self, other: Triangle, spot: Place) -> Bool {
  self == other
    or not @covers(spot)
    or not other.covers(spot)
    or @part(@mix_at(spot)).meets(other.part(other.mix_at(spot)))
}

pub proof fn has_no_overlap(times: Int, one: Triangle, other: Triangle, spot: Place) {
  require times >= 0, level(times).has(one), level(times).has(other)
  decreases times

  claim one.fits_at(other, spot)

  // So no triangle is flat or inside out, which would make it cover nothing.
  claim one.mix_at(spot).total() == whole(1)

  if times == 0 {
    wheel_fits(one, other, spot)
  } else if level(times - 1).first_where(each => each.children().has(one)) is some(parent) {
    if level(times - 1).first_where(each => each.children().has(other)) is some(other_parent) {
      has_no_overlap(times - 1, parent, other_parent, spot.deflated())
      has_no_overlap(times - 1, other_parent, parent, spot.deflated())
      prove spot.deflated().inflated() == spot
      children_fit(
        parent,
        parent.children().find(one) else 0,
        other_parent,
        other_parent.children().find(other) else 0,
        spot.deflated(),
      )
    }
  }
}

// Two borders between the same corners have the same mark, and their triangles are on opposite
// sides.
pub proof fn shared_borders_match(
  times: Int,
  one: Triangle,
  border: Border,
  other: Triangle,
  shared: Border,
) {
  require times >= 0, level(times).has(one), level(times).has(other), one != other
  require one.has(border), other.has(shared), shared.joins(border.from, border.to)

  claim shared == border.facing()

  spot = exact.cut(border.from.deflated(), border.to.deflated())
  has_no_overlap(times, one, other, spot)
  has_no_overlap(times, other, one, spot)
  covers_its_border(one, border, border.from, border.to)
  covers_its_border(other, shared, border.from, border.to)
}
