// Why two triangles of a level touch only at a corner of both, or along a whole border.
//
// A spot on two children was, before it was inflated, on both of their parents. If that's one
// parent, the siblings only touch along the line that divides them. Otherwise the parents met at a
// corner or along a border, and where the spot is on each child depends only on that.
part of penrose

// The same spot as a mix of the parent's corners, if this is a mix of its nth child's.
spec fn Mix.in_parent(self, kind: Kind, n: Int) -> Mix {
  match (kind, n) {
    (:thin, 0) => Mix {
      apex: @gold.over_phi().over_phi(),
      gold: @gold.over_phi().plus(@blue),
      blue: @apex,
    }
    (:thin, _) => Mix {
      apex: @apex.over_phi().over_phi().plus(@blue),
      gold: @apex.over_phi(),
      blue: @gold,
    }
    (:thick, 0) => Mix {
      apex: @blue,
      gold: @apex.over_phi().over_phi(),
      blue: @apex.over_phi().plus(@gold),
    }
    (:thick, 1) => Mix {
      apex: @apex.over_phi(),
      gold: @apex.plus(@gold).over_phi().over_phi().plus(@blue),
      blue: @gold.over_phi(),
    }
    (:thick, _) => Mix {
      apex: @gold.over_phi().plus(@blue),
      gold: @apex.plus(@gold).over_phi().over_phi(),
      blue: @apex.over_phi(),
    }
  }
}

proof fn mixes_carry_over(parent: Triangle, n: Int, spot: Place) {
  require 0 <= n < parent.children().size

  claim parent.children()[n].mix_at(spot.inflated()).in_parent(parent.kind, n)
      == parent.mix_at(spot) by {
    exact.inflating_scales_area(spot, parent.apex, parent.gold)
    exact.inflating_scales_area(spot, parent.gold, parent.blue)
    exact.inflating_scales_area(spot, parent.blue, parent.apex)
    cases parent.kind, n, parent.is_mirrored
  }
}

proof fn shrinking_keeps_signs(shrunk: Number, other: Number) {
  require shrunk.sign() >= 0, other.sign() >= 0

  spec (once, twice) = (shrunk.over_phi(), shrunk.over_phi().over_phi())
  claim once.sign() == shrunk.sign(), twice.sign() == shrunk.sign()
  claim once.plus(other).sign() == max(shrunk.sign(), other.sign())
  claim twice.plus(other).sign() == max(shrunk.sign(), other.sign())

  exact.adding_keeps_the_sign(once, other)
}

// What a corner or a spot on a border becomes, in whichever child has it.
spec fn Part.refined(self) -> Part {
  match self {
    :inside => :inside
    :corner(place) => :corner(place.inflated())
    :along(border, share) => {
      pieces = border.pieces()
      past_cut = share.minus(whole(1).over_phi())
      onward = past_cut.times_phi().times_phi()
      if pieces.size == 1 { return :along(pieces[0], whole(1).minus(share)) }
      if past_cut == whole(0) { return :corner(border.cut()) }
      if past_cut.sign() < 0 { return :along(pieces[0], whole(1).minus(share.times_phi())) }
      :along(pieces[1], if border.mark == :gold { onward } else { whole(1).minus(onward) })
    }
  }
}

proof fn child_is_inside(parent: Triangle, n: Int, mix: Mix) {
  require 0 <= n < parent.children().size, mix.is_inside(), mix.total() == whole(1)

  spec outer = mix.in_parent(parent.kind, n)
  claim outer.is_inside()
  claim parent.part(outer) is :inside
      or parent.children()[n].part(mix) == parent.part(outer).refined() by {
    cases parent.kind, n
  }

  exact.adding_keeps_the_sign(mix.apex, mix.gold)
  shrinking_keeps_signs(mix.gold, mix.blue)
  shrinking_keeps_signs(mix.apex, mix.blue)
  shrinking_keeps_signs(mix.apex, mix.gold)
  shrinking_keeps_signs(mix.blue, mix.gold)
  shrinking_keeps_signs(mix.apex.plus(mix.gold), mix.blue)
  exact.opposites_differ(mix.blue.over_phi(), whole(0).minus(mix.blue.over_phi()))
}

// Two mixes give the same spot only if some of their shares cancel out, and so are all 0.
proof fn siblings_fit(parent: Triangle, m: Int, one: Mix, n: Int, other: Mix) {
  require 0 <= m < n < parent.children().size,
    one.is_inside(),
    other.is_inside(),
    one.total() == whole(1)
  require one.in_parent(parent.kind, m) == other.in_parent(parent.kind, n)

  claim parent.children()[m].part(one).meets(parent.children()[n].part(other)) by {
    cases parent.kind, m, n
  }

  shrinking_keeps_signs(one.blue, other.blue)
  shrinking_keeps_signs(other.blue, one.blue)
  shrinking_keeps_signs(other.gold, one.gold)
  shrinking_keeps_signs(other.apex, other.blue)
  shrinking_keeps_signs(one.gold, other.apex.over_phi().over_phi().plus(other.blue))
}

proof fn refining_keeps_meeting(one: Part, other: Part) {
  require one.meets(other)

  claim one.refined().meets(other.refined())
}

proof fn children_fit(parent: Triangle, m: Int, other_parent: Triangle, n: Int, spot: Place) {
  require 0 <= m < parent.children().size, 0 <= n < other_parent.children().size
  require parent.fits_at(other_parent, spot)
  require parent.mix_at(spot).total() == whole(1), other_parent.mix_at(spot).total() == whole(1)

  spec (one, other) = (parent.children()[m], other_parent.children()[n])
  spec (mix, other_mix) = (one.mix_at(spot.inflated()), other.mix_at(spot.inflated()))
  claim one.fits_at(other, spot.inflated()), mix.total() == whole(1)
  claim if parent != other_parent and mix.is_inside() and other_mix.is_inside() {
    one.part(mix).meets(other.part(other_mix))
  }

  mixes_carry_over(parent, m, spot)
  mixes_carry_over(other_parent, n, spot)
  prove mix.total() == whole(1), other_mix.total() == whole(1)
  if not mix.is_inside() or not other_mix.is_inside() { return }

  if parent != other_parent {
    child_is_inside(parent, m, mix)
    child_is_inside(other_parent, n, other_mix)
    refining_keeps_meeting(
      parent.part(parent.mix_at(spot)),
      other_parent.part(other_parent.mix_at(spot)),
    )
  } else if m < n {
    siblings_fit(parent, m, mix, n, other_mix)
  } else if n < m {
    siblings_fit(parent, n, other_mix, m, mix)
  }
}

// How far the spot is to the left of a line from the origin.
spec fn leftness(spot: Place, toward: Direction) -> Number {
  line = exact.place(step(toward))
  line.x.times(spot.y).minus(line.y.times(spot.x))
}

spec fn spoke_mix(n: Direction, spot: Place) -> Mix {
  (first, second) = (whole(0).minus(leftness(spot, (n + 1) % 10)), leftness(spot, n))
  apex = whole(1).minus(first).minus(second)
  if n % 2 == 0 {
    Mix { apex, gold: first, blue: second }
  } else {
    Mix { apex, gold: second, blue: first }
  }
}

proof fn is_spoke_mix(n: Direction, spot: Place) {
  claim spoke(n).mix_at(spot) == spoke_mix(n, spot) by {
    unfold exact.area
    cases n
  }
}

proof fn negating_flips_signs(one: Number, other: Number) {
  require one.sign() >= 0, other.sign() >= 0

  spec sum = one.times_phi().plus(other)
  claim whole(0).minus(one).sign() == -one.sign()
  claim whole(0).minus(sum).sign() == -max(one.sign(), other.sign())

  exact.adding_keeps_the_sign(one.times_phi(), other)
  exact.opposites_differ(sum, whole(0).minus(sum))
}

// A spot in one spoke is on the wrong side of a leg of each other one, unless it's on that leg.
proof fn spokes_fit(m: Direction, n: Direction, spot: Place) {
  spec (mix, other_mix) = (spoke_mix(m, spot), spoke_mix(n, spot))

  require m != n, mix.is_inside(), other_mix.is_inside()

  claim spoke(m).part(mix).meets(spoke(n).part(other_mix))

  negating_flips_signs(mix.gold, mix.blue)
  negating_flips_signs(mix.blue, mix.gold)
  exact.scaling_keeps_the_sign(mix.blue)
  negating_flips_signs(mix.gold, mix.blue.times_phi())
}

proof fn wheel_fits(one: Triangle, other: Triangle, spot: Place) {
  require level(0).has(one), level(0).has(other)

  claim one.fits_at(other, spot), one.mix_at(spot).total() == whole(1)

  if range_list(0, 10).first_where(each => spoke(each) == one) is some(m) {
    if range_list(0, 10).first_where(each => spoke(each) == other) is some(n) {
      is_spoke_mix(m, spot)
      is_spoke_mix(n, spot)
      if m != n and one.covers(spot) and other.covers(spot) { spokes_fit(m, n, spot) }
    }
  }
}

// The spot that divides a border in the golden ratio, from either end, is on it and at no corner.
proof fn covers_its_border(triangle: Triangle, border: Border, from: Place, to: Place) {
  spec spot = exact.cut(from.deflated(), to.deflated())

  require triangle.has(border), border.joins(from, to), triangle.mix_at(spot).total() == whole(1)

  claim triangle.covers(spot)
  claim triangle.part(triangle.mix_at(spot)) is :along(found, _) and found == border

  prove from.deflated().inflated() == from, to.deflated().inflated() == to
  exact.turning_keeps_area(spot, triangle.apex, triangle.gold)
  exact.turning_keeps_area(spot, triangle.gold, triangle.blue)
  exact.turning_keeps_area(spot, triangle.blue, triangle.apex)
  exact.turning_keeps_area(triangle.apex, triangle.gold, triangle.blue)
  exact.turning_keeps_area(triangle.apex, triangle.gold, triangle.apex)
  exact.turning_keeps_area(triangle.gold, triangle.blue, triangle.gold)
  exact.turning_keeps_area(triangle.blue, triangle.apex, triangle.blue)
  prove whole(1).over_phi().sign() == 1, whole(1).over_phi().over_phi().sign() == 1
}

// A child of two parents would have to face itself along its own base.
proof fn has_one_parent(times: Int, one: Triangle, other: Triangle, child: Triangle) {
  require times >= 0, level(times).has(one), level(times).has(other)
  require one.children().has(child), other.children().has(child)

  claim one == other

  base = child.base()
  spot = exact.cut(base.from.deflated(), base.to.deflated())
  has_no_overlap(times, one, other, spot.deflated())
  has_no_overlap(times, other, one, spot.deflated())
  prove spot.deflated().inflated() == spot
  children_fit(
    one,
    one.children().find(child) else 0,
    other,
    other.children().find(child) else 0,
    spot.deflated(),
  )
  covers_its_border(child, base, base.from, base.to)
}
