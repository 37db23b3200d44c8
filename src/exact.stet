// The plane with no rounding and no overflow, for claims. None of this is in the built program.
import ./lattice { Direction, Point, step, turn }

// A whole number plus a whole multiple of the golden ratio φ. Since φ² is φ + 1, these can be
// added, multiplied, and even divided by φ.
pub spec data Number { ones: Int, phis: Int }

pub spec fn whole(ones: Int) -> Number { Number { ones, phis: 0 } }

pub spec fn Number.plus(self, other: Number) -> Number {
  Number { ones: @ones + other.ones, phis: @phis + other.phis }
}

pub spec fn Number.minus(self, other: Number) -> Number {
  Number { ones: @ones - other.ones, phis: @phis - other.phis }
}

pub spec fn Number.times_phi(self) -> Number { Number { ones: @phis, phis: @ones + @phis } }

pub spec fn Number.over_phi(self) -> Number { Number { ones: @phis - @ones, phis: @ones } }

pub spec fn Number.times(self, other: Number) -> Number {
  Number {
    ones: @ones * other.ones + @phis * other.phis,
    phis: @ones * other.phis + @phis * other.ones + @phis * other.phis,
  }
}

// Multiplying by φ keeps a number's sign, and sooner or later gives both of its parts that sign.
pub spec fn Number.sign(self) -> Int {
  decreases @discord()

  claim -1 <= result <= 1, (result == 0) == (self == whole(0))

  if @discord() > 0 { return @times_phi().sign() }
  if @ones + @phis > 0 { 1 } else if @ones + @phis < 0 { -1 } else { 0 }
}

// How far apart the parts are, if their signs disagree.
spec fn Number.discord(self) -> Int {
  if @ones < 0 < @phis { @phis - @ones } else if @phis < 0 < @ones { @ones - @phis } else { 0 }
}

pub proof fn scaling_keeps_the_sign(number: Number) {
  claim number.times_phi().sign() == number.sign(), number.over_phi().sign() == number.sign()
}

pub proof fn opposites_differ(one: Number, other: Number) {
  require one.plus(other) == whole(0)
  decreases one.discord()

  claim one.sign() == -other.sign()

  if one.discord() > 0 { opposites_differ(one.times_phi(), other.times_phi()) }
}

pub proof fn adding_keeps_the_sign(one: Number, other: Number) {
  require one.sign() >= 0, other.sign() >= 0
  decreases one.discord() + other.discord()

  claim one.plus(other).sign() == max(one.sign(), other.sign())

  if one.discord() + other.discord() > 0 {
    adding_keeps_the_sign(one.times_phi(), other.times_phi())
  }
}

// So many steps at 0°, and so many at 36°. Every corner is such a place, and there are others as
// close as you like to any spot in the plane.
pub spec data Place { x: Number, y: Number }

// A step at 72° is (-1, φ), and one at 108° is (-φ, φ).
pub spec fn place(point: Point) -> Place {
  Place {
    x: Number { ones: point.a - point.c, phis: -point.d },
    y: Number { ones: point.b, phis: point.c + point.d },
  }
}

pub spec fn Place.plus(self, other: Place) -> Place {
  Place { x: @x.plus(other.x), y: @y.plus(other.y) }
}

pub spec fn Place.minus(self, other: Place) -> Place {
  Place { x: @x.minus(other.x), y: @y.minus(other.y) }
}

pub spec fn Place.inflated(self) -> Place { Place { x: @x.times_phi(), y: @y.times_phi() } }
pub spec fn Place.deflated(self) -> Place { Place { x: @x.over_phi(), y: @y.over_phi() } }

// Where a line is divided in the golden ratio, once it's inflated. Its longer part comes first.
pub spec fn cut(from: Place, to: Place) -> Place { from.inflated().plus(to.minus(from)) }

// A triangle's area, in thin halves. It's negative if the corners go clockwise.
pub spec fn area(a: Place, b: Place, c: Place) -> Number {
  opaque

  (one, other) = (b.minus(a), c.minus(a))
  one.x.times(other.y).minus(one.y.times(other.x))
}

pub proof fn mirroring_negates_area(a: Place, b: Place, c: Place) {
  about area(a, b, c)

  claim area(a, b, c).plus(area(a, c, b)) == whole(0)
}

pub proof fn turning_keeps_area(a: Place, b: Place, c: Place) {
  claim area(a, b, c) == area(b, c, a), area(a, b, c) == area(c, a, b)
}

pub proof fn inflating_scales_area(a: Place, b: Place, c: Place) {
  claim area(a.inflated(), b.inflated(), c.inflated()) == area(a, b, c).times_phi().times_phi()

  unfold area(a, b, c)
}

pub proof fn cutting_mixes_areas(a: Place, b: Place, from: Place, to: Place) {
  about area(a, b, cut(from, to))

  claim area(a, b, cut(from, to))
    == area(a, b, from.inflated()).over_phi().plus(area(a, b, to.inflated())).over_phi()
}

// Two corners are the same place just when they have the same coordinates.
pub proof fn has_one_name(one: Point, other: Point) {
  claim (place(one) == place(other)) == (one == other)
}

// These places are the real ones: the steps on either side of a step add up to φ times it.
claim every direction: Direction {
  place(step(direction)).inflated()
    == place(step(turn(direction, 1))).plus(place(step(turn(direction, -1))))
}
