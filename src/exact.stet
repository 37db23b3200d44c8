// The plane with no rounding and no overflow, for claims. None of this is in the built program.
import ./lattice { Point }

// A whole number plus a whole multiple of the golden ratio φ. Since φ² is φ + 1, these can be
// added, multiplied, and even divided by φ.
pub spec data Number { ones: Int, phis: Int }

pub spec fn whole(ones: Int) -> Number { Number { ones, phis: 0 } }

pub spec fn Number.plus(self, other: Number) -> Number {
  Number { ones: @ones + other.ones, phis: @phis + other.phis }
}

pub spec fn Number.minus(self, other: Number) -> Number {
  Number { ones: @ones - other.ones, phis: @phis - other.phis }
}

pub spec fn Number.times_phi(self) -> Number { Number { ones: @phis, phis: @ones + @phis } }

// So many steps at 0°, and so many at 36°. Every corner is such a place, and there are others as
// close as you like to any spot in the plane.
pub spec data Place { x: Number, y: Number }

// A step at 72° is (-1, φ), and one at 108° is (-φ, φ).
pub spec fn place(point: Point) -> Place {
  Place {
    x: Number { ones: point.a - point.c, phis: -point.d },
    y: Number { ones: point.b, phis: point.c + point.d },
  }
}

pub spec fn Place.plus(self, other: Place) -> Place {
  Place { x: @x.plus(other.x), y: @y.plus(other.y) }
}

pub spec fn Place.minus(self, other: Place) -> Place {
  Place { x: @x.minus(other.x), y: @y.minus(other.y) }
}

pub spec fn Place.inflated(self) -> Place { Place { x: @x.times_phi(), y: @y.times_phi() } }

// Two corners are the same place just when they have the same coordinates.
pub proof fn has_one_name(one: Point, other: Point) {
  claim (place(one) == place(other)) == (one == other)
}
