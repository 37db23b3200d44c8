import ./lattice { golden_ratio }

fn each_half() -> Half {
  Half {
    kind: each(Kind.all),
    apex: Point { a: 3, b: -1, c: 4, d: 2 },
    toward_gold: each(0..10),
    is_mirrored: each(false, true),
  }
}

fn Half.area(self) -> F64 {
  @gold_corner().minus(@apex).place().cross(@blue_corner().minus(@apex).place()).abs() / 2.0
}

test "a thin half makes two halves, and a thick one three" {
  half = each_half()
  kinds = half.subdivided().map(child => child.kind.name).sorted().join(" ")
  expect kinds == if half.kind == :thin { "thick thin" } else { "thick thick thin" }
}

test "the children have all of their inflated parent's area" {
  half = each_half()
  var area = 0.0
  for child in half.subdivided() { area += child.area() }
  expect area.is_near(half.area() * golden_ratio * golden_ratio, 1e-12)
}

// The proofs take `is_on_left` at its word.
test "an edge knows which side its half is on" {
  half = each_half()
  middle = half.apex.plus(half.gold_corner()).plus(half.blue_corner()).place().scale(1.0 / 3.0)
  for edge in [half.gold_leg(), half.blue_leg(), half.base()] {
    along = edge.to.minus(edge.from).place()
    expect edge.is_on_left == (along.cross(middle - edge.from.place()) > 0.0)
  }
}
