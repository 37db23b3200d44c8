// Half rhombuses, and the rule that subdivides them.
//
// Subdividing a half also enlarges it by the golden ratio. So the legs of every half are one step
// long, at any level, and all corners have whole-number coordinates.
import ./exact
import ./lattice { Direction, Point, step, turn }
import ./penrose { Border, Triangle }

// A half's angle between its legs is in tenths of a full turn.
pub table Kind | apex_angle: Int {
  thick        | 3
  thin         | 1
}

// An isosceles triangle. Its legs run from the apex to the corners that the tile's gold and blue
// arcs go around. Its base joins those two, and is where the rhombus was halved.
pub data Half {
  kind: Kind,
  apex: Point,
  toward_gold: Direction,
  is_mirrored: Bool,  // whether the apex, the gold corner and the blue corner go clockwise
}

// Turns from the gold leg toward the blue one.
fn Half.direction(self, tenths: Int) -> Direction {
  turn(@toward_gold, if @is_mirrored { -tenths } else { tenths })
}

pub fn Half.gold_corner(self) -> Point { @apex.plus(step(@toward_gold)) }
pub fn Half.blue_corner(self) -> Point { @apex.plus(step(@direction(@kind.apex_angle))) }

// The textbook's triangle that this half stands for.
pub spec fn Half.triangle(self) -> Triangle {
  apex = exact.place(@apex)
  Triangle {
    kind: @kind,
    apex,
    gold: apex.plus(exact.place(step(@toward_gold))),
    blue: apex.plus(exact.place(step(@direction(@kind.apex_angle)))),
    is_mirrored: @is_mirrored,
  }
}

pub spec fn Half.is_in_level(self, level: Int) -> Bool { penrose.level(level).has(@triangle()) }

// Returns the halves that fill this one, once it's been inflated about the origin.
pub fn Half.subdivided(self) -> List<Half> {
  claim result.size == @triangle().children().size
  claim every n, child in result { child.triangle() == @triangle().children()[n] }

  gold = @gold_corner().inflated()
  match @kind {
    :thin => {
      on_gold_leg = @apex.inflated().plus(step(@toward_gold))
      [
        @child(:thin, @blue_corner().inflated(), 7, is_flipped: false),
        @child(:thick, on_gold_leg, 2, is_flipped: false),
      ]
    }
    :thick => {
      on_gold_leg = gold.minus(step(@toward_gold))
      on_base = @apex.inflated().plus(step(@direction(2)))
      [
        @child(:thick, on_base, 4, is_flipped: false),
        @child(:thick, on_gold_leg, 3, is_flipped: true),
        @child(:thin, on_base, 8, is_flipped: true),
      ]
    }
  }
}

fn Half.child(self, kind: Kind, apex: Point, tenths: Int, is_flipped: Bool) -> Half {
  Half { kind, apex, toward_gold: @direction(tenths), is_mirrored: @is_mirrored != is_flipped }
}

// The color of the arc that crosses an edge, or the kind of rhombus that it halves.
pub type Mark = gold | blue | thick_base | thin_base

// An edge with Penrose's matching mark. Two halves may share an edge only if they give it the same
// mark and the same direction.
pub data Edge {
  mark: Mark,
  from: Point,
  to: Point,
  is_on_left: Bool,  // which side of the edge its half is on
}

pub spec fn Edge.border(self) -> Border {
  Border { mark: @mark, from: exact.place(@from), to: exact.place(@to), is_on_left: @is_on_left }
}

// Returns the edge that a half on the other side has to have.
pub fn Edge.facing(self) -> Edge { Edge { ..self, is_on_left: not @is_on_left } }

// Returns none unless it's a tile's edge that's parallel to the x axis.
pub fn Edge.left_end(self) -> Point? {
  claim if result is some(left) {
    right = if left == @from { @to } else { @from }
    (left == @from or left == @to)
      and right.a == left.a + 1
      and (right.b, right.c, right.d) == (left.b, left.c, left.d)
  }

  if @to.minus(@from) == step(0) { return @from }
  if @from.minus(@to) == step(0) { @to } else { none }
}

pub fn Half.gold_leg(self) -> Edge {
  claim result.border() == @triangle().gold_leg()

  match @kind {
    :thin => Edge { mark: :gold, from: @apex, to: @gold_corner(), is_on_left: not @is_mirrored }
    :thick => Edge { mark: :gold, from: @gold_corner(), to: @apex, is_on_left: @is_mirrored }
  }
}

pub fn Half.blue_leg(self) -> Edge {
  claim result.border() == @triangle().blue_leg()

  Edge { mark: :blue, from: @apex, to: @blue_corner(), is_on_left: @is_mirrored }
}

pub fn Half.base(self) -> Edge {
  claim result.border() == @triangle().base()

  mark: Mark = if @kind == :thick { :thick_base } else { :thin_base }
  Edge { mark, from: @gold_corner(), to: @blue_corner(), is_on_left: not @is_mirrored }
}

pub fn Half.has_edge(self, edge: Edge) -> Bool {
  edge == @gold_leg() or edge == @blue_leg() or edge == @base()
}

pub proof fn is_fixed_by_its_base(one: Half, other: Half) {
  require one.triangle().base() == other.triangle().base()

  claim one.triangle() == other.triangle()
}
