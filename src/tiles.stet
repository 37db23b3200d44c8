// Whole rhombuses, and the arcs that are drawn on them.
import ./exact { Place }
import ./halves { Edge, Half, Kind }
import ./lattice { Direction, Point, step }
import ./penrose { Border, Triangle }
import ./polygon { Spot }

part proofs/tiles

// Two halves that face each other across their base.
pub type Tile { left: Half, right: Half }
  where left.kind == right.kind
    and not left.is_mirrored
    and right.is_mirrored
    and left.gold_corner() == right.gold_corner()
    and left.blue_corner() == right.blue_corner()

// Joins two halves that have the same base.
pub fn Tile.join(one: Half, other: Half) -> Tile {
  if one.is_mirrored { Tile { left: other, right: one } } else { Tile { left: one, right: other } }
}

pub fn Tile.kind(self) -> Kind { @left.kind }

pub spec fn Tile.has_half(self, half: Triangle) -> Bool {
  half == @left.triangle() or half == @right.triangle()
}

pub spec fn Tile.is_in_level(self, level: Int) -> Bool {
  level >= 0 and @left.is_in_level(level) and @right.is_in_level(level)
}

pub spec fn Tile.halves(self) -> [Triangle] { [@left.triangle(), @right.triangle()] }

// The tiles have no half in common, and at this spot their halves at most meet edge to edge.
pub spec fn Tile.fits_at(self, other: Tile, spot: Place) -> Bool {
  every half in @halves() {
    every other_half in other.halves() { half != other_half and half.fits_at(other_half, spot) }
  }
}

// The corners go counterclockwise.
pub fn Tile.corners(self) -> [Point; 4] {
  spec left = @left.triangle()
  spec right = @right.triangle()
  claim exact.place(result[0]) == left.apex, exact.place(result[1]) == left.gold
  claim exact.place(result[2]) == right.apex, exact.place(result[3]) == left.blue

  [@left.apex, @left.gold_corner(), @right.apex, @left.blue_corner()]
}

pub fn Tile.shape(self) -> [Spot; 4] {
  corners = @corners()
  [corners[0].place(), corners[1].place(), corners[2].place(), corners[3].place()]
}

// Returns the middle of a tile's shape, which is halfway along a diagonal.
pub fn middle_of(shape: [Spot; 4]) -> Spot { shape[0].mix(shape[2], 0.5) }

pub spec fn Tile.borders(self) -> [Border] {
  (left, right) = (@left.triangle(), @right.triangle())
  [left.gold_leg(), right.gold_leg(), right.blue_leg(), left.blue_leg()]
}

pub fn Tile.edges(self) -> [Edge; 4] {
  claim every i, edge in result { edge.border() == @borders()[i] }

  [@left.gold_leg(), @right.gold_leg(), @right.blue_leg(), @left.blue_leg()]
}

// Whether one of its edges runs from this corner for one side along the x axis.
pub spec fn Tile.has_edge_right_from(self, left: Point) -> Bool {
  @edges().any(edge => edge.left_end() == left)
}

pub type Color = gold | blue

// An arc around one of a tile's corners, which runs counterclockwise from one edge to the next.
// Its lengths are in quarters of a side, so that its ends have exact coordinates too.
pub data Arc { color: Color, radius: Int, from: Point, to: Point }

fn arc_around(corner: Point, color: Color, radius: Int, from: Point, to: Point) -> Arc {
  Arc {
    color,
    radius,
    from: corner.times(4).plus(from.minus(corner).times(radius)),
    to: corner.times(4).plus(to.minus(corner).times(radius)),
  }
}

pub fn Tile.arcs(self) -> [Arc; 2] {
  gold_radius = if @kind() == :thick { 3 } else { 1 }
  [
    arc_around(@left.gold_corner(), :gold, gold_radius, from: @right.apex, to: @left.apex),
    arc_around(@left.blue_corner(), :blue, 1, from: @left.apex, to: @right.apex),
  ]
}

// A tile has four sides of one step each, and its corners turn by its kind's angle.
pub proof fn is_a_rhombus(tile: Tile) {
  spec corners = tile.corners()
  spec first = tile.left.toward_gold
  spec second = lattice.turn(first, if tile.kind() == :thick { 3 } else { 1 })

  claim corners[1].minus(corners[0]) == step(first) and corners[2].minus(corners[3]) == step(first)
  claim corners[3].minus(corners[0]) == step(second)
    and corners[2].minus(corners[1]) == step(second)
}

// Whether an arc of this color ends on the edge, three quarters of the way along it.
pub fn Tile.has_arc_across(self, edge: Edge, color: Color) -> Bool {
  crossing = edge.from.plus(edge.to.times(3))
  @arcs().any(arc => arc.color == color and (arc.from == crossing or arc.to == crossing))
}

// Where two tiles match along an edge, arcs of one color meet there from both sides.
pub proof fn arcs_continue(one: Tile, other: Tile, edge: Edge) {
  require one.edges().has(edge), other.edges().has(edge.facing())

  claim (one.has_arc_across(edge, :gold) and other.has_arc_across(edge, :gold))
    or (one.has_arc_across(edge, :blue) and other.has_arc_across(edge, :blue))

  has_the_marked_arc(one, edge)
  has_the_marked_arc(other, edge.facing())
}
