// Draws a floor from above, as SVG elements.
import markup
import vectors { vec2 }
import ./fitting { Sliver }
import ./floor { Floor }
import ./halves { Kind }
import ./polygon { Region, Spot }
import ./site { Site }
import ./tiles { Arc, Color }

pub const ink = "#2b2a28"
pub const sliver_fill = "#e0302a"
pub const obstacle_fill = "#999999"

pub table fill(kind: Kind, is_whole: Bool) -> Str {
  :thick | true  => "#ecd9b0"
  :thick | false => "#f9f2e2"
  :thin  | true  => "#8fb8b4"
  :thin  | false => "#d3e4e2"
}

table stroke(color: Color) -> Str {
  :gold => "#c9800f"
  :blue => "#1f4a85"
}

// Where the pattern goes on the page. Its y axis points up, and the page's points down.
pub type View {
  top_left: Spot,           // in the pattern
  on_page: Spot,            // where that spot goes
  pub readonly scale: F64,  // the length of a tile's side on the page
  pub readonly height: F64,
  decimals: Int,
}

// Fits all of the tiles, offcuts included, into a square, at its top and centered across it.
pub fn View.fitting(floor: Floor, corner: Spot, size: F64) -> View {
  var low = floor.site.outline[0], high = floor.site.outline[0]
  for laid in floor.tiles {
    for spot in laid.tile.shape() {
      low = low.min(spot)
      high = high.max(spot)
    }
  }

  extent = high - low
  scale = size / extent.max_abs_component()
  View {
    top_left: vec2(low.x, high.y),
    on_page: corner + vec2((size - extent.x * scale) / 2.0, 0.0),
    scale,
    height: extent.y * scale,
    // However large the floor, it can be zoomed to a thousandth of a tile's side.
    decimals: (3.0 - scale.log10()).ceil().to_int() else panic("a floor has some extent"),
  }
}

pub fn View.place(self, spot: Spot) -> Spot {
  @on_page + vec2(spot.x - @top_left.x, @top_left.y - spot.y).scale(@scale)
}

// Writes a length that's in tile sides.
fn View.length(self, sides: F64) -> Text { (sides * @scale).to_fixed(@decimals) }

// Lines grow with the tiles only up to a point, or a floor of a few large tiles would be all ink.
pub fn View.line_width(self, sides: F64) -> Text {
  (sides * min(@scale, 70.0)).to_fixed(@decimals + 1)
}

fn View.pair(self, spot: Spot) -> Text {
  placed = @place(spot)
  "{placed.x.to_fixed(@decimals)},{placed.y.to_fixed(@decimals)}"
}

fn View.polygon(self, corners: [Spot]) -> Html {
  points = corners.map(corner => @pair(corner)).join(" ")
  "<polygon points=\"{points}\"/>\n"
}

// Rounding can turn a thin hole inside out, so it isn't known by the way that it goes around.
fn View.region(self, region: Region) -> Html {
  if region.holes.is_empty() { return @polygon(region.outline) }

  loops = region.borders().map(border => "M{border.map(corner => @pair(corner)).join(" L")} Z")
  "<path fill-rule=\"evenodd\" clip-rule=\"evenodd\" d=\"{loops.join(" ")}\"/>\n"
}

fn View.arc(self, arc: Arc) -> Html {
  radius = @length(F64(arc.radius) / 4.0)
  from = @pair(arc.from.place().scale(0.25))
  to = @pair(arc.to.place().scale(0.25))
  "<path d=\"M{from} A{radius},{radius} 0 0 0 {to}\"/>\n"
}

// The walls go under the tiles, so that only the outer half of their line shows, and it can't hide
// a sliver. It's thinner where the tiles are small, or it would hide their offcuts. The obstacles
// go under the tiles too, with their gray under the offcuts.
pub fn View.draw(self, floor: Floor) -> Html {
  room = @polygon(floor.site.outline)
  wall_width = min(7.0 / @scale, 0.3)
  offcuts = floor.tiles.filter(laid => laid.fit is :cut(_)).map(laid => @polygon(laid.tile.shape()))
  """
    <clipPath id="room">{@region(floor.site.region())}</clipPath>
    {@obstacles(floor)}<g id="offcuts" fill="none" stroke="#c4c0b8" stroke-width="{@line_width(0.015)}" stroke-linejoin="round">
    {offcuts}</g>
    <g id="walls" fill="none" stroke="{ink}" stroke-width="{@length(wall_width)}">{room}</g>
    {@obstacle_edges(floor, wall_width)}<g stroke="#5c564c" stroke-width="{@line_width(0.02)}" stroke-linejoin="round">
    {Kind.all.map(kind => @tiles(floor, kind))}{@slivers(floor)}</g>
    <g clip-path="url(#room)" fill="none" stroke-width="{@line_width(0.07)}">
    {Color.all.map(color => @arcs(floor, color))}</g>
    {@sliver_rings(floor)}
    """
}

fn View.obstacles(self, floor: Floor) -> Html {
  if floor.site.obstacles.is_empty() { return "" }

  shapes = floor.site.obstacles.map(obstacle => @polygon(obstacle.outline))
  "<g id=\"obstacles\" fill=\"{obstacle_fill}\">\n{shapes}</g>\n"
}

// A pipe's edge is thinner than a wall's, or it would be all ink.
fn View.obstacle_edges(self, floor: Floor, wall_width: F64) -> Html {
  if floor.site.obstacles.is_empty() { return "" }

  var edges = List<Html>()
  for obstacle in floor.site.obstacles {
    width = @length(min(wall_width, polygon.breadth(obstacle.outline) / 2.0))
    edges.push("<g stroke-width=\"{width}\">{@polygon(obstacle.outline)}</g>")
  }

  "<g id=\"obstacle-edges\" fill=\"none\" stroke=\"{ink}\">\n{edges}</g>\n"
}

fn View.tiles(self, floor: Floor, kind: Kind) -> Html {
  var whole = List<Html>(), cut = List<Html>()
  for laid in floor.tiles {
    if laid.tile.kind() != kind { continue }
    match laid.fit {
      :whole => whole.push(@polygon(laid.tile.shape()))
      :cut(pieces) => cut.push("<g>{pieces.map(piece => @region(piece.region))}</g>")
    }
  }

  """
    <g id="whole-{kind.name}" fill="{fill(kind, true)}">
    {whole}</g>
    <g id="cut-{kind.name}" fill="{fill(kind, false)}">
    {cut}</g>

    """
}

fn View.slivers(self, floor: Floor) -> Html {
  shapes = floor.slivers().map(sliver => @region(sliver.region))
  "<g id=\"slivers\" fill=\"{sliver_fill}\">\n{shapes}</g>\n"
}

// A sliver may be too fine to see, so each gets a ring.
fn View.sliver_rings(self, floor: Floor) -> Html {
  var rings = List<Html>()
  for sliver in floor.slivers() {
    middle = @place(ring_center(sliver, floor.site))
    (x, y) = (middle.x.to_fixed(@decimals), middle.y.to_fixed(@decimals))
    rings.push("<circle cx=\"{x}\" cy=\"{y}\" r=\"{@length(0.3)}\"/>\n")
  }

  """
    <g id="sliver-rings" fill="none" stroke="{sliver_fill}" stroke-width="{@line_width(0.035)}">
    {rings}</g>
    """
}

// The middle of a sliver that wraps around an obstacle may be on the obstacle, or on another piece.
fn ring_center(sliver: Sliver, site: Site) -> Spot {
  middle = polygon.middle(sliver.region.outline)
  is_astray = not sliver.region.contains(middle) and site.any_obstacle_cuts(sliver.tile)
  if is_astray { sliver.region.inner_spot() } else { middle }
}

fn View.arcs(self, floor: Floor, color: Color) -> Html {
  var paths = List<Html>()
  for laid in floor.tiles {
    for arc in laid.tile.arcs() {
      if arc.color == color { paths.push(@arc(arc)) }
    }
  }

  "<g id=\"{color.name}-arcs\" stroke=\"{stroke(color)}\">\n{paths}</g>\n"
}
