// These tests read the drawing back, to check what the setter really lays from.
import ./counts { Counts }
import ./floor { lay }
import ./picture
import ./polygon { Region }
import ./samples { Sample, nudged, position_of }

fn drawn(sample: Sample, x: i16, y: i16) -> (Floor, Text) {
  floor = lay(sample.job(250.0), nudged(position_of(x, y)))
  (floor, View.fitting(floor, corner: vec2(0.0, 0.0), size: 900.0).draw(floor).xml())
}

// Returns what's in the group with this id, which may have groups one level below it.
fn group(svg: Str, id: Str) -> Text {
  (_, some(rest)) = svg.cut_text("<g id=\"{id}\"") else panic("the group is there")
  var inside = ""
  for part in rest.split_text("</g>") {
    inside.add(part)
    if not part.contains("<g>") { break }
  }

  inside
}

fn values(elements: Str, attribute: Str) -> List<Text> {
  elements.split_text(" {attribute}=\"").list()[1..].map(rest => copy rest.cut('"').0)
}

fn read_pair(pair: Str) -> Spot {
  [x, y] = pair.split(',').filter_map(number => number.to_float()) else panic("it's a pair")
  vec2(x, y)
}

// The page is upside down, so reversing the corners makes them go the right way again.
fn regions(svg: Str, id: Str) -> List<Region> {
  picture.elements(svg).filter_map(element => {
    if element.group != id or element.name is not "polygon" | "path" { return none }
    drawn = element.region()
    Region { outline: drawn.outline.reversed(), holes: drawn.holes.map(hole => hole.reversed()) }
  })
}

// The walls, less the obstacles.
fn floor_in(svg: Str) -> Region {
  holes = regions(svg, "obstacles").map(obstacle => obstacle.outline)
  Region { outline: regions(svg, "walls")[0].outline, holes }
}

test "the drawing has the tiles that were counted" (sample: Sample, x: i16, y: i16) {
  (floor, svg) = drawn(sample, x, y)
  counts = Counts(floor)
  expect regions(svg, "whole-thick").size == counts.thick.whole
  expect regions(svg, "whole-thin").size == counts.thin.whole
  expect group(svg, "cut-thick").count("<g>") == counts.thick.cut
  expect group(svg, "cut-thin").count("<g>") == counts.thin.cut
  expect regions(svg, "slivers").size == counts.slivers
  expect group(svg, "sliver-rings").count("<circle") == counts.slivers
}

test "the drawn tiles fill the drawn room, which is on the page" (sample: Sample, x: i16, y: i16) {
  (_, svg) = drawn(sample, x, y)
  room = floor_in(svg)
  var area = 0.0, perimeter = 0.0
  for id in ["whole-thick", "whole-thin", "cut-thick", "cut-thin"] {
    for shape in regions(svg, id) { area += shape.area() }
  }

  for border in room.borders() {
    for i, corner in border {
      perimeter += (border[(i + 1) % border.size] - corner).length()
    }
  }

  // Rounding moves a corner by less than 0.1.
  expect area.is_near(room.area(), 0.1 * perimeter)
  expect room.outline.all(corner => 0.0 <= corner.x <= 900.0 and 0.0 <= corner.y <= 900.0)
}

test "in the room, each arc ends just where one of its color begins" (
  sample: Sample,
  x: i16,
  y: i16,
) {
  (_, svg) = drawn(sample, x, y)
  room = floor_in(svg)
  for color in Color.all {
    var ends = Map<Text, Int>()
    for path in values(group(svg, "{color.name}-arcs"), "d") {
      [from, _, _, _, _, to] = path.words().list() else panic("it's one arc")
      ends.increment(from.trim_prefix("M"))
      ends.increment(to)
    }

    expect not ends.is_empty()
    for end, count in ends {
      spot = read_pair(end)
      is_at_wall = room.borders().any(border => polygon.outline_is_within(border, 0.2, spot))
      if room.contains(spot) and not is_at_wall { expect count == 2 }
    }
  }
}
