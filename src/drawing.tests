// These tests read the drawing back, to check what the setter really lays from.
import ./counts { Counts }
import ./floor { lay }
import ./picture { Element, named, numbers_in }
import ./polygon { Region }
import ./samples { Sample, nudged, position_of }

fn drawn(sample: Sample, x: i16, y: i16) -> (Floor, List<Element>) {
  floor = lay(sample.job(250.0), nudged(position_of(x, y)))
  view = View.fitting(floor, corner: vec2(0.0, 0.0), size: 900.0)
  (floor, picture.elements(view.draw(floor).xml()))
}

// The page is upside down, so reversing the corners makes them go the right way again.
fn regions(page: [Element], id: Str) -> List<Region> {
  page.filter_map(element => {
    if element.group != id or element.name is not "polygon" | "path" { return none }
    drawn = element.region()
    Region { outline: drawn.outline.reversed(), holes: drawn.holes.map(hole => hole.reversed()) }
  })
}

// Each cut tile is a group of pieces. The first that's found is the one with the id, around them.
fn groups_in(page: [Element], id: Str) -> Int { named(page, "g", id).size - 1 }

// The walls, less the obstacles.
fn floor_in(page: [Element]) -> Region {
  holes = regions(page, "obstacles").map(obstacle => obstacle.outline)
  Region { outline: regions(page, "walls")[0].outline, holes }
}

test "the drawing has the tiles that were counted" (sample: Sample, x: i16, y: i16) {
  (floor, page) = drawn(sample, x, y)
  counts = Counts(floor)
  expect regions(page, "whole-thick").size == counts.thick.whole
  expect regions(page, "whole-thin").size == counts.thin.whole
  expect groups_in(page, "cut-thick") == counts.thick.cut
  expect groups_in(page, "cut-thin") == counts.thin.cut
  expect regions(page, "slivers").size == counts.slivers
  expect named(page, "circle", "sliver-rings").size == counts.slivers
}

test "the drawn tiles fill the drawn room, which is on the page" (sample: Sample, x: i16, y: i16) {
  (_, page) = drawn(sample, x, y)
  room = floor_in(page)
  var area = 0.0, perimeter = 0.0
  for id in ["whole-thick", "whole-thin", "cut-thick", "cut-thin"] {
    for shape in regions(page, id) { area += shape.area() }
  }

  for border in room.borders() {
    for i, corner in border {
      perimeter += (border[(i + 1) % border.size] - corner).length()
    }
  }

  // Rounding moves a corner by less than 0.1.
  expect area.is_near(room.area(), 0.1 * perimeter)
  expect room.outline.all(corner => 0.0 <= corner.x <= 900.0 and 0.0 <= corner.y <= 900.0)
}

test "in the room, each arc ends just where one of its color begins" (
  sample: Sample,
  x: i16,
  y: i16,
) {
  (_, page) = drawn(sample, x, y)
  room = floor_in(page)
  for color in Color.all {
    var ends = Map<Text, Int>()
    for path in named(page, "path", "{color.name}-arcs") {
      [from, _, _, _, _, to] = path.get("d").words().list() else panic("it's one arc")
      ends.increment(from.trim_prefix("M"))
      ends.increment(to)
    }

    expect not ends.is_empty()
    for end, count in ends {
      [across, down] = numbers_in(end)[..] else panic("it's a pair")
      spot = vec2(across, down)
      is_at_wall = room.borders().any(border => polygon.outline_is_within(border, 0.2, spot))
      if room.contains(spot) and not is_at_wall { expect count == 2 }
    }
  }
}
