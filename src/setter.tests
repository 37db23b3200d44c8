// These tests measure the finished plan as the setter would. They know only what he entered and
// what's on the page, and use none of the floor, the view or the colors that it was drawn from.
import vectors { vec2 }
import ./fitting { Percent }
import ./job { Job }
import ./outcome { Outcome }
import ./picture { Element, brightness, numbers_in }
import ./plan
import ./polygon { Polygon, Region, Spot }
import ./room { Corner, Room }
import ./samples { Across, Sample, Star, Up, with_stars, with_start }
import ./search
import ./summary

// The speck is too small on its page to take the scale from.
type Measurable = Sample where it != :speck
type TenthsOfMillimeters = Int where 2500 <= it <= 7000

data Entry {
  sample: Measurable,
  first_corner: u8,
  side: TenthsOfMillimeters,
  sliver_percent: Percent,
  seed: i16,
  start: (Across, Up)?,
}

data Sheet {
  job: Job,
  elements: List<Element>,
  first_corner: Spot,  // on the page
  scale: F64,          // the length of a millimeter on the page
}

fn Entry.sheet(self) -> Sheet {
  var job = Job { ..@sample.job(F64(@side) / 10.0), sliver_percent: @sliver_percent }
  if @start is some((right, up)) { job = with_start(job, right, up) }

  corners = job.room.corners
  first = Int(@first_corner) % corners.size
  room = Room(corners[first..] + corners[..first], job.room.obstacles) catch e {
    panic("it's the same room: {e}")
  }

  sheet_for(Job { ..job, room }, @seed)
}

fn sheet_for(job: Job, seed: Int) -> Sheet {
  sheet_of(job, search.choose(job, search.positions(seed, 2)), seed)
}

fn sheet_of(job: Job, choice: search.Choice, seed: Int) -> Sheet {
  elements = picture.elements(plan.svg(Outcome(job, choice, seed)))

  walls = elements.first_where(element => element.group == "walls" and element.name == "polygon")
  drawn = walls?.points() else panic("the walls are drawn")
  Sheet { job, elements, first_corner: drawn[0], scale: span(drawn) / span(corners_of(job)) }
}

fn spots_of(corners: [Corner]) -> Polygon {
  corners.map(corner => vec2(F64(corner.x), F64(corner.y)))
}

fn corners_of(job: Job) -> Polygon { spots_of(job.room.corners) }

// The room less its obstacles, as they were entered.
fn Sheet.floor(self) -> Region {
  Region { outline: corners_of(@job), holes: @job.room.obstacles.map(each => spots_of(each)) }
}

fn span(corners: [Spot]) -> F64 {
  corners.map(corner => (corner - corners[0]).length()).max_by(length => length) else 0.0
}

// Returns a spot of the page in the outline's own millimeters, where y runs up.
fn Sheet.measure(self, spot: Spot) -> Spot {
  away = (spot - @first_corner).scale(1.0 / @scale)
  corners_of(@job)[0] + vec2(away.x, -away.y)
}

fn Sheet.outline(self, shape: Element) -> Polygon { shape.points().map(spot => @measure(spot)) }

fn Sheet.region(self, shape: Element) -> Region {
  holes = shape.region().holes.map(hole => hole.map(spot => @measure(spot)))
  Region { outline: @outline(shape), holes }
}

// The page is rounded to a thousandth of a side, and so are the corners that give its scale.
fn Sheet.slack(self) -> F64 { @job.side / 250.0 }

fn Sheet.is_at(self, one: Spot, other: Spot) -> Bool { (one - other).length() <= @slack() }

fn Sheet.is_on(self, spot: Spot, shape: [Spot]) -> Bool {
  polygon.contains(shape, spot) or polygon.outline_is_within(shape, @slack(), spot)
}

// A speck may be rounded to one point, which has no sides to measure to.
fn Sheet.is_at_border(self, spot: Spot, region: Region) -> Bool {
  @is_at(spot, region.outline[0])
    or region.borders().any(border => polygon.outline_is_within(border, @slack(), spot))
}

fn Sheet.named(self, name: Str, group: Str) -> List<Element> {
  picture.named(@elements, name, group)
}

fn Sheet.only(self, name: Str, group: Str) -> Element {
  [element] = @named(name, group)[..] else panic("{group} has one {name}")
  element
}

type Shape = thick | thin

// Returns none unless it's one of the two rhombuses, with the side that was entered.
fn Sheet.shape_of(self, corners: [Spot]) -> Shape? {
  if corners.size != 4 { return none }
  for i, corner in corners {
    if not (corners[(i + 1) % 4] - corner).length().is_near(@job.side, @slack()) { return none }
  }

  // A rhombus has the area of a square times the sine of its angle.
  degrees = (polygon.area(corners) / (@job.side * @job.side)).asin().to_degrees()
  if degrees.is_near(72.0, 1.5) {
    :thick
  } else if degrees.is_near(36.0, 0.5) {
    :thin
  } else {
    none
  }
}

// What the key says that a color means.
data Swatch { color: Text, shape: Shape, is_whole: Bool, count: Int }

fn Sheet.swatches(self) -> List<Swatch> {
  @named("polygon", "key").map(swatch => {
    corners = swatch.points()
    (width, height) = ((corners[2] - corners[0]).length(), (corners[3] - corners[1]).length())
    label = @named("text", "key").min_by(text => (text.anchor() - swatch.origin).length())
      else panic("the key has words")
    [count, fit] = label.words.words().list() else panic("a swatch has a count beside it")
    expect fit == "whole" or fit == "cut"
    Swatch {
      color: swatch.get("fill"),
      shape: if height > width / 2.0 { :thick } else { :thin },
      is_whole: fit == "whole",
      count: count.to_int() else panic("a count is a number"),
    }
  })
}

// The tiles and pieces on the floor that have this color.
fn Sheet.filled(self, color: Str) -> List<Element> {
  @elements.filter(element => {
    element.name is "polygon" | "path" and element.group != "key" and element.get("fill") == color
  })
}

// The whole tiles, and the cut ones as they were before they were cut.
fn Sheet.rhombuses(self) -> List<Polygon> {
  whole = @swatches().filter(swatch => swatch.is_whole).flat_map(swatch => @filled(swatch.color))
  (whole + @named("polygon", "offcuts")).map(shape => @outline(shape))
}

fn Sheet.tiles_and_pieces(self) -> List<Element> {
  @swatches().flat_map(swatch => @filled(swatch.color))
}

test "the walls are the outline that was entered, to scale and not mirrored" (entry: Entry) {
  sheet = entry.sheet()
  walls = sheet.only("polygon", "walls")
  entered = corners_of(sheet.job)
  expect walls.is_line() and walls.points().size == entered.size
  for i, corner in sheet.outline(walls) { expect sheet.is_at(corner, entered[i]) }

  // A wall's line would hide a fine sliver if it were on top.
  expect sheet.tiles_and_pieces().all(shape => shape.order > walls.order)
}

test "each obstacle is gray and edged, under the tiles, with offcuts outlined on it" (
  entry: Entry,
) {
  sheet = entry.sheet()
  (shapes, edges) = (sheet.named("polygon", "obstacles"), sheet.named("polygon", "obstacle-edges"))
  entered = sheet.floor().holes
  expect shapes.size == entered.size and edges.size == entered.size

  walls = sheet.only("polygon", "walls")
  for i, shape in shapes {
    expect shape.points().size == entered[i].size and edges[i].points() == shape.points()
    for j, corner in sheet.outline(shape) { expect sheet.is_at(corner, entered[i][j]) }

    gray = shape.get("fill")
    expect gray[1..3] == gray[3..5] and gray[3..5] == gray[5..] and 300 < brightness(gray) < 700
    expect edges[i].is_line() and edges[i].get("stroke") == walls.get("stroke")
    expect shape.order < edges[i].order
    expect sheet.tiles_and_pieces().all(piece => piece.order > edges[i].order)
    for offcut in sheet.named("polygon", "offcuts") {
      expect offcut.order > shape.order
        and (brightness(offcut.get("stroke")) - brightness(gray)).abs() > 90
    }
  }
}

test "an island's edge is as wide as the wall's, and a thin screen's leaves some gray" {
  island = sheet_for(Sample.island.job(200.0), seed: 1)
  expect island.only("polygon", "obstacle-edges").get("stroke-width")
    == island.only("polygon", "walls").get("stroke-width")

  // The screen is 12 mm thick, and half of the line shows on each side.
  sheet = sheet_for(Sample.cluttered.job(200.0), seed: 1)
  expect 4.0
    < sheet.named("polygon", "obstacle-edges")[1].number("stroke-width") / sheet.scale
    < 8.0
}

test "the key has the obstacles' gray and their number, if there are any" (entry: Entry) {
  sheet = entry.sheet()
  (shapes, words) =
    (sheet.named("polygon", "obstacles"), sheet.named("text", "key").map(text => text.words))
  if shapes.is_empty() {
    expect not words.has("Obstacles") and sheet.named("rect", "key").is_empty()
    return
  }

  expect words.has("Obstacles") and words.has("{shapes.size} (not tiled)")
  expect shapes.all(shape => shape.get("fill") == sheet.only("rect", "key").get("fill"))
}

test "the heading and every tile have the side that was entered" (entry: Entry) {
  sheet = entry.sheet()
  tenths = if entry.side % 10 == 0 { "" } else { ".{entry.side % 10}" }
  heading = "Tiles of side {entry.side / 10}{tenths} mm."
  expect sheet.named("text", "").any(text => text.words == heading)
  expect sheet.rhombuses().all(corners => sheet.shape_of(corners) is not none)
}

test "a whole tile has the color that the key gives it, and is counted there" (entry: Entry) {
  sheet = entry.sheet()
  swatches = sheet.swatches()
  expect Set.of(swatches.map(swatch => swatch.color)).size == 4
  expect Set.of(swatches.map(swatch => (swatch.shape, swatch.is_whole))).size == 4
  for swatch in swatches.filter(swatch => swatch.is_whole) {
    shapes = sheet.filled(swatch.color)
    expect shapes.size == swatch.count
    expect shapes.all(shape => sheet.shape_of(sheet.outline(shape)) == swatch.shape)

    // The cut tiles of its shape are paler.
    expect swatches.any(
      cut => cut.shape == swatch.shape and brightness(cut.color) > brightness(swatch.color)
    )
  }
}

test "a cut tile has its color and its count too, and an outlined offcut" (entry: Entry) {
  sheet = entry.sheet()
  offcuts = sheet.named("polygon", "offcuts")
  expect offcuts.all(offcut => offcut.is_line() and offcut.get("clip-path") == "")
  for swatch in sheet.swatches().filter(swatch => not swatch.is_whole) {
    uncut = offcuts
      .map(offcut => sheet.outline(offcut))
      .filter(corners => sheet.shape_of(corners) == swatch.shape)
    cut = sheet.filled(swatch.color).group_by(piece => piece.parent).values()
    expect cut.size == swatch.count and uncut.size == swatch.count
    for i, pieces in cut {
      expect pieces.all(piece => sheet.outline(piece).all(spot => sheet.is_on(spot, uncut[i])))
    }
  }
}

test "a spot on the floor is under one tile or piece, and any other isn't" (entry: Entry) {
  sheet = entry.sheet()
  floor = sheet.floor()
  shapes = sheet.tiles_and_pieces()
  expect shapes.all(shape => brightness(shape.get("stroke")) < 400)
  expect shapes.all(shape => shape.number("stroke-width") >= 0.1)

  regions = shapes.map(shape => sheet.region(shape))
  for corners in sheet.rhombuses() + floor.holes {
    for corner in corners {
      spot = corner.mix(polygon.middle(corners), 0.4)
      if sheet.is_at_border(spot, floor) { continue }
      expected = if floor.contains(spot) { 1 } else { 0 }
      expect regions.count(region => region.contains(spot)) == expected
    }
  }
}

test "the floor is on the page, between the heading and the key" (entry: Entry) {
  sheet = entry.sheet()
  [left, top, width, height] = numbers_in(sheet.elements[0].get("viewBox"))[..] else panic("a box")
  expect left == 0.0 and top == 0.0
  heading = sheet.named("text", "").map(text => text.anchor())
  key = sheet.named("text", "key").map(text => text.anchor())
  corners = (sheet.tiles_and_pieces() + sheet.named("polygon", "offcuts")).flat_map(s => s.points())
  expect (heading + key + corners).all(spot => 0.0 < spot.x < width and 0.0 < spot.y < height)
  for corner in corners {
    expect heading.all(spot => spot.y < corner.y) and key.all(spot => spot.y > corner.y + 20.0)
  }
}

data DrawnArc { color: Text, center: Spot, from: Spot, middle: Spot, to: Spot }

// Works out an arc's circle by SVG's rules. Two circles of its radius pass through its ends, and
// its two flags choose between them.
fn Sheet.arc(self, path: Element) -> DrawnArc {
  [x1, y1, radius, radius_y, _, large, sweep, x2, y2] =
    numbers_in(path.get("d"))[..] else panic("it's one arc")
  expect path.get("d").starts_with("M") and path.get("d").contains(" A") and radius == radius_y

  (from, to) = (path.origin + vec2(x1, y1), path.origin + vec2(x2, y2))
  chord = to - from
  toward_center = vec2(-chord.y, chord.x).scale(1.0 / chord.length())
  depth = (radius * radius - chord.length_squared() / 4.0).sqrt()
  center = from.mix(to, 0.5) + toward_center.scale(if large == sweep { -depth } else { depth })
  middle = center + toward_center.scale(if sweep == 1.0 { -radius } else { radius })
  DrawnArc {
    color: path.get("stroke"),
    center: @measure(center),
    from: @measure(from),
    middle: @measure(middle),
    to: @measure(to),
  }
}

fn Sheet.arc_paths(self) -> List<Element> {
  @named("path", "gold-arcs") + @named("path", "blue-arcs")
}

// The corner of a tile that an arc curves around, on its way from one side to the next.
fn Sheet.corner_inside(self, arc: DrawnArc, corners: [Spot]) -> Int? {
  // A short chord magnifies the rounding of an arc's ends.
  at = try corners.find_where(corner => (corner - arc.center).length() <= 3.0 * @slack())
  sides = [(at + 1) % 4, (at + 3) % 4].map(next => [corners[at], corners[next]])
  joins_them = sides.all(side => @is_on(arc.from, side) != @is_on(arc.to, side))
  if joins_them { at } else { none }
}

test "each tile has an arc of each color, around opposite corners" (entry: Entry) {
  sheet = entry.sheet()
  arcs = sheet.arc_paths().map(path => sheet.arc(path))
  rhombuses = sheet.rhombuses()
  expect arcs.size == 2 * rhombuses.size
  for corners in rhombuses {
    inside = arcs.filter(arc => polygon.contains(corners, arc.middle))
    expect inside.size == 2 and inside[0].color != inside[1].color

    around = inside.filter_map(arc => sheet.corner_inside(arc, corners))
    expect around.size == 2 and (around[0] - around[1]).abs() == 2
  }
}

test "an arc that ends on the floor carries on in the same color" (entry: Entry) {
  sheet = entry.sheet()
  floor = sheet.floor()
  ends = sheet.arc_paths()
    .map(path => sheet.arc(path))
    .flat_map(arc => [(arc.from, arc.color), (arc.to, arc.color)].map(end => end))

  for (spot, color) in ends {
    if not floor.contains(spot) or sheet.is_at_border(spot, floor) { continue }

    expect ends.filter(end => sheet.is_at(end.0, spot)).map(end => end.1) == [color, color]
  }
}

test "the arcs show on top of the tiles, as far as the walls and obstacles" (entry: Entry) {
  sheet = entry.sheet()
  clip = sheet.only(if sheet.job.room.obstacles.is_empty() { "polygon" } else { "path" }, "room")
  expect sheet.elements[clip.parent].name == "clipPath"
  expect clip.points() == sheet.only("polygon", "walls").points()
  expect clip.region().holes == sheet.named("polygon", "obstacles").map(shape => shape.points())

  last_tile = sheet.tiles_and_pieces().map(shape => shape.order).max() else panic("there are tiles")
  for path in sheet.arc_paths() {
    expect path.is_line() and path.order > last_tile and path.get("clip-path") == "url(#room)"
    expect path.number("stroke-width") < 0.1 * sheet.job.side * sheet.scale
  }
}

fn Sheet.slivers(self) -> List<Element> { @filled(@only("path", "key").get("fill")) }

test "just the pieces under the given share are in the slivers' color" (entry: Entry) {
  sheet = entry.sheet()
  slivers = sheet.slivers()
  rule = "{slivers.size} (pieces under {entry.sliver_percent}% of a tile)"
  expect sheet.named("text", "key").any(text => text.words == rule)

  var marked = 0
  for swatch in sheet.swatches().filter(swatch => not swatch.is_whole) {
    sine = if swatch.shape == :thick { 0.9510565163 } else { 0.5877852523 }
    for piece in sheet.filled(swatch.color) {
      percent = 100.0 * sheet.region(piece).area() / (sine * sheet.job.side.powi(2))
      is_marked = slivers.any(sliver => {
        sliver.region() == piece.region() and sliver.order > piece.order
      })

      if is_marked { marked += 1 }

      // The page's rounding can carry a piece across the limit.
      if not percent.is_near(F64(entry.sliver_percent), 0.5) {
        expect is_marked == (percent < F64(entry.sliver_percent))
      }
    }
  }

  expect marked == slivers.size
}

test "each sliver has a ring, and nothing else has" (entry: Entry) { check_rings(entry.sheet()) }

test "a sliver has its ring on it, whatever it wraps around" (stars: [Star; 6], seed: i16) {
  job = Job { ..Sample.rectangle.job(400.0), sliver_percent: 100 }
  check_rings(sheet_for(with_stars(job, stars), seed))
}

test "a speck beside an obstacle has its ring, though it's rounded to one point" {
  job = Job { ..Sample.rectangle.job(400.0), sliver_percent: 100 }
  star = Star { x: 1917, y: 256, size: 698, radii: [3, 3, 60, 91, 3] }
  sheet = sheet_for(with_stars(job, [star]), seed: 2)
  expect sheet.slivers().any(sliver => sliver.points().all(spot => spot == sliver.points()[0]))
  check_rings(sheet)
}

test "a frame around a pillar is red, and has its ring on the frame" {
  outline = "-500 -500\n500 -500\n500 500\n-500 500\nobstacle\n-4 0\n-81 -56\n-158 0\n-81 56"
  job = Job { room: Room.read(outline), side: 100.0, sliver_percent: 20 }
  sheet = sheet_of(job, search.choose(job, [vec2(-5.0, -5.0)]), seed: 1)
  frame = sheet.region(sheet.only("path", "slivers"))
  expect frame.holes.size == 1
  expect sheet.named("circle", "sliver-rings")
      .count(ring => frame.contains(sheet.measure(ring.anchor())))
    == 1
}

fn check_rings(sheet: Sheet) {
  color = sheet.only("circle", "key").get("stroke")
  rings = sheet.elements
    .filter(ring => ring.get("stroke") == color and ring.name == "circle")
    .filter(ring => ring.group != "key")
  slivers = sheet.slivers()
  expect rings.size == slivers.size
  for i, sliver in slivers {
    ring = rings[i]
    (center, piece) = (sheet.measure(ring.anchor()), sheet.region(sliver))
    is_on_piece = piece.contains(center) or sheet.is_at_border(center, piece)
    middle = polygon.middle(piece.outline)

    // It's around the sliver's middle, unless that's off the piece and an obstacle cuts the tile.
    if not sheet.is_at(center, middle) {
      expect is_on_piece and (not piece.contains(middle) or sheet.is_at_border(middle, piece))
      expect sheet.rhombuses().any(tile => {
        sheet.is_on(center, tile) and sheet.floor().holes.any(hole => sheet.touches(hole, tile))
      })
    }

    // A piece that an obstacle has shaped has one of its corners on that obstacle.
    is_shaped = piece.borders().any(border => border.any(corner => {
      sheet.floor().holes.any(hole => polygon.outline_is_within(hole, sheet.slack() / 4.0, corner))
    }))

    if is_shaped { expect is_on_piece }

    // It's large enough to notice, and small enough to point at one tile.
    expect 0.2 < ring.number("r") / sheet.scale / sheet.job.side < 0.5
    expect ring.is_line() and ring.order > sliver.order and ring.get("clip-path") == ""
  }
}

fn Sheet.touches(self, shape: [Spot], tile: [Spot]) -> Bool {
  overlaps(shape, tile)
    or shape.any(spot => @is_on(spot, tile))
    or tile.any(spot => @is_on(spot, shape))
}

// Follows the directions under the heading, and returns where they put O and A.
fn Sheet.follow_directions(self) -> (Spot, Spot)? {
  line = try @named("text", "start").first_where(text => text.words.starts_with("Start at A, "))
  [across, up, x, y, ..] = numbers_in(line.words)[..] else panic("it has four numbers")
  is_right = line.words.contains(" mm right and ")
  is_up = line.words.contains(" up from O")
  expect is_right != line.words.contains(" mm left and ")
  expect is_up != line.words.contains(" down from O")
  (
    vec2(x, y),
    vec2(if is_right { x + across } else { x - across }, if is_up { y + up } else { y - up }),
  )
}

// Returns where the dot with this letter is.
fn Sheet.mark(self, letter: Str) -> Spot {
  [label] = @named("text", "start").filter(text => text.words == letter)[..] else panic("one mark")
  dot = @named("circle", "start").first_where(dot => dot.parent == label.parent) else panic("a dot")
  expect dot.number("r") >= 2.0 and brightness(dot.get("fill")) < 400
  expect (label.anchor() - dot.anchor()).length() < 40.0
  expect @tiles_and_pieces().all(shape => shape.order < dot.order)
  expect @named("circle", "start").any(pin => pin.anchor() == dot.anchor() and pin.opacity == 1.0)
  @measure(dot.anchor())
}

// The left ends of the tiles' edges that run along the x axis.
fn Sheet.level_edges(self) -> List<Spot> {
  @rhombuses().flat_map(corners => {
    corners.filter(left => corners.any(right => @is_at(right, left + vec2(@job.side, 0.0))))
  })
}

const no_start: Text = "This plan has no starting point. Choose one with --start X,Y."

// Tiles this large often leave no end on the floor.
type LargeSide = Int where 300 <= it <= 3000

test "the plan and the report both say where to start, or else how to choose" (
  sample: Measurable,
  side: LargeSide,
  seed: i16,
) {
  job = sample.job(F64(side))
  choice = search.choose(job, search.positions(seed, 2))
  sheet = sheet_of(job, choice, seed)
  line = summary.report(Outcome(job, choice, seed)).lines().last() else panic("there's a report")
  has_a = sheet.named("text", "start").any(text => text.words == "A")
  expect if has_a { line.starts_with("Start at A, ") } else { line == no_start }
  expect sheet.named("text", "start").any(text => text.words == line)
  expect sheet.clashes() == [] and sheet.words_off_the_page() == []
}

test "A and O are marked where the directions put them" (entry: Entry) {
  sheet = entry.sheet()
  (o, a) = sheet.follow_directions() else {
    expect sheet.elements
        .filter(element => element.group == "start" and element.name != "g")
        .map(element => element.words)
      == [no_start]
    return
  }

  expect o == corners_of(sheet.job)[0] and sheet.is_at(sheet.mark("O"), o)

  // The directions are rounded to whole millimeters.
  expect (sheet.mark("A") - a).max_abs_component() <= 0.5 + sheet.slack()
}

test "A begins the level edge on the floor that's nearest to the room's middle" (entry: Entry) {
  sheet = Entry { ..entry, start: none }.sheet()
  floor = sheet.floor()
  inside =
    sheet.level_edges().filter(spot => floor.contains(spot) and not sheet.is_at_border(spot, floor))

  if sheet.follow_directions() is none {
    expect inside.is_empty()
    return
  }

  a = sheet.mark("A")
  middle = polygon.middle(floor.outline)
  expect floor.contains(a) or sheet.is_at_border(a, floor)
  expect sheet.level_edges().any(spot => sheet.is_at(spot, a))
  expect inside.all(spot => (spot - middle).length() > (a - middle).length() - 2.0 * sheet.slack())
}

test "a chosen A is at its point, and a tile's edge runs right from it" (
  entry: Entry,
  start: (Across, Up),
) {
  sheet = Entry { ..entry, start }.sheet()
  chosen = spots_of([sheet.job.start else panic("it was chosen")])[0]
  expect sheet.follow_directions() == (corners_of(sheet.job)[0], chosen)
  expect sheet.is_at(sheet.mark("A"), chosen)
  expect sheet.level_edges().any(spot => sheet.is_at(spot, chosen))
  expect sheet.clashes() == [] and sheet.words_off_the_page() == []
}

test "the chalk line runs through A from wall to wall, along the x axis" (entry: Entry) {
  sheet = entry.sheet()
  (_, a) = sheet.follow_directions() else return
  line = sheet.only("path", "start")
  [left, y, right] = numbers_in(line.get("d"))[..] else panic("it's one line")
  expect line.get("d").starts_with("M") and line.get("d").contains(" H")

  (from, to) =
    (sheet.measure(line.origin + vec2(left, y)), sheet.measure(line.origin + vec2(right, y)))
  expect from.y.is_near(a.y, 0.5 + sheet.slack())
  expect corners_of(sheet.job).all(corner => from.x <= corner.x <= to.x)
  expect brightness(line.get("stroke")) < 400 and line.number("stroke-width") >= 1.0
  expect line.get("stroke-dasharray") != "" and line.get("clip-path") == "url(#room)"
  expect sheet.tiles_and_pieces().all(shape => shape.order < line.order)
}

test "a length is written along the wall or side that has it, off the floor" (entry: Entry) {
  check_lengths(entry.sheet())
}

test "a length in an obstacle's narrow arm is centered on its own side" {
  check_lengths(sheet_for(Sample.cluttered.job(570.4), seed: 12097))
}

fn check_lengths(sheet: Sheet) {
  floor = sheet.floor()
  walls = floor.borders().flat_map(border => {
    List.filled_by(border.size, i => (border[i], border[(i + 1) % border.size]))
  })

  labels = sheet.named("text", "wall-lengths")
  expect labels.size >= 2
  for label in labels {
    at = sheet.measure(label.origin)
    nearest = walls.sorted_by(wall => (wall.0.mix(wall.1, 0.5) - at).length())

    // In a narrow obstacle the far side may be nearer, but a length is centered on its own.
    is_in_obstacle = polygon.contains(floor.outline, at)
    (from, to) = nearest.first_where(wall => {
      off_center = (at - wall.0.mix(wall.1, 0.5)).dot((wall.1 - wall.0).normalize_or_zero())
      not is_in_obstacle or off_center.abs() <= sheet.slack()
    }) else panic("a wall")

    expect label.words == "{(to - from).length().round()} mm"
    expect not floor.contains(at) and (from.mix(to, 0.5) - at).length() * sheet.scale < 30.0

    angle = label.degrees.to_radians()
    expect vec2(angle.cos(), -angle.sin()).cross(to - from).abs() < 0.01 * (to - from).length()
  }
}

// Whether a wall's length is written over some of the floor. Its letters are about 8 wide and 14
// high.
fn Sheet.has_a_length_on_the_floor(self) -> Bool {
  holes = @named("polygon", "obstacles").map(shape => shape.points())
  floor = Region { outline: @only("polygon", "walls").points(), holes }
  @named("text", "wall-lengths").any(label => {
    angle = label.degrees.to_radians()
    half_width = 4 * label.words.size
    List.filled_by(2 * half_width + 1, i => F64(i - half_width)).any(x => {
      [-7.0, 0.0, 7.0].any(y => {
        floor.contains(label.origin + vec2(x, y).rotate(vec2(angle.cos(), angle.sin())))
      })
    })
  })
}

type Offset = Int where 10 <= it <= 400

test "a length hides no tile across a notch" (width: Offset, slant: Offset, depth: Offset) {
  outline = "0 0\n900 0\n900 {depth + 200}\n{900 + width} {slant}\n{900 + width} 0\n2000 0\n2000 1500\n0 1500"
  job = Job { room: Room.read(outline), side: 500.0, sliver_percent: 20 }
  expect not sheet_for(job, seed: 1).has_a_length_on_the_floor()
}

test "the end of a length hides no tile where a notch narrows" {
  room = Room.read("0 0\n900 0\n900 210\n1047 105\n1047 0\n2000 0\n2000 1500\n0 1500")
  sheet = sheet_for(Job { room, side: 500.0, sliver_percent: 20 }, seed: 1)
  expect not sheet.has_a_length_on_the_floor()

  // It was the wall of 210 mm whose length did, and the other walls keep theirs.
  lengths = sheet.named("text", "wall-lengths").map(label => label.words).join(", ")
  expect lengths == "900 mm, 953 mm, 1500 mm, 2000 mm, 1500 mm"
}

// A long passage has few tiles, but they're as small on the page as a large hall's.
fn passage(length: Int, seed: Int) -> Sheet {
  room = Room.read("0 0\n{length} 0\n{length} 150\n0 150") catch e { panic("it's a room: {e}") }
  sheet_for(Job { room, side: 100.0, sliver_percent: 20 }, seed)
}

test "the first tiles to lay aren't hidden by the dot at A, in a room of 30 m" {
  sheet = passage(30_000, seed: 1)
  shapes = sheet.tiles_and_pieces().map(shape => shape.points())
  for dot in sheet.named("circle", "start") {
    under =
      shapes.count(shape => shape.all(spot => (spot - dot.anchor()).length() < dot.number("r")))
    expect under == 0 or dot.is_see_through()
  }
}

fn overlaps(shape: [Spot], box: [Spot]) -> Bool {
  polygon.outline_crosses(shape, box) or polygon.contains(shape, polygon.middle(box))
}

// How wide a patch of the floor or its offcuts a mark covers.
fn breadth_of(mark: Element, walls: [Spot]) -> F64 {
  line = mark.number("stroke-width")
  match mark.name {
    "text" => if overlaps(walls, mark.text_box()) { mark.number("font-size") + line } else { 0.0 }
    "circle" if mark.get("fill") != "none" => 2.0 * mark.number("r") + line
    "polygon" if mark.group == "walls" => line / 2.0  // Its inner half is under the tiles.
    "circle" | "path" | "polygon" => line
    "g" => 0.0
    else => panic("the tests don't know what a {mark.name} covers")
  }
}

type Meters = Int where 1 <= it <= 30

test "however small the tiles are on the page, no ink is broad enough to hide one" (
  length: Meters,
  seed: i16,
) {
  sheet = passage(1000 * length, seed)
  walls = sheet.only("polygon", "walls")
  (room, side) = (walls.points(), sheet.job.side * sheet.scale)
  var too_broad = List<Text>()
  for mark in sheet.elements[walls.order..] {
    if mark.group == "key" or mark.is_see_through() { continue }
    if breadth_of(mark, room) > side / 6.0 { too_broad.push("{mark.name} in {mark.group}") }
  }

  expect too_broad == []
}

// Names each pair of texts whose letters overlap.
fn Sheet.clashes(self) -> List<Text> {
  texts = @elements.filter(element => element.name == "text")
  var found = List<Text>()
  for i, one in texts {
    for other in texts[..i] {
      if overlaps(one.text_box(), other.text_box()) { found.push("{one.words} on {other.words}") }
    }
  }

  found
}

test "the lengths around a boxed-in corner can be read, and so can O beside a short wall" {
  room = Room.read("350 0\n4000 0\n4000 2650\n3650 2650\n3650 3000\n0 3000\n0 0")
  sheet = sheet_for(Job { room, side: 200.0, sliver_percent: 20 }, seed: 1)
  expect sheet.clashes() == []

  lengths = sheet.named("text", "wall-lengths").map(label => label.words).join(", ")
  expect lengths == "3650 mm, 2650 mm, 350 mm, 3650 mm, 3000 mm, 350 mm"
}

type Hundreds = Int where 2 <= it <= 20

test "no writing is on top of other writing, whichever corner is first" (
  width: Hundreds,
  depth: Hundreds,
  seed: i16,
) {
  (x, y) = (4000 - 100 * width, 4000 - 100 * depth)
  corners = Room.read("0 0\n4000 0\n4000 {y}\n{x} {y}\n{x} 4000\n0 4000").corners
  for first in 0..corners.size {
    room = Room(corners[first..] + corners[..first])
    expect sheet_for(Job { room, side: 600.0, sliver_percent: 20 }, seed).clashes() == []
  }
}

type Extent = Int where 20 <= it <= 600

test "an obstacle's lengths hide no tile and no other writing" (
  width: Extent,
  depth: Extent,
  stars: [Star; 4],
  seed: i16,
) {
  (x, y) = (700 + width, 450 + depth)
  box = "obstacle\n700 450\n{x} 450\n{x} {y}\n700 {y}"
  job = Job {
    room: Room.read("{Sample.rectangle.outline}\n{box}"),
    side: 400.0,
    sliver_percent: 20,
  }

  for obstructed in [job, with_stars(Sample.rectangle.job(400.0), stars)] {
    sheet = sheet_for(obstructed, seed)
    expect not sheet.has_a_length_on_the_floor()
    expect sheet.clashes() == [] and sheet.words_off_the_page() == []
  }
}

// With O at the inner corner of an even L, A is right beside it.
test "the letters A and O stay apart, wherever A is around O" {
  room = Room.read("1000 1000\n1000 2000\n0 2000\n0 0\n2000 0\n2000 1000")
  job = Job { room, side: 500.0, sliver_percent: 20 }

  // A level edge begins at the pattern's middle, so that's where A is.
  position = vec2(each(-0.15, -0.02, 0.0, 0.02, 0.15), each(-0.02, 0.02))
  expect sheet_of(job, search.choose(job, [position]), seed: 1).clashes() == []
}

fn Sheet.words_off_the_page(self) -> List<Text> {
  [_, _, width, height] = numbers_in(@elements[0].get("viewBox"))[..] else panic("a box")
  @elements
    .filter(element => element.name == "text")
    .filter(text => not text.text_box().all(spot => 0.0 < spot.x < width and 0.0 < spot.y < height))
    .map(text => text.words)
}

test "the directions fit on the page for a room in a site's coordinates" {
  room = Room.read("-530000000 -180000000\n-530000000 -180030000\n-529970000 -180030000")
  sheet = sheet_for(Job { room, side: 3000.0, sliver_percent: 20 }, seed: 1)
  expect sheet.words_off_the_page() == []
}

type Far = Int where -999_000_000 <= it <= 999_000_000

test "all of the writing is on the page, however long the numbers that were entered" (
  x: Far,
  y: Far,
  side: TenthsOfMillimeters,
  seed: Int,
) {
  room = Room.read("{x} {y}\n{x + 3000} {y}\n{x} {y - 3000}")
  sheet = sheet_for(Job { room, side: F64(side) / 7.0, sliver_percent: 100 }, seed)
  expect sheet.words_off_the_page() == []
  expect sheet.clashes() == []
}

test "the directions fit on the page for the farthest start that there can be" {
  room = Room.read("-1000000000 1000000000\n1000000000 -1000000000\n1000000000 1000000000")
  start = Corner { x: 999_999_999, y: -999_999_998 }
  sheet = sheet_for(Job { room, side: 5e8, sliver_percent: 20, start }, seed: 1)
  expect sheet.words_off_the_page() == []
}
