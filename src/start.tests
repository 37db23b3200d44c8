import vectors { vec2 }
import ./floor { lay }
import ./room { Corner, Room }
import ./search
import ./samples { Across, Sample, Up, nudged, position_of, with_start }

test "measuring from the first corner finds a tile's edge along the x axis" (x: i16, y: i16) {
  job = each(Sample.rectangle, Sample.ell, Sample.triangle).job(150.0)
  position = each(position_of(x, y), nudged(position_of(x, y)))
  floor = lay(job, position)
  start = find(job, floor) else panic("these rooms are large enough")
  offset = (start.spot - position).scale(150.0)
  expect (vec2(F64(start.right), F64(start.up)) - offset).max_abs_component() <= 0.5
  expect polygon.contains(floor.site.outline, start.spot)
  expect floor.tiles.any(laid => {
    [start.spot, start.spot + vec2(1.0, 0.0)].all(
      end => laid.tile.shape().any(corner => (corner - end).length() < 1e-9)
    )
  })
}

test "the directions say which way to measure" {
  job = Job { room: Room.read("70 80\n0 0\n90 0"), side: 10.0, sliver_percent: 20 }
  start = Start { spot: vec2(0.0, 0.0), right: -12, up: -31 }
  expect start.directions(job)
    == "Start at A, 12 mm left and 31 mm down from O, the corner at (70, 80)."
}

test "a room inside one tile has no starting point" {
  job = Sample.speck.job(500.0)
  expect find(job, lay(job, vec2(3.3, 7.1))) is none
}

test "a floor that's only a narrow rim around an obstacle has no starting point" {
  room = Room.read("0 0\n900 0\n900 900\n0 900\nobstacle\n1 1\n899 1\n899 899\n1 899")
  job = Job { room, side: 200.0, sliver_percent: 20 }
  expect find(job, lay(job, vec2(3.3, 7.1))) is none
}

test "a chosen start is measured exactly, and a distance of nothing is right or up" {
  room = Room.read("70 80\n70 -100\n300 -100\n300 300\n-200 300\n-200 80")
  (x, y, words) = each(
    (70, 81, "0 mm right and 1 mm up"),
    (71, 80, "1 mm right and 0 mm up"),
    (-199, 299, "269 mm left and 219 mm up"),
    (299, -99, "229 mm right and 179 mm down"),
  )

  job = Job { room, side: each(152.4, 1e9), sliver_percent: 20, start: Corner { x, y } }
  for position in search.positions(1, 8) {
    expect find(job, lay(job, position))?.directions(job)
      == "Start at A, {words} from O, the corner at (70, 80)."
  }
}

type Roomy = Sample where it != :speck

// The corners that have another of the same tile one side to their right.
fn left_ends(floor: Floor) -> List<Spot> {
  floor.tiles.flat_map(laid => {
    shape = laid.tile.shape()
    shape.filter(left => shape.any(right => (right - left - vec2(1.0, 0.0)).length() < 1e-9))
  })
}

// Reads the directions as the setter would.
fn follow(directions: Str, o: Corner) -> Entry {
  [_, _, _, across, _, x_way, _, up, _, y_way, ..] =
    directions.words().list() else panic("they're a sentence")
  expect (across, x_way) != ("0", "left") and (up, y_way) != ("0", "down")

  right = (across.to_int() else panic("it's whole")) * if x_way == "left" { -1 } else { 1 }
  above = (up.to_int() else panic("it's whole")) * if y_way == "down" { -1 } else { 1 }
  "{o.x + right},{o.y + above}"
}

fn is_accepted(entry: Entry, room: Room) -> Bool {
  _ = read(entry, room) catch _ { return false }
  true
}

// These rooms are so small that rounding matters at most positions.
table Tiny | outline: Str {
  diamond  | "0 0\n9 9\n0 18\n-9 9"
  arrow    | "-20 -3\n-4 -10\n-9 -3\n-4 4"
  island   | "7 5\n27 5\n27 21\n7 21\nobstacle\n12 10\n22 10\n22 16\n12 16"
  slanted  | "0 0\n20 0\n20 20\n0 20\nobstacle\n3 2\n18 7\n9 17"
  rim      | "0 0\n12 0\n12 12\n0 12\nobstacle\n1 1\n11 1\n11 11\n1 11"
}

type TinySide = Int where 10 <= it <= 60  // in tenths of a millimeter

test "the directions lead to the nearest end that --start would accept" (
  side: TinySide,
  x: i16,
  y: i16,
) {
  room = Room.read(each(Tiny.all).outline)
  job = Job { room, side: F64(side) / 10.0, sliver_percent: 20 }
  floor = lay(job, nudged(position_of(x, y)))
  (o, middle) = (room.corners[0], polygon.middle(floor.site.outline))
  usable = left_ends(floor).filter_map(end => {
    offset = (end - floor.site.outline[0]).scale(job.side)
    entry: Entry = "{F64(o.x) + offset.x.round()},{F64(o.y) + offset.y.round()}"
    if floor.site.region().contains(end) and is_accepted(entry, room) { (end, entry) } else { none }
  })

  start = find(job, floor) else {
    expect usable.is_empty()
    return
  }

  expect usable.has((start.spot, follow(start.directions(job), o)))
  expect usable.all(((end, _)) => (end - middle).length() >= (start.spot - middle).length())
}

test "the whole room slides the shortest way that puts a level edge at the chosen start" (
  sample: Roomy,
  right: Across,
  up: Up,
  x: i16,
  y: i16,
) {
  free = sample.job(300.0)
  job = with_start(free, right, up)
  position = each(position_of(x, y), nudged(position_of(x, y)))
  (before, after) = (lay(free, position), lay(job, position))
  slide = after.site.outline[0] - position
  for i, border in after.site.region().borders() {
    for j, corner in border {
      expect (corner - before.site.region().borders()[i][j] - slide).length() < 1e-9
    }
  }

  start = find(job, after) else panic("it was chosen")
  expect left_ends(after).any(end => (end - start.spot).length() < 1e-9)

  // This floor has the ends within five sides of where the start was, even beyond the walls.
  was = start.spot - slide
  square = Job { room: Room.read("0 0\n10 0\n10 10\n0 10"), side: 1.0, sliver_percent: 20 }
  ends = left_ends(lay(square, was - vec2(5.0, 5.0)))
  expect slide.length() < 5.0 and ends.all(end => (end - was).length() > slide.length() - 1e-9)
}

test "an entry has nothing but a comma between its numbers, and nothing around them" {
  expect is_pair(each("0,0", "-700,-450", "+7,007"))
  expect not is_pair(each("7, 4", "7 ,4", " 7,4", "7,4 ", "7 4", "-,4", "-+7,4", "1_000,4"))
}

test "any point on the floor is read as it was entered" (x: i16, y: i16) {
  room = Room.read("-40000 -40000\n40000 -40000\n40000 40000\n-40000 40000")
  expect read("{x},{y}", room) == Corner { x, y }
}
