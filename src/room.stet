// A room's outline, as the tile setter enters it. All of its checks use exact arithmetic.

// This is as far as the products in `bend` can go in 64 bits.
pub type Millimeters = Int where -1_000_000_000 <= it <= 1_000_000_000

pub data Corner { x: Millimeters, y: Millimeters }
pub data Wall { from: Corner, to: Corner }

// The corners go counterclockwise, and no two walls meet except at the corner between them.
pub type Room { pub readonly corners: List<Corner> }
  claim @corners.size >= 3

pub type OutlineError =
  | not_a_corner(line: Int)
  | too_far(line: Int)
  | too_few_corners
  | walls_meet(Wall, Wall)

pub Corner is Shown {
  fn text(self) -> LogLine { "({@x}, {@y})" }
}

OutlineError is Shown {
  fn text(self) -> LogLine {
    match self {
      :not_a_corner(line) => "line {line}: expected x and y in whole millimeters, as in 3600 2400"
      :too_far(line) => "line {line}: a corner has to be within 1,000 km of 0 0"
      :too_few_corners => "a room needs at least three corners"
      :walls_meet(a, b) =>
        "the wall from {a.from} to {a.to} runs into the one from {b.from} to {b.to}"
    }
  }
}

// Reads one corner from each line. A # begins a comment.
pub fn Room.read(outline: Str) -> Room {
  var corners = List<Corner>()
  for index, line in outline.trim_prefix("\u{feff}").lines() {
    (entry, _) = line.cut('#')
    if not entry.is_blank() { corners.push(read_corner(entry, line: index + 1)) }
  }

  Room(corners)
}

fn read_corner(entry: Str, line: Int) -> Corner {
  [first, second] = entry.words().list() else fail OutlineError.not_a_corner(line)
  Corner { x: read_millimeters(first, line), y: read_millimeters(second, line) }
}

fn read_millimeters(word: Str, line: Int) -> Millimeters {
  number = word.to_int() else fail OutlineError.not_a_corner(line)
  Millimeters.of(number) else fail OutlineError.too_far(line)
}

// Takes the corners in order, either way around. The first may be repeated at the end.
pub fn Room.new(take corners: List<Corner>) -> Room {
  corners.dedup()
  if corners.size > 1 and corners.first() == corners.last() { _ = corners.pop() }
  if corners.size < 3 { fail OutlineError.too_few_corners }

  check_walls(walls_between(corners))
  if is_clockwise(corners) { corners[1..].reverse() }
  Room { corners }
}

pub fn Room.walls(self) -> List<Wall> { walls_between(@corners) }

fn walls_between(corners: [Corner]) -> List<Wall> {
  List.filled_by(corners.size, i => Wall { from: corners[i], to: corners[(i + 1) % corners.size] })
}

fn check_walls(walls: [Wall]) {
  for i, wall in walls {
    next = walls[(i + 1) % walls.size]
    doubles_back = wall.has(next.to) or next.has(wall.from)
    if doubles_back { fail OutlineError.walls_meet(wall, next) }

    // The first wall is next to the last.
    for j in i + 2..(if i == 0 { walls.size - 1 } else { walls.size }) {
      if wall.meets(walls[j]) { fail OutlineError.walls_meet(wall, walls[j]) }
    }
  }
}

// Returns 1 if going from a by b to c turns left, -1 if it turns right, and 0 if they're in line.
fn bend(a: Corner, b: Corner, c: Corner) -> Int {
  ((b.x - a.x) * (c.y - a.y) - (b.y - a.y) * (c.x - a.x)).sign()
}

fn Wall.has(self, corner: Corner) -> Bool {
  bend(@from, @to, corner) == 0
    and min(@from.x, @to.x) <= corner.x <= max(@from.x, @to.x)
    and min(@from.y, @to.y) <= corner.y <= max(@from.y, @to.y)
}

fn Wall.meets(self, other: Wall) -> Bool {
  crosses = bend(@from, @to, other.from) * bend(@from, @to, other.to) < 0
    and bend(other.from, other.to, @from) * bend(other.from, other.to, @to) < 0
  crosses or @has(other.from) or @has(other.to) or other.has(@from) or other.has(@to)
}

// The leftmost corner points outward, so the outline turns there the way that it goes around.
fn is_clockwise(corners: [Corner]) -> Bool {
  at = corners.find_min_by(corner => (corner.x, corner.y)) else panic("a room has corners")
  before = corners[(at - 1).floor_mod(corners.size)]
  bend(before, corners[at], corners[(at + 1) % corners.size]) < 0
}
