// A room's outline and its obstacles, as the tile setter enters them. All of the checks here use
// exact arithmetic.

// This is as far as the products in `bend` can go in 64 bits.
pub type Millimeters = Int where -1_000_000_000 <= it <= 1_000_000_000

pub data Corner { x: Millimeters, y: Millimeters }
pub data Wall { from: Corner, to: Corner }

// The corners go counterclockwise and each obstacle's go clockwise, so the floor is to the left of
// every wall. No two walls meet except at the corner between them.
pub type Room { pub readonly corners: List<Corner>, pub readonly obstacles: List<List<Corner>> }
  claim @corners.size >= 3

pub type OutlineError =
  | not_a_corner(line: Int)
  | too_far(line: Int)
  | too_few_corners
  | walls_meet(Wall, Wall)
  | bad_obstacle(number: Int, ObstacleFault)

// Obstacles are numbered from 1, in the order that they were entered.
pub type ObstacleFault =
  | too_few_corners
  | sides_meet(Wall, Wall)
  | meets_wall(Wall)
  | outside_room
  | meets(other: Int)
  | inside(other: Int)
  | around(other: Int)

// Why a point isn't strictly on the floor.
pub type OffFloor =
  | outside_room
  | on_wall(Wall)
  | in_obstacle(number: Int)
  | on_obstacle(number: Int)

pub Corner is Shown {
  fn text(self) -> LogLine { "({@x}, {@y})" }
}

OutlineError is Shown {
  fn text(self) -> LogLine {
    match self {
      :not_a_corner(line) => "line {line}: expected x and y in whole millimeters, as in 3600 2400"
      :too_far(line) => "line {line}: a corner has to be within 1,000 km of 0 0"
      :too_few_corners => "a room needs at least three corners"
      :walls_meet(a, b) =>
        "the wall from {a.from} to {a.to} runs into the one from {b.from} to {b.to}"
      :bad_obstacle(number, fault) => "obstacle {number} {fault}"
    }
  }
}

ObstacleFault is Shown {
  fn text(self) -> LogLine {
    match self {
      :too_few_corners => "needs at least three corners"
      :sides_meet(a, b) =>
        "has a side from {a.from} to {a.to} that runs into the one from {b.from} to {b.to}"
      :meets_wall(wall) =>
        "meets the wall from {wall.from} to {wall.to}, so draw it into the room's outline"
      :outside_room => "isn't inside the room"
      :meets(other) => "touches or overlaps obstacle {other}"
      :inside(other) => "lies inside obstacle {other}"
      :around(other) => "has obstacle {other} inside it"
    }
  }
}

pub OffFloor is Shown {
  fn text(self) -> LogLine {
    match self {
      :outside_room => "is outside the room"
      :on_wall(wall) => "is on the wall from {wall.from} to {wall.to}"
      :in_obstacle(number) => "is inside obstacle {number}"
      :on_obstacle(number) => "is on the edge of obstacle {number}"
    }
  }
}

// Reads one corner from each line. The word "obstacle" begins an obstacle, and a # a comment.
pub fn Room.read(outline: Str) -> Room {
  var corners = List<Corner>(), obstacles = List<List<Corner>>()
  for index, line in outline.trim_prefix("\u{feff}").lines() {
    (entry, _) = line.cut('#')
    if entry.trim() == "obstacle" {
      obstacles.push([])
    } else if not entry.is_blank() {
      edit current = if obstacles.is_empty() { corners } else { obstacles[obstacles.size - 1] }
      current.push(read_corner(entry, line: index + 1))
    }
  }

  Room(corners, obstacles)
}

fn read_corner(entry: Str, line: Int) -> Corner {
  [first, second] = entry.words().list() else fail OutlineError.not_a_corner(line)
  Corner { x: read_millimeters(first, line), y: read_millimeters(second, line) }
}

fn read_millimeters(word: Str, line: Int) -> Millimeters {
  number = word.to_int() else fail OutlineError.not_a_corner(line)
  Millimeters.of(number) else fail OutlineError.too_far(line)
}

// Takes each outline's corners in order, either way around. The first may be repeated at the end.
pub fn Room.new(take corners: List<Corner>, take obstacles: List<List<Corner>> = []) -> Room {
  drop_repeats(edit corners)
  if corners.size < 3 { fail OutlineError.too_few_corners }

  walls = walls_between(corners)
  if meeting_pair(walls) is some((a, b)) { fail OutlineError.walls_meet(a, b) }

  for edit obstacle in obstacles { drop_repeats(edit obstacle) }
  check_obstacles(obstacles.map(obstacle => walls_between(obstacle)), walls)

  if is_clockwise(corners) { corners[1..].reverse() }
  for edit obstacle in obstacles {
    if not is_clockwise(obstacle) { obstacle[1..].reverse() }
  }

  Room { corners, obstacles }
}

fn drop_repeats(edit corners: List<Corner>) {
  corners.dedup()
  if corners.size > 1 and corners.first() == corners.last() { _ = corners.pop() }
}

pub fn Room.walls(self) -> List<Wall> { walls_between(@corners) }

pub fn Room.check_on_floor(self, point: Corner) {
  walls = @walls()
  if walls.first_where(wall => wall.has(point)) is some(wall) { fail OffFloor.on_wall(wall) }
  if not encloses(walls, point) { fail OffFloor.outside_room }

  for i, obstacle in @obstacles {
    sides = walls_between(obstacle)
    if sides.any(side => side.has(point)) { fail OffFloor.on_obstacle(i + 1) }
    if encloses(sides, point) { fail OffFloor.in_obstacle(i + 1) }
  }
}

pub fn Room.has_on_floor(self, point: Corner) -> Bool {
  @check_on_floor(point) catch _ { return false }
  true
}

pub fn walls_between(corners: [Corner]) -> List<Wall> {
  List.filled_by(corners.size, i => Wall { from: corners[i], to: corners[(i + 1) % corners.size] })
}

// Returns the first two walls of an outline that cross, touch or double back.
fn meeting_pair(walls: [Wall]) -> (Wall, Wall)? {
  for i, wall in walls {
    next = walls[(i + 1) % walls.size]
    doubles_back = wall.has(next.to) or next.has(wall.from)
    if doubles_back { return (wall, next) }

    // The first wall is next to the last.
    for j in i + 2..(if i == 0 { walls.size - 1 } else { walls.size }) {
      if wall.meets(walls[j]) { return (wall, walls[j]) }
    }
  }

  none
}

// Fails for the first obstacle that's faulty. Where two clash, both are.
fn check_obstacles(obstacles: [List<Wall>], walls: [Wall]) {
  shape_faults = obstacles.map(sides => shape_fault(sides))
  for i, sides in obstacles {
    if (shape_faults[i] else place_fault(sides, walls)) is some(fault) {
      fail OutlineError.bad_obstacle(i + 1, fault)
    }

    for j in i + 1..obstacles.size {
      if shape_faults[j] is none and clash(sides, obstacles[j], number: j + 1) is some(fault) {
        fail OutlineError.bad_obstacle(i + 1, fault)
      }
    }
  }
}

fn shape_fault(sides: [Wall]) -> ObstacleFault? {
  if sides.size < 3 { return :too_few_corners }
  (a, b) = try meeting_pair(sides)
  :sides_meet(a, b)
}

// Where two outlines don't meet, one corner shows whether all of one is inside the other.
fn place_fault(sides: [Wall], walls: [Wall]) -> ObstacleFault? {
  if walls.first_where(wall => wall.meets_any(sides)) is some(wall) { return :meets_wall(wall) }
  if encloses(walls, sides[0].from) { none } else { :outside_room }
}

// Returns what's wrong between an obstacle and another, which has this number.
fn clash(sides: [Wall], other: [Wall], number: Int) -> ObstacleFault? {
  if sides.any(side => side.meets_any(other)) { return :meets(number) }
  if encloses(other, sides[0].from) { return :inside(number) }
  if encloses(sides, other[0].from) { :around(number) } else { none }
}

// Whether a corner that isn't on any of these walls is inside them. If it is, an odd number of them
// pass to its right.
fn encloses(walls: [Wall], corner: Corner) -> Bool {
  to_its_right = walls.count(wall => {
    is_level = (wall.from.y > corner.y) != (wall.to.y > corner.y)
    is_level and (bend(wall.from, wall.to, corner) > 0) == (wall.to.y > wall.from.y)
  })

  to_its_right % 2 == 1
}

// Returns 1 if going from a by b to c turns left, -1 if it turns right, and 0 if they're in line.
fn bend(a: Corner, b: Corner, c: Corner) -> Int {
  ((b.x - a.x) * (c.y - a.y) - (b.y - a.y) * (c.x - a.x)).sign()
}

fn Wall.has(self, corner: Corner) -> Bool {
  bend(@from, @to, corner) == 0
    and min(@from.x, @to.x) <= corner.x <= max(@from.x, @to.x)
    and min(@from.y, @to.y) <= corner.y <= max(@from.y, @to.y)
}

fn Wall.meets(self, other: Wall) -> Bool {
  crosses = bend(@from, @to, other.from) * bend(@from, @to, other.to) < 0
    and bend(other.from, other.to, @from) * bend(other.from, other.to, @to) < 0
  crosses or @has(other.from) or @has(other.to) or other.has(@from) or other.has(@to)
}

fn Wall.meets_any(self, others: [Wall]) -> Bool { others.any(other => @meets(other)) }

// The leftmost corner points outward, so the outline turns there the way that it goes around.
fn is_clockwise(corners: [Corner]) -> Bool {
  at = corners.find_min_by(corner => (corner.x, corner.y)) else panic("a room has corners")
  before = corners[(at - 1).floor_mod(corners.size)]
  bend(before, corners[at], corners[(at + 1) % corners.size]) < 0
}
