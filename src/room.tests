import ./measures { twice_the_area }

fn corners_of(outline: Str) -> Text {
  Room.read(outline).corners.map(corner => "{corner.x},{corner.y}").join(" ")
}

test "comments, blank lines, CR LF and a byte-order mark are skipped" {
  expect corners_of("\u{feff}# Hall\r\n0 0\r\n\r\n  30\t0  # door\r\n-5 20") == "0,0 30,0 -5,20"
}

test "a clockwise outline is turned around, and keeps its first corner" {
  expect corners_of("5 5\n5 0\n0 0\n0 5") == "5,5 0,5 0,0 5,0"
}

test "a corner that's entered twice in a row counts once" {
  expect corners_of("0 0\n5 0\n5 0\n0 5\n0 0") == "0,0 5,0 0,5"
}

test "a corner may be in the middle of a straight wall" {
  expect corners_of("0 0\n5 0\n9 0\n0 5") == "0,0 5,0 9,0 0,5"
}

test "the largest outline doesn't overflow" {
  far = 1_000_000_000
  expect Room.read("-{far} -{far}\n{far} -{far}\n{far} {far}\n-{far} {far}").corners.size == 4
}

test "a bad line is named" {
  expect Room.read("0 0\n\n" + each("5", "1 2 3", "3.6 2.4", "3,600 0", "x y")) fails :not_a_corner(
    3
  )
  expect Room.read("0 0\n0 -1000000001") fails :too_far(2)
}

test "an outline needs three corners" {
  expect Room.read(each("", "0 0", "0 0\n5 5", "0 0\n5 5\n0 0")) fails :too_few_corners
}

test "walls may not cross, touch or double back" {
  outline = each(
    "0 0\n5 5\n5 0\n0 5",
    "0 0\n10 0\n10 10\n5 0\n0 10",
    "0 0\n5 0\n9 0",
    "0 0\n9 0\n5 0\n5 5",
    "0 0\n4 0\n2 2\n4 4\n0 4\n2 2",
  )
  expect Room.read(outline) fails :walls_meet(_, _)
}

type Small = Int where 0 <= it <= 3

// Walls on this grid can only meet after some number of nths of their length, with n at most 18.
fn share_a_point(a: Wall, b: Wall) -> Bool {
  for n in 1..=18 {
    for i in 0..=n {
      for j in 0..=n {
        if a.from.x * (n - i) + a.to.x * i == b.from.x * (n - j) + b.to.x * j
            and a.from.y * (n - i) + a.to.y * i == b.from.y * (n - j) + b.to.y * j {
          return true
        }
      }
    }
  }

  false
}

test "walls meet just when they share a point" (ends: [(Small, Small); 4]) {
  corners = ends.map(((x, y)) => Corner { x, y })
  a = Wall { from: corners[0], to: corners[1] }
  b = Wall { from: corners[2], to: corners[3] }
  expect a.meets(b) == share_a_point(a, b)
}

test "any room that's accepted goes counterclockwise around some area" (
  points: List<(Small, Small)>,
) {
  room = Room(points.first_items(6).map(((x, y)) => Corner { x, y })) catch _ { return }
  expect twice_the_area(room.corners) > 0
}

// The slow way: neighbors may share only the corner between them, and other walls nothing.
fn is_a_room(corners: [Corner]) -> Bool {
  n = corners.size
  for i in 0..n {
    (a, b, c) = (corners[i], corners[(i + 1) % n], corners[(i + 2) % n])
    (wall, next) = (Wall { from: a, to: b }, Wall { from: b, to: c })
    if share_a_point(wall, Wall { from: c, to: c }) { return false }
    if share_a_point(next, Wall { from: a, to: a }) { return false }

    for apart in 2..n - 1 {
      other = Wall { from: corners[(i + apart) % n], to: corners[(i + apart + 1) % n] }
      if share_a_point(wall, other) { return false }
    }
  }

  true
}

type CornerCount = Int where 3 <= it <= 6

test "an outline is accepted just if it's a room, and keeps its corners" (
  points: [(Small, Small); 6],
  count: CornerCount,
) {
  var corners = points[..count].map(((x, y)) => Corner { x, y })
  corners.dedup()
  if corners.size > 1 and corners[0] == corners[corners.size - 1] { _ = corners.pop() }
  is_valid = corners.size >= 3 and is_a_room(corners)

  // The answer can't depend on which corner comes first.
  for first in 0..corners.size {
    entered = corners[first..] + corners[..first]
    room = Room(entered) catch _ {
      expect not is_valid
      continue
    }

    expect is_valid and room.corners[0] == entered[0]
    expect room.corners == entered or room.corners[1..].reversed() == entered[1..]
  }
}

const hall = "0 0\n20 0\n20 20\n0 20\n"

fn square(x: Int, y: Int, size: Int) -> Text {
  "obstacle\n{x} {y}\n{x + size} {y}\n{x + size} {y + size}\n{x} {y + size}\n"
}

fn obstacles_of(outline: Str) -> List<Text> {
  Room.read(outline).obstacles.map(each => each.map(corner => "{corner.x},{corner.y}").join(" "))
}

fn complaint(outline: Str) -> Text {
  _ = Room.read(outline) catch e { return "{e}" }
  "none"
}

test "an obstacle is entered as the room is, and goes clockwise" {
  first = " obstacle\t# a post\r\n\r\n1 1\n5 1  # a corner\n5 1\n1 5\n1 1\n"
  outline = hall + first + "obstacle\n9 9\n9 12\n12 9"
  expect obstacles_of(outline) == ["1,1 1,5 5,1", "9,9 9,12 12,9"]
  expect corners_of(outline) == "0,0 20,0 20,20 0,20"
}

test "a bad line comes before any other fault, and the room's before an obstacle's" {
  expect Room.read(hall + "obstacle\n" + each("obstacle 2", "Obstacle", "5")) fails :not_a_corner(6)
  expect Room.read(hall + "obstacle\n0 1000000001") fails :too_far(6)
  expect Room.read(square(1, 1, 5)) fails :too_few_corners
  expect Room.read("0 0\n5 5\n5 0\n0 5\nobstacle") fails :walls_meet(_, _)
}

test "an obstacle needs three corners, and sides that don't meet" {
  expect complaint(hall + "obstacle\n" + each("", "1 1", "1 1\n5 5\n1 1", square(1, 1, 5)))
    == "obstacle 1 needs at least three corners"
  expect complaint(hall + "obstacle\n1 1\n5 5\n5 1\n1 5")
    == "obstacle 1 has a side from (1, 1) to (5, 5) that runs into the one from (5, 1) to (1, 5)"
  expect Room.read(hall + "obstacle\n1 1\n5 1\n9 1") fails :bad_obstacle(1, :sides_meet(_, _))
}

test "an obstacle that meets a wall belongs in the room's outline" {
  obstacle = each(square(5, 0, 5), square(5, -2, 5), square(5, -5, 5), "obstacle\n5 0\n6 3\n4 3")
  expect complaint(hall + obstacle)
    == "obstacle 1 meets the wall from (0, 0) to (20, 0), so draw it into the room's outline"
}

test "an obstacle may not be beside the room, around it or across a notch" {
  expect complaint(hall + each(square(-9, 0, 5), square(-1, -1, 22)))
    == "obstacle 1 isn't inside the room"

  notched = "0 0\n8 0\n8 15\n12 15\n12 0\n20 0\n20 20\n0 20\n"
  expect complaint(notched + square(9, 1, 2)) == "obstacle 1 isn't inside the room"
  expect Room.read(notched + square(6, 1, 8)) fails :bad_obstacle(1, :meets_wall(_))
}

test "where two obstacles clash, both are named" {
  expect complaint(hall + square(1, 1, 5) + each(square(6, 6, 5), square(3, 3, 5), square(1, 1, 5)))
    == "obstacle 1 touches or overlaps obstacle 2"
  expect complaint(hall + square(2, 2, 1) + square(1, 1, 5)) == "obstacle 1 lies inside obstacle 2"
  expect complaint(hall + square(1, 1, 5) + square(2, 2, 1))
    == "obstacle 1 has obstacle 2 inside it"
}

test "the first faulty obstacle is named" {
  (good, outside) = (square(1, 1, 5), square(30, 0, 5))
  expect complaint(hall + good + outside + "obstacle") == "obstacle 2 isn't inside the room"
  expect complaint(hall + good + outside + good) == "obstacle 1 touches or overlaps obstacle 3"
  expect complaint(hall + good + "obstacle\n2 2\n3 3") == "obstacle 2 needs at least three corners"
}

test "an obstacle may stand in the bay of another" {
  bay = "obstacle\n1 1\n9 1\n9 9\n7 9\n7 3\n3 3\n3 9\n1 9\n"
  expect obstacles_of(hall + bay + square(4, 4, 2)).size == 2
}

test "the largest obstacle doesn't overflow" {
  far = 1_000_000_000
  room = square(-far, -far, 2 * far).trim_prefix("obstacle")
  expect obstacles_of(room + square(1 - far, 1 - far, 2 * far - 2)).size == 1
}

type Step = Int where -1 <= it <= 10
type Reach = Int where 1 <= it <= 4

// The points of the grid that are in a diamond, or on its sides. The grid has half steps, since
// that's where two diamonds' sides can cross.
fn diamond_points(x: Int, y: Int, reach: Int) -> Set<(Int, Int)> {
  var points = Set<(Int, Int)>()
  for i in -2 * reach..=2 * reach {
    for j in -2 * reach..=2 * reach {
      if i.abs() + j.abs() <= 2 * reach { points.add((2 * x + i, 2 * y + j)) }
    }
  }

  points
}

test "obstacles are accepted just if each is strictly inside, and shares no point with another" (
  diamonds: List<(Step, Step, Reach)>,
) {
  var outline = "-3 -3\n12 -3\n12 12\n-3 12\n", covered = List<Set<(Int, Int)>>()
  for (x, y, reach) in diamonds.first_items(4) {
    outline.add("obstacle\n{x - reach} {y}\n{x} {y - reach}\n{x + reach} {y}\n{x} {y + reach}\n")
    covered.push(diamond_points(x, y, reach))
  }

  first_faulty = covered.find_where(points => {
    points.any(((x, y)) => not (-6 < x < 24 and -6 < y < 24))
      or covered.count(other => other.has_any(points)) > 1
  })

  match first_faulty {
    some(index) => expect complaint(outline).starts_with("obstacle {index + 1} ")
    none => expect obstacles_of(outline).size == covered.size
  }
}

fn place_of(outline: Str, x: Millimeters, y: Millimeters) -> Text {
  room = Room.read(outline) catch e { panic("it's a room: {e}") }
  room.check_on_floor(Corner { x, y }) catch e { return "{e}" }
  "is on the floor"
}

test "a point is on the floor just if it's strictly inside the room, and clear of the obstacles" {
  diamond = "obstacle\n7 2\n9 4\n7 6\n5 4\n"
  outline = "0 0\n12 0\n12 8\n4 8\n4 4\n0 4\n" + square(1, 1, 2) + diamond
  for x in -2..=14 {
    for y in -2..=10 {
      (from_square, from_diamond) =
        (max((x - 2).abs(), (y - 2).abs()), (x - 7).abs() + (y - 4).abs())

      expected = if not (0 <= x <= 12 and 0 <= y <= 8) or (x < 4 and y > 4) {
        "is outside the room"
      } else if x is 0 | 12 or y is 0 | 8 or (x <= 4 and y >= 4) {
        "is on the wall from "
      } else if from_square <= 1 {
        if from_square == 1 { "is on the edge of obstacle 1" } else { "is inside obstacle 1" }
      } else if from_diamond <= 2 {
        if from_diamond == 2 { "is on the edge of obstacle 2" } else { "is inside obstacle 2" }
      } else {
        "is on the floor"
      }

      expect place_of(outline, x, y).starts_with(expected)
    }
  }
}

test "a point is told from a slanting wall exactly, however long the wall is" {
  outline = "-1000000000 -1000000000\n1000000000 999999998\n-1000000000 1000000000"
  expect place_of(outline, 0, -1)
    == "is on the wall from (-1000000000, -1000000000) to (1000000000, 999999998)"
  expect place_of(outline, 1, 0) == "is on the floor"
  expect place_of(outline, -1, -2) == "is outside the room"
}
