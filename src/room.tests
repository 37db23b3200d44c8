fn corners_of(outline: Str) -> Text {
  Room.read(outline).corners.map(corner => "{corner.x},{corner.y}").join(" ")
}

test "comments, blank lines, CR LF and a byte-order mark are skipped" {
  expect corners_of("\u{feff}# Hall\r\n0 0\r\n\r\n  30\t0  # door\r\n-5 20") == "0,0 30,0 -5,20"
}

test "a clockwise outline is turned around, and keeps its first corner" {
  expect corners_of("5 5\n5 0\n0 0\n0 5") == "5,5 0,5 0,0 5,0"
}

test "a corner that's entered twice in a row counts once" {
  expect corners_of("0 0\n5 0\n5 0\n0 5\n0 0") == "0,0 5,0 0,5"
}

test "a corner may be in the middle of a straight wall" {
  expect corners_of("0 0\n5 0\n9 0\n0 5") == "0,0 5,0 9,0 0,5"
}

test "the largest outline doesn't overflow" {
  far = 1_000_000_000
  expect Room.read("-{far} -{far}\n{far} -{far}\n{far} {far}\n-{far} {far}").corners.size == 4
}

test "a bad line is named" {
  expect Room.read("0 0\n\n" + each("5", "1 2 3", "3.6 2.4", "3,600 0", "x y")) fails :not_a_corner(
    3
  )
  expect Room.read("0 0\n0 -1000000001") fails :too_far(2)
}

test "an outline needs three corners" {
  expect Room.read(each("", "0 0", "0 0\n5 5", "0 0\n5 5\n0 0")) fails :too_few_corners
}

test "walls may not cross, touch or double back" {
  outline = each(
    "0 0\n5 5\n5 0\n0 5",
    "0 0\n10 0\n10 10\n5 0\n0 10",
    "0 0\n5 0\n9 0",
    "0 0\n9 0\n5 0\n5 5",
    "0 0\n4 0\n2 2\n4 4\n0 4\n2 2",
  )
  expect Room.read(outline) fails :walls_meet(_, _)
}

type Small = Int where 0 <= it <= 3

// Walls on this grid can only meet after some number of nths of their length, with n at most 18.
fn share_a_point(a: Wall, b: Wall) -> Bool {
  for n in 1..=18 {
    for i in 0..=n {
      for j in 0..=n {
        if a.from.x * (n - i) + a.to.x * i == b.from.x * (n - j) + b.to.x * j
            and a.from.y * (n - i) + a.to.y * i == b.from.y * (n - j) + b.to.y * j {
          return true
        }
      }
    }
  }

  false
}

test "walls meet just when they share a point" (ends: [(Small, Small); 4]) {
  corners = ends.map(((x, y)) => Corner { x, y })
  a = Wall { from: corners[0], to: corners[1] }
  b = Wall { from: corners[2], to: corners[3] }
  expect a.meets(b) == share_a_point(a, b)
}

test "any room that's accepted goes counterclockwise around some area" (
  points: List<(Small, Small)>,
) {
  room = Room(points.first_items(6).map(((x, y)) => Corner { x, y })) catch _ { return }
  expect room.walls().sum(wall => wall.from.x * wall.to.y - wall.to.x * wall.from.y) > 0
}

// The slow way: neighbors may share only the corner between them, and other walls nothing.
fn is_a_room(corners: [Corner]) -> Bool {
  n = corners.size
  for i in 0..n {
    (a, b, c) = (corners[i], corners[(i + 1) % n], corners[(i + 2) % n])
    (wall, next) = (Wall { from: a, to: b }, Wall { from: b, to: c })
    if share_a_point(wall, Wall { from: c, to: c }) { return false }
    if share_a_point(next, Wall { from: a, to: a }) { return false }

    for apart in 2..n - 1 {
      other = Wall { from: corners[(i + apart) % n], to: corners[(i + apart + 1) % n] }
      if share_a_point(wall, other) { return false }
    }
  }

  true
}

type CornerCount = Int where 3 <= it <= 6

test "an outline is accepted just if it's a room, and keeps its corners" (
  points: [(Small, Small); 6],
  count: CornerCount,
) {
  var corners = points[..count].map(((x, y)) => Corner { x, y })
  corners.dedup()
  if corners.size > 1 and corners[0] == corners[corners.size - 1] { _ = corners.pop() }
  is_valid = corners.size >= 3 and is_a_room(corners)

  // The answer can't depend on which corner comes first.
  for first in 0..corners.size {
    entered = corners[first..] + corners[..first]
    room = Room(entered) catch _ {
      expect not is_valid
      continue
    }

    expect is_valid and room.corners[0] == entered[0]
    expect room.corners == entered or room.corners[1..].reversed() == entered[1..]
  }
}
