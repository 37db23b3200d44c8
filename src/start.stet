// Where the setter begins, so that the pattern lands in the position that was chosen.
import ./floor { Floor }
import ./job { Job }
import ./polygon { Spot }
import ./room { Corner, Millimeters, OffFloor, Room }

// A start as the setter enters it. Its numbers may be of any size.
pub type Entry = Text
  where is_pair(it), "has to be two whole numbers of millimeters and a comma, as in 1250,-400"

fn is_pair(text: Str) -> Bool {
  (x, some(y)) = text.cut(',') else return false
  is_whole_number(x) and is_whole_number(y)
}

fn is_whole_number(word: Str) -> Bool {
  digits = word.strip_prefix("-") else word.trim_prefix("+")
  not digits.is_empty() and digits.bytes.all(byte => byte.is_digit())
}

// Fails unless the point is strictly on the room's floor.
pub fn read(entry: Entry, room: Room) -> Corner {
  claim if succeeds { room.has_on_floor(result) }

  (x, some(y)) = entry.cut(',') else panic("an entry has a comma")
  point = Corner { x: read_millimeters(x), y: read_millimeters(y) }
  room.check_on_floor(point)
  point
}

// A number that's too large for a corner is beyond any room.
fn read_millimeters(word: Str) -> Millimeters {
  number = word.to_int() else fail OffFloor.outside_room
  Millimeters.of(number) else fail OffFloor.outside_room
}

// The left end of a tile's edge that's parallel to the x axis. A chalk line along that edge fixes
// the pattern's direction, and the point on it fixes its position.
pub data Start {
  spot: Spot,  // in the pattern
  right: Int,  // from the room's first corner, in the whole millimeters that the directions give
  up: Int,
}

// Whether measuring from the room's first corner ends strictly on the floor.
fn Start.is_on_floor(self, room: Room) -> Bool {
  o = room.corners[0]
  x = Millimeters.of(o.x + @right) else return false
  y = Millimeters.of(o.y + @up) else return false
  room.has_on_floor(Corner { x, y })
}

// Begins at the point that the setter chose, or else near the room's middle.
pub fn find(job: Job, floor: Floor) -> Start? {
  // A chosen start is always given, and is measured from O in the millimeters that were entered.
  claim if job.start is some(chosen) {
    o = job.room.corners[0]
    result is some(start) and o.x + start.right == chosen.x and o.y + start.up == chosen.y
  }

  // Any other is on the floor, and so is the point that its directions lead to.
  claim if job.start is none and result is some(start) {
    o = job.room.corners[0]
    floor.site.region().contains(start.spot) and any point: Corner {
      point.x == o.x + start.right and point.y == o.y + start.up and job.room.has_on_floor(point)
    }
  }

  point = job.start else return near_middle(job, floor)
  o = job.room.corners[0]
  Start { spot: job.place(point, floor.site.outline[0]), right: point.x - o.x, up: point.y - o.y }
}

// Begins near the room's middle, so that small errors have the least distance to grow over. Returns
// none if there's no such point on the floor.
fn near_middle(job: Job, floor: Floor) -> Start? {
  middle = polygon.middle(floor.site.outline)
  region = floor.site.region()
  var nearest: Start? = none, least = F64.infinity()
  for laid in floor.tiles {
    for edge in laid.tile.edges() {
      spot = edge.left_end()?.place() else continue
      distance = (spot - middle).length()
      if distance >= least or not region.contains(spot) { continue }

      offset = (spot - floor.site.outline[0]).scale(job.side)
      start = Start { spot, right: rounded(offset.x), up: rounded(offset.y) }
      if start.is_on_floor(job.room) { (nearest, least) = (start, distance) }
    }
  }

  nearest
}

fn rounded(millimeters: F64) -> Int {
  millimeters.round().to_int() else panic("it's within a room")
}

pub fn Start.directions(self, job: Job) -> Text {
  across = "{@right.abs()} mm {if @right < 0 { "left" } else { "right" }}"
  up = "{@up.abs()} mm {if @up < 0 { "down" } else { "up" }}"
  "Start at A, {across} and {up} from O, the corner at {job.room.corners[0]}."
}
