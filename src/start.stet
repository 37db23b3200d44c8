// Where the setter begins, so that the pattern lands in the position that was chosen.
import ./floor { Floor, Job }
import ./polygon { Spot }
import ./room { Corner, Millimeters, OffFloor, Room }

// A start as the setter enters it. Its numbers may be of any size.
pub type Entry = Text
  where is_pair(it), "has to be two whole numbers of millimeters and a comma, as in 1250,-400"

fn is_pair(text: Str) -> Bool {
  (x, some(y)) = text.cut(',') else return false
  is_whole_number(x) and is_whole_number(y)
}

fn is_whole_number(word: Str) -> Bool {
  digits = word.strip_prefix("-") else word.trim_prefix("+")
  not digits.is_empty() and digits.bytes.all(byte => byte.is_digit())
}

// Fails unless the point is strictly on the room's floor.
pub fn read(entry: Entry, room: Room) -> Corner {
  (x, some(y)) = entry.cut(',') else panic("an entry has a comma")
  point = Corner { x: read_millimeters(x), y: read_millimeters(y) }
  room.check_on_floor(point)
  point
}

// A number that's too large for a corner is beyond any room.
fn read_millimeters(word: Str) -> Millimeters {
  number = word.to_int() else fail OffFloor.outside_room
  Millimeters.of(number) else fail OffFloor.outside_room
}

// The left end of a tile's edge that's parallel to the x axis. A chalk line along that edge fixes
// the pattern's direction, and the point on it fixes its position.
pub data Start {
  spot: Spot,    // in the pattern
  offset: Spot,  // from the room's first corner, in millimeters
}

// Begins at the point that the setter chose, or else near the room's middle.
pub fn find(job: Job, floor: Floor) -> Start? {
  // A chosen start is always given, and is measured from O in the millimeters that were entered.
  claim if job.start is some(chosen) {
    o = job.room.corners[0]
    result is some(start)
      and identical(start.offset.x, F64(chosen.x - o.x))
      and identical(start.offset.y, F64(chosen.y - o.y))
  }

  claim if job.start is none and result is some(start) { floor.region().contains(start.spot) }

  point = job.start else return near_middle(job, floor)
  Start { spot: job.place(point, floor.outline[0]), offset: job.offset(point) }
}

// Begins near the room's middle, so that small errors have the least distance to grow over. Returns
// none if there's no such point on the floor.
fn near_middle(job: Job, floor: Floor) -> Start? {
  middle = polygon.middle(floor.outline)
  var spots = List<Spot>()
  for laid in floor.tiles {
    for edge in laid.tile.edges() {
      if edge.left_end() is some(end) { spots.push(end.place()) }
    }
  }

  region = floor.region()
  spots.retain(spot => region.contains(spot))
  spot = try spots.min_by(candidate => (candidate - middle).length())
  Start { spot, offset: (spot - floor.outline[0]).scale(job.side) }
}

pub fn Start.directions(self, job: Job) -> Text {
  across = "{@offset.x.abs().to_fixed(0)} mm {if @offset.x < 0.0 { "left" } else { "right" }}"
  up = "{@offset.y.abs().to_fixed(0)} mm {if @offset.y < 0.0 { "down" } else { "up" }}"
  "Start at A, {across} and {up} from O, the corner at {job.room.corners[0]}."
}
