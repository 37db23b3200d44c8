// Rooms and positions for the tests of several modules.
import vectors { vec2 }
import ./job { Job, Position, Side }
import ./polygon { Spot }
import ./room { Corner, Room }

pub table Sample | square_meters: F64 | outline: Str {
  rectangle      | 3.0                | "0 0\n2000 0\n2000 1500\n0 1500"
  ell            | 3.0                | "0 0\n0 2000\n1000 2000\n1000 1000\n2000 1000\n2000 0"
  triangle       | 1.5                | "-7000 500\n-5000 500\n-6700 2000"
  partitioned    | 2.98               | "0 0\n990 0\n990 1000\n1010 1000\n1010 0\n2000 0\n2000 1500\n0 1500"
  corridor       | 0.24               | "0 0\n6000 0\n6000 40\n0 40"
  speck          | 0.000001           | "0 0\n1 0\n1 1\n0 1"
  island         | 2.6                | "0 0\n2000 0\n2000 1500\n0 1500\nobstacle\n600 500\n1400 500\n1400 1000\n600 1000"
  cluttered      | 2.829              | clutter
}

// A pipe, a thin screen, an L and a triangle.
const clutter = "0 0\n2000 0\n2000 1500\n0 1500\n"
  + "obstacle\n362 312\n402 312\n402 352\n362 352\n"
  + "obstacle\n300 700\n1750 700\n1750 712\n300 712\n"
  + "obstacle\n200 900\n700 900\n700 1020\n300 1020\n300 1340\n200 1340\n"
  + "obstacle\n1200 100\n1600 200\n1200 400"

pub fn Sample.job(self, side: Side) -> Job {
  room = Room.read(@outline) catch e { panic("a sample is a room: {e}") }
  Job { room, side, sliver_percent: 20 }
}

type Radius = Int where 3 <= it <= 100

// A star of five corners, anywhere in the rectangle. Its radii are in percent of its size.
pub data Star { x: Across, y: Up, size: StarSize, radii: [Radius; 5] }

pub type Across = Int where 20 <= it <= 1980
pub type Up = Int where 20 <= it <= 1480
type StarSize = Int where 10 <= it <= 700

fn Star.corners(self) -> List<Corner> {
  List.filled_by(5, i => {
    (angle, radius) = (F64(i) * 1.25, F64(@size * @radii[i]) / 100.0)
    Corner {
      x: (F64(@x) + radius * angle.cos()).to_int_clamped(1, 1999),
      y: (F64(@y) + radius * angle.sin()).to_int_clamped(1, 1499),
    }
  })
}

// Puts each star in the room as an obstacle, unless it would be refused.
pub fn with_stars(take job: Job, stars: [Star]) -> Job {
  for star in stars {
    job.room = Room(job.room.corners, job.room.obstacles + [star.corners()]) catch _ { continue }
  }

  job
}

// Chooses a start so far from a point by the first corner, which is on the floor of every sample
// but the speck. The distance is halved until the start is on the floor too.
pub fn with_start(job: Job, right: Across, up: Up) -> Job {
  first = job.room.corners[0]
  var x: Int = right, y: Int = up
  loop {
    start = Corner { x: first.x + 30 + x, y: first.y + 20 + y }
    job.room.check_on_floor(start) catch e {
      if x == 0 and y == 0 { panic("the last resort {e}") }
      x /= 2
      y /= 2
      continue
    }

    return Job { ..job, start }
  }
}

// Makes a position of two drawn numbers. Whole numbers put corners and edges of the pattern exactly
// on the walls, and going by quarters makes them come up often.
pub fn position_of(x: i16, y: i16) -> Position { vec2(F64(x) / 4.0, F64(y) / 4.0) }

// Makes a spot that's up to two million sides out. The divisors are prime, so it's seldom round.
pub fn far_spot_of(x: i32, y: i32) -> Spot { vec2(F64(x) / 997.0, F64(y) / 991.0) }

// Moves a spot off the round numbers, to where nothing meets exactly, as in a search. A test has to
// use this if its own measuring can't judge a tie, such as a spot that's on a tile's edge.
pub fn nudged(spot: Spot) -> Spot { spot + vec2(0.0123, 0.0457) }
