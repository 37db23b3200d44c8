// Rooms for the tests of several modules.
import ./floor { Job, Side }
import ./room { Room }

pub table Sample | square_meters: F64 | outline: Str {
  rectangle      | 3.0                | "0 0\n2000 0\n2000 1500\n0 1500"
  ell            | 3.0                | "0 0\n0 2000\n1000 2000\n1000 1000\n2000 1000\n2000 0"
  triangle       | 1.5                | "-7000 500\n-5000 500\n-6700 2000"
  partitioned    | 2.98               | "0 0\n990 0\n990 1000\n1010 1000\n1010 0\n2000 0\n2000 1500\n0 1500"
  corridor       | 0.24               | "0 0\n6000 0\n6000 40\n0 40"
  speck          | 0.000001           | "0 0\n1 0\n1 1\n0 1"
}

pub fn Sample.job(self, side: Side) -> Job {
  room = Room.read(@outline) catch e { panic("a sample is a room: {e}") }
  Job { room, side, sliver_percent: 20 }
}
