// penrose-floor ROOM --side MM
//
// Only this module reads or writes anything. It exits with 1 for an outline that isn't a room, and
// with 2 for a wrong option or an outline that can't be read.
import cli
import io
import ./floor { Job, Percent, Side }
import ./room { Room }
import ./search { Tries }
import ./summary

// Plans a Penrose floor. ROOM has a line for each corner, in order, with its x and y in
// millimeters.
data Options {
  room: cli.FileOrDash,
  side: Side,            // the length of a tile's side
  sliver: Percent = 20,  // a piece with less than this much of its tile is a sliver
  tries: Tries = 200,    // how many positions of the pattern to compare
  seed: Int = 1,         // chooses those positions
}

Options is cli.Cli {
  room as "ROOM", side as "-s --side MM", sliver as "--sliver PERCENT"
}

fn read_room(file: Path?) -> Room { Room.read(io.reader_or_stdin(file).read_all().utf8_lossy()) }

fn main() -> u8 {
  options = cli.read<Options>("penrose-floor") catch e { return cli.report(e) }
  outline = read_room(options.room.path()) catch e {
    return match e {
      room.OutlineError(mistake) => io.report(1, "penrose-floor: {mistake}")
      io.Error(reason) => io.report(2, "penrose-floor: {reason}")
    }
  }

  job = Job { room: outline, side: options.side, sliver_percent: options.sliver }
  choice = search.choose(job, search.positions(options.seed, options.tries))
  io.print_error(summary.report(job, choice, options.seed))
  0
}
