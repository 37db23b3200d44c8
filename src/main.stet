// penrose-floor ROOM --side MM
//
// Only this module reads or writes anything. It exits with 1 for an outline that isn't a room, with
// 2 for a wrong option or an outline that can't be read, and with 3 if the plan can't be written.
import cli
import io
import ./floor { Job, Percent, Side }
import ./plan
import ./room { Room }
import ./search { Tries }
import ./summary

// Plans a Penrose floor. ROOM has a line for each corner, in order, with its x and y in
// millimeters.
data Options {
  room: cli.FileOrDash,
  side: Side,            // the length of a tile's side
  out: cli.File?,        // where to save the SVG plan, which is otherwise printed
  sliver: Percent = 20,  // a piece with less than this much of its tile is a sliver
  tries: Tries = 200,    // how many positions of the pattern to compare
  seed: Int = 1,         // chooses those positions
}

Options is cli.Cli {
  room as "ROOM", side as "-s --side MM", out as "-o --out", sliver as "--sliver PERCENT"
}

fn would_replace_outline(options: Options) -> Bool {
  options.room.path() is some(room)
    and options.out is some(out)
    and io.is_same_file(room, out.path())
}

fn read_room(file: Path?) -> Room { Room.read(io.reader_or_stdin(file).read_all().utf8_lossy()) }

fn main() -> u8 {
  options = cli.read<Options>("penrose-floor") catch e { return cli.report(e) }
  is_clash = would_replace_outline(options) catch e { return io.report(2, "penrose-floor: {e}") }
  if is_clash {
    return cli.report(cli.invalid("penrose-floor", "--out is the room's outline"))
  }

  outline = read_room(options.room.path()) catch e {
    return match e {
      room.OutlineError(mistake) => io.report(1, "penrose-floor: {mistake}")
      io.Error(reason) => io.report(2, "penrose-floor: {reason}")
    }
  }

  job = Job { room: outline, side: options.side, sliver_percent: options.sliver }
  choice = search.choose(job, search.positions(options.seed, options.tries))
  svg = plan.svg(job, choice, options.seed)
  io.save_or_print(options.out?.path(), add => add(svg)) catch e {
    return io.report(3, "penrose-floor: the plan wasn't written: {e}")
  }

  io.print_error(summary.report(job, choice, options.seed))
  0
}
