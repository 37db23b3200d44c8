// penrose-floor ROOM --side MM
//
// Only this module and `saving` read or write anything. It exits with 1 for an outline that isn't a
// room, with 2 for a wrong option, an outline that can't be read or an --out that isn't a plan, and
// with 3 if the plan can't be written.
import cli
import io
import ./fitting { Percent }
import ./job { Job, Side }
import ./outcome { Outcome }
import ./plan
import ./room { Room }
import ./saving { NotAPlan, save_plan }
import ./search { Tries }
import ./start
import ./summary

// Plans a Penrose floor. ROOM has a line for each corner, in order, with its x and y in
// millimeters. A line with the word "obstacle" begins the corners of an island, a pillar or a pipe.
// --out replaces a file only if it's empty or begins with <svg, as every plan does.
// The directions to A are rounded to whole millimeters and the floor isn't. With --start, they're
// exact.
data Options {
  room: cli.FileOrDash,
  side: Side,            // the length of a tile's side
  out: cli.File?,        // where to save the SVG plan, which is otherwise printed
  sliver: Percent = 20,  // a piece with less than this much of its tile is a sliver
  tries: Tries = 200,    // how many positions of the pattern to compare, up to 1,000,000
  seed: Int = 1,         // chooses those positions
  start: start.Entry?,   // where to put A, in whole millimeters in the outline's coordinates
}

Options is cli.Cli {
  room as "ROOM",
  side as "-s --side MM",
  out as "-o --out",
  sliver as "--sliver PERCENT",
  start as "--start X,Y"
}

data TriesAlone { tries: Tries }

TriesAlone is cli.Cli

fn read_options() -> Options {
  cli.read<Options>("penrose-floor") catch e {
    // A number that's too long for an Int never gets as far as the message of `Tries`. So this
    // reads one that does, and fails with that message.
    if e.name == "--tries" and e.reason == :invalid {
      _ = cli.parse<TriesAlone>("penrose-floor", ["--tries=0"])
    }

    fail e
  }
}

fn main() -> u8 {
  options = read_options() catch e { return cli.report(e) }
  entered = io.reader_or_stdin(options.room.path()).read_all() catch e {
    return io.report(2, "penrose-floor: {e}")
  }

  outline = Room.read(entered.utf8_lossy()) catch e { return io.report(1, "penrose-floor: {e}") }
  var job = Job { room: outline, side: options.side, sliver_percent: options.sliver }
  if options.start is some(entry) {
    job.start = start.read(entry, job.room) catch e {
      return io.report(2, "penrose-floor: --start {e}")
    }
  }

  choice = search.choose(job, search.positions(options.seed, options.tries))
  outcome = Outcome(job, choice, options.seed)
  svg = plan.svg(outcome)
  save_plan(svg, options.out?.path()) catch e {
    return match e {
      NotAPlan(_) =>
        io.report(2, "penrose-floor: --out names a file that isn't a plan, so it wasn't replaced")
      io.Error(reason) => io.report(3, "penrose-floor: the plan wasn't written: {reason}")
    }
  }

  io.print_error(summary.report(outcome))
  0
}

// Nothing else writes to a file. Stet only takes a claim about the whole program in this file.
claim never uses files except [files.read, save_plan]

// The file at --out may change during a long search, so it's only looked at once the plan is drawn.
claim before io.stat(_) { plan.svg returned _ }
claim before io.open(_) { plan.svg returned _ }
