// These tests run the real main on a simulated machine.
import codec
import file_details
import sha256
import server/scenarios { CommandResult, read_file, read_file_bytes, run_command, write_file }

const hall = "0 0\n2000 0\n2000 1500\n0 1500\n"
const bedroom = "0 0\n3600 0\n3600 2400\n0 2400\n"

const kitchen =
  "0 0\n1000 0\n1400 -500\n2600 -500\n3000 0\n4200 0\n4200 1900\n2500 1900\n2500 3100\n0 3100\n"

const post = "obstacle\n200 200\n300 200\n300 300\n200 300\n"

fn with_tool(scene: fn()) {
  scenarios.run(main, autostart: false, files: [("hall.txt", hall)], scene)
}

fn refusal(exit_code: u8, message: Str) -> CommandResult {
  CommandResult { exit_code, stderr: "penrose-floor: {message}\n" }
}

// Saves a plan, and checks that it has the report's directions and number of tiles.
fn report_of(options: Str, outline: Str) -> Text {
  run = run_command("- {options} --out plan.svg", input: outline)
  expect run.exit_code == 0 and run.stdout == ""

  (page, lines) = (read_file("plan.svg") else panic("it was saved"), run.stderr.lines())
  expect page.contains(">{lines[lines.size - 1]}<")
  total = lines[3].words().list()[3].to_int() else panic("it's a count")
  expect page.contains(">{total.with_commas()} {if total == 1 { "tile" } else { "tiles" }} in all<")
  run.stderr
}

// The start of the SHA-256 of the plan that `report_of` saved. Any change to the page shows here,
// so if one is meant, look at the new plan before you put in its digest.
fn saved_digest() -> Text {
  page = read_file_bytes("plan.svg") else panic("it was saved")
  codec.hex(sha256.sha256(page)[..8])
}

// The report and the plan

// A setter may print his plan again when the floor is half laid, so a seed's answer mustn't drift.
test "it reports the counts of the best position" with scenarios {
  with_tool(() => {
    expect report_of("--side 200 --tries 20", hall) == """
              whole     cut   total
      Thick      40      30      70
      Thin       26      18      44
      All        66      48     114
      Slivers: 9 (pieces under 20% of a tile)
      Position 10 is the best of 20 from seed 1. They left 9 to 21 slivers.
      Start at A, 1097 mm right and 830 mm up from O, the corner at (0, 0).

      """
  })
}

test "the search counts the slivers around an island" with scenarios {
  outline = kitchen + "\nobstacle  # the island\n900 700\n2400 700\n2400 1300\n900 1300\n"
  with_tool(() => {
    expect report_of("--side 200", outline) == """
              whole     cut   total
      Thick     157      91     248
      Thin       95      55     150
      All       252     146     398
      Slivers: 21 (pieces under 20% of a tile)
      Obstacles: 1
      Position 102 is the best of 200 from seed 1. They left 21 to 71 slivers.
      Start at A, 1950 mm right and 600 mm up from O, the corner at (0, 0).

      """
  })
}

test "a pipe makes a cut tile" with scenarios {
  outline = hall + "obstacle\n362 312\n402 312\n402 352\n362 352\n"
  with_tool(() => {
    expect report_of("--side 200 --tries 1", outline) == """
              whole     cut   total
      Thick      40      33      73
      Thin       21      23      44
      All        61      56     117
      Slivers: 15 (pieces under 20% of a tile)
      Obstacles: 1
      One position was tried, from seed 1.
      Start at A, 1079 mm right and 794 mm up from O, the corner at (0, 0).

      """
  })
}

test "a thin obstacle divides tiles" with scenarios {
  outline = hall + "obstacle\n300 712\n1700 712\n1700 700\n300 700\n300 712\n"
  with_tool(() => {
    expect report_of("--side 200 --tries 1", outline) == """
              whole     cut   total
      Thick      34      39      73
      Thin       15      29      44
      All        49      68     117
      Slivers: 23 (pieces under 20% of a tile)
      Obstacles: 1
      One position was tried, from seed 1.
      Start at A, 1079 mm right and 794 mm up from O, the corner at (0, 0).

      """
  })
}

test "two pillars may cut the same tile" with scenarios {
  outline = hall
    + "obstacle\n600 500\n900 500\n900 800\n600 800\n"
    + "obstacle\n960 520\n1260 520\n1260 820\n960 820\n"
  with_tool(() => {
    expect report_of("--side 200 --tries 20", outline) == """
              whole     cut   total
      Thick      33      38      71
      Thin       19      25      44
      All        52      63     115
      Slivers: 12 (pieces under 20% of a tile)
      Obstacles: 2
      Position 2 is the best of 20 from seed 1. They left 12 to 27 slivers.
      Start at A, 1107 mm right and 956 mm up from O, the corner at (0, 0).

      """
  })
}

test "small tiles fill the bay of a large U-shaped obstacle" with scenarios {
  outline = "0 0\n4000 0\n4000 3000\n0 3000\nobstacle\n"
    + "300 300\n3700 300\n3700 2700\n2700 2700\n2700 1300\n1300 1300\n1300 2700\n300 2700\n"
  with_tool(() => {
    expect report_of("--side 20 --tries 3", outline) == """
              whole     cut   total
      Thick   10299    1276   11575
      Thin     6287     835    7122
      All     16586    2111   18697
      Slivers: 348 (pieces under 20% of a tile)
      Obstacles: 1
      Position 2 is the best of 3 from seed 1. They left 348 to 586 slivers.
      Start at A, 1986 mm right and 1511 mm up from O, the corner at (0, 0).

      """
    expect saved_digest() == "a67bbc0a78e4157a"
  })
}

// This ties the command to the plans that setter.tests measures.
test "the plan and the report are of the same floor, for the options given" with scenarios {
  job = Job { room: Room.read(hall), side: 304.8, sliver_percent: 35 }
  outcome = Outcome(job, search.choose(job, search.positions(9, 6)), seed: 9)
  printed = CommandResult { stdout: plan.svg(outcome), stderr: summary.report(outcome) + "\n" }

  expect printed.stderr.lines()[5..].all(line => printed.stdout.contains(line))
  with_tool(() => {
    expect run_command("hall.txt -s 304.8 --sliver 35 --seed 9 --tries 6") == printed
  })
}

// The outline

test "the outline may come from standard input" with scenarios {
  with_tool(() => {
    expect run_command("- -s 152.4 --tries 3", input: hall)
      == run_command("hall.txt -s 152.4 --tries 3")
  })
}

test "an outline may go clockwise, with comments, tabs, CR LF and repeats" with scenarios {
  outline = "\u{feff}# hall, clockwise\r\n3000 2400\r\n\r\n3000\t0  # door\r\n0 0\r\n0 0\r\n"
    + "0 1500\r\n1200 1500\r\n1200 2400\r\n3000 2400\r\n"
  with_tool(() => {
    expect report_of("-s 152.4 --sliver 35 --tries 12", outline) == """
              whole     cut   total
      Thick     172      56     228
      Thin       96      45     141
      All       268     101     369
      Slivers: 25 (pieces under 35% of a tile)
      Position 6 is the best of 12 from seed 1. They left 25 to 60 slivers.
      Start at A, 1713 mm left and 1058 mm down from O, the corner at (3000, 2400).

      """
    expect saved_digest() == "c5b64b440585de8b"
  })
}

test "an outline that isn't a room exits with 1" with scenarios {
  with_tool(() => {
    expect run_command("- -s 200", input: "") == refusal(1, "a room needs at least three corners")
    expect run_command("- -s 200", input: "0 0\n3.6 0")
      == refusal(1, "line 2: expected x and y in whole millimeters, as in 3600 2400")
    expect run_command("- -s 200", input: "0 0\n5 5\n5 0\n0 5")
      == refusal(1, "the wall from (0, 0) to (5, 5) runs into the one from (5, 0) to (0, 5)")
  })
}

test "a bad line in an obstacle is reported before walls that cross" with scenarios {
  outline = "0 0\n3600 2400\n3600 0\n0 2400\nobstacle\n900 700\n1.2 0.7\n"
  with_tool(() => {
    expect run_command("- --side 200", input: outline)
      == refusal(1, "line 7: expected x and y in whole millimeters, as in 3600 2400")
  })
}

test "a faulty obstacle exits with 1, and no plan is written" with scenarios {
  (obstacles, message) = each(
    (
      "obstacle\n500 0\n1100 0\n1100 400\n500 400\n",
      "obstacle 1 meets the wall from (0, 0) to (2000, 0), so draw it into the room's outline",
    ),
    (
      post + "obstacle\n2500 200\n2800 200\n2800 500\n2500 500\n",
      "obstacle 2 isn't inside the room",
    ),
    (
      "obstacle\n900 700\n1000 700\n1000 800\n900 800\n"
        + "obstacle\n600 400\n1400 400\n1400 1100\n600 1100\n",
      "obstacle 1 lies inside obstacle 2",
    ),
    (post + "obstacle\n900 700\n1200 700\n", "obstacle 2 needs at least three corners"),
  )

  with_tool(() => {
    expect run_command("- -s 200", input: hall + obstacles) == refusal(1, message)
    expect run_command("- -s 200 -o plan.svg", input: hall + obstacles) == refusal(1, message)
    expect read_file("plan.svg") is none
  })
}

// The options

test "the help gives each option and its default" with scenarios {
  with_tool(() => {
    expect run_command("--help").stdout == """
      usage: penrose-floor [options] ROOM
      Plans a Penrose floor. ROOM has a line for each corner, in order, with its x and y in
      millimeters. A line with the word "obstacle" begins the corners of an island, a pillar or a pipe.
      --out replaces a file only if it's empty or begins with <svg, as every plan does.
      The directions to A are rounded to whole millimeters and the floor isn't. With --start, they're
      exact.
        -s, --side MM     the length of a tile's side (required)
        -o, --out PATH    where to save the SVG plan, which is otherwise printed
        --sliver PERCENT  a piece with less than this much of its tile is a sliver (20 by default)
        --tries N         how many positions of the pattern to compare, up to 1,000,000 (200 by default)
        --seed N          chooses those positions (1 by default)
        --start X,Y       where to put A, in whole millimeters in the outline's coordinates
        -h, --help

      """
  })
}

test "the seed and the sliver share are used" with scenarios {
  with_tool(() => {
    report = run_command("hall.txt -s 200 --tries 1 --seed 7 --sliver 0").stderr
    expect report.contains(
      "Slivers: 0 (pieces under 0% of a tile)\nOne position was tried, from seed 7.\n"
    )
  })
}

test "with a share of 0%, the fewest cut tiles win" with scenarios {
  with_tool(() => {
    expect report_of("--side 300 --sliver 0 --tries 30", bedroom) == """
              whole     cut   total
      Thick      54      34      88
      Thin       33      19      52
      All        87      53     140
      Slivers: 0 (pieces under 0% of a tile)
      Position 2 is the best of 30 from seed 1. They left 0 to 0 slivers.
      Start at A, 1753 mm right and 1149 mm up from O, the corner at (0, 0).

      """
    expect saved_digest() == "a99ff302f3e8990f"
  })
}

test "a missing file or a wrong option exits with 2" with scenarios {
  with_tool(() => {
    expect run_command("x -s 200") == refusal(2, "\"x\": no such file or folder")
    for options in ["", "-s 0.15", "-s nan", "-s 2e9", "-s 200 --tries 0", "-s 200 --sliver 101"] {
      expect run_command("hall.txt {options}".trim()).exit_code == 2
    }
  })
}

test "too many tries are a wrong option" with scenarios {
  tries = each("1000001", "100000000000", "99999999999999999999")
  with_tool(() => {
    expect run_command("- --side 200 --tries {tries}")
      == refusal(2, "--tries: has to be from 1 to 1,000,000 (see --help)")
  })
}

// With no outline, a number that's accepted exits with 1 before any search.
test "just the tries from 1 to 1,000,000 are accepted" (drawn: Int) with scenarios {
  tries = each(drawn, 0, 1, 1_000_000)
  with_tool(() => {
    expect run_command("- --side 200 --tries={tries}").exit_code
      == if 1 <= tries <= 1_000_000 { 1 } else { 2 }
  })
}

// The starting point that the program picks

test "the directions pass over an end that rounds onto an island's edge" with scenarios {
  outline = "0 0\n3400 0\n3400 2600\n0 2600\nobstacle\n900 900\n2500 900\n2500 1700\n900 1700\n"
  with_tool(() => {
    expect report_of("--side 50", outline) == """
              whole     cut   total
      Thick    2133     310    2443
      Thin     1303     208    1511
      All      3436     518    3954
      Slivers: 77 (pieces under 20% of a tile)
      Obstacles: 1
      Position 197 is the best of 200 from seed 1. They left 77 to 217 slivers.
      Start at A, 1730 mm right and 894 mm up from O, the corner at (0, 0).

      """
  })
}

test "a distance that rounds to nothing is 0 mm right" with scenarios {
  outline = "0 0\n1680 1680\n0 3360\n-1680 1680\n"
  with_tool(() => {
    expect report_of("--side 100", outline) == """
              whole     cut   total
      Thick     385      87     472
      Thin      237      54     291
      All       622     141     763
      Slivers: 34 (pieces under 20% of a tile)
      Position 9 is the best of 200 from seed 1. They left 34 to 62 slivers.
      Start at A, 0 mm right and 1679 mm up from O, the corner at (0, 0).

      """
  })
}

test "a plan with no A says so, and how to get one" with scenarios {
  with_tool(() => {
    expect report_of("--side 400", "0 0\n700 0\n700 1500\n0 1500\n") == """
              whole     cut   total
      Thick       0       7       7
      Thin        0       6       6
      All         0      13      13
      Slivers: 0 (pieces under 20% of a tile)
      Position 8 is the best of 200 from seed 1. They left 0 to 13 slivers.
      This plan has no starting point. Choose one with --start X,Y.

      """
  })
}

test "a room inside one tile has no A" with scenarios {
  with_tool(() => {
    expect report_of("--side 900 --tries 5", "0 0\n60 0\n60 40\n0 40\n") == """
              whole     cut   total
      Thick       0       1       1
      Thin        0       0       0
      All         0       1       1
      Slivers: 1 (pieces under 20% of a tile)
      Position 1 is the best of 5 from seed 1. They left 1 to 2 slivers.
      This plan has no starting point. Choose one with --start X,Y.

      """
    expect saved_digest() == "975452e0498ccce7"
  })
}

// A starting point that's chosen with --start

test "A goes where --start says" with scenarios {
  outline = kitchen
  with_tool(() => {
    expect report_of("--side 200 --start 1250,1500 --tries 1", outline) == """
              whole     cut   total
      Thick     191      74     265
      Thin      120      47     167
      All       311     121     432
      Slivers: 52 (pieces under 20% of a tile)
      One position was tried, from seed 1.
      Start at A, 1250 mm right and 1500 mm up from O, the corner at (0, 0).

      """
  })
}

test "a chosen start may be beside an island" with scenarios {
  outline = kitchen + "obstacle\n900 700\n2400 700\n2400 1300\n900 1300\n"
  with_tool(() => {
    expect report_of("--side 200 --start 1650,650 --tries 1", outline) == """
              whole     cut   total
      Thick     164      89     253
      Thin      103      57     160
      All       267     146     413
      Slivers: 49 (pieces under 20% of a tile)
      Obstacles: 1
      One position was tried, from seed 1.
      Start at A, 1650 mm right and 650 mm up from O, the corner at (0, 0).

      """
  })
}

test "a chosen start may be in line with an island's side" with scenarios {
  outline = bedroom + "obstacle\n1200 800\n2400 800\n2400 1400\n1200 1400\n"
  with_tool(() => {
    expect report_of("--side 200 --start 1100,800 --tries 25", outline) == """
              whole     cut   total
      Thick     109      67     176
      Thin       66      43     109
      All       175     110     285
      Slivers: 9 (pieces under 20% of a tile)
      Obstacles: 1
      Position 9 is the best of 25 from seed 1. They left 9 to 36 slivers.
      Start at A, 1100 mm right and 800 mm up from O, the corner at (0, 0).

      """
    expect saved_digest() == "2251a0794c43487c"
  })
}

test "a chosen start may be negative, and left of and below O" with scenarios {
  outline = "500 400\n-1900 400\n-1900 -1300\n500 -1300\n"
  with_tool(() => {
    expect report_of("--side 152.4 --start -700,-450 --tries 1", outline) == """
              whole     cut   total
      Thick     113      54     167
      Thin       74      29     103
      All       187      83     270
      Slivers: 36 (pieces under 20% of a tile)
      One position was tried, from seed 1.
      Start at A, 1200 mm left and 850 mm down from O, the corner at (500, 400).

      """
  })
}

test "a start straight above O is 0 mm right" with scenarios {
  outline = "0 0\n1530 900\n1130 2100\n-1130 2100\n-1530 900\n"
  with_tool(() => {
    expect report_of("--side 200 --start 0,1000 --tries 1", outline) == """
              whole     cut   total
      Thick      65      37     102
      Thin       38      28      66
      All       103      65     168
      Slivers: 14 (pieces under 20% of a tile)
      One position was tried, from seed 1.
      Start at A, 0 mm right and 1000 mm up from O, the corner at (0, 0).

      """
  })
}

test "a chosen start needs no whole tile" with scenarios {
  outline = "0 0\n700 0\n700 1500\n0 1500\n"
  with_tool(() => {
    expect report_of("--side 400 --start 350,750 --tries 1", outline) == """
              whole     cut   total
      Thick       0      11      11
      Thin        0       6       6
      All         0      17      17
      Slivers: 6 (pieces under 20% of a tile)
      One position was tried, from seed 1.
      Start at A, 350 mm right and 750 mm up from O, the corner at (0, 0).

      """
  })
}

test "the other options may be given with --start" with scenarios {
  start = room.Corner { x: 700, y: 450 }
  job = Job { room: Room.read(hall), side: 304.8, sliver_percent: 35, start }
  outcome = Outcome(job, search.choose(job, search.positions(9, 6)), seed: 9)
  with_tool(() => {
    expect run_command("hall.txt --start=700,450 -s 304.8 --sliver 35 --seed 9 --tries 6")
      == CommandResult { stdout: plan.svg(outcome), stderr: summary.report(outcome) + "\n" }
  })
}

test "a start that's off the floor exits with 2, and no plan is written" with scenarios {
  outline = hall + "obstacle\n600 500\n900 500\n900 800\n600 800\n" + post
  (point, message) = each(
    ("750,650", "is inside obstacle 1"),
    ("300,250", "is on the edge of obstacle 2"),
    ("1000,0", "is on the wall from (0, 0) to (2000, 0)"),
    ("-1,700", "is outside the room"),
    ("1000,1000000001", "is outside the room"),
    ("-99999999999999999999,700", "is outside the room"),
  )

  with_tool(() => {
    for out in ["", " -o plan.svg"] {
      expect run_command("- -s 200 --start {point}{out}", input: outline)
        == refusal(2, "--start {message}")
    }

    expect read_file("plan.svg") is none
  })
}

test "a start of the wrong form exits with 2, and no plan is written" with scenarios {
  with_tool(() => {
    for point in [
      "1000.5,700", "1000", "1000,", ",700", "1,2,3", "1000;700", "1e3,7", "5,--7", "",
    ] {
      run = run_command("hall.txt -s 200 -o plan.svg --start={point}")
      expect run.exit_code == 2 and run.stdout == ""
      expect run.stderr.contains("--start") and run.stderr.contains("two whole numbers")
    }

    expect read_file("plan.svg") is none
  })
}

test "a faulty outline exits with 1, wherever the start is" with scenarios {
  point = each("1000,700", "1000,0", "250,250", "-5,-5", "99999999999999999999,0")
  with_tool(() => {
    expect run_command("- -s 200 --start {point}", input: hall + post + post)
      == refusal(1, "obstacle 1 touches or overlaps obstacle 2")
  })
}

// Saving

const not_a_plan = "--out names a file that isn't a plan, so it wasn't replaced"

test "the plan is printed, or saved with --out" with scenarios {
  with_tool(() => {
    printed = run_command("hall.txt -s 200 --tries 3")
    expect printed.stdout.starts_with("<svg ") and printed.stdout.ends_with("</svg>\n")
    expect run_command("hall.txt -s 200 --tries 3 -o plan.svg")
      == CommandResult { stderr: printed.stderr }
    expect read_file("plan.svg") == printed.stdout
  })
}

test "the plan is saved as a new file, or over an earlier plan" with scenarios {
  has_plan = each(false, true)
  with_tool(() => {
    if has_plan {
      write_file("plan.svg", "<svg xmlns=\"http://www.w3.org/2000/svg\"></svg>\n")
    }

    expect report_of("--side 200 --tries 1", bedroom) == """
              whole     cut   total
      Thick     133      52     185
      Thin       76      38     114
      All       209      90     299
      Slivers: 5 (pieces under 20% of a tile)
      One position was tried, from seed 1.
      Start at A, 1964 mm right and 1292 mm up from O, the corner at (0, 0).

      """
  })
}

test "the plan never replaces the outline" with scenarios {
  with_tool(() => {
    expect run_command("hall.txt -s 200 -o ./hall.txt").exit_code == 2
    expect read_file("hall.txt") == hall
  })
}

test "the plan doesn't replace an outline that was piped in" with scenarios {
  with_tool(() => {
    _ = run_command("- -s 200 --tries 1 -o hall.txt", input: hall)
    expect read_file("hall.txt") == hall
  })
}

test "the plan doesn't replace an outline whose comments a pipe dropped" with scenarios {
  with_tool(() => {
    write_file("room.txt", "# measured on site\n" + bedroom)
    expect run_command("- --side 200 --tries 1 --out room.txt", input: bedroom)
      == refusal(2, not_a_plan)
    expect read_file("room.txt") == "# measured on site\n" + bedroom
  })
}

test "the plan doesn't replace another room's outline" with scenarios {
  with_tool(() => {
    write_file("kitchen.txt", kitchen)
    expect run_command("hall.txt -s 200 --tries 1 -o kitchen.txt") == refusal(2, not_a_plan)
    expect read_file("kitchen.txt") == kitchen
  })
}

test "the plan doesn't replace an outline that gains a comment during the run" with scenarios {
  with_tool(() => {
    run = scenarios.start_command("- -s 200 --tries 1 -o hall.txt")
    run.type_text(hall)
    write_file("hall.txt", hall + "# checked on site\n")
    run.close_input()
    expect run.wait_for_exit(1m) == 2
    expect read_file("hall.txt") == hall + "# checked on site\n"
  })
}

// Random bytes would seldom look like a plan, or nearly like one.
table Opening | text: Str {
  nothing     | ""
  outline     | hall
  plan        | "<svg"
  cut_short   | "<sv"
  capitals    | "<SVG"
  indented    | " <svg"
  other_svg   | "<?xml version=\"1.0\"?><svg"
}

test "a file is replaced just if it's empty or begins as a plan" (opening: Opening, rest: List<u8>)
    with scenarios {
  contents = concat([opening.text, rest])
  with_tool(() => {
    printed = run_command("hall.txt -s 600 --tries 1")
    write_file("out", contents)
    run = run_command("hall.txt -s 600 --tries 1 -o out")
    if contents.is_empty() or contents.starts_with("<svg") {
      expect run == CommandResult { stderr: printed.stderr } and read_file("out") == printed.stdout
    } else {
      expect run == refusal(2, not_a_plan) and read_file_bytes("out") == contents
    }
  })
}

test "a file that can't be read is left alone, and exits with 3" with scenarios {
  contents = each("", "<svg/>", kitchen)
  with_tool(() => {
    write_file("out", contents)
    file_details.chmod("out", 0o200) catch e { panic("it's the test's own file: {e}") }
    expect run_command("hall.txt -s 600 --tries 1 -o out")
      == refusal(3, "the plan wasn't written: \"out\": access is denied")
    expect read_file("out") == contents
  })
}

test "a plan that can't be saved exits with 3" with scenarios {
  with_tool(() => {
    expect run_command("hall.txt -s 200 --tries 1 -o nowhere/plan.svg")
      == refusal(3, "the plan wasn't written: \"nowhere/plan.svg\": no such file or folder")
  })
}
