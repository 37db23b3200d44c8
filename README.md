# Floor That Never Repeats

This program is for a tile setter who has been asked for a Penrose floor, a five-fold pattern of
thick and thin rhombuses that never repeats. It tells him how many tiles to order, which to cut and
where to start.

You give it a room's outline, any obstacles that stand in it, and the length of a tile's side. It
tries the pattern in many positions, and keeps the one that leaves the fewest slivers, which are
pieces that are awkwardly small. Ties go to the position with fewer cut tiles. Then it writes a
laying plan, as an SVG picture.

The plan shows every tile with its two arcs. Cut tiles are paler, with their offcuts outlined beyond
the wall, slivers are red and ringed, and obstacles are gray. It also has the counts, the lengths of
the walls and the obstacles' sides, and a point and a chalk line to start from. That point is called
A, and it's measured from the room's first corner, O.

## Running it
Build the program, and then plan the kitchen in examples/ with tiles whose side is 200 mm:

    stet build
    tmp/main examples/kitchen.txt --side 200 --out tmp/kitchen.svg

That saves the plan, which any browser can show, and prints this report on standard error:

            whole     cut   total
    Thick     181      71     252
    Thin      120      32     152
    All       301     103     404
    Slivers: 10 (pieces under 20% of a tile)
    Position 144 is the best of 200 from seed 1. They left 10 to 62 slivers.
    Start at A, 2120 mm right and 804 mm up from O, the corner at (0, 0).

### The room
An outline has a line for each corner, in order around the room, with its x and y in whole
millimeters. On the plan, x runs right and y runs up. A `#` begins a comment, and `-` reads the
outline from standard input:

    printf '0 0\n3600 0\n3600 2400\n0 2400\n' | tmp/main - --side 152.4 --tries 2000 > tmp/room.svg

After the room's corners, a line with just the word `obstacle` begins an island, a pillar or a pipe.
Its corners follow, in the room's coordinates, until the next such line or the end:

    obstacle  # the island
    900 700
    2400 700
    2400 1300
    900 1300

There may be any number, of any shape. Each has to be strictly inside the room and clear of the
others, so draw one that meets a wall into the room's outline. The pattern carries on behind them,
and the report gains a line, such as `Obstacles: 1`.

### The starting point
The program puts the starting point, A, near the room's middle. The directions to it are rounded to
whole millimeters and the floor isn't, so a floor that's laid from them may be up to half a
millimeter each way from the one that was counted. `--start` makes them exact. A small floor may
have no place for A, and then the report and the plan both read `This plan has no starting point.
Choose one with --start X,Y.`

To choose A yourself, at round measurements or in line with a doorway, give its x and y with
`--start`:

    tmp/main examples/kitchen.txt --side 200 --start 2000,800 --out tmp/kitchen.svg

They're whole millimeters in the outline's coordinates, with only a comma between them, and either
may be negative. The point has to be strictly on the floor: not outside the room, on a wall, or in
or on an obstacle. Each position then slides, without turning, the shortest way that makes a tile's
edge run right from that point along the chalk line. The best of those floors is kept.

### Options and exit codes
| Option | Meaning | Default |
|-|-|-|
| `-s`, `--side MM` | The tile's side. With grout, measure between the middles of the joints | required |
| `-o`, `--out FILE` | Where to save the plan | standard output |
| `--sliver PERCENT` | A piece with less than this much of its tile's area is a sliver | 20 |
| `--tries N` | How many positions to compare, up to 1,000,000 | 200 |
| `--seed N` | Chooses those positions | 1 |
| `--start X,Y` | Where to put A | near the middle |

`--out` replaces an existing ordinary file, named directly or by a link, only if it's empty or
begins with `<svg`, as every plan does. Any other is left untouched, and so is one that can't be
read. It's judged as it stands just before the save. New files, devices and named pipes are simply
written.

The program exits with 1 if the outline isn't a room or an obstacle is faulty. It exits with 2 for a
wrong option, a start that's off the floor, an outline that can't be read or an `--out` that isn't a
plan, and with 3 if the plan can't be written or the file at `--out` can't be read.

### Speed
Time and memory grow with the number of tiles: on four cores, 74,000 took 3 seconds, and 1.2 million
took 45 seconds and 1 GB. Time also grows with the number of corners: a round room of 4,500 tiles
took 2 seconds with 360 of them, and 20 with 5,760. And it grows with the obstacles: a hall of
19,000 tiles took 1 second with 40 of them, and 9 with 2,400. The space under an obstacle costs next
to nothing: a border of 96,000 tiles around a 50 m pool took 6 seconds and 160 MB.

## What's proved
In short, the pattern, the counting, the choice of position and the rule for saving are proved. The
measuring in millimeters and the picture are not. `stet prove` proves the rules below for every room
and position, in any run that finishes. Where a rule says "found", it takes a measurement on trust,
and the next section lists those.

**The pattern,** in its exact coordinates, before the tiles are cut or drawn:
- Every tile is the thick or the thin rhombus, with sides of one length, and belongs to the Penrose
  pattern.
- Tiles meet edge to edge. No two different tiles of a floor overlap, and they touch only at a
  corner of both or along a whole edge of both.
- Wherever two tiles share an edge, arcs of one color end at the same point on it.
- No tile is missing. Across each edge of a laid tile is another that matches it, unless that place
  was found to be outside the room, under an obstacle, or past the end of the subdivided pattern.
- Two corners are the same place just when they have the same whole-number coordinates.

**The cut floor:**
- No tile that's found to be under an obstacle is laid, and none that's found to be cut by one is
  laid whole. At the same position, every other tile is laid just as it is without the obstacles.
- A piece is a sliver just when its area is found to be under the given share of its tile's.
- The counts of whole and cut, thick and thin are those of the floor's tiles. Every sliver is
  counted, and is in the list that the drawing uses.
- No position that was tried lays a floor with fewer slivers than the chosen one, or with as few
  slivers and fewer cut tiles. Of equal floors, the first one wins.

**The starting point:**
- If the program picks A, its whole-millimeter distances from O lead to a point that's found to be
  strictly on the floor. `--start` accepts only such a point.
- With `--start`, there's always an A, and its distances from O are those of the point that was
  read.
- The corner that's picked to slide onto A is the left end of a tile's edge along the x axis.
  Without `--start`, nothing slides.

**The allowance for rounding.** With `--start`, a tile may touch a wall exactly, and rounding could
make that look like a cut. So each tile is measured as if it were some 100-billionth smaller, and a
sliver's share is lowered to match. The rules for the cut floor hold with that allowance, and it's
proved to be small:
- Without `--start`, it's zero.
- It's at most a 10-billionth for a room that lies within 500 sides of the pattern's middle, in x
  and in y. Farther out, that limit grows in proportion, as rounding does.
- A corner that's within a side of its tile's middle moves by no more than that share of a side, in
  x or in y, give or take rounding.

**Saving:**
- The save to `--out` is the only way that the program writes a file.
- It begins only after the plan is drawn, and that place was then seen to hold no ordinary file, an
  empty one, or one that begins with `<svg`.

## What's only tested
`stet test --scripts` runs the tests.

**The proofs take these on trust:**
- The walls and obstacles are put in the right place on the pattern, and a tile's side comes out as
  the length that you entered.
- The pattern reaches past the walls, and no tile is listed twice.
- The tiles that are found to be outside the room, cut, or under an obstacle really are, and their
  pieces and areas are right. So it's tests that show that the floor is covered right up to the
  walls and obstacles, and that no piece reaches under one.
- Under a large obstacle, whole patches of tiles are found to be covered at once. That comes out the
  same as it would tile by tile.
- The check that a point is strictly on the floor is right.
- A room is put near the pattern's middle, and a tile's corners come out within a side of its own
  middle. The limits on the allowance depend on both.

**Nothing is proved about these:**
- The picture matches the floor. Tests read the finished SVG of several rooms, at generated sides
  and seeds, and measure it against what was entered: the walls, the obstacles and their lengths,
  each tile's size and color, the key, each arc's curve, the slivers and their rings, A, O and the
  chalk line. They check that no mark hides a tile, and that writing stays on the page and off other
  writing. They use a small SVG reader of their own, which estimates letters' widths, and not a
  browser.
- The program picks the usable point that's nearest to the room's middle for A, and words the
  directions to it correctly.
- With `--start`, the slide goes the shortest way, it's made before the positions are compared, and
  the floor then has a tile's edge at A.
- The outline and the options are read correctly, and a faulty one is refused with the right message
  and exit code.
- The report is right, and a seed gives the same plan again.
- A plan does get saved over an empty file or an earlier plan, and a refusal has the right exit
  code.

**Two things are checked on every run.** The program would stop if two halves that it joins didn't
make a rhombus, or if arithmetic on coordinates overflowed.

## The code
These are the modules in src/, roughly from the bottom up.

| Module | What it has |
|-|-|
| `lattice`, `halves`, `tiles` | Exact corners, subdivision, and rhombuses with their arcs |
| `pattern` | The tiles over a region |
| `polygon` | Measuring and cutting shapes |
| `room` | The outline and its obstacles as they were entered, and the checks on them |
| `obstacle` | What an obstacle takes of a tile or a patch |
| `allowance` | The allowance for rounding |
| `site` | A room that's been put on the pattern, and the tiles near it |
| `slide` | The slide for `--start` |
| `fitting` | One tile, laid whole or cut into pieces |
| `job` | What the setter asks for, and its site at a position |
| `floor`, `counts` | All the tiles at one position, and how many there are |
| `search` | The best position |
| `start` | The point A |
| `outcome` | All that a run works out, which both the plan and the report show |
| `drawing`, `labels`, `plan` | The floor's picture, the writing around it, and the page |
| `summary` | The report |
| `saving`, `main` | The rule for `--out`, and the command |

`exact` (the plane without rounding) and `penrose` (the whole pattern) are a model that only claims
use, and src/proofs/ has the lemmas.

A module's tests are beside it. src/floor.tests also covers the modules that a floor is laid with,
and src/setter.tests measures the finished plan. The tests share rooms and positions in
samples.tests, helpers in measures.tests, and the SVG reader in picture.tests. The scripts in test/
run the built program, on real files and large rooms.
