# Floor That Never Repeats

Plans a Penrose floor of thick and thin rhombuses. Give it a room's outline, any obstacles that
stand in it, and the tile's side. It tries the pattern in many positions, keeps the one with the
fewest slivers (ties go to fewer cut tiles), and writes an SVG laying plan.

The plan shows every tile with its two arcs. Cut tiles are paler, with their offcuts outlined beyond
the wall, slivers are red and ringed, and obstacles are gray. It also has the counts, the lengths of
the walls and the obstacles' sides, and a point and a chalk line to start from.

## Running it
`stet build` makes tmp/main.

    tmp/main examples/kitchen.txt --side 200 --out tmp/kitchen.svg

That saves the plan, and prints this on standard error:

            whole     cut   total
    Thick     181      71     252
    Thin      120      32     152
    All       301     103     404
    Slivers: 10 (pieces under 20% of a tile)
    Position 144 is the best of 200 from seed 1. They left 10 to 62 slivers.
    Start at A, 2120 mm right and 804 mm up from O, the corner at (0, 0).

An outline has a line for each corner, in order around the room, with its x and y in whole
millimeters. On the plan, x runs right and y runs up. A `#` begins a comment, and `-` reads the
outline from standard input:

    printf '0 0\n3600 0\n3600 2400\n0 2400\n' | tmp/main - --side 152.4 --tries 2000 > tmp/room.svg

After the room's corners, a line with just the word `obstacle` begins an island, a pillar or a pipe.
Its corners follow, in the room's coordinates, until the next such line or the end:

    obstacle  # the island
    900 700
    2400 700
    2400 1300
    900 1300

There may be any number, of any shape. Each has to be strictly inside the room and clear of the
others, so draw one that meets a wall into the room's outline. The pattern carries on behind them,
and the report gains a line, such as `Obstacles: 1`.

The program puts the starting point, A, near the room's middle. The directions to it are rounded to
whole millimeters and the floor isn't, so a floor that's laid from them may be up to half a
millimeter each way from the one that was counted. `--start` makes them exact. A small floor may
have no place for A, and then the report and the plan both read `This plan has no starting point.
Choose one with --start X,Y.`

To choose A yourself, at round measurements or in line with a doorway, give its x and y with
`--start`:

    tmp/main examples/kitchen.txt --side 200 --start 2000,800 --out tmp/kitchen.svg

They're whole millimeters in the outline's coordinates, with only a comma between them, and either
may be negative. The point has to be strictly on the floor: not outside the room, on a wall, or in
or on an obstacle. Each position then slides, without turning, the shortest way that makes a tile's
edge run right from that point along the chalk line. The best of those floors is kept.

| Option | Meaning | Default |
|-|-|-|
| `-s`, `--side MM` | The tile's side. With grout, measure between the middles of the joints | required |
| `-o`, `--out FILE` | Where to save the plan | standard output |
| `--sliver PERCENT` | A piece with less than this much of its tile's area is a sliver | 20 |
| `--tries N` | How many positions to compare, up to 1,000,000 | 200 |
| `--seed N` | Chooses those positions | 1 |
| `--start X,Y` | Where to put A | near the middle |

`--out` replaces an existing ordinary file, named directly or by a link, only if it's empty or
begins with `<svg`, as every plan does. Any other is left untouched, and so is one that can't be
read. It's judged as it stands just before the save. New files, devices and named pipes are simply
written.

It exits with 1 if the outline isn't a room or an obstacle is faulty. It exits with 2 for a wrong
option, a start that's off the floor, an outline that can't be read or an `--out` that isn't a plan,
and with 3 if the plan can't be written or the file at `--out` can't be read.

Time and memory grow with the number of tiles: on four cores, 74,000 took 3 seconds, and 1.2 million
took 45 seconds and 1 GB. Time also grows with the number of corners: a round room of 4,500 tiles
took 2 seconds with 360 of them, and 20 with 5,760. And it grows with the obstacles: a hall of
19,000 tiles took 1 second with 40 of them, and 9 with 2,400. The space under an obstacle costs next
to nothing: a border of 96,000 tiles around a 50 m pool took 6 seconds and 160 MB.

## What's proved
These hold for every room and position, in any run that finishes.

**The pattern,** in its exact coordinates, before the tiles are cut or drawn:
- Every tile is the thick or the thin rhombus, with sides of one length, and belongs to the Penrose
  pattern. That this length comes out as the side you entered is only tested.
- Tiles meet edge to edge. No two different tiles of a floor overlap, and they touch only at a
  corner of both or along a whole edge of both.
- Wherever two tiles share an edge, arcs of one color end at the same point on it. The curve between
  an arc's ends is only tested.
- No tile is missing. Across each edge of a laid tile is another that matches it, unless that place
  was found to be outside the room, under an obstacle, or past the end of the subdivided pattern.
  That those findings are right, and that the pattern reaches past the walls, is only tested.
- Two corners are the same place just when they have the same whole-number coordinates.

**The cut floor.** These rules take the measuring on trust. Placing the walls and obstacles on the
pattern, finding which tiles they cut or cover, and finding the pieces and their areas are only
tested.
- No tile that's found to be under an obstacle is laid, and none that's found to be cut by one is
  laid whole. At the same position, every other tile is laid just as it is without the obstacles.
  Under a large obstacle, that finding is made for whole patches of tiles at once. That it comes out
  the same as it would tile by tile is only tested.
- A piece is a sliver just when its area is under the given share of its tile's.
- The counts of whole and cut, thick and thin are those of the floor's tiles. Every sliver is
  counted, and is handed to the drawing.
- No position that was tried lays a floor with fewer slivers than the chosen one, or with as few
  slivers and fewer cut tiles. Of equal floors, the first one wins.

**The starting point.** If the program picks A, its whole-millimeter distances from O lead to a
point that passes the exact check for being strictly on the floor, and `--start` reads only such a
point. That check is only tested, and so are the words of the directions, and that the program finds
the nearest such point.

**With `--start`,** just two more things are proved:
- There's always an A, and its distances from O are those of the point that was read.
- The corner that's picked to slide onto A is the left end of a tile's edge along the x axis.

The slide itself is only tested: that it goes the shortest way, that it's made before the positions
are compared, and that the floor then has that edge at A.

With `--start`, tiles are also measured as if they were some 100-billionth smaller, and a sliver's
share is lowered to match, so that rounding can't cut a tile that only touches a wall. The rules for
the cut floor are proved with that allowance, and it's proved to be small. It's at most a
10-billionth for a room that lies within 500 sides of the pattern's middle, in x and in y, and grows
in proportion for a larger one, as rounding does. It moves no corner of a tile by more than that
share of a side in x or y, give or take rounding. That a room is put near the pattern's middle, and
that a tile's corners come out within a side of its own middle, are only tested. Without the option,
the allowance and the slide are both proved to be zero.

**Saving.** The save to `--out` is the only way that the program writes a file. It only begins once
the plan is drawn and that place was then seen to hold no ordinary file, an empty one, or one that
begins with `<svg`. That it does save over those, and its exit code when it doesn't, are only
tested.

## What's only tested, or checked as it runs
- That two halves make a rhombus is checked each time that they're joined. So is arithmetic on
  coordinates, which would stop the program if it overflowed.
- Everything in floating point is tested: where a corner is in millimeters, which tiles reach the
  room, and cutting them to the walls and obstacles. So it's tests that show that the room is
  covered right up to those, and that no piece reaches under an obstacle. They also show that no
  tile is listed twice.
- Nothing about the picture is proved. Tests read the finished SVG of several rooms, at generated
  sides and seeds, and measure it against what was entered: the walls, the obstacles and their
  lengths, each tile's size and color, the key, each arc's curve, the slivers and their rings, A, O
  and the chalk line. They check that no mark hides a tile, and that writing stays on the page and
  off other writing. They use a small SVG reader of their own, which estimates letters' widths, and
  not a browser.
- Reading the outline, refusing a faulty obstacle or a start that's off the floor, the options, the
  printed report, and that a seed gives the same plan again are tested.

## The code
From the bottom up, src/ has `lattice` (exact corners), `halves` (subdivision), `tiles` (rhombuses
and arcs), `pattern` (covering a region), `room` (the outline and its obstacles), `polygon`
(cutting), `floor` (one position), `search` (the best one) and `start`. `drawing`, `plan` and
`summary` present the result.

`exact` (the plane without rounding) and `penrose` (the whole pattern) are a model that only claims
use, and src/proofs/ has the lemmas. src/setter.tests measures the plan.
