# Floor That Never Repeats

Plans a Penrose floor of thick and thin rhombuses. Give it a room's outline and the tile's side. It
tries the pattern in many positions, keeps the one with the fewest slivers along the walls (ties go
to fewer cut tiles), and writes an SVG laying plan.

The plan shows every tile with its two arcs. Cut tiles are paler, with their offcuts outlined beyond
the wall, and slivers are red and ringed. It also has the counts, the walls' lengths, and a point
and a chalk line to start from.

## Running it
`stet build` makes tmp/main.

    tmp/main examples/kitchen.txt --side 200 --out tmp/kitchen.svg

That saves the plan, and prints this on standard error:

            whole     cut   total
    Thick     181      71     252
    Thin      120      32     152
    All       301     103     404
    Slivers: 10 (pieces under 20% of a tile)
    Position 144 is the best of 200 from seed 1. They left 10 to 62 slivers.
    Start at A, 2120 mm right and 804 mm up from O, the corner at (0, 0).

An outline has a line for each corner, in order around the room, with its x and y in whole
millimeters. On the plan, x runs right and y runs up. A `#` begins a comment, and `-` reads the
outline from standard input:

    printf '0 0\n3600 0\n3600 2400\n0 2400\n' | tmp/main - --side 152.4 --tries 2000 > tmp/room.svg

| Option | Meaning | Default |
|-|-|-|
| `-s`, `--side MM` | The tile's side. With grout, measure between the middles of the joints | required |
| `-o`, `--out FILE` | Where to save the plan | standard output |
| `--sliver PERCENT` | A piece with less than this much of its tile's area is a sliver | 20 |
| `--tries N` | How many positions to compare | 200 |
| `--seed N` | Chooses those positions | 1 |

It exits with 1 if the outline isn't a room, 2 for a wrong option or an outline that can't be read,
and 3 if the plan can't be written. Time and memory grow with the number of tiles: on four cores,
74,000 took 3 seconds, and 1.2 million took 45 seconds and 1 GB.

## What's proved
- No position that was tried lays a floor with fewer slivers than the chosen one, or with as few
  slivers and fewer cut tiles. Finding a floor's cuts and slivers is only tested.
- The counts of whole and cut, thick and thin are those of the floor's tiles, each counted once.
- One subdivision keeps halves edge to edge: each new edge either matches a sibling's or lies along
  the parent's, and two halves that matched along an edge have children that match along all of it.
- In the whole-number coordinates, every tile has four sides of one step, at its kind's angle.
- Where two tiles match along an edge, arcs of the same color end at the same point on it.

## What's only tested, or checked as it runs
- That two halves make a rhombus is checked each time that they're joined.
- Tests check that a whole floor's tiles all match, and cover the room once with nothing left bare;
  that different coordinates are different places; and that a seed gives the same plan again.
- Cutting tiles to the walls uses floating point, and is tested. So are reading the outline, the
  starting point, and that the SVG shows the floor that was counted.

## The code
From the bottom up, src/ has `lattice` (exact corners), `halves` (subdivision), `tiles` (rhombuses
and arcs), `pattern` (covering a region), `room` (the outline), `polygon` (cutting), `floor` (one
position), `search` (the best one) and `start`. `drawing`, `plan` and `summary` present the result.
