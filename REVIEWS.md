# Reviews

## 2027-01-07, at 5e97fbc
No wrong floor or count was found. There's one unlikely way to lose an outline, and one fault in the
instructions.

### What I tried
- 12,308 floors with `--start`, in stepped and spiky rooms with obstacles, all at round distances, so
  that walls and obstacles meet tiles' corners and edges exactly. Each plan was read back and cut
  again in a 70-digit model. Whole and cut tiles, pieces, slivers, the area covered and the edge at
  A all agreed, at sliver shares from 0 to 100%.
- 1,712 searches, with and without `--start`, against a pattern that was subdivided separately. The
  slide, the winner, the counts and A's distances all agreed.
- Odd values for each option, points on and beside walls, and the largest and smallest rooms.
- Outlines that were doubled, cut short, nested, in other encodings or changed during the run, and a
  plan piped back in. `--out` as a link, a named pipe, a full device, and from four runs at once.
- A 300 m corridor, a 10 mm mosaic, 40 round pillars and 20,000 tries each took under 5 seconds.
  Tiles under an obstacle take time too: a 500 mm walkway around a hall of 30 m by 20 m took 33
  seconds in 25 mm tiles.
- I looked at four plans in Chromium.

### Bugs
1. **The plan is saved over the outline if the outline is edited during the run.** It takes two
   things at once: `--out` names the outline by mistake, and the file is saved again before the run
   ends. This run lasts about 3 seconds:

       printf '0 0\n30000 0\n30000 20000\n0 20000\n' > hall.txt
       tmp/main hall.txt --side 100 --out hall.txt &
       sleep 1; echo '# checked on site' >> hall.txt; wait $!

   It should exit with 2 and leave hall.txt alone, as it does without the edit. NOTES.md says that
   the plan "is never saved over the outline that it was read from", and excepts only a pipe.
   Instead it exits with 0 and no warning. hall.txt is now the SVG, and the outline is gone.

2. **README.md's table of options isn't a table.** At 5e97fbc its eight lines are run together as
   one paragraph of bars, `--start` included. The commit after this review restores it.

### For the owner to decide
NOTES.md names each of these, and the program does as it says.
- **Should an outline that's filtered through a pipe be safe too?**
  `grep -v '^#' room.txt | tmp/main - --side 200 --out room.txt`, on a copy of the kitchen, exits
  with 0 and replaces the outline with the plan.
- **Should a plan with no A say so?** A 900 mm square with `--side 600 --seed 3` gets no A, O or
  chalk line, so nothing says where the pattern goes. The same happens for 9 of the seeds from 1 to
  20, and for 2 of them in a room of 1500 by 900 mm. `--start` would give one, but the report
  doesn't mention it.
- **Should a piece that's too fine to cut count as a tile to buy?** The README's kitchen with
  `--side 200 --start 2000,800` has two pieces that are 0.3 mm wide. Each counts as a cut tile and a
  sliver, and weighs as much in the search as one of 79 mm.

## 2027-01-07, second review, at f7588a2
No wrong floor or count was found. One kind of room takes minutes where seconds would do. The code
is as it was at the review above, so that review's bug 1 and its three questions are still open.

### What I tried
- 3,000 floors without `--start`, with rooms and obstacles shaped as combs, spirals, rings with a
  gap, stars and circles, at many angles. Each plan was read back. Its pieces covered the floor once,
  its arcs met in pairs of one color, and each ring reached its sliver.
- The same rooms moved by 999 km, scaled by 1,000, reversed, and with a corner added in the middle of
  every wall. No count changed. Each plan and report was also byte for byte that of 86bb239, from
  before `--start`, and a large hall took as long as it did there.
- 20,000 outlines on a coarse grid, with obstacles that touch, nest or aren't shapes, and a `--start`
  on the same grid. The exit code and the faulty obstacle's number agreed with a separate model.
- Following the printed directions to A, and for 30 plans, laying the tiles again from there.
- Options in other orders and spellings, odd file names, one to four cores, closed and full streams,
  and a save that's cut off by a size limit, which left the old plan whole. `--tries 100000000000`
  runs out of memory and exits with 102, but no setter would ask for that.
- Five plans in Chromium, one of them a 100 m corridor zoomed in on A. A's dot was within 1.5 mm of
  its tile's corner in corridors of up to 300 m, and 6.5 mm in one of 1 km.

### Bugs
1. **A narrow floor around a large obstacle takes minutes, and gigabytes.** The review above timed a
   smaller case, but didn't compare it. This is a 300 mm mosaic border around a 50 m pool:

       printf '0 0\n50600 0\n50600 25600\n0 25600\nobstacle\n' > pool.txt
       printf '300 300\n50300 300\n50300 25300\n300 25300\n' >> pool.txt
       tmp/main pool.txt --side 15 --out pool.svg

   It should take about 12 seconds and 260 MB on four cores. That's what the same border takes when
   it's entered as one outline with a 1 mm slit, which lays the same 260,296 tiles from the same
   winning position:

       printf '0 0\n50600 0\n50600 25600\n0 25600\n0 301\n300 301\n' > slit.txt
       printf '300 25300\n50300 25300\n50300 300\n0 300\n' >> slit.txt

   README.md's times, which go by the number of tiles, suggest the same. With the pool as an
   obstacle it took 135 seconds and 2.7 GB. With `--side 25` it took 66 seconds against 6.5.

### For the owner to decide
- **Should the directions to A be exact without `--start` too?** They're rounded to whole
  millimeters and the floor isn't, so it can be laid half a millimeter each way from where it was
  counted. That's less than a setter can measure, and a change would go against rule 10 of NOTES.md.
  But it shows in three ways, all of them rare:
  - The counts can differ. A room of 3600 by 2400 mm with `--side 100 --seed 2` reports 3 slivers.
    Laid from the printed A, it has 21, as 18 pieces go from just over 20% to just under. The other
    29 plans that I laid again kept their counts.
  - The printed A can be off the floor, though NOTES.md says that A is on it. A room of 3400 by
    2600 mm with an island from (900, 900) to (2500, 1700) and `--side 50` is told to start at
    1730 mm right and 1700 mm up. `--start 1730,1700` refuses that point as on the island's edge.
  - A distance can read `0 mm left`, where TICKET.md says that nothing reads `0 mm right`. The room
    (0, 0), (1680, 1680), (0, 3360), (-1680, 1680) does that with `--side 100`.
