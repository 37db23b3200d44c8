# Reviews

## 2027-01-07, at 5e97fbc
No wrong floor or count was found. There's one unlikely way to lose an outline, and one fault in the
instructions.

### What I tried
- 12,308 floors with `--start`, in stepped and spiky rooms with obstacles, all at round distances, so
  that walls and obstacles meet tiles' corners and edges exactly. Each plan was read back and cut
  again in a 70-digit model. Whole and cut tiles, pieces, slivers, the area covered and the edge at
  A all agreed, at sliver shares from 0 to 100%.
- 1,712 searches, with and without `--start`, against a pattern that was subdivided separately. The
  slide, the winner, the counts and A's distances all agreed.
- Odd values for each option, points on and beside walls, and the largest and smallest rooms.
- Outlines that were doubled, cut short, nested, in other encodings or changed during the run, and a
  plan piped back in. `--out` as a link, a named pipe, a full device, and from four runs at once.
- A 300 m corridor, a 10 mm mosaic, 40 round pillars and 20,000 tries each took under 5 seconds.
  Tiles under an obstacle take time too: a 500 mm walkway around a hall of 30 m by 20 m took 33
  seconds in 25 mm tiles.
- I looked at four plans in Chromium.

### Bugs
1. **The plan is saved over the outline if the outline is edited during the run.** It takes two
   things at once: `--out` names the outline by mistake, and the file is saved again before the run
   ends. This run lasts about 3 seconds:

       printf '0 0\n30000 0\n30000 20000\n0 20000\n' > hall.txt
       tmp/main hall.txt --side 100 --out hall.txt &
       sleep 1; echo '# checked on site' >> hall.txt; wait $!

   It should exit with 2 and leave hall.txt alone, as it does without the edit. NOTES.md says that
   the plan "is never saved over the outline that it was read from", and excepts only a pipe.
   Instead it exits with 0 and no warning. hall.txt is now the SVG, and the outline is gone.

2. **README.md's table of options isn't a table.** At 5e97fbc its eight lines are run together as
   one paragraph of bars, `--start` included. The commit after this review restores it.

### For the owner to decide
NOTES.md names each of these, and the program does as it says.
- **Should an outline that's filtered through a pipe be safe too?**
  `grep -v '^#' room.txt | tmp/main - --side 200 --out room.txt`, on a copy of the kitchen, exits
  with 0 and replaces the outline with the plan.
- **Should a plan with no A say so?** A 900 mm square with `--side 600 --seed 3` gets no A, O or
  chalk line, so nothing says where the pattern goes. The same happens for 9 of the seeds from 1 to
  20, and for 2 of them in a room of 1500 by 900 mm. `--start` would give one, but the report
  doesn't mention it.
- **Should a piece that's too fine to cut count as a tile to buy?** The README's kitchen with
  `--side 200 --start 2000,800` has two pieces that are 0.3 mm wide. Each counts as a cut tile and a
  sliver, and weighs as much in the search as one of 79 mm.
