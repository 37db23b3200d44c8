# Notes

## Open questions
- **What is a sliver?** The spec doesn't say. Here it's a cut piece with less than 20% of its
  tile's area, and `--sliver` changes that share. A piece's width isn't looked at, though it could
  be instead: in the README's kitchen, a piece 64 mm wide is a sliver, and one of 46 mm isn't.
- **Should a piece that grout would replace count?** Here it's a sliver, and a tile to buy. One of
  the kitchen's ten is under 3 mm wide. A least width could leave such pieces out.
- **What is a cut?** Ties go to "fewer cuts", which is read as fewer cut tiles, however many
  strokes of the saw each takes.
- **May the pattern turn?** The spec speaks only of shifting it, so it doesn't. One of its five
  edge directions always runs along the outline's x axis. Trying turns too could leave fewer
  slivers: with 200 mm tiles and 2,000 tries, 1200 by 6000 mm leaves 4, and 6000 by 1200 leaves none.
- **Should every plan have a starting point?** A is always the left end of an edge along the x axis,
  and a room that's only a tile or two across often has none, as with 600 mm tiles in a 900 mm
  square. The plan could then start from any corner, or from where an edge meets a wall.

## Rules that must always hold
1. Tiles meet edge to edge, and cover the whole room with no gap and no overlap.
2. Every tile is the thick or the thin rhombus, with the side length that I entered.
3. An arc that reaches a tile's edge carries on in the next tile, in the same color.
4. A corner that tiles share is exactly one point, with the same whole-number coordinates in each.
5. Of the positions tried, I get the one with the fewest slivers, and of those the fewest cuts.
6. The counts of whole tiles, cut tiles and slivers are those of the plan that I lay from.
7. The same room, options and seed give me the same plan again.

## Other rules that a user would notice
- If positions tie on both slivers and cuts, the one that was tried first wins.
- More tries with the same seed begin with the same positions, so they never give a worse floor.
- Each cut tile is counted as a new tile. Offcuts aren't reused, and nothing is added for breakage.
- A tile that a wall divides into several pieces is one cut tile, and each piece may be a sliver.
- There's no tolerance: a tile that a wall barely nicks is cut, and a gap that grout would fill is a
  sliver.
- A room is one outline, so it has no pillars or islands. Its walls may not cross, touch or double
  back. It may go either way around, and a corner that's repeated at once, or at the end, counts once.
- Corners are within 1,000 km of 0 0, which is what exact arithmetic allows. A side is from 1 mm to
  1,000 km. The number of tiles has no limit but memory.
- The plan is never saved over the outline that it was read from, or over an exact copy of it. If
  another program changes the outline on its way through a pipe, its file isn't recognized.
- The starting point is the left end of a tile edge that's parallel to the x axis, inside the room
  and nearest to the average of its corners. If there's no such point, the plan gives none.
- A wall's length is left off the plan if it wouldn't fit, or would hide tiles or other writing.
- A, O and the chalk line are see-through, so that they hide no tile however large the floor is.
