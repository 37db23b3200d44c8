# Notes

## Open questions
- **What is a sliver?** The spec doesn't say. Here it's a cut piece with less than 20% of its
  tile's area, and `--sliver` changes that share. A piece's width isn't looked at.
- **What is a cut?** Ties go to "fewer cuts", which is read as fewer cut tiles, however many
  strokes of the saw each takes.
- **May the pattern turn?** The spec speaks only of shifting it, so it doesn't. One of its five
  edge directions always runs along the outline's x axis.

## Rules that must always hold
1. Tiles meet edge to edge, and cover the whole room with no gap and no overlap.
2. Every tile is the thick or the thin rhombus, with the side length that I entered.
3. An arc that reaches a tile's edge carries on in the next tile, in the same color.
4. A corner that tiles share is exactly one point, with the same whole-number coordinates in each.
5. Of the positions tried, I get the one with the fewest slivers, and of those the fewest cuts.
6. The counts of whole tiles, cut tiles and slivers are those of the plan that I lay from.
7. The same room, options and seed give me the same plan again.
