# Notes

## Open questions
None.

## Rules that must always hold
1. Tiles meet edge to edge. Nothing is laid under an obstacle, and all the rest of the room is
   covered, with no gap and no overlap.
2. Every tile is the thick or the thin rhombus, with the side length that I entered.
3. An arc that reaches a tile's edge carries on in the next tile, in the same color.
4. A corner that tiles share is exactly one point, with the same whole-number coordinates in each.
5. Of the positions tried, I get the one with the fewest slivers, and of those the fewest cut tiles,
   with the obstacles in place.
6. The counts of whole tiles, cut tiles and slivers are those of the plan that I lay from.
7. The same room, options and seed give me the same plan again. From one version to the next, they
   keep their tiles, counts and winning position, and take no longer.
8. A seed gives the same positions with obstacles as without, and at the same position, an obstacle
   changes only the tiles that it takes some part of.
9. The point that the directions give for A is strictly on the floor. With `--start`, it's the point
   that I gave, and a tile's edge runs right from it along the chalk line.
10. Saving a plan never destroys an outline.

## Other rules that a user would notice
**The outline and the options**
- The sides of a room or an obstacle may not cross, touch or double back. They may go either way
  around, and a corner that's repeated at once, or at the end, counts once.
- Corners are within 1,000 km of 0 0, which is what exact arithmetic allows. A side is from 1 mm to
  1,000 km. The number of tiles has no limit but memory.
- Only one fault is reported: a bad line anywhere, or else the room's, or else that of the first
  faulty obstacle, as `obstacle N`. Where two clash, both are faulty, and both are named. An
  obstacle that isn't a shape clashes with nothing, and is reported in its own turn. If one meets a
  wall, the message says to draw it into the room's outline.
- A `--start` of the wrong form is refused before the outline is read, as any wrong option is. One
  that's off the floor, however far, is only refused once the outline is found to be sound.

**The search and the counts**
- The pattern is shifted and never turned, so one of its edge directions runs along the x axis.
- More tries with the same seed begin with the same positions, so they never give a worse floor.
- A tile that loses any part is one cut tile, however many walls and obstacles cut it, and however
  many strokes of the saw it takes. It's counted as a new tile, since offcuts aren't reused, and
  nothing is added for breakage.
- Each connected part that's left of a cut tile is a piece, and may be a sliver. That goes by its
  area and not by its width. An obstacle inside a tile makes a hole, which isn't part of the area.
- There's no tolerance: a tile that's barely nicked is cut, and a piece counts however small it is,
  even where grout would fill the gap.
- With `--start`, walls at round distances from A can meet the pattern exactly. A tile that only
  touches a wall or an obstacle isn't cut, and a piece of exactly the given share isn't a sliver.

**The starting point**
- Without `--start`, A is the left end of a tile edge that's parallel to the x axis, on the floor
  and nearest to the average of the room's own corners. An end is passed over unless its rounded
  point is strictly on the floor too. With `--start`, the end that slides onto A may come from off
  the floor.
- A distance from O that is nothing, or rounds to nothing, reads `0 mm right` or `0 mm up`.

**The plan**
- A wall's length is written outside the room, and an obstacle's lengths inside it. One is left off
  if it wouldn't fit, or would hide tiles or other writing.
- An obstacle is edged like a wall, and hides no sliver. Offcuts are outlined inside it, but no
  tile, arc or chalk line shows there. A narrow one's edge is thinner, to leave some gray.
- A sliver's ring is around the average of its corners. If an obstacle cuts its tile and that spot
  is off the piece, the ring is around a spot on the piece.
- The key has an entry for obstacles only if there are any.
- A, O and the chalk line are see-through, so that they hide no tile however large the floor is.

**Saving**
- What another program writes to the file at `--out` during the save itself isn't seen.
- `--out /dev/stdout` is a link like any other, so if the shell has sent the output to a file, that
  file is judged. To add a plan to the end of another file, leave `--out` off.
