// What the setter asks for, and how his room is put on the pattern at a position.
import vectors { vec2 }
import ./allowance { allowance_for }
import ./fitting { Percent }
import ./obstacle { Obstacle }
import ./polygon { Polygon, Spot }
import ./room { Corner, Room }
import ./site { Site }
import ./slide

// In millimeters. It's no finer and no longer than an outline's measurements can be.
pub type Side = F64 where 1.0 <= it <= 1e9, "has to be from 1 to 1,000,000,000 millimeters"

pub data Job {
  room: Room,
  side: Side,
  sliver_percent: Percent,  // a piece with less than this much of its tile is a sliver
  start: Corner? = none,    // where A has to be, which is strictly on the floor
}

// The spot of the pattern that the room's first corner is put on, before any slide to the start.
pub type Position = Spot

// Puts the room on the pattern at this position, and then slides it to any chosen start.
pub fn Job.site(self, position: Position) -> Site {
  first = @slid(position)
  outline = @placed(@room.corners, first)
  obstacles = @room.obstacles.map(corners => Obstacle(@placed(corners, first)))
  allowance = if @start is none { 0.0 } else { allowance_for(outline) }
  Site { outline, obstacles, allowance }
}

// Slides the shortest way that brings the left end of a level edge onto the start, if there is one.
fn Job.slid(self, position: Position) -> Position {
  claim if @start is none { identical(result, position) }

  start = @start else return position
  position + slide.shortest_from(@place(start, position))
}

// Returns where a point is in the pattern, given where the room's first corner is.
pub fn Job.place(self, point: Corner, first: Spot) -> Spot {
  first + @offset(point).scale(1.0 / @side)
}

fn Job.placed(self, corners: [Corner], position: Position) -> Polygon {
  corners.map(corner => @place(corner, position))
}

// Returns how far a point is from the room's first corner, in millimeters.
fn Job.offset(self, point: Corner) -> Spot {
  first = @room.corners[0]
  vec2(F64(point.x - first.x), F64(point.y - first.y))
}
