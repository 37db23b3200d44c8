// Where the writing around the floor goes: the walls' lengths, and the letters A and O.
import markup
import vectors { vec2 }
import ./drawing { View }
import ./outcome { Outcome }
import ./polygon { Spot }
import ./room { Corner, Wall }

// The part of the page that some writing takes up.
type TextBox = [Spot; 4]

pub type Length { pub readonly element: Html, box: TextBox }

// No writing is large enough to go all around a length.
fn Length.overlaps(self, other: TextBox) -> Bool { polygon.outline_crosses(other, @box) }

// A point on the page, and how far from it its letter goes.
pub data Letter { point: Spot, offset: Spot }

pub data Labels {
  lengths: List<Length>,
  letters: (Letter, Letter)? = none,  // A and O, if there's a starting point
}

// The letters have to be there, so a length that's in the way of one is left off.
pub fn Labels.new(outcome: Outcome, view: View) -> Labels {
  all = lengths_of(outcome, view)
  start = outcome.start else return Labels { lengths: all }
  (at_a, at_o) = (view.place(start.spot), view.place(outcome.choice.floor.site.outline[0]))

  // The points may be close together, so each one's letter goes on the side away from the other.
  aside = if at_a.x > at_o.x { 15.0 } else { -15.0 }
  a = letter_beside(at_a, aside, all)
  clear_of_a = all.filter(length => not length.overlaps(a.box()))
  o = letter_beside(at_o, -aside, clear_of_a)
  Labels { lengths: clear_of_a.filter(length => not length.overlaps(o.box())), letters: (a, o) }
}

// Puts a letter below, above or level with its point, on the given side. It takes the first of
// those places that has no length in it, or else the first.
fn letter_beside(point: Spot, aside: F64, lengths: [Length]) -> Letter {
  places = [14.0, -14.0, 0.0].map(down => Letter { point, offset: vec2(aside, down) })
  places.first_where(each => not lengths.any(length => length.overlaps(each.box()))) else places[0]
}

fn Letter.box(self) -> TextBox {
  (middle, down, up) = (@point + @offset, vec2(10.0, 8.0), vec2(10.0, -8.0))
  [middle - down, middle + up, middle + down, middle - up]
}

// A length goes on the side of its wall that isn't floor.
type Ground = outside_room | on_obstacle

// Returns the room's lengths and then the obstacles', less any that would overlap an earlier one.
fn lengths_of(outcome: Outcome, view: View) -> List<Length> {
  (entered, site) = (outcome.job.room, outcome.choice.floor.site)
  var candidates = lengths_along(entered.corners, site.outline, :outside_room, view)
  for i, obstacle in site.obstacles {
    candidates.append(lengths_along(entered.obstacles[i], obstacle.outline, :on_obstacle, view))
  }

  var kept = List<Length>()
  for length in take candidates {
    if not kept.any(earlier => earlier.overlaps(length.box)) { kept.push(length) }
  }

  kept
}

// Returns the lengths that fit along one outline, which is given as it was entered and as it was
// placed on the pattern.
fn lengths_along(entered: [Corner], placed: [Spot], ground: Ground, view: View) -> List<Length> {
  var lengths = List<Length>()
  outline = placed.map(corner => view.place(corner))
  for i, wall in room.walls_between(entered) {
    (from, to) = (outline[i], outline[(i + 1) % outline.size])
    words = length_of(wall)
    text = wall_label(words, from, to) else continue
    box = label_box(words, from, to)
    is_off_floor = match ground {
      // Behind a thin partition there's more floor, which a label would hide.
      :outside_room =>
        not [15.0, 30.0, 45.0].any(gap => polygon.contains(outline, beside(from, to, gap)))
      :on_obstacle => polygon.contains(outline, polygon.middle(box))
    }

    // In a notch that narrows, it's the end of a label that reaches the floor.
    if not is_off_floor or polygon.outline_crosses(outline, box) { continue }

    // On an obstacle it has no white edging, so that the gray stays plain.
    element: Html = if ground is :on_obstacle { "<g stroke=\"none\">{text}</g>\n" } else { text }
    lengths.push(Length { element, box })
  }

  lengths
}

fn length_of(wall: Wall) -> Text {
  millimeters = F64(wall.to.x - wall.from.x).hypot(F64(wall.to.y - wall.from.y))
  "{millimeters.to_fixed(0)} mm"
}

// Returns the spot on the page that's this far out from the middle of a wall.
fn beside(from: Spot, to: Spot, gap: F64) -> Spot {
  from.mix(to, 0.5) + (to - from).perpendicular().scale(gap / (to - from).length())
}

fn label_width(words: Str) -> F64 { 9.0 * F64(words.size) }

// Returns the part of the page that a wall's label and its white edging take up, in a wide font.
fn label_box(words: Str, from: Spot, to: Spot) -> TextBox {
  half = (to - from).scale((label_width(words) / 2.0 + 5.0) / (to - from).length())
  (near, far) = (beside(from, to, 8.0), beside(from, to, 26.0))
  [near - half, near + half, far + half, far - half]
}

// Writes along the outside of a wall, the right way up. Returns none if the wall is too short.
fn wall_label(words: Str, from: Spot, to: Spot) -> Html? {
  along = to - from
  if along.length() < label_width(words) { return none }

  at = beside(from, to, 17.0)
  degrees = (along.y.atan2(along.x).to_degrees() + 90.0).floor_mod(180.0) - 90.0
  placing = "translate({at.x.to_fixed(1)} {at.y.to_fixed(1)}) rotate({degrees.to_fixed(1)})"
  label: Html = "<text y=\"5\" transform=\"{placing}\">{words}</text>\n"
  label
}
