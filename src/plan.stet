// The laying plan, as an SVG page: a heading, the floor with its walls' lengths, and the counts.
import markup
import vectors { vec2 }
import ./counts { Counts, TileCount }
import ./drawing { View, fill, ink, obstacle_fill, sliver_fill }
import ./floor { Floor }
import ./halves { Kind }
import ./job { Job }
import ./outcome { Outcome }
import ./polygon { Spot }
import ./room { Wall }
import ./summary

const page_width = 1000
const margin = 50
const heading_height = 198
const chalk = "#7a1fa2"

// The part of the page that some writing takes up.
type TextBox = [Spot; 4]

data Label { element: Html, box: TextBox }

// No writing is large enough to go all around a label.
fn Label.overlaps(self, other: TextBox) -> Bool { polygon.outline_crosses(other, @box) }

pub fn svg(outcome: Outcome) -> Text {
  (job, floor) = (outcome.job, outcome.choice.floor)
  corner = vec2(F64(margin), F64(heading_height))
  view = View.fitting(floor, corner, size: F64(page_width - 2 * margin))
  key_top = F64(heading_height + margin) + view.height.ceil()
  key_height = if floor.site.obstacles.is_empty() { 170.0 } else { 212.0 }
  var lengths = wall_lengths(job, floor, view)
  add_obstacle_lengths(job, floor, view, edit lengths)
  marks = setting_out(outcome, view, edit lengths)
  page: Html = """
    <svg xmlns="http://www.w3.org/2000/svg" viewBox="0 0 {page_width} {key_top + key_height}" font-family="sans-serif" font-size="16" fill="{ink}">
    <title>Penrose floor</title>
    <rect width="100%" height="100%" fill="white"/>
    <text x="{margin}" y="60" font-size="28" font-weight="bold">Penrose floor</text>
    <text x="{margin}" y="88">Tiles of side {job.side} mm.</text>
    <text x="{margin}" y="112">{summary.search_line(outcome)}</text>
    {view.draw(floor)}
    {marks}
    <g id="wall-lengths" font-size="14" text-anchor="middle" stroke="white" stroke-width="5" stroke-linejoin="round" paint-order="stroke">
    {lengths.map(label => label.element)}</g>
    <g id="key" transform="translate({margin} {key_top})">
    {key(job, outcome.counts)}{obstacle_row(floor.site.obstacles.size)}
    </g>
    </svg>

    """
  page.xml()
}

// Shows where to begin: a point to measure to, and a chalk line through it.
fn setting_out(outcome: Outcome, view: View, edit lengths: List<Label>) -> Html {
  directions: Html = "<text x=\"{margin}\" y=\"136\">{outcome.directions()}</text>"
  first = outcome.start else return "<g id=\"start\">{directions}</g>"

  (a, o) = (view.place(first.spot), view.place(outcome.choice.floor.site.outline[0]))
  y = a.y.to_fixed(2)

  // The points may be close together, so each one's letter goes on the side away from the other.
  aside = if a.x > o.x { 15.0 } else { -15.0 }
  by_a = place_letter(a, aside, edit lengths)
  by_o = place_letter(o, -aside, edit lengths)
  """
    <g id="start">
    {directions}
    <text x="{margin}" y="160">The dashed line is parallel to the x axis.</text>
    <path clip-path="url(#room)" d="M0,{y} H{page_width}" stroke="{chalk}" stroke-width="1.5" stroke-dasharray="8 4" opacity="0.6"/>
    {marker("A", a, by_a, view)}{marker("O", o, by_o, view)}</g>
    """
}

// The dot and the letter are large enough to find on the page, so the tiles have to show through
// them. Only the point in the middle is solid, and it shrinks with the tiles.
fn marker(letter: Str, at: Spot, offset: Spot, view: View) -> Html {
  """
    <g transform="translate({at.x.to_fixed(2)} {at.y.to_fixed(2)})" fill="{chalk}">
    <circle r="8" opacity="0.4"/>
    <circle r="{view.line_width(0.06)}"/>
    <text x="{offset.x}" y="{offset.y + 7.0}" text-anchor="middle" font-size="20" font-weight="bold" opacity="0.6">{letter}</text>
    </g>

    """
}

// Returns how far from its point a letter goes: below, above or level with it, on the given side.
// If there's a wall's length in each of those places, that length is left off.
fn place_letter(at: Spot, aside: F64, edit lengths: List<Label>) -> Spot {
  offsets = [14.0, -14.0, 0.0].map(down => vec2(aside, down))
  offset = offsets.first_where(
    each => not lengths.any(label => label.overlaps(letter_box(at + each)))
  ) else offsets[0]
  lengths.retain(label => not label.overlaps(letter_box(at + offset)))
  offset
}

fn letter_box(middle: Spot) -> TextBox {
  (down, up) = (vec2(10.0, 8.0), vec2(10.0, -8.0))
  [middle - down, middle + up, middle + down, middle - up]
}

fn wall_lengths(job: Job, floor: Floor, view: View) -> List<Label> {
  var labels = List<Label>()
  outline = floor.site.outline.map(corner => view.place(corner))
  for i, wall in job.room.walls() {
    (from, to) = (outline[i], outline[(i + 1) % outline.size])

    // Behind a thin partition there's more floor, which a label would hide.
    if [15.0, 30.0, 45.0].any(gap => polygon.contains(outline, beside(from, to, gap))) { continue }

    words = length_of(wall)

    // In a notch that narrows, it's the end of a label that reaches the floor.
    box = label_box(words, from, to)
    if polygon.outline_crosses(outline, box) { continue }
    if labels.any(label => label.overlaps(box)) { continue }

    if wall_label(words, from, to) is some(element) { labels.push(Label { element, box }) }
  }

  labels
}

// An obstacle goes clockwise, so the outside of each of its walls is on the obstacle.
fn add_obstacle_lengths(job: Job, floor: Floor, view: View, edit labels: List<Label>) {
  for number, obstacle in floor.site.obstacles {
    outline = obstacle.outline.map(corner => view.place(corner))
    for i, wall in room.walls_between(job.room.obstacles[number]) {
      (from, to) = (outline[i], outline[(i + 1) % outline.size])
      words = length_of(wall)
      text = wall_label(words, from, to) else continue

      box = label_box(words, from, to)
      fits =
        polygon.contains(outline, polygon.middle(box)) and not polygon.outline_crosses(outline, box)
      if not fits or labels.any(label => label.overlaps(box)) { continue }

      // It has no white edging, so that the gray stays plain.
      labels.push(Label { element: "<g stroke=\"none\">{text}</g>\n", box })
    }
  }
}

fn length_of(wall: Wall) -> Text {
  millimeters = F64(wall.to.x - wall.from.x).hypot(F64(wall.to.y - wall.from.y))
  "{millimeters.to_fixed(0)} mm"
}

// Returns the spot on the page that's this far out from the middle of a wall.
fn beside(from: Spot, to: Spot, gap: F64) -> Spot {
  from.mix(to, 0.5) + (to - from).perpendicular().scale(gap / (to - from).length())
}

fn label_width(words: Str) -> F64 { 9.0 * F64(words.size) }

// Returns the part of the page that a wall's label and its white edging take up, in a wide font.
fn label_box(words: Str, from: Spot, to: Spot) -> TextBox {
  half = (to - from).scale((label_width(words) / 2.0 + 5.0) / (to - from).length())
  (near, far) = (beside(from, to, 8.0), beside(from, to, 26.0))
  [near - half, near + half, far + half, far - half]
}

// Writes along the outside of a wall, the right way up. Returns none if the wall is too short.
fn wall_label(words: Str, from: Spot, to: Spot) -> Html? {
  along = to - from
  if along.length() < label_width(words) { return none }

  at = beside(from, to, 17.0)
  degrees = (along.y.atan2(along.x).to_degrees() + 90.0).floor_mod(180.0) - 90.0
  placing = "translate({at.x.to_fixed(1)} {at.y.to_fixed(1)}) rotate({degrees.to_fixed(1)})"
  label: Html = "<text y=\"5\" transform=\"{placing}\">{words}</text>\n"
  label
}

fn key(job: Job, counts: Counts) -> Html {
  """
    <line x2="{page_width - 2 * margin}" stroke="#c4c0b8"/>
    {key_row(:thick, "Thick (72° and 108°)", counts.thick, y: 40)}
    {key_row(:thin, "Thin (36° and 144°)", counts.thin, y: 82)}
    <text y="124">Slivers</text>
    <path d="M248,125 h18 l-9,-16 Z" fill="{sliver_fill}"/>
    <circle cx="257" cy="119" r="14" fill="none" stroke="{sliver_fill}" stroke-width="1.5"/>
    <text x="305" y="124">{counts.slivers} ({summary.sliver_rule(job)})</text>
    <text x="{page_width - 2 * margin}" y="124" text-anchor="end" font-weight="bold">{(counts.whole() + counts.cut()).with_noun("tile", "tiles")} in all</text>
    """
}

fn obstacle_row(count: Int) -> Html {
  if count == 0 { return "" }

  """

    <text y="166">Obstacles</text>
    <rect x="239" y="150" width="36" height="22" fill="{obstacle_fill}" stroke="{ink}" stroke-width="3"/>
    <text x="305" y="166">{count.with_commas()} (not tiled)</text>
    """
}

fn key_row(kind: Kind, title: Str, count: TileCount, y: Int) -> Html {
  """
    <text y="{y}">{title}</text>
    {swatch(kind, is_whole: true, x: 257, y: y - 5)}<text x="305" y="{y}">{count.whole.with_commas()} whole</text>
    {swatch(kind, is_whole: false, x: 507, y: y - 5)}<text x="555" y="{y}">{count.cut.with_commas()} cut</text>
    <text x="{page_width - 2 * margin}" y="{y}" text-anchor="end">{(count.whole + count.cut).with_commas()} {kind.name}</text>
    """
}

fn swatch(kind: Kind, is_whole: Bool, x: Int, y: Int) -> Html {
  points = if kind == :thick { "-24,0 0,17.5 24,0 0,-17.5" } else { "-28.5,0 0,9.3 28.5,0 0,-9.3" }
  """
    <polygon transform="translate({x} {y})" points="{points}" fill="{fill(kind, is_whole)}" stroke="{ink}" stroke-width="0.7"/>
    """
}
