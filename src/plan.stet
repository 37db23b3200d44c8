// The laying plan, as an SVG page: a heading, the floor with its walls' lengths, and the counts.
import markup
import vectors { vec2 }
import ./counts { Counts, TileCount }
import ./drawing { View, fill, ink, obstacle_fill, sliver_fill }
import ./halves { Kind }
import ./job { Job }
import ./labels { Labels, Letter }
import ./outcome { Outcome }
import ./summary

const page_width = 1000
const margin = 50
const heading_height = 198
const chalk = "#7a1fa2"

pub fn svg(outcome: Outcome) -> Text {
  (job, floor) = (outcome.job, outcome.choice.floor)
  corner = vec2(F64(margin), F64(heading_height))
  view = View.fitting(floor, corner, size: F64(page_width - 2 * margin))
  key_top = F64(heading_height + margin) + view.height.ceil()
  key_height = if floor.site.obstacles.is_empty() { 170.0 } else { 212.0 }
  labels = Labels(outcome, view)
  page: Html = """
    <svg xmlns="http://www.w3.org/2000/svg" viewBox="0 0 {page_width} {key_top + key_height}" font-family="sans-serif" font-size="16" fill="{ink}">
    <title>Penrose floor</title>
    <rect width="100%" height="100%" fill="white"/>
    <text x="{margin}" y="60" font-size="28" font-weight="bold">Penrose floor</text>
    <text x="{margin}" y="88">Tiles of side {job.side} mm.</text>
    <text x="{margin}" y="112">{summary.search_line(outcome)}</text>
    {view.draw(floor)}
    {setting_out(outcome, labels, view)}
    <g id="wall-lengths" font-size="14" text-anchor="middle" stroke="white" stroke-width="5" stroke-linejoin="round" paint-order="stroke">
    {labels.lengths.map(length => length.element)}</g>
    <g id="key" transform="translate({margin} {key_top})">
    {key(job, outcome.counts)}{obstacle_row(floor.site.obstacles.size)}
    </g>
    </svg>

    """
  page.xml()
}

// Shows where to begin: a point to measure to, and a chalk line through it.
fn setting_out(outcome: Outcome, labels: Labels, view: View) -> Html {
  directions: Html = "<text x=\"{margin}\" y=\"136\">{outcome.directions()}</text>"
  (a, o) = labels.letters else return "<g id=\"start\">{directions}</g>"
  y = a.point.y.to_fixed(2)
  """
    <g id="start">
    {directions}
    <text x="{margin}" y="160">The dashed line is parallel to the x axis.</text>
    <path clip-path="url(#room)" d="M0,{y} H{page_width}" stroke="{chalk}" stroke-width="1.5" stroke-dasharray="8 4" opacity="0.6"/>
    {marker("A", a, view)}{marker("O", o, view)}</g>
    """
}

// The dot and the letter are large enough to find on the page, so the tiles have to show through
// them. Only the point in the middle is solid, and it shrinks with the tiles.
fn marker(name: Str, letter: Letter, view: View) -> Html {
  Letter { point, offset } = letter
  """
    <g transform="translate({point.x.to_fixed(2)} {point.y.to_fixed(2)})" fill="{chalk}">
    <circle r="8" opacity="0.4"/>
    <circle r="{view.line_width(0.06)}"/>
    <text x="{offset.x}" y="{offset.y + 7.0}" text-anchor="middle" font-size="20" font-weight="bold" opacity="0.6">{name}</text>
    </g>

    """
}

fn key(job: Job, counts: Counts) -> Html {
  """
    <line x2="{page_width - 2 * margin}" stroke="#c4c0b8"/>
    {key_row(:thick, "Thick (72° and 108°)", counts.thick, y: 40)}
    {key_row(:thin, "Thin (36° and 144°)", counts.thin, y: 82)}
    <text y="124">Slivers</text>
    <path d="M248,125 h18 l-9,-16 Z" fill="{sliver_fill}"/>
    <circle cx="257" cy="119" r="14" fill="none" stroke="{sliver_fill}" stroke-width="1.5"/>
    <text x="305" y="124">{counts.slivers} ({summary.sliver_rule(job)})</text>
    <text x="{page_width - 2 * margin}" y="124" text-anchor="end" font-weight="bold">{(counts.whole() + counts.cut()).with_noun("tile", "tiles")} in all</text>
    """
}

fn obstacle_row(count: Int) -> Html {
  if count == 0 { return "" }

  """

    <text y="166">Obstacles</text>
    <rect x="239" y="150" width="36" height="22" fill="{obstacle_fill}" stroke="{ink}" stroke-width="3"/>
    <text x="305" y="166">{count.with_commas()} (not tiled)</text>
    """
}

fn key_row(kind: Kind, title: Str, count: TileCount, y: Int) -> Html {
  """
    <text y="{y}">{title}</text>
    {swatch(kind, is_whole: true, x: 257, y: y - 5)}<text x="305" y="{y}">{count.whole.with_commas()} whole</text>
    {swatch(kind, is_whole: false, x: 507, y: y - 5)}<text x="555" y="{y}">{count.cut.with_commas()} cut</text>
    <text x="{page_width - 2 * margin}" y="{y}" text-anchor="end">{(count.whole + count.cut).with_commas()} {kind.name}</text>
    """
}

fn swatch(kind: Kind, is_whole: Bool, x: Int, y: Int) -> Html {
  points = if kind == :thick { "-24,0 0,17.5 24,0 0,-17.5" } else { "-28.5,0 0,9.3 28.5,0 0,-9.3" }
  """
    <polygon transform="translate({x} {y})" points="{points}" fill="{fill(kind, is_whole)}" stroke="{ink}" stroke-width="0.7"/>
    """
}
