// The laying plan, as an SVG page.
import markup
import vectors { vec2 }
import ./drawing { View, ink }
import ./search { Choice }

const page_width = 1000.0
const margin = 50.0

pub fn svg(choice: Choice) -> Text {
  view = View.fitting(choice.floor, corner: vec2(margin, margin), size: page_width - 2.0 * margin)
  height = (view.height + 2.0 * margin).to_fixed(0)
  page: Html = """
    <svg xmlns="http://www.w3.org/2000/svg" viewBox="0 0 {page_width} {height}" font-family="sans-serif" fill="{ink}">
    <title>Penrose floor</title>
    <rect width="100%" height="100%" fill="white"/>
    {view.draw(choice.floor)}
    </svg>

    """
  page.xml()
}
