// Reads an SVG page as a viewer would, for the tests of what the setter sees.
//
// It panics at any attribute that it doesn't know, since that might hide or move a shape.
import vectors { vec2 }
import ./polygon { Polygon, Region, Spot }

const inherited: List<Text> = [
  "fill",
  "stroke",
  "stroke-width",
  "stroke-linejoin",
  "stroke-dasharray",
  "clip-path",
  "fill-rule",
  "clip-rule",
  "paint-order",
  "font-family",
  "font-size",
  "font-weight",
  "text-anchor",
]

const own = Set.of("xmlns viewBox width height points d x y x2 cx cy r".words().map(w => copy w))

pub data Element {
  name: Text = "",
  attributes: Map<Text, Text> = Map(),  // with those that it inherits
  group: Text = "",                     // the nearest id, on it or around it
  order: Int = -1,                      // later elements are painted over earlier ones
  parent: Int = -1,                     // the order of the element around it
  origin: Spot = vec2(0.0, 0.0),        // where its transforms put (0, 0) on the page
  degrees: F64 = 0.0,
  opacity: F64 = 1.0,
  words: Text = "",
}

pub fn elements(svg: Str) -> List<Element> {
  var found = List<Element>(), open: List<Element> = [Element {}]
  for part in svg.split('<').list()[1..] {
    (tag, some(words)) = part.cut('>') else panic("a tag is closed")
    if tag.strip_prefix("/") is some(name) {
      expect open.pop()?.name == name
      continue
    }

    element =
      open[open.size - 1].child(tag.trim_suffix("/"), order: found.size, words: words.trim())
    if not tag.ends_with("/") { open.push(element) }
    found.push(element)
  }

  expect open.size == 1
  found
}

// Returns the elements of one kind, such as "circle", whose nearest id is `group`.
pub fn named(page: [Element], name: Str, group: Str) -> List<Element> {
  page.filter(element => element.name == name and element.group == group)
}

fn Element.child(self, tag: Str, order: Int, words: Str) -> Element {
  (name, rest) = tag.cut(' ')
  var child = Element { ..self, name, order, parent: @order, words }
  child.attributes.retain((key, _) => inherited.has(key))
  for pair in (rest else "").split('"').list().chunks(2) {
    [before, value] = pair else continue
    key = before.trim().trim_suffix("=")
    if key == "id" {
      child.group = value
    } else if key == "transform" {
      child.transform(value)
    } else if key == "opacity" {
      child.opacity *= value.to_float() else panic("an opacity is a number")
      expect child.opacity >= 0.4  // The tests take it that whatever they find can be seen.
    } else if inherited.has(key) or own.has(key) {
      child.attributes[key] = value
    } else {
      panic("the tests don't know what {key} does")
    }
  }

  child
}

fn Element.transform(edit self, steps: Str) {
  for step in steps.trim_suffix(")").split(')') {
    expect @degrees == 0.0
    (name, some(arguments)) = step.trim().cut('(') else panic("a transform has arguments")
    match (name, numbers_in(arguments)) {
      ("translate", [x, y]) => @origin = @origin + vec2(x, y)
      ("rotate", [degrees]) => @degrees = degrees
      else => panic("the tests don't know what {step} does")
    }
  }
}

pub fn numbers_in(text: Str) -> List<F64> {
  text.split_in(ascii_set_where(c => c is not '0'..='9' | '.' | '-'))
    .filter_map(word => word.to_float())
}

pub fn Element.get(self, key: Str) -> Str { @attributes.get(key) else "" }

// A missing coordinate is 0.
pub fn Element.number(self, key: Str) -> F64 {
  value = @attributes.get(key) else return 0.0
  value.to_float() else panic("{key} is a number")
}

// Where a circle's center or a text's anchor is on the page.
pub fn Element.anchor(self) -> Spot {
  (x, y) = if @name == "circle" { ("cx", "cy") } else { ("x", "y") }
  angle = @degrees.to_radians()
  @origin + vec2(@number(x), @number(y)).rotate(vec2(angle.cos(), angle.sin()))
}

pub fn Element.points(self) -> Polygon { @region().outline }

// What a polygon fills, or a path of straight loops.
pub fn Element.region(self) -> Region {
  expect @degrees == 0.0
  if @name == "polygon" { return Region { outline: @spots_in(@get("points")) } }

  expect @name == "path" and @get("d").ends_with("Z")
  loops = @get("d").trim_suffix("Z").split('Z').map(each => {
    expect each.trim().starts_with("M") and each.count(" L") + 1 == each.count(",")
    @spots_in(each)
  })

  expect @get("fill-rule") == "evenodd" and @get("clip-rule") == "evenodd"
  Region { outline: loops[0], holes: loops[1..] }
}

fn Element.spots_in(self, text: Str) -> Polygon {
  numbers_in(text).chunks(2).map(pair => @origin + vec2(pair[0], pair[1]))
}

// As a share of the font's size. These are about DejaVu Sans's, a wide one among sans-serif fonts.
table letter_width(letter: Char) -> F64 {
  ' ' or ',' or '.' or 'i' or 'l'        => 0.32
  '(' or ')' or '-' or 'f' or 'r' or 't' => 0.4
  'A'..='Z' or 'w'                       => 0.85
  'm' or '%'                             => 0.98
  else                                   => 0.64
}

// The part of the page that a text's letters take up.
pub fn Element.text_box(self) -> Polygon {
  size = @number("font-size")
  var width = 0.0
  for letter in @words.chars { width += size * letter_width(letter) }

  left = match @get("text-anchor") {
    "middle" => -width / 2.0
    "end" => -width
    else => 0.0
  }

  (right, top, angle) = (left + width, -0.75 * size, @degrees.to_radians())
  [vec2(left, top), vec2(right, top), vec2(right, 0.0), vec2(left, 0.0)].map(
    corner => @anchor() + corner.rotate(vec2(angle.cos(), angle.sin()))
  )
}

// Whether it's drawn as a line that shows on the white page, with nothing filled in.
pub fn Element.is_line(self) -> Bool {
  @get("fill") == "none" and brightness(@get("stroke")) < 600 and @number("stroke-width") >= 0.1
}

pub fn Element.is_see_through(self) -> Bool { @opacity <= 0.6 }

// Adds up the red, green and blue of a color such as #c9800f. White has 765.
pub fn brightness(color: Str) -> Int {
  rgb = color.trim_prefix("#").parse_digits(16) else panic("{color} is a color")
  Int((rgb >> 16) + ((rgb >> 8) & 255) + (rgb & 255))
}

test "an element has its groups' colors and translations" {
  page = `<g id="a" fill="red" transform="translate(1 2)"><g transform="translate(10 20)">`
    + `<circle cx="100"/></g><text fill="blue" y="5" transform="rotate(-90)">Hi</text></g>`
  [_, _, circle, text] = elements(page)[..] else panic("there are four")
  expect (circle.group, circle.get("fill"), circle.anchor()) == ("a", "red", vec2(111.0, 22.0))
  expect text.get("fill") == "blue" and text.words == "Hi"
  expect (text.anchor() - vec2(6.0, 2.0)).length() < 1e-9
}
