// Writes sprites as SVG, which moves by SMIL and so needs no script. It builds Text, since `Html`
// doesn't take data in an <animate>.
import codec
import ../art/sprite { Label, Shape, Sprite, coordinates, dash_offset, drawing_dashes, number }
import ../rules/time_units { Microseconds }

const special = ascii_set(`&<>"`)

pub fn escaped(text: Str) -> Text { codec.escape_markup(text, special) }

// The attributes' values are escaped, and `content` is markup.
pub fn element(name: Literal, attributes: [(Literal, Text)], content: Str = "") -> Text {
  written = attributes.map(((key, value)) => " {key}=\"{escaped(value)}\"").join("")
  "<{name}{written}>{content}</{name}>"
}

pub fn still(sprites: [Sprite]) -> Text {
  sprites.map(sprite => Film { still: sprite, frames: [], times: [] }.markup()).join("\n")
}

// Draws a frame at each of these times, which run from 0 to the end of the loop, and glides between
// them. Every frame needs the same parts. A viewer that can't animate shows `picture`.
pub fn looping(
  times: [Microseconds],
  picture: [Sprite],
  draw: fn(Microseconds) -> List<Sprite>,
) -> Text {
  frames = times.map(time => draw(time))
  var markup = ""
  for i, sprite in picture {
    markup.add(Film { still: sprite, frames: frames.map(frame => frame[i]), times }.markup() + "\n")
  }

  markup
}

// Moves markup that's already written, in the same way.
pub fn sliding(
  times: [Microseconds],
  picture: Sprite,
  content: Str,
  place: fn(Microseconds) -> Sprite,
) -> Text {
  Film { still: picture, frames: times.map(time => place(time)), times }.placed(content)
}

// One sprite, as it is at each moment.
type Film { still: Sprite, frames: List<Sprite>, times: [Microseconds] }

fn Film.markup(self) -> Text {
  shapes = List.filled_by(@still.shapes.size, i => @shape(i))
  @placed(shapes.join("") + @still.labels.map(label).join(""))
}

fn Film.placed(self, content: Str) -> Text {
  scaled = @transformed("scale", "1", content, sprite => number(sprite.scale, places: 3))
  turned = @transformed("rotate", "0", scaled, sprite => number(sprite.degrees))
  moved = @transformed("translate", "0 0", turned, sprite => coordinates(sprite.at))
  fade = @animate("opacity", sprite => number(sprite.opacity, places: 2))
  element(
    "g",
    [("data-name", "{@still.name}"), ("opacity", number(@still.opacity, places: 2))],
    content: fade + moved,
  )
}

fn Film.transformed(
  self,
  kind: Str,
  neutral: Str,
  content: Str,
  value: fn(Sprite) -> Text,
) -> Text {
  fixed: List<(Literal, Text)> = [("transform", "{kind}({value(@still)})")]
  if timing(@times, @frames.map(frame => value(frame))) is some(attributes) {
    target: List<(Literal, Text)> = [("attributeName", "transform"), ("type", "{kind}")]
    return element("g", fixed, content: element("animateTransform", target + attributes) + content)
  }

  if value(@still) == neutral { content } else { element("g", fixed, content: content) }
}

fn Film.animate(self, name: Str, value: fn(Sprite) -> Text) -> Text {
  attributes = timing(@times, @frames.map(frame => value(frame))) else return ""
  target: List<(Literal, Text)> = [("attributeName", "{name}")]
  element("animate", target + attributes)
}

fn Film.shape(self, i: Int) -> Text {
  shape = @still.shapes[i]
  var attributes: List<(Literal, Text)> = [
    ("d", shape.path),
    ("fill", "{shape.fill.css}"),
    ("stroke", "{shape.stroke.css}"),
    ("stroke-width", number(shape.width)),
  ]
  var changes = @animate("d", sprite => sprite.shapes[i].path)
    + @animate("stroke", sprite => "{sprite.shapes[i].stroke.css}")

  if shape.drawn is not none {
    attributes.push(("pathLength", "1"))
    attributes.push(("stroke-dasharray", drawing_dashes))
    attributes.push(("stroke-dashoffset", offset(shape)))
    changes.add(@animate("stroke-dashoffset", sprite => offset(sprite.shapes[i])))
  }

  element("path", attributes, content: changes)
}

fn offset(shape: Shape) -> Text { dash_offset(shape.drawn else 1.0) }

fn label(words: Label) -> Text {
  var attributes: List<(Literal, Text)> = [
    ("x", number(words.at.x)),
    ("y", number(words.at.y)),
    ("font-size", number(words.size)),
    ("fill", "{words.ink.css}"),
    ("text-anchor", "{words.anchor.css}"),
  ]
  if words.width is some(width) {
    attributes.push(("textLength", number(width)))
    attributes.push(("lengthAdjust", "spacingAndGlyphs"))
  }

  element("text", attributes, content: escaped(words.text))
}

// The attributes that play these values at these times, or none if the value never changes.
fn timing(times: [Microseconds], values: [Text]) -> List<(Literal, Text)>? {
  if values.all(value => value == values[0]) { return none }

  // While a value holds still, only the first and last of its frames are needed.
  last = values.size - 1
  needed = List
    .filled_by(values.size, i => i)
    .filter(i => i == 0 or i == last or values[i] != values[i - 1] or values[i] != values[i + 1])
  [
    ("values", needed.map(i => values[i]).join(";")),
    ("keyTimes", needed.map(i => number(F64(times[i]) / F64(times[last]), places: 6)).join(";")),
    ("dur", "{times[last].in_milliseconds()}ms"),
    ("repeatCount", "indefinite"),
  ]
}
