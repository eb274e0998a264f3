// Pictures are plain data, so that the page and the poster can draw the very same ones.
import ../rules/geometry { Area, Point, point }

pub const typeface = "Helvetica Neue, Helvetica, Arial, sans-serif"

// The card is printed in these flat colours, and no others.
pub table Ink | css: Literal {
  clear       | "none"
  navy        | "#14294b"
  white       | "#ffffff"
  paper       | "#fbf7ec"
  red         | "#e5281e"
  sea         | "#5db7e0"
  shallows    | "#8dd0ec"
  deep        | "#3c97c6"
  sky         | "#dcf1f9"
  sand        | "#e9e6cf"
  straw       | "#f7dd8b"
  meadow      | "#b5dc8e"
  yellow      | "#ffd21f"
  orange      | "#ff8a2a"
  green       | "#3ecb6c"
  pink        | "#ff7fb2"
  steel       | "#c3cedb"
  slate       | "#51678c"
  teal        | "#13968b"
  camel       | "#d8893b"
  peach       | "#f6c9a4"
  umber       | "#a96b43"
  chestnut    | "#5b3423"
}

pub data Shape {
  path: Text,
  fill: Ink = :clear,
  stroke: Ink = :clear,
  width: F64 = 0,
  drawn: F64? = none,  // How much of the stroke shows, from 0 to 1, if it's being drawn.
}

// A stroke is drawn by sliding one long dash along a path that's declared to be 1 long. The dash
// starts a little before the path, or its round cap would show as a dot.
pub const drawing_dashes = "1 3"

pub fn dash_offset(drawn: F64) -> Text { number((1.0 - drawn) * 1.01, places: 3) }

pub table Anchor | css: Literal {
  start          | "start"
  middle         | "middle"
  end            | "end"
}

pub data Label {
  text: Text,
  at: Point,
  size: F64,
  ink: Ink = :navy,
  anchor: Anchor = :middle,
  width: F64? = none,  // A poster squeezes or stretches the text to this, whatever the font.
}

// Shapes and labels that move as one.
pub data Sprite {
  name: Literal,
  shapes: List<Shape> = [],
  labels: List<Label> = [],
  at: Point = point(0, 0),
  degrees: F64 = 0,
  scale: F64 = 1,
  opacity: F64 = 1,
}

pub fn flat(path: Str, fill: Ink) -> Shape { Shape { path, fill } }

pub fn outlined(path: Str, fill: Ink, width: F64 = 2.2) -> Shape {
  Shape { path, fill, stroke: :navy, width }
}

pub fn line(path: Str, stroke: Ink, width: F64) -> Shape { Shape { path, stroke, width } }

// A thick line with an outline, such as a limb.
pub fn tube(path: Str, ink: Ink, width: F64) -> List<Shape> {
  [line(path, :navy, width + 4.4), line(path, ink, width)]
}

// Adding zero keeps a minus sign off a number that rounds to nothing.
pub fn number(value: F64, places: Int = 1) -> Text { "{value.round_to(places) + 0.0}" }

pub fn coordinates(spot: Point) -> Text { "{number(spot.x)} {number(spot.y)}" }

pub fn polyline(points: [Point]) -> Text { "M" + points.map(coordinates).join(" ") }

pub fn polygon(points: [Point]) -> Text { polyline(points) + "Z" }

pub fn ellipse(x: F64, y: F64, across: F64, down: F64) -> Text {
  half = "A{number(across)} {number(down)} 0 0 0"
  (left, right) = (coordinates(point(x - across, y)), coordinates(point(x + across, y)))
  "M{left}{half} {right}{half} {left}Z"
}

pub fn circle(x: F64, y: F64, radius: F64) -> Text { ellipse(x, y, radius, radius) }

pub fn rectangle(area: Area) -> Text {
  polygon([area.at(0, 0), area.at(1, 0), area.at(1, 1), area.at(0, 1)])
}

pub fn view_box(area: Area) -> Text {
  "{coordinates(area.at(0, 0))} {number(area.width)} {number(area.height)}"
}

expect polygon([point(0.04, -0.04), point(1.26, 20)]) == "M0 0 1.3 20Z"
