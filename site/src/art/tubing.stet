// The letters and the links between them.
import ../rules/alphabet { letter_height }
import ../rules/chart { Chart }
import ../rules/course { Bar, Leg, rungs }
import ../rules/geometry { Point, point }
import ../rules/journey { part_crossed }
import ../rules/time_units { Milliseconds }
import ./sprite { Ink, Shape, Sprite, ellipse, flat, line, polyline }

// How far the sea is below the foot of a letter. She clears it by the length of a sensible shoe.
pub const clearance = 185.0

const tube_width = 13.0
const outer_width = tube_width + 7.0
const paints: List<Ink> = [:yellow, :pink, :green, :orange]

pub fn letter(leg: Leg) -> Sprite {
  path = leg.strokes.map(stroke => polyline(stroke.line.points)).join("")
  Sprite {
    name: "letter",
    shapes: [line(path, :navy, outer_width), line(path, :white, tube_width)],
  }
}

// The sign after a letter whose word goes on in the next row. Like an arrow, it's edged in white.
pub fn hyphen(leg: Leg) -> Sprite? {
  claim (result is not none) == leg.place.has_hyphen

  if not leg.place.has_hyphen { return none }

  path = polyline([point(66, -letter_height / 2.0), point(96, -letter_height / 2.0)])
  Sprite {
    name: "hyphen",
    shapes: [line(path, :white, outer_width + 7.0), line(path, :red, outer_width)],
    at: leg.place.foot,
    degrees: leg.place.degrees,
  }
}

// The colour that she has left on a stroke of the letter that's at this index.
pub fn paint(stroke: Bar, index: Int, progress: Milliseconds) -> Sprite {
  whole = line(polyline(stroke.line.points), paints[index % paints.size], tube_width)
  Sprite { name: "paint", shapes: [Shape { ..whole, drawn: part_crossed(stroke, progress) }] }
}

pub fn letter_rungs(leg: Leg) -> Sprite {
  path = leg.strokes.map(stroke => rungs_path(stroke, 10)).join("")
  Sprite { name: "rungs", shapes: [line(path, :navy, 2.6)] }
}

// A link is thin and is never coloured, so that the eye passes over it.
pub fn link(bar: Bar) -> Sprite {
  shapes = [line(polyline(bar.line.points), :slate, 5), line(rungs_path(bar, 4.5), :slate, 2.6)]
  Sprite { name: "link", shapes }
}

// The post that holds a letter up, from the rung where she gets on. It has a ripple at sea, and a
// footing on land.
pub fn post(chart: Chart, leg: Leg) -> List<Sprite> {
  (top, foot) = post_ends(leg)
  pole = Sprite { name: "post", shapes: [line(polyline([top, foot]), :deep, 6)], opacity: 0.55 }
  if chart.continent_at(foot) is none {
    ripple = line(ellipse(foot.x, foot.y, 17, 5), :white, 3)
    [Sprite { ..pole, shapes: [ripple] + pole.shapes }]
  } else {
    // Among the letters of the row below, a darker footing would pass for a full stop.
    [pole, Sprite { name: "footing", shapes: [flat("M-9 -7H9L14 6H-14Z", :camel)], at: foot }]
  }
}

pub fn post_ends(leg: Leg) -> (Point, Point) {
  top = leg.link.line.at(leg.link.line.length())
  (top, point(top.x, leg.place.foot.y + clearance))
}

fn rungs_path(bar: Bar, half_length: F64) -> Text {
  var path = ""
  for rung in rungs(bar.line) {
    path.add(polyline([rung.at - rung.across * half_length, rung.at + rung.across * half_length]))
  }

  path
}
