// Reads pictures back from their paths, so that a test can judge what's really drawn.
import ../rules/chart { Chart }
import ../rules/continents { Continent }
import ../rules/geometry { Area, Point, distance, point, rotated }
import ./map
import ./sprite { Shape, Sprite, rectangle }

pub fn numbers(text: Str) -> List<F64> {
  text.words().list().map(word => word.to_float() else panic("this is a list of numbers"))
}

// The points of each part of a path that has only straight lines.
pub fn lines_of(path: Str) -> List<List<Point>> {
  path.replace("Z", "").split('M').list()[1..].map(part => paired(numbers(part)))
}

// Each straight piece of a continent's coasts, islands included.
pub data Coast { edges: List<(Point, Point)> }

pub fn Coast.new(chart: Chart, continent: Continent) -> Coast { Coast.of(chart, [continent]) }

pub fn Coast.of(chart: Chart, continents: [Continent]) -> Coast {
  picture = map.sprites(chart, Area { left: 0, top: 0, width: 1000, height: 600 })
  fills = picture
    .filter(sprite => sprite.name == "land")
    .flat_map(sprite => sprite.shapes.filter(shape => shape.fill != :clear))

  var edges = List<(Point, Point)>()
  for i, land in chart.lands {
    if not continents.has(land.continent) { continue }
    outline = lines_of(fills[i].path)[0]
    for j, spot in outline { edges.push((spot, outline[(j + 1) % outline.size])) }
  }

  Coast { edges }
}

// As in SVG, a spot is filled if the outline winds round it.
pub fn Coast.has(self, spot: Point) -> Bool {
  var turns = 0
  for (a, b) in @edges {
    if a.y <= spot.y < b.y and (b - a).cross(spot - a) > 0.0 { turns += 1 }
    if b.y <= spot.y < a.y and (b - a).cross(spot - a) < 0.0 { turns -= 1 }
  }

  turns != 0
}

// Only the pieces between these heights, which are enough to judge any spot well within them.
pub fn Coast.between(self, top: F64, bottom: F64) -> Coast {
  Coast { edges: @edges.filter(((a, b)) => max(a.y, b.y) >= top and min(a.y, b.y) <= bottom) }
}

// Whether any of this line, at the width that it's drawn, is over the land.
pub fn Coast.is_touched_by(self, tube: Shape) -> Bool {
  for points in lines_of(tube.path) {
    if @has(points[0]) { return true }

    bounds = grown(Area.around(points), tube.width / 2.0)
    for (a, b) in @edges {
      if not bounds.overlaps(Area.around([a, b])) { continue }
      for i in 1..points.size {
        if gap(a, b, points[i - 1], points[i]) <= tube.width / 2.0 { return true }
      }
    }
  }

  false
}

// Whether there's land under the box's outline, or an island within it.
pub fn Coast.is_in(self, box: Area) -> Bool {
  @is_touched_by(Shape { path: rectangle(box) }) or @edges.any(((a, _)) => box.has(a))
}

// How near the line from a to b comes to the one from c to d.
pub fn gap(a: Point, b: Point, c: Point, d: Point) -> F64 {
  if are_on_either_side(a, b, c, d) and are_on_either_side(c, d, a, b) { return 0.0 }
  min(
    min(distance_to(a, c, d), distance_to(b, c, d)),
    min(distance_to(c, a, b), distance_to(d, a, b)),
  )
}

fn are_on_either_side(one: Point, other: Point, from: Point, to: Point) -> Bool {
  (to - from).cross(one - from) * (to - from).cross(other - from) < 0.0
}

pub fn distance_to(spot: Point, from: Point, to: Point) -> F64 {
  if from == to { return distance(spot, from) }
  distance(
    spot,
    from.mix(to, ((spot - from).dot(to - from) / (to - from).dot(to - from)).clamp(0, 1)),
  )
}

pub fn grown(area: Area, margin: F64) -> Area {
  Area.centred(area.at(0.5, 0.5), area.width + 2.0 * margin, area.height + 2.0 * margin)
}

// A box round each of a sprite's shapes, as they're placed on the chart.
pub fn boxes(sprite: Sprite) -> List<Area> {
  sprite.shapes.map(shape => {
    spots =
      outer_points(shape.path).map(spot => sprite.at + rotated(spot * sprite.scale, sprite.degrees))
    grown(Area.around(spots), shape.width * sprite.scale / 2.0)
  })
}

const commands = ascii_set_where(c => c is 'A'..='Z' | 'a'..='z')

// Points that a path stays among. A curve never passes its control points.
fn outer_points(path: Str) -> List<Point> {
  var points = List<Point>(), at = 0
  while at < path.size {
    end = at + 1 + (path[at + 1..].find_in(commands) else (path.size - at - 1))
    (values, here) = (numbers(path[at + 1..end]), points.last() else point(0, 0))
    match path[at] {
      'M' | 'L' | 'Q' | 'C' => points.append(paired(values))
      'H' => points.push(point(values[0], here.y))
      'V' => points.push(point(here.x, values[0]))
      'h' => points.push(here + point(values[0], 0))
      'v' => points.push(here + point(0, values[0]))
      'q' => points.append(paired(values).map(step => here + step))
      't' => points.extend([here * 2.0 - points[points.size - 2], here + paired(values)[0]])
      'A' => {
        // Every arc on the card is half of an ellipse.
        (radii, to) = (point(values[0], values[1]), point(values[5], values[6]))
        points.extend([here.mix(to, 0.5) - radii, here.mix(to, 0.5) + radii, to])
      }
      'Z' => {}
      else => panic("this path has a command that can't be traced")
    }

    at = end
  }

  points
}

fn paired(values: [F64]) -> List<Point> {
  List.filled_by(values.size / 2, i => point(values[2 * i], values[2 * i + 1]))
}

// The middle of each rung in a path of them, which is where she holds it.
pub fn rung_middles(path: Str) -> List<Point> {
  lines_of(path).map(ends => ends[0].mix(ends[1], 0.5))
}
