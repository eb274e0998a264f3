// Reads pictures back from their paths, so that a test can judge what's really drawn.
import ../rules/chart { Chart }
import ../rules/continents { Continent }
import ../rules/geometry { Area, Point, point }
import ./map

pub fn numbers(text: Str) -> List<F64> {
  text.words().list().map(word => word.to_float() else panic("this is a list of numbers"))
}

// The points of each part of a path that has only straight lines.
pub fn lines_of(path: Str) -> List<List<Point>> {
  path.replace("Z", "").split('M').list()[1..].map(part => {
    values = numbers(part)
    List.filled_by(values.size / 2, i => point(values[2 * i], values[2 * i + 1]))
  })
}

// Each straight piece of a continent's coasts, islands included.
pub data Coast { edges: List<(Point, Point)> }

pub fn Coast.new(chart: Chart, continent: Continent) -> Coast {
  picture = map.sprites(chart, Area { left: 0, top: 0, width: 1000, height: 600 })
  fills = picture
    .filter(sprite => sprite.name == "land")
    .flat_map(sprite => sprite.shapes.filter(shape => shape.fill != :clear))

  var edges = List<(Point, Point)>()
  for i, land in chart.lands {
    if land.continent != continent { continue }
    outline = lines_of(fills[i].path)[0]
    for j, spot in outline { edges.push((spot, outline[(j + 1) % outline.size])) }
  }

  Coast { edges }
}

// As in SVG, a spot is filled if the outline winds round it.
pub fn Coast.has(self, spot: Point) -> Bool {
  var turns = 0
  for (a, b) in @edges {
    if a.y <= spot.y < b.y and (b - a).cross(spot - a) > 0.0 { turns += 1 }
    if b.y <= spot.y < a.y and (b - a).cross(spot - a) < 0.0 { turns -= 1 }
  }

  turns != 0
}
