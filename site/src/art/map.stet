// The sea and the land.
import ../rules/chart { Chart }
import ../rules/continents { Continent }
import ../rules/course { Course, arrival_gate }
import ../rules/geometry { Area, point }
import ./sprite { Ink, Shape, Sprite, coordinates, flat, line, polygon, rectangle }
import ./tubing

pub const aspect = 5.0 / 3.0

// The room that's kept for the signs and the zoom buttons, in thousandths of the frame's width.
const sign_rooms: List<Area> = [
  Area { left: 0, top: 0, width: 190, height: 66 },
  Area { left: 810, top: 0, width: 190, height: 66 },
  Area { left: 0, top: 512, width: 280, height: 88 },
  Area { left: 830, top: 535, width: 170, height: 65 },
]

// The part of the chart that's shown: both shores and all of the bars, with room to hang below.
pub fn framing(chart: Chart, course: Course) -> Area {
  gate = arrival_gate(chart.crossing)

  // The arrows by the gates have to clear the signs in the corners.
  bounds = Area.around(course.holds + [gate - point(0, 400), gate + point(0, 170)])
  width = max(bounds.width * 1.12 + 260.0, (bounds.height * 1.15 + 300.0) * aspect)
  centre = bounds.at(0.5, 0.5) + point(30, 70)

  // Zooming out draws everything toward the middle, and so away from the signs.
  taken = room_taken(course)
  var frame = Area.centred(centre, width, width / aspect)
  while hides_a_sign(taken, frame) {
    frame = Area.centred(centre, frame.width * 1.02, frame.height * 1.02)
  }

  frame
}

// Where she swings below each hold, and where each post meets the sea.
fn room_taken(course: Course) -> List<Area> {
  course.holds.map(hold => Area.centred(hold + point(0, 80), 160, 190))
    + course.legs.map(leg => Area.centred(tubing.post_ends(leg).1, 40, 16))
}

fn hides_a_sign(taken: [Area], frame: Area) -> Bool {
  scale = unit(frame)
  sign_rooms.any(room => {
    sign = Area.centred(
      frame.at(0, 0) + room.at(0.5, 0.5) * scale,
      room.width * scale,
      room.height * scale,
    )
    taken.any(area => area.overlaps(sign))
  })
}

// Lines and lettering are sized in thousandths of the frame, so they look the same at any scale.
pub fn unit(frame: Area) -> F64 { frame.width / 1000.0 }

pub fn sprites(chart: Chart, frame: Area) -> List<Sprite> {
  lands = chart.lands.map(land => flat(polygon(land.coast), colour(chart, land.continent)))
  shallows = lands.map(land => line(land.path, :shallows, 16.0 * unit(frame)))
  [
    Sprite { name: "sea", shapes: [flat(rectangle(frame), :sea)] },
    Sprite { name: "waves", shapes: [waves()], at: frame.at(0, 0), scale: unit(frame) },
    Sprite { name: "land", shapes: shallows + lands },
  ]
}

pub fn colour(chart: Chart, continent: Continent) -> Ink {
  if continent == :antarctica { return :paper }
  if continent == chart.crossing.from { return :straw }
  if continent == chart.crossing.to { :meadow } else { :sand }
}

fn waves() -> Shape {
  var path = ""
  for row in 0..9 {
    for column in 0..8 {
      start = point(F64(column * 130 + row % 2 * 65 + 10), F64(row * 68 + 26))
      path.add("M{coordinates(start)}q5 6 10 0q5 6 10 0")
    }
  }

  line(path, :shallows, 2)
}
