// A passing whale.
import ../rules/chart { Chart }
import ../rules/course { Course, arrival_gate, departure_gate }
import ../rules/geometry { Area, Point, direction, point }
import ./map { unit }
import ./sprite { Shape, Sprite, circle, flat, line, outlined, tube }

// It faces left, with the middle of its waterline at the origin.
const body: List<Shape> = [
  outlined(
    "M-52 0C-58 -26 -42 -36 -22 -35C6 -34 16 -12 34 -12Q43 -13 44 -24Q32 -27 32 -39Q44 -39 49 -31Q55 -39 66 -37Q64 -26 54 -23Q55 -7 45 0Z",
    :slate,
  ),
  line("M-52 -9Q-38 -5 -26 -9", :navy, 1.6),
  flat(circle(-24, -17, 2), :white),
  line("M-66 0q6 5 12 0t12 0t12 0t12 0t12 0t12 0t12 0t12 0t12 0t12 0t12 0", :white, 3.5),
]

const spout = tube("M0 0V-16M0 -4Q-3 -22 -12 -13M0 -4Q3 -22 12 -13", :white, 3)

// `phase` goes from 0 to 1, during which it blows once.
pub fn sprites(at: Point, scale: F64, phase: F64) -> List<Sprite> {
  breath = max(direction(phase * 360.0).x, 0.0)
  [
    Sprite {
      name: "spout",
      shapes: spout,
      at: at + point(-30, -36) * scale,
      scale: scale * breath,
    },
    Sprite { name: "whale", shapes: body, at, scale },
  ]
}

pub fn on_chart(home: Point, frame: Area, phase: F64) -> List<Sprite> {
  drift = direction(phase * 360.0).times(point(8, 2)) * unit(frame)
  sprites(home + drift, 0.75 * unit(frame), phase)
}

// Where it may be, best first, as fractions of the way across and down the frame. The middle of
// the ocean is best, but a tall stack of rows may leave room only at the sides.
const haunts = grid([0.55, 0.45, 0.65, 0.35, 0.75], [0.84, 0.94, 0.2, 0.12, 0.74])
  + grid([0.2, 0.8, 0.1, 0.9], [0.55, 0.4, 0.7, 0.25])

fn grid(columns: [F64], rows: [F64]) -> List<(F64, F64)> {
  rows.flat_map(down => columns.map(across => (across, down)))
}

// Open water that's clear of the bars and the signs, if the chart has any.
pub fn home(chart: Chart, course: Course, frame: Area) -> Point? {
  for (across, down) in haunts {
    spot = frame.at(across, down)
    room = Area.centred(spot - point(0, 15) * unit(frame), 130.0 * unit(frame), 60.0 * unit(frame))
    if is_clear(chart, course, room) and chart.is_open_water(room) { return spot }
  }

  none
}

fn is_clear(chart: Chart, course: Course, room: Area) -> Bool {
  // A gate's room takes in its arrow and the greeter, and a letter's takes in its hyphen.
  gates = [departure_gate, arrival_gate(chart.crossing)]
  var taken = gates.map(gate => Area.centred(gate + point(50, -85), 260, 470))
  for leg in course.legs {
    if leg.place.has_hyphen { taken.push(Area.centred(leg.place.foot, 240, 200)) }
  }

  // She hangs a good way below each rung.
  overhead = Area { ..room, top: room.top - 190.0, height: room.height + 190.0 }
  not taken.any(area => area.overlaps(room)) and not course.holds.any(hold => overhead.has(hold))
}
