// The lettering and the arrows on the chart.
import ../rules/alphabet { letter_height }
import ../rules/chart { Chart, landing, span }
import ../rules/continents { Continent }
import ../rules/course { arrival_gate, departure_gate, gate_height }
import ../rules/crossing { Crossing, km_per_letter }
import ../rules/geometry { Area, Point, point }
import ./map { colour, unit }
import ./sprite { Label, Shape, Sprite, circle, flat, line, number, outlined, rectangle }

// A fat red arrow, with its tip at this point. At 0 degrees it points to the right.
pub fn arrow(tip: Point, degrees: F64, length: F64 = 60, scale: F64 = 1) -> Sprite {
  outline = "M0 0L-28 -24V-11H{-length}V11H-28V24Z"
  Sprite {
    name: "arrow",
    shapes: [line(outline, :white, 5), flat(outline, :red)],
    at: tip,
    degrees,
    scale,
  }
}

pub fn sprites(chart: Chart, frame: Area, missing: Int) -> List<Sprite> {
  crossing = chart.crossing
  [
    arrow(departure_gate + point(60, 85), 0, scale: 2.2),
    arrow(arrival_gate(crossing) + point(55, -gate_height - 25.0), 90, scale: 2.2),
    in_corner(name_board(chart, crossing.from, "from {crossing.departure.title}"), frame, 100, 38),
    in_corner(name_board(chart, crossing.to, "to {crossing.arrival.title}"), frame, 900, 38),
    in_corner(key(crossing, frame), frame, 12, 534),
    in_corner(compass(chart), frame, 40, 561),
  ]
    + rotation_notice(chart, frame)
    + shortfall(crossing, frame, missing)
}

fn in_corner(take sign: Sprite, frame: Area, x: F64, y: F64) -> Sprite {
  Sprite { ..sign, at: frame.at(0, 0) + point(x, y) * unit(frame), scale: unit(frame) }
}

fn name_board(chart: Chart, continent: Continent, detail: Str) -> Sprite {
  Sprite {
    name: "continent",
    shapes: [
      outlined(rectangle(Area.centred(point(0, 0), 176, 52)), :white),
      outlined("M-88 4H88V26H-88Z", colour(chart, continent)),
    ],
    labels: [
      Label { text: continent.title.upper_ascii(), at: point(0, -4.5), size: 18 },
      Label { text: detail, at: point(0, 19.5), size: 13 },
    ],
  }
}

fn key(crossing: Crossing, frame: Area) -> Sprite {
  one_letter = span / unit(frame)
  Sprite {
    name: "key",
    shapes: [outlined("M0 0H266V54H0Z", :white), line("M58 34v8h{number(one_letter)}v-8", :red, 3)],
    labels: [
      Label {
        text: "{crossing.ocean.title}, {crossing.km.with_commas()} km",
        at: point(57, 22),
        size: 15,
        anchor: :start,
      },
      Label {
        text: "1 letter = {km_per_letter} km",
        at: point(68.0 + one_letter, 43),
        size: 13,
        anchor: :start,
      },
    ],
  }
}

fn compass(chart: Chart) -> Sprite {
  Sprite {
    name: "compass",
    shapes: [outlined(circle(0, 0, 20), :sky, width: 1.5), flat("M0 -18L9 -2H-9Z", :red)],
    labels: [Label { text: "N", at: point(0, 13), size: 15 }],
    degrees: chart.north,
  }
}

fn rotation_notice(chart: Chart, frame: Area) -> List<Sprite> {
  if chart.north.abs() < 60.0 { return [] }

  notice = Sprite {
    name: "notice",
    shapes: [outlined("M0 0H266V20H0Z", :navy)],
    labels: [
      Label {
        text: "The Earth has been turned for your comfort.",
        at: point(133, 14),
        size: 12,
        ink: :white,
      },
    ],
  }

  [in_corner(notice, frame, 12, 514)]
}

// A numbered place for each letter that's still needed, and an arrow that asks for them.
fn shortfall(crossing: Crossing, frame: Area, missing: Int) -> List<Sprite> {
  if missing == 0 { return [] }

  tip = landing(crossing) - point(0, letter_height + 48.0 * unit(frame))
  request = Label {
    text: missing.with_noun("MORE LETTER", "MORE LETTERS"),
    at: point(-78, 4.5),
    size: 12.5,
    ink: :white,
  }

  first = crossing.letters_needed() - missing + 1
  List.filled_by(missing, i => empty_place(first + i))
    + [Sprite { ..arrow(tip, 0, length: 146, scale: 1.4 * unit(frame)), labels: [request] }]
}

fn empty_place(count: Int) -> Sprite {
  Sprite {
    name: "missing",
    shapes: [Shape { path: circle(0, 0, 33), fill: :deep, stroke: :white, width: 4 }],
    labels: [Label { text: "{count}", at: point(0, 11), size: 31, ink: :white }],
    at: point((F64(count) - 0.5) * span, -30),
  }
}
