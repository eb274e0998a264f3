// Lays the card out as a poster, in one SVG file that needs nothing else.
import ../art/demonstrations { Inset, inset_area }
import ../art/map
import ../art/signs { arrow }
import ../art/sprite { Ink, Label, Sprite, flat, line, outlined, rectangle, typeface, view_box }
import ../rules/chart { Chart }
import ../rules/course { Course }
import ../rules/crossing { Crossing }
import ../rules/geometry { Area, point }
import ../rules/journey { ending }
import ../rules/message { Message, cut_notice }
import ../rules/names { Names }
import ../rules/pace { Pace }
import ./lettering
import ./reel
import ./schedule { Schedule }
import ./svg { element }

const sheet = Area { left: 0, top: 0, width: 1200, height: 1580 }
const dedication_room = Area { left: 50, top: 334, width: 1100, height: 80 }
const main_panel = Area { left: 50, top: 510, width: 1100, height: 1100.0 / map.aspect }

pub fn file_name(crossing: Crossing, pace: Pace) -> Text {
  suffix = if pace == :hurried { "-hurried.svg" } else { ".svg" }
  "in-the-event-of-ocean-{crossing.from.name}-to-{crossing.to.name}{suffix}".replace("_", "-")
}

pub fn markup(crossing: Crossing, message: Message, names: Names, pace: Pace = :usual) -> Text {
  chart = Chart(crossing)
  course = Course(chart, message)
  schedule = Schedule { course, pace }
  frame = map.framing(chart, course)
  missing = crossing.letters_missing(message.letters.size)

  var content =
    element("title", [], content: svg.escaped("In the Event of Ocean: {message.text()}"))
  content.add(svg.still([heading(), dedication(names), footer(crossing, message, course)]))
  content.add(svg.still(continents(crossing)))
  content.add(panel(main_panel, frame, reel.ocean(chart, schedule, frame, missing)))
  for i, inset in demonstrations.insets(course) {
    area = Area { left: 50.0 + F64(i) * 374.0, top: 1192, width: 352, height: 176 }
    content.add(panel(area, inset_area, reel.demonstration(inset, chart, schedule)))
    content.add(svg.still([caption(i + 1, inset, area)]))
  }

  attributes: List<(Literal, Text)> = [
    ("xmlns", "http://www.w3.org/2000/svg"),
    ("viewBox", view_box(sheet)),
    ("style", "background: {Ink.navy.css}"),
    ("font-family", typeface),
    ("font-weight", "700"),
    ("stroke-linecap", "round"),
    ("stroke-linejoin", "round"),
  ]
  element("svg", attributes, content: content)
}

fn heading() -> Sprite {
  Sprite {
    name: "heading",
    shapes: [
      flat(rectangle(sheet), :navy),
      flat("M20 317V1530q0 30 30 30H1150q30 0 30 -30V317Z", :paper),
      flat("M20 318V50q0 -30 30 -30H1150q30 0 30 30V318Z", :red),
      line(
        List.filled_by(3, row => "M820 {142 + row * 56}{"q27 36 54 0".repeat(6)}").join(""),
        :white,
        15,
      ),
    ],
    labels: [
      Label { text: "IN THE EVENT OF", at: point(52, 110), size: 72, ink: :white, anchor: :start },
      Label { text: "OCEAN", at: point(46, 280), size: 196, ink: :white, anchor: :start },
      Label {
        text: "SAFETY INFORMATION",
        at: point(1148, 78),
        size: 28,
        ink: :white,
        anchor: :end,
      },
    ],
  }
}

fn dedication(names: Names) -> Sprite {
  words = lettering.centred_in(dedication_room, names.dedication())
  Sprite { name: "dedication", labels: [Label { ..words, ink: :red }] }
}

// The whole line is centred, so its arrow is off to the side of the shorter name.
fn continents(crossing: Crossing) -> List<Sprite> {
  (from, to) = (crossing.from.title.upper_ascii(), crossing.to.title.upper_ascii())
  size = 44.0
  (from_width, to_width) = (lettering.width_of(from) * size, lettering.width_of(to) * size)
  middle = (sheet.width + from_width - to_width) / 2.0
  labels: List<Label> = [
    Label { text: from, at: point(middle - 84.0, 470), size, anchor: :end, width: from_width },
    Label { text: to, at: point(middle + 84.0, 470), size, anchor: :start, width: to_width },
  ]
  [
    Sprite { name: "continents", labels },
    arrow(point(middle + 56.0, 454), 0, length: 80, scale: 1.4),
  ]
}

fn footer(crossing: Crossing, message: Message, course: Course) -> Sprite {
  tally = "{crossing.letters_needed()} letters required. {message.letters.size} supplied."
  verdict = if message.is_cut_short {
    cut_notice
  } else if ending(course) == :arrived {
    "You are expected."
  } else {
    "Remain calm."
  }

  Sprite {
    name: "footer",
    labels: [
      Label { text: "{tally} {verdict}", at: point(600, 1480), size: 34 },
      Label {
        text: "PLEASE DO NOT REMOVE THIS CARD FROM THE OCEAN",
        at: point(600, 1526),
        size: 19,
        ink: :red,
      },
    ],
  }
}

// Shows the `shown` part of a picture in this area of the sheet, with a border.
fn panel(area: Area, shown: Area, picture: Str) -> Text {
  attributes: List<(Literal, Text)> = [
    ("x", "{area.left}"),
    ("y", "{area.top}"),
    ("width", "{area.width}"),
    ("height", "{area.height}"),
    ("viewBox", view_box(shown)),
  ]
  border = Sprite { name: "border", shapes: [line(rectangle(area), :navy, 4)] }
  element("svg", attributes, content: picture) + svg.still([border])
}

fn caption(numeral: Int, inset: Inset, area: Area) -> Sprite {
  strip = Area { left: 0, top: area.height, width: area.width, height: 46 }
  Sprite {
    name: "caption",
    shapes: [
      flat("M0 0H36V26q0 10 -10 10H0Z", :navy),
      outlined(rectangle(strip), :white, width: 4),
    ],
    labels: [
      Label { text: "{numeral}", at: point(18, 27), size: 25, ink: :white },
      Label { text: inset.caption, at: strip.at(0.5, 0.63), size: 17 },
    ],
    at: area.at(0, 0),
  }
}
