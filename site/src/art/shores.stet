// The two gates, and whoever is waiting beside the far one.
import ../rules/course { Course, arrival_gate, departure_gate, gate_height }
import ../rules/crossing { Crossing }
import ../rules/geometry { ease, point }
import ../rules/journey { Position }
import ./sprite { Ink, Shape, Sprite, circle, ellipse, flat, line, outlined, tube }

const gate: List<Shape> = tube(
  "M-42 0V-126Q-42 {-gate_height} -12 {-gate_height}H16Q46 {-gate_height} 46 -126V0",
  :steel,
  5,
) + [line("M0 {-gate_height - 7.0}v14", :navy, 2.6)]

// A greeter stands at the origin, and faces left.
const friend: List<Shape> = [
  outlined("M-12 -66H12L11 -6H2L0 -48L-2 -6H-11Z", :slate),
  outlined("M-2 0H-18Q-18 -6 -11 -6H-2ZM12 0H-1Q-1 -6 3 -6H12Z", :chestnut),
  outlined("M-6 -114H2V-104H-6Z", :umber),
  outlined("M-13 -98Q-12 -107 -2 -106H3Q13 -106 13 -96V-64H-13Z", :white),
  line("M-11.5 -95H11.5M-11.5 -85H11.5M-11.5 -75H11.5", :navy, 3),
  outlined(circle(0, -126, 13), :steel),
  outlined(circle(-4, -122, 11), :umber, width: 1.6),
  flat(circle(-10, -123, 1.25) + circle(-3.5, -123, 1.25), :navy),
  line("M-9 -117H-5", :navy, 1.2),
]

const penguin: List<Shape> = [
  outlined("M-14 -120L-36 -113L-14 -111ZM2 0H-20Q-18 -7 -6 -8ZM18 0H-2Q0 -7 10 -8Z", :orange),
  outlined(
    "M-2 -132Q16 -132 16 -106Q32 -60 22 -16L30 -5H-10Q-34 -40 -15 -104Q-22 -132 -2 -132Z",
    :navy,
  ),
  flat("M-12 -103Q-30 -44 -9 -8H8Q18 -60 2 -104Z", :white),
  flat("M-12 -103Q2 -104 6 -114Q12 -104 2 -96Q-6 -92 -14 -95Z", :yellow),
  flat(circle(-8, -120, 1.8), :white),
]

pub fn gates(crossing: Crossing) -> List<Sprite> {
  [
    Sprite {
      name: "gate",
      shapes: [outlined(ellipse(2, 0, 68, 13), :white)] + gate,
      at: departure_gate,
    },
    Sprite {
      name: "gate",
      shapes: [outlined(ellipse(50, 0, 125, 15), :white)] + gate,
      at: arrival_gate(crossing),
    },
  ]
}

// How many milliseconds ago she arrived, which is 0 if she hasn't.
pub fn time_ashore(course: Course, position: Position) -> F64 {
  if position.stage(course) == :arrived { F64(position.rested) } else { 0.0 }
}

// The greeter holds out an arm once she has arrived.
pub fn greeter(crossing: Crossing, time_ashore: F64) -> List<Sprite> {
  at = arrival_gate(crossing) + point(132, 0)
  is_penguin = crossing.to == :antarctica
  arm = if is_penguin {
    tube("M0 0V48", :navy, 5)
  } else {
    tube("M0 0L3 24L0 46", :white, 5.5) + [outlined(circle(0, 50, 5.2), :umber)]
  }

  [
    if is_penguin {
      Sprite { name: "penguin", shapes: penguin, at }
    } else {
      Sprite { name: "friend", shapes: friend, at }
    },
    Sprite {
      name: "welcome",
      shapes: arm,
      at: at + point(0, -98),
      degrees: 92.0 * ease(time_ashore / 700.0),
    },
  ]
}
