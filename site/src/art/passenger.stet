// The passenger. Her parts are drawn facing right, and are measured from her shoulder.
import ../rules/course { Course }
import ../rules/geometry { Point, ease, pi, point, rotated }
import ../rules/journey { Position }
import ../rules/pose { Arm, Pose }
import ./sprite {
  Ink, Shape, Sprite, circle, ellipse, flat, line, number, outlined, polyline, tube,
}

// This is her expression in all circumstances.
const head: List<Shape> = [
  outlined("M1 -9H8V1H1Z", :peach),
  outlined("M-7 -6C-11 -14 -12 -33 5 -33C20 -33 21 -20 19 -8Z", :chestnut),
  outlined(circle(7, -17.5, 11), :peach, width: 1.6),
  flat(
    "M-6 -8C-9 -24 -4 -31 6 -31C15 -31 18 -27 19 -21C12 -21 6 -23 3 -25C2 -20 0 -18 1 -8Z",
    :chestnut,
  ),
  flat(circle(7.5, -17.5, 1.25) + circle(14, -17.5, 1.25), :navy),
  line("M8.5 -11.8H12.5", :navy, 1.2),
]

const cardigan_and_skirt: List<Shape> = [
  outlined("M-9 32H10L15 69H-14Z", :slate),
  outlined("M-10 2Q-9 -4 0 -4H7Q13 -1 13 12L11 36H-11Z", :teal),
  outlined("M0 -4H9L7 6Z", :white, width: 1.4),
  flat(circle(7.5, 13, 1.2) + circle(7.5, 21, 1.2) + circle(7, 29, 1.2), :white),
]

const coat: List<Shape> = [
  outlined("M-11 2Q-10 -5 -1 -5L7 7L10 -3Q14 0 14 12L12 31L18 61H-18L-11 31Z", :camel),
  line("M7 7L6 31L8 61", :navy, 1.3),
  outlined("M-11 28H12V33H-11Z", :umber, width: 1.5),
  flat(circle(10, 14, 1.2) + circle(9.6, 22, 1.2), :navy),
]

const empty_sleeve = tube("M-1 1L-3 24L-1 44", :camel, 5.5)

const leg_and_shoe: List<Shape> =
  tube("M0 0L1 23L0 44", :peach, 5) + [outlined("M-4 44Q2 46 5 45Q11 46 11 50.5H-4Z", :chestnut)]

// From her shoulder to the greeter's hand.
const coat_hook = point(68, 10)

// What she's doing, besides holding on. All but `vest_lift` go from 0 to 1.
pub data Manner {
  coat_off: F64 = 0,
  feet_lifted: F64 = 0,
  vest: F64 = 0,
  vest_air: F64 = 0,
  vest_lift: F64 = 0,  // How far above her shoulders she's holding the vest.
}

pub fn Manner.new(course: Course, position: Position) -> Manner {
  rested = F64(position.rested)
  match position.stage(course) {
    :waiting | :swinging => Manner {}
    :dangling => Manner {
      vest: ease((rested - 1000.0) / 300.0),
      vest_air: ease((rested - 2200.0) / 300.0),
    }
    :arrived => Manner.ashore(rested)
  }
}

pub fn Manner.ashore(time: F64) -> Manner { Manner { coat_off: ease((time - 900.0) / 900.0) } }

// Her parts from back to front. Her face and her hands come last, so that no sleeve hides them.
pub fn sprites(pose: Pose, manner: Manner) -> List<Sprite> {
  sleeve: Ink = if manner.coat_off > 0.0 { :teal } else { :camel }
  coat_at =
    pose.shoulder + coat_hook * manner.coat_off - point(0, 18.0 * (manner.coat_off * pi).sin())
  vest_at = pose.shoulder - point(0, manner.vest_lift)
  [
    arm(pose, pose.far_arm, sleeve),
    leg(pose, -1, manner.feet_lifted),
    leg(pose, 1, manner.feet_lifted),
    on_body("cardigan", cardigan_and_skirt, pose),
    Sprite { ..on_body("coat", coat, pose), at: coat_at },
    Sprite { name: "sleeve", shapes: empty_sleeve, at: coat_at, opacity: manner.coat_off.ceil() },
    arm(pose, pose.near_arm, sleeve),
    Sprite { ..on_body("vest", vest(manner.vest_air), pose), at: vest_at, opacity: manner.vest },
    on_body("head", head, pose),
    hand(pose.far_arm.hand),
    hand(pose.near_arm.hand),
  ]
}

fn vest(air: F64) -> List<Shape> {
  (left, right) = (number(-8.0 - 9.0 * air), number(17.0 + 8.0 * air))
  hem = number(26.0 + 3.0 * air)
  [
    outlined(ellipse(4.5, -3.0 - 4.0 * air, 14.0 + 8.0 * air, 5.0 + 7.0 * air), :yellow),
    outlined(
      "M4.5 3Q{left} -14 {left} 8V18Q{left} {hem} -2 {hem}H11Q{right} {hem} {right} 18V8Q{right} -14 4.5 3Z",
      :yellow,
    ),
    line("M4.5 3V19", :navy, 1.3),
    line("M{left} 19H{right}", :navy, 3),
    line("M13 25V33M10 33H16", :red, 2.4),
  ]
}

fn hand(at: Point) -> Sprite {
  Sprite { name: "hand", shapes: [outlined(circle(0, 0, 5.2), :peach)], at }
}

fn on_body(name: Literal, shapes: [Shape], pose: Pose) -> Sprite {
  Sprite { name, shapes, at: pose.shoulder, degrees: pose.lean }
}

fn arm(pose: Pose, limb: Arm, sleeve: Ink) -> Sprite {
  Sprite {
    name: "arm",
    shapes: tube(polyline([pose.shoulder, limb.elbow, limb.hand]), sleeve, 5.5),
  }
}

// `side` is 1 for the near leg, and -1 for the far one.
fn leg(pose: Pose, side: F64, lifted: F64) -> Sprite {
  hip = pose.shoulder + rotated(point(side * -4.5, 50), pose.lean)
  Sprite {
    name: "leg",
    shapes: leg_and_shoe,
    at: hip,
    degrees: pose.lean * 1.4 - side * pose.stride * 11.0 - lifted * 88.0,
  }
}
