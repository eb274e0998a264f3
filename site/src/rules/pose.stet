// Where her hands, elbows and body are. The body is hung from the hand, and not the other way
// round.
import ./course { Course }
import ./geometry { Point, distance, ease, pi, point, rotated }
import ./journey { Position, duration, settle_time, swing_time }
import ./time_units { Milliseconds }

const arm_length = 58.0

// She hangs with a slight bend in her arm.
const hang_length = 56.0

// From her hand to her shoulder when she's at rest, and from there to the hand that she has
// lowered.
const resting_shoulder = point(12, 54.5)
const lowered_hand = point(13, 53)

pub data Arm { elbow: Point, hand: Point }

pub data Pose {
  shoulder: Point,
  near_arm: Arm,
  far_arm: Arm,
  lean: F64 = 0,    // In degrees, and positive when her feet trail to the left.
  stride: F64 = 0,  // How far her near leg is ahead of the other, from -1 to 1.
}

pub fn Pose.new(course: Course, position: Position) -> Pose {
  require 0 <= position.progress <= duration(course)

  // She always has a hand on a rung, and her hands take the rungs in turn.
  spec gripping = if position.hold() % 2 == 0 { result.far_arm } else { result.near_arm }
  claim identical(gripping.hand, course.holds[position.hold()])

  rung = course.holds[position.hold()]
  swing = Swing(course, position.progress)
  settled = ease(F64(position.rested) / F64(settle_time))
  sway = sway(course, position)
  shoulder = swing.shoulder().mix(rung + rotated(resting_shoulder, sway), settled)
  free_hand = shoulder + swing.reaching_arm().mix(rotated(lowered_hand, sway), settled)

  (holding, free) = (arm(shoulder, rung), arm(shoulder, free_hand))
  (far_arm, near_arm) = if position.hold() % 2 == 0 { (holding, free) } else { (free, holding) }
  stride = (F64(position.progress) / F64(swing_time) * pi / 2.0).sin() * (1.0 - settled)
  Pose {
    shoulder,
    near_arm,
    far_arm,
    lean: trail(course, position) * (1.0 - settled) + sway,
    stride,
  }
}

pub spec fn Pose.has_hand_at(self, spot: Point) -> Bool {
  identical(@near_arm.hand, spot) or identical(@far_arm.hand, spot)
}

// For a demonstration, she hangs still from one rung, or stands with her shoulder at the origin.
pub fn Pose.resting(rung: Point) -> Pose {
  shoulder = rung + resting_shoulder
  Pose { shoulder, near_arm: arm(shoulder, shoulder + lowered_hand), far_arm: arm(shoulder, rung) }
}

pub fn Pose.standing(near_hand: Point, far_hand: Point) -> Pose {
  shoulder = point(0, 0)
  Pose {
    shoulder,
    near_arm: Arm { elbow: near_hand / 2.0 + point(-12, 8), hand: near_hand },
    far_arm: Arm { elbow: far_hand / 2.0 + point(15, 8), hand: far_hand },
  }
}

// Left dangling, she swings gently. At a gate, her feet are on the ground.
fn sway(course: Course, position: Position) -> F64 {
  if position.stage(course) != :dangling { return 0.0 }
  (F64(max(position.rested - settle_time, 0)) / 450.0).sin() * 5.0
}

// Her feet trail behind the way that she has been going.
fn trail(course: Course, position: Position) -> F64 {
  earlier = Swing(course, max(position.progress - swing_time * 3 / 2, 0))
  (Swing(course, position.progress).shoulder().x - earlier.shoulder().x) * 0.25
}

// One hand is on `held`, while the other has come `part` of the way from `last` to `next`.
type Swing { last: Point, held: Point, next: Point, part: F64 }

fn Swing.new(course: Course, progress: Milliseconds) -> Swing {
  hold = progress / swing_time
  Swing {
    last: course.holds[max(hold - 1, 0)],
    held: course.holds[hold],
    next: course.holds[min(hold + 1, course.holds.size - 1)],
    part: F64(progress % swing_time) / F64(swing_time),
  }
}

// Her shoulder swings under the rung like a pendulum.
fn Swing.shoulder(self) -> Point {
  (from, to) = (hanging(@last, @held) - @held, hanging(@held, @next) - @held)
  length = from.length() + (to.length() - from.length()) * @part
  degrees = from.cross(to).atan2(from.dot(to)).to_degrees()
  @held + rotated(from.normalize_or_zero(), degrees * @part) * length
}

// From her shoulder to her free hand, which she draws in a little as it passes.
fn Swing.reaching_arm(self) -> Point {
  (from, to) = (@last - hanging(@last, @held), @next - hanging(@held, @next))
  from.mix(to, ease(@part)) * (1.0 - 0.2 * (@part * pi).sin())
}

// Where her shoulder is with a hand on each of these rungs. On a climb, she keeps to one side.
fn hanging(one: Point, other: Point) -> Point {
  x = (one.x + other.x) / 2.0 - 0.5 * (one.y - other.y).abs()
  point(x, min(lowest(one, x), lowest(other, x)))
}

fn lowest(rung: Point, x: F64) -> F64 {
  rung.y + (hang_length.powi(2) - (x - rung.x).powi(2)).sqrt()
}

fn arm(shoulder: Point, hand: Point) -> Arm {
  bend = max(arm_length.powi(2) - distance(shoulder, hand).powi(2), 0.0).sqrt() / 2.0
  outward = (hand - shoulder).normalize_or_zero().perpendicular()
  Arm { elbow: shoulder.mix(hand, 0.5) + outward * bend, hand }
}
