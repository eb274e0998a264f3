// The numbered insets. Each one repeats as its `phase` goes from 0 to 1.
import ../rules/course { Course, arrival_gate, gate_height }
import ../rules/crossing { Crossing }
import ../rules/geometry { Area, Point, ease, point }
import ../rules/journey { ending, swing_time }
import ../rules/pose { Pose }
import ../rules/time_units { Milliseconds }
import ./passenger { Manner }
import ./shores
import ./signs { arrow }
import ./sprite { Label, Sprite, flat, line, rectangle, tube }
import ./whale

pub const inset_area = Area { left: 0, top: 0, width: 300, height: 150 }

pub table Inset | caption: Str {
  close_up      | "Keep one hand on a rung at all times."
  passing_whale | "Lift feet for whales. Do not mention it."
  life_vest     | "If words run out, put on your life vest."
  coat          | "On arrival, surrender your coat."
}

pub fn insets(course: Course) -> List<Inset> {
  [:close_up, :passing_whale, if ending(course) == :arrived { :coat } else { :life_vest }]
}

// The close-up is only a backdrop, since it shows the bars themselves.
pub fn sprites(inset: Inset, crossing: Crossing, phase: F64) -> List<Sprite> {
  backdrop: List<Sprite> = [Sprite { name: "sky", shapes: [flat(rectangle(inset_area), :sky)] }]
  backdrop + match inset {
    :close_up => []
    :passing_whale => passing_whale(phase)
    :life_vest => life_vest(phase)
    :coat => coat(crossing, phase)
  }
}

pub const close_up_scale = 0.8

// How far the close-up shifts the bars. It aims at an average of the rungs near her, and so glides.
pub fn close_up_shift(course: Course, progress: Milliseconds) -> Point {
  var sum = point(0, 0)
  for hold in progress / swing_time - 2..=progress / swing_time + 3 {
    weight = 3.0 - (F64(hold) - F64(progress) / F64(swing_time)).abs()
    sum += course.holds[hold.clamp(0, course.holds.size - 1)] * weight
  }

  inset_area.at(0.5, 0.34) - sum / 9.0 * close_up_scale
}

// Goes from 0 to 1 after `start`, and back after `end`.
fn pulse(phase: F64, start: F64, end: F64) -> F64 {
  ease((phase - start) / 0.1) - ease((phase - end) / 0.1)
}

fn moved(parts: [Sprite], to: Point, scale: F64) -> List<Sprite> {
  parts.map(part => Sprite { ..part, at: to + part.at * scale, scale: part.scale * scale })
}

fn passing_whale(phase: F64) -> List<Sprite> {
  rungs = List.filled_by(15, i => line("M{i * 20 + 15} 5v12", :navy, 2))
  bar = Sprite { name: "bar", shapes: tube("M-5 11H305", :yellow, 7) + rungs }
  sea = Sprite { name: "water", shapes: [flat("M0 134H300V150H0Z", :sea)] }
  lift = pulse(phase, 0.17, 0.72)
  her = passenger.sprites(Pose.resting(point(0, 0)), Manner { feet_lifted: lift })
  [bar, sea, arrow(point(215, 42.0 - 12.0 * lift), -90, scale: 0.8)]
    + moved(her, point(135, 11), 0.68)
    + whale.sprites(point(375.0 - 450.0 * phase, 136), 0.95, phase + 0.2)
}

// Three steps stand side by side, and take their turns.
fn life_vest(phase: F64) -> List<Sprite> {
  (lowered, tightened, pulled) =
    (pulse(phase, 0.08, 0.9), pulse(phase, 0.3, 0.9), pulse(phase, 0.52, 0.9))
  lift = 40.0 * (1.0 - lowered)
  vest_step("a", 52, point(-12, 12.0 - lift), point(21, 12.0 - lift), Manner {
    vest: 1,
    vest_lift: lift,
  })
    + vest_step("b", 145, point(-4, 52), point(14.0 + 16.0 * tightened, 29), Manner { vest: 1 })
    + vest_step("c", 238, point(-4, 52), point(14, 33.0 + 12.0 * pulled), Manner {
      vest: 1,
      vest_air: pulled,
    })
    + [
      arrow(point(98, 62.0 + 10.0 * lowered), 90, scale: 0.5),
      arrow(point(198.0 + 8.0 * tightened, 92), 0, scale: 0.5),
      arrow(point(284, 130.0 + 10.0 * pulled), 90, scale: 0.5),
    ]
}

fn vest_step(
  letter: Str,
  x: F64,
  near_hand: Point,
  far_hand: Point,
  manner: Manner,
) -> List<Sprite> {
  label = Sprite {
    name: "step",
    labels: [Label { text: letter, at: point(x - 36.0, 142), size: 16 }],
  }

  moved(passenger.sprites(Pose.standing(near_hand, far_hand), manner), point(x, 74), 1.35) + [label]
}

fn coat(crossing: Crossing, phase: F64) -> List<Sprite> {
  gate = arrival_gate(crossing)
  time_ashore = (phase - 0.1) * 5000.0
  her = passenger.sprites(Pose.resting(gate - point(0, gate_height)), Manner.ashore(time_ashore))
  both = shores.gates(crossing)[1..] + shores.greeter(crossing, time_ashore) + her
  moved(both, point(88, 182) - gate * 1.1, 1.1) + [arrow(point(202, 38), 0, scale: 0.85)]
}
