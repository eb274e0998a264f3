// The monkey bars as they are at this moment, with the passenger on them.
import ./art/passenger { Manner }
import ./art/shores
import ./art/sprite { view_box }
import ./art/tubing
import ./card
import ./picture { Drawn, Sprites }
import ./rules/course { Leg }
import ./rules/geometry { Area, ease, point }
import ./rules/journey { swing_time }

// `legs` has the index of each leg to draw.
pub view Bars(legs: [Int]) {
  live time_ashore = shores.time_ashore(card.course, card.position)

  <Sprites sprites={shores.gates(card.crossing)}/>
  <Sprites sprites={shores.greeter(card.crossing, @time_ashore)}/>
  for i in legs {
    <Rising index={i}><Sprites sprites={tubing.post(card.chart, card.course.legs[i])}/></Rising>
  }
  for i in legs {
    <Fitted index={i}><Drawn sprite={tubing.link(card.course.legs[i].link)}/></Fitted>
  }
  if card.course.gangway is some(gangway) {
    <Fitted index={card.course.legs.size - 1}><Drawn sprite={tubing.link(gangway)}/></Fitted>
  }
  for i in legs { <Letter leg={card.course.legs[i]} index={i}/> }
  <Sprites sprites={passenger.sprites(card.pose, Manner(card.course, card.position))}/>
}

view Letter(leg: Leg, index: Int) {
  // This only follows her while she's on this letter, so the others cost nothing at each frame.
  live progress = if card.hold < leg.link.first_hold {
    0
  } else if card.hold < leg.last_hold {
    card.position.progress
  } else {
    leg.last_hold * swing_time
  }

  <Rising index={index}>
    <Drawn sprite={tubing.letter(leg)}/>
    <Sprites sprites={leg.strokes.map(stroke => tubing.paint(stroke, index, @progress))}/>
    <Drawn sprite={tubing.letter_rungs(leg)}/>
    if tubing.hyphen(leg) is some(hyphen) { <Drawn sprite={hyphen}/> }
  </Rising>
}

// Lifts its children out of the sea with this leg, and hides what's still below the waterline.
view Rising(index: Int, children: view()) {
  live depth = (1.0 - ease(card.heights[index])) * (tubing.clearance + 130.0)
  live waterline = card.course.legs[index].place.foot + point(0, tubing.clearance + 8.0)
  live air = Area.centred(@waterline - point(0, 200), 240, 400)

  <svg x={@air.left} y={@air.top} width={@air.width} height={@air.height} viewBox={view_box(@air)}>
    <g class="rising" transform="translate(0 {@depth})">children()</g>
  </svg>
}

// A link appears as the letter that it's fixed to comes into place.
view Fitted(index: Int, children: view()) {
  <g opacity={ease(card.heights[index] * 4.0 - 3.0)}>children()</g>
}
