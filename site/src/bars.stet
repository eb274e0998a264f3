// The monkey bars as they are at this moment, with the passenger on them.
import ./art/passenger { Manner }
import ./art/shores
import ./art/sprite { view_box }
import ./art/tubing
import ./card
import ./picture { Drawn, Sprites }
import ./rules/course { Leg }
import ./rules/geometry { Area, ease, point }
import ./rules/journey { swing_time }

pub view Bars() {
  live time_ashore = shores.time_ashore(card.course, card.position)

  <Sprites sprites={shores.gates(card.crossing)}/>
  <Sprites sprites={shores.greeter(card.crossing, @time_ashore)}/>
  for i, leg in card.course.legs key i {
    <Rising leg={leg}><Drawn sprite={tubing.post(leg)}/></Rising>
  }
  for i, leg in card.course.legs key i {
    <Fitted hold={leg.last_hold}><Drawn sprite={tubing.link(leg.link)}/></Fitted>
  }
  if card.course.gangway is some(gangway) {
    <Fitted hold={gangway.first_hold}><Drawn sprite={tubing.link(gangway)}/></Fitted>
  }
  for i, leg in card.course.legs key i { <Letter leg={leg} index={i}/> }
  <Sprites sprites={passenger.sprites(card.pose, Manner(card.course, card.position))}/>
}

view Letter(leg: Leg, index: Int) {
  // This only changes while she's on this letter, so the others aren't redrawn at each frame.
  live progress =
    card.position.progress.clamp(leg.link.first_hold * swing_time, leg.last_hold * swing_time)

  <Rising leg={leg}>
    <Drawn sprite={tubing.letter(leg)}/>
    <Sprites sprites={leg.strokes.map(stroke => tubing.paint(stroke, index, @progress))}/>
    <Drawn sprite={tubing.letter_rungs(leg)}/>
  </Rising>
}

// Lifts its children out of the sea, and hides what's still below the waterline.
view Rising(leg: Leg, children: view()) {
  live depth = (1.0 - ease(card.journey.height_of(leg.last_hold))) * (tubing.clearance + 130.0)
  live air = Area.centred(leg.place.foot + point(0, tubing.clearance - 192.0), 240, 400)

  <svg x={@air.left} y={@air.top} width={@air.width} height={@air.height} viewBox={view_box(@air)}>
    <g transform="translate(0 {@depth})">children()</g>
  </svg>
}

// A link appears as the letter that it's fixed to comes into place.
view Fitted(hold: Int, children: view()) {
  <g opacity={ease(card.journey.height_of(hold) * 4.0 - 3.0)}>children()</g>
}
