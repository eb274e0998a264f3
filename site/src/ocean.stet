// The card's main picture.
import extra/zoomable { Zoomable }
import ./art/map
import ./art/sprite { view_box }
import ./art/tubing
import ./card
import ./picture { Drawn, Sprites }

pub view Ocean() {
  <Zoomable label="Chart of the crossing">
    <svg
      id="ocean"
      class="picture"
      viewBox={view_box(card.frame)}
      role="img"
      aria-label="Monkey bars that read: {card.reading.message.text()}"
    >
      <Sprites sprites={map.sprites(card.chart, card.frame)}/>
      <Sprites sprites={card.course.legs.map(tubing.post)}/>
      <Sprites sprites={card.course.legs.map(leg => tubing.link(leg.link))}/>
      <Sprites sprites={card.course.legs.map(tubing.letter)}/>
      <Sprites sprites={card.course.legs.map(tubing.letter_rungs)}/>
    </svg>
  </Zoomable>
}
