// The card's main picture.
import extra/zoomable { Zoomable }
import ./art/map
import ./art/signs
import ./art/sprite { view_box }
import ./art/whale
import ./bars { Bars }
import ./card
import ./picture { Sprites }

pub view Ocean() {
  live whale_home = whale.home(card.chart, card.course, card.frame)

  <Zoomable label="Chart of the crossing">
    <svg
      id="ocean"
      class="picture"
      viewBox={view_box(card.frame)}
      role="img"
      aria-label="Monkey bars that read: {card.reading.message.text()}"
    >
      <Sprites sprites={map.sprites(card.chart, card.frame)}/>
      if @whale_home is some(home) {
        <Sprites sprites={whale.on_chart(home, card.frame, card.phase)}/>
      }
      <Sprites sprites={signs.sprites(card.chart, card.frame, card.missing)}/>
      <Bars legs={List.filled_by(card.course.legs.size, i => i)}/>
    </svg>
  </Zoomable>
}
