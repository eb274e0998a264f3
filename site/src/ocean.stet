// The card's main picture, and the part of it that's in view.
import page
import extra/zoomable { Zoom, Zoomable }
import ./art/following
import ./art/map
import ./art/signs
import ./art/sprite { view_box }
import ./art/whale
import ./bars { Bars }
import ./card
import ./clock
import ./picture { Sprites }
import ./playback
import ./rules/geometry { Area }

const chart_frame = ".main-panel .zoomable-frame"
const closest_by_hand = 8.0

var zoom = Zoom()
var chart_pixels = 0.0

pub var is_following = false

// The zoom that following last chose. If `zoom` differs from it, that was done by hand.
var aimed = Zoom()

live zoom_on_her =
  zoom_to(following.in_view(card.course, card.frame, card.position.progress, @chart_pixels))

// On a phone, following a long message goes closer than a hand otherwise may.
live closest = max(closest_by_hand, @zoom.scale * (if @is_following { 2.0 } else { 1.0 }))

fn zoom_to(shown: Area) -> Zoom {
  middle = shown.at(0.5, 0.5) - card.frame.at(0, 0)
  Zoom(
    scale: card.frame.width / shown.width,
    x: middle.x / card.frame.width,
    y: middle.y / card.frame.height,
  )
}

pub fn toggle_following() {
  @is_following = not @is_following
  if @is_following { aim() } else { @zoom = Zoom() }
}

fn aim() {
  @zoom = @zoom_on_her
  @aimed = @zoom
}

task keep_up_with_her {
  run while @is_following
  restart on @zoom_on_her, @zoom

  if @zoom == @aimed { aim() } else { @is_following = false }
}

task measure_chart {
  run while @is_following

  await page.watch_rect(chart_frame, box => {
    if box is some(drawn) { @chart_pixels = drawn.width }
  })
}

task choose_first_view {
  restart on card.is_delivered

  @is_following = false
  @zoom = Zoom()
  if not card.is_delivered or playback.prefers_reduced_motion() { return }
  await next_draw()
  @chart_pixels = (page.rect(chart_frame) else panic("the card has a chart")).width
  if following.has_small_letters(card.frame, @chart_pixels) { toggle_following() }
}

pub view Ocean() {
  live whale_home = whale.home(card.chart, card.course, card.frame)

  <Zoomable
    label="Chart of the crossing"
    zoom={edit @zoom}
    most={@closest}
    class.following={@is_following}
  >
    <svg
      id="ocean"
      class="picture"
      viewBox={view_box(card.frame)}
      role="img"
      aria-label="Monkey bars that read: {card.reading.message.text()}"
    >
      <Sprites sprites={map.sprites(card.chart, card.frame)}/>
      if @whale_home is some(home) {
        <Sprites sprites={whale.on_chart(home, card.frame, clock.phase)}/>
      }
      <Sprites sprites={signs.sprites(card.chart, card.frame, card.missing)}/>
      <Bars legs={List.filled_by(card.course.legs.size, i => i)}/>
    </svg>
  </Zoomable>
}
