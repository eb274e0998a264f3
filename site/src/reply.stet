// The form opens between the two clicks of a double click on Reply, so the second would fall on
// whatever has taken the button's place. That spot is covered until the click can no longer come.
import icons { Icon }
import ./address
import ./card
import ./rules/geometry { Point, point }

const double_click_time = 500ms

var covered: Point? = none

action cover(spot: Point) {
  restart if running

  @covered = spot
  await next_draw()
  await sleep(double_click_time)
  @covered = none
}

fn reply(click: PointerEvent) {
  address.go_to_reply(card.writing)

  // A key press has no place on the screen.
  if click.click_count > 0 { cover(point(click.client_x, click.client_y)) }
}

pub view Reply() {
  if card.is_delivered {
    <button class="primary sending reply" on.click={reply(event)}>
      <Icon name={icons.reply}/>"Reply"
    </button>
  } else if card.typed.is_empty() and @covered is some(spot) {
    // A press would otherwise take the keyboard from the message box.
    <div
      class="second-click"
      style.left="{spot.x}px"
      style.top="{spot.y}px"
      on.mousedown={event.prevent_default()}
    ></div>
  }
}
