// The buttons below the pictures.
import icons { Icon }
import widgets/toasts
import ./address
import ./card
import ./ocean
import ./playback
import ./poster/poster
import ./reply { Reply }
import ./rules/pace { Pace }

fn save_poster() {
  // Nothing that its reader does may change a delivered card, and that includes its poster.
  pace: Pace = if card.is_delivered { :usual } else { playback.pace }
  markup = poster.markup(card.crossing, card.reading.message, card.names, pace: pace)
  Files.download(Files.from_bytes(poster.file_name(card.crossing, pace), "image/svg+xml", markup))

  saved = if pace == :hurried { "hurried poster" } else { "poster" }
  toasts.show("Your {saved} is ready. Open it in a browser to see it move.", kind: :success)
}

action copy_link() {
  skip if running

  link = address.link(card.writing)
  if await Clipboard.write(link) {
    toasts.show("Link copied. Please pass it to the far continent.", kind: :success)
  } else {
    // The address bar may have the form's address, so it can't stand in for the link.
    toasts.show(
      "This browser wouldn't copy the link. Here it is: {link}",
      kind: :warning,
      duration: 0s,
    )
  }
}

pub view Controls() {
  <div class="controls">
    <button
      class="icon"
      aria-label={if playback.is_paused { "Play" } else { "Pause" }}
      on.click={playback.toggle_pause()}
    >
      <Icon name={if playback.is_paused { icons.play } else { icons.pause }}/>
    </button>
    <button class="icon" aria-label="Start again" on.click={card.start_again()}>
      <Icon name={icons.rotate_ccw}/>
    </button>
    <button aria-pressed={playback.pace == :hurried} on.click={playback.toggle_hurry()}>
      <Icon name={icons.fast_forward}/>"Hurry, calmly"
    </button>
    <button aria-pressed={ocean.is_following} on.click={ocean.toggle_following()}>
      <Icon name={icons.locate_fixed}/>"Follow her"
    </button>
    <input
      type="range"
      aria-label="Rungs crossed"
      min="0"
      max={card.course.holds.size - 1}
      value={card.hold}
      on.input={card.move_to(value)}
    />
    <button class="sending" on.click={copy_link()}><Icon name={icons.link}/>"Copy link"</button>
    <button class="sending" class.primary={not card.is_delivered} on.click={save_poster()}>
      <Icon name={icons.download}/>"Save poster"
    </button>
    <Reply/>
  </div>
}
