// Lets time pass at each frame, for her trip and for the short loop.
import ./art/short_loop
import ./card
import ./playback
import ./rules/time_units { Milliseconds }

var loop_clock: Milliseconds = 0
pub live phase = short_loop.phase_at(@loop_clock)

task show_still_moment {
  run while playback.shows_ending

  @loop_clock = short_loop.still_time
}

task keep_time {
  var last_frame = await Window.next_frame()
  loop {
    now = await Window.next_frame()

    // A hidden tab gets no frames, and she shouldn't leap ahead when it comes back.
    elapsed = Milliseconds((now.round() - last_frame.round()).to_int_clamped(0, 250))
    last_frame = now
    card.advance(elapsed)
    if not playback.is_paused { @loop_clock = (@loop_clock + elapsed) % short_loop.length }
  }
}
