// What's on the card, and everything that follows from it.
import ./address
import ./art/map
import ./art/sprite { loop_time, still_time }
import ./rules/chart { Chart }
import ./rules/course { Course }
import ./rules/crossing { Crossing }
import ./rules/journey { Journey, swing_time }
import ./rules/message { read_typing }
import ./rules/pose { Pose }

pub var crossing = address.crossing()
pub var typed = address.typed()

pub live reading = read_typing(@typed)
pub live chart = Chart(@crossing)
pub live course = Course(@chart, @reading.message)
pub live frame = map.framing(@chart, @course)
pub live missing = @crossing.letters_missing(@reading.message.letters.size)

pub var journey = Journey(@course)

// The whale and the demonstrations go round a short loop, whatever she's doing.
var loop_clock = 0
pub live phase = F64(@loop_clock) / F64(loop_time)

pub live position = @journey.position
pub live hold = @position.hold()
pub live heights = @course.legs.map(leg => @journey.height_of(leg.last_hold))
pub live stage = @journey.stage(@course)
pub live pose = Pose(@course, @position)

pub var is_paused = false
pub var is_hurrying = false

live pace: u8 = if @is_paused { 0 } else if @is_hurrying { 4 } else { 1 }

// Someone who has asked for less motion is shown how each journey ends, until they press Play.
var shows_ending = false

pub fn write(text: Str) {
  before = @course
  @typed = text
  if @course != before { embark(@journey.rebuilt(before, @course)) }
}

pub fn choose(chosen: Crossing) {
  @crossing = chosen
  embark(Journey(@course))
}

fn embark(take next: Journey) {
  @journey = next
  if @shows_ending { @journey.finish() }
}

pub fn start_again() {
  if @is_paused { toggle_pause() }
  embark(Journey(@course))
}

pub fn toggle_pause() {
  @is_paused = not @is_paused
  @shows_ending = false
}

pub fn toggle_hurry() { @is_hurrying = not @is_hurrying }

pub fn move_to(rung: Int) { @journey.move_to(rung * swing_time) }

// Browsers limit how often an address may change, so this waits for a pause in the typing.
task keep_address {
  restart on @crossing, @typed

  await sleep(400ms)
  if @crossing != address.crossing() or @typed != address.typed() {
    address.keep(@crossing, @typed)
  }
}

task respect_reduced_motion {
  if not Window.matches_media("(prefers-reduced-motion: reduce)") { return }
  @is_paused = true
  @shows_ending = true
  @loop_clock = still_time
  @journey.finish()
}

task keep_time {
  var last_frame = await Window.next_frame()
  loop {
    now = await Window.next_frame()

    // A hidden tab gets no frames, and she shouldn't leap ahead when it comes back.
    elapsed = u16((now.round() - last_frame.round()).to_int_clamped(0, 250))
    last_frame = now
    @journey.advance(elapsed, @pace)
    if not @is_paused { @loop_clock = (@loop_clock + elapsed) % loop_time }
  }
}
