// What's on the card, and everything that follows from it.
import ./art/map
import ./art/sprite { loop_time }
import ./rules/chart { Chart }
import ./rules/course { Course }
import ./rules/crossing { Crossing }
import ./rules/journey { Journey }
import ./rules/message { read_typing }
import ./rules/pose { Pose }

pub var crossing = Crossing(:north_america, :europe)
pub var typed = "On my way"

pub live reading = read_typing(@typed)
pub live chart = Chart(@crossing)
pub live course = Course(@chart, @reading.message)
pub live frame = map.framing(@chart, @course)
pub live missing = @crossing.letters_missing(@reading.message.letters.size)

pub var journey = Journey(@course)

// The whale goes round a short loop, whatever she's doing.
var loop_clock = 0
pub live phase = F64(@loop_clock) / F64(loop_time)

pub live position = @journey.position
pub live stage = @journey.stage(@course)
pub live pose = Pose(@course, @position)

pub fn write(text: Str) {
  before = @course
  @typed = text
  if @course != before { @journey = @journey.rebuilt(before, @course) }
}

pub fn choose(chosen: Crossing) {
  @crossing = chosen
  @journey = Journey(@course)
}

task keep_time {
  var last_frame = await Window.next_frame()
  loop {
    now = await Window.next_frame()

    // A hidden tab gets no frames, and she shouldn't leap ahead when it comes back.
    elapsed = u16((now.round() - last_frame.round()).to_int_clamped(0, 250))
    last_frame = now
    @journey.advance(elapsed, 1)
    @loop_clock = (@loop_clock + elapsed) % loop_time
  }
}
