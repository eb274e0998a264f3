// What's on the card, and everything that follows from it.
import router
import ./address
import ./art/map
import ./art/short_loop
import ./rules/crossing { Crossing }
import ./rules/journey { swing_time }
import ./rules/names { Name, Names }
import ./rules/pace { Pace }
import ./rules/time_units { Milliseconds }
import ./rules/trip { Trip }
import ./rules/writing { Writing }

type Card {
  trip: Trip,
  // A box keeps its blanks as they're typed, or a space could never be followed by a surname.
  typed_sender: Text,
  typed_recipient: Text,
  // A delivered card is only read. It has no form, and its address is never written.
  is_delivered: Bool,
}

fn Card.new(written: Writing, is_delivered: Bool) -> Card {
  Card {
    trip: Trip(written.crossing, written.typed),
    typed_sender: written.names.sender.text(),
    typed_recipient: written.names.recipient.text(),
    is_delivered,
  }
}

var shown = Card(address.writing(), address.is_delivered())

pub live is_delivered = @shown.is_delivered
pub live typed_sender = @shown.typed_sender
pub live typed_recipient = @shown.typed_recipient
pub live names = Names { sender: Name(@typed_sender), recipient: Name(@typed_recipient) }
pub live writing = Writing { crossing: @crossing, typed: @typed, names: @names }

pub live typed = @shown.trip.typed
pub live reading = @shown.trip.reading
pub live chart = @shown.trip.chart
pub live crossing = @chart.crossing
pub live course = @shown.trip.course
pub live frame = map.framing(@chart, @course)
pub live missing = @crossing.letters_missing(@reading.message.letters.size)

// The whale and the demonstrations go round a short loop, whatever she's doing.
var loop_clock: Milliseconds = 0
pub live phase = short_loop.phase_at(@loop_clock)

pub live position = @shown.trip.journey.position
pub live hold = @position.hold()
pub live heights = @shown.trip.heights()
pub live stage = @shown.trip.stage()
pub live pose = @shown.trip.pose()

pub var is_paused = false
pub var pace = Pace.usual

// Someone who has asked for less motion is shown how each journey ends, until they press Play.
var shows_ending = false

pub fn write(text: Str) {
  before = @course
  @shown.trip.write(text)
  if @course != before { embark() }
}

pub fn name_sender(text: Str) { @shown.typed_sender = text }

pub fn name_recipient(text: Str) { @shown.typed_recipient = text }

pub fn choose(chosen: Crossing) {
  @shown.trip = Trip(chosen, @typed)
  embark()
}

fn embark() {
  if @shows_ending { @shown.trip.finish() }
}

pub fn start_again() {
  if @is_paused { toggle_pause() }
  @shown.trip.start_again()
  embark()
}

pub fn toggle_pause() {
  @is_paused = not @is_paused
  @shows_ending = false
}

pub fn toggle_hurry() {
  @pace = if @pace == :usual { :hurried } else { :usual }
}

pub fn move_to(rung: Int) { @shown.trip.move_to(rung * swing_time) }

// The router keeps within the browser's limit on how often an address may change.
task keep_address {
  run while not @is_delivered
  restart on @writing

  if @writing != address.writing() { address.keep(@writing) }
}

// Reply, Back and Forward go between a delivered card and the form, and each opens its card afresh.
task open_card {
  restart on address.is_delivered()

  if @is_delivered != address.is_delivered() { change_card() }
  @pace = :usual
  @is_paused = prefers_reduced_motion()
  @shows_ending = @is_paused
  if @shows_ending { @loop_clock = short_loop.still_time }
  embark()
}

// After fast typing, Back can leave the reply's address a few keys behind, so Forward uses this.
var reply_as_left: Writing? = none

fn change_card() {
  var written = address.writing()
  if not @is_delivered {
    @reply_as_left = @writing
  } else if router.arrival == :back_forward and @reply_as_left is some(left) {
    written = left
  }

  @shown = Card(written, address.is_delivered())
}

pub fn prefers_reduced_motion() -> Bool { Window.matches_media("(prefers-reduced-motion: reduce)") }

task keep_time {
  var last_frame = await Window.next_frame()
  loop {
    now = await Window.next_frame()

    // A hidden tab gets no frames, and she shouldn't leap ahead when it comes back.
    elapsed = Milliseconds((now.round() - last_frame.round()).to_int_clamped(0, 250))
    last_frame = now
    @shown.trip.advance(elapsed, if @is_paused { none } else { @pace })
    if not @is_paused { @loop_clock = (@loop_clock + elapsed) % short_loop.length }
  }
}
