// The card that's open: what's written on it, her trip, and everything that follows from those.
import ./address
import ./art/map
import ./playback
import ./rules/crossing { Crossing }
import ./rules/journey { swing_time }
import ./rules/names { Name, Names }
import ./rules/time_units { Milliseconds }
import ./rules/trip { Trip }
import ./rules/writing { Writing }

type Card {
  trip: Trip,
  // A box keeps its blanks as they're typed, or a space could never be followed by a surname.
  typed_sender: Text,
  typed_recipient: Text,
  // A delivered card is only read. It has no form, and its address is never written.
  is_delivered: Bool,
}

fn Card.new(written: Writing, is_delivered: Bool) -> Card {
  Card {
    trip: new_trip(written.crossing, written.typed),
    typed_sender: written.names.sender.text(),
    typed_recipient: written.names.recipient.text(),
    is_delivered,
  }
}

fn new_trip(crossing: Crossing, typed: Str) -> Trip {
  var trip = Trip(crossing, typed)
  if playback.shows_ending { trip.finish() }
  trip
}

var shown = Card(address.writing(), address.is_delivered())

pub live is_delivered = @shown.is_delivered
pub live typed_sender = @shown.typed_sender
pub live typed_recipient = @shown.typed_recipient
pub live names = Names { sender: Name(@typed_sender), recipient: Name(@typed_recipient) }
pub live writing = Writing { crossing: @crossing, typed: @typed, names: @names }

pub live typed = @shown.trip.typed
pub live reading = @shown.trip.reading
pub live chart = @shown.trip.chart
pub live crossing = @chart.crossing
pub live course = @shown.trip.course
pub live frame = map.framing(@chart, @course)
pub live missing = @crossing.letters_missing(@reading.message.letters.size)

pub live position = @shown.trip.journey.position
pub live hold = @position.hold()
pub live heights = @shown.trip.heights()
pub live stage = @shown.trip.stage()
pub live pose = @shown.trip.pose()

pub fn open(written: Writing, is_delivered: Bool) { @shown = Card(written, is_delivered) }

pub fn choose(chosen: Crossing) { @shown.trip = new_trip(chosen, @typed) }

pub fn write(text: Str) {
  before = @course
  @shown.trip.write(text)
  if playback.shows_ending and @course != before { @shown.trip.finish() }
}

pub fn name_sender(text: Str) { @shown.typed_sender = text }

pub fn name_recipient(text: Str) { @shown.typed_recipient = text }

pub fn start_again() {
  playback.play()
  @shown.trip.start_again()
}

pub fn move_to(rung: Int) { @shown.trip.move_to(rung * swing_time) }

pub fn advance(elapsed: Milliseconds) {
  @shown.trip.advance(elapsed, if playback.is_paused { none } else { playback.pace })
}
