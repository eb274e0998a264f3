// Whether she's moving, and how fast.
import ./rules/pace { Pace }

// Someone who has asked for less motion is shown how each journey ends, until they press Play or
// Start again.
type Motion = playing | paused | endings_only

var motion = opening_motion()
pub var pace = Pace.usual

pub live is_paused = @motion != :playing
pub live shows_ending = @motion == :endings_only

// How a card opens, whether on a first visit or later.
fn opening_motion() -> Motion {
  if prefers_reduced_motion() { :endings_only } else { :playing }
}

pub fn prefers_reduced_motion() -> Bool { Window.matches_media("(prefers-reduced-motion: reduce)") }

// Puts things back as they are on a first visit.
pub fn reset() {
  @motion = opening_motion()
  @pace = :usual
}

pub fn play() { @motion = :playing }

pub fn toggle_pause() {
  @motion = if @is_paused { :playing } else { :paused }
}

pub fn toggle_hurry() {
  @pace = if @pace == :usual { :hurried } else { :usual }
}
