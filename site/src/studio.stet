// The garden that's open, and the changes that are made to it.
import ./field { Point }
import ./gesture { Gesture }
import ./samples
import ./wind { Drift, Wind }

var settled = samples.first_light()
pub var gesture: Gesture? = none

// This is what's seen and heard, so it includes the gesture that's being made.
pub live garden = if @gesture is some(gesture) { gesture.applied_to(@settled) } else { @settled }

pub fn begin_gesture(begun: Gesture) { @gesture = begun }

pub fn drag_gesture(from: Point, to: Point, drift: Drift) {
  if edit @gesture is some(gesture) { gesture.drag(from, to, drift) }
}

pub fn finish_gesture() {
  @settled = @garden
  @gesture = none
}

pub fn cancel_gesture() { @gesture = none }

pub fn set_wind(wind: Wind) { @settled.wind = wind }
