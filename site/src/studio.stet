// The garden that's open, and the changes that are made to it.
import json { Json }
import storage
import extra/undo
import ./change_run { Control }
import ./controls
import ./field { Spot }
import ./garden { Garden }
import ./gesture { Gesture }
import ./samples
import ./weather
import ./wind { Drift, Lapse, Pace, Wind }

const most_undo_steps = 200

// The drift is the one at the last change, so clouds that were placed in a calm stay placed.
pub data Saved { garden: Garden, drift: Drift }
pub Saved is Json

// A garden that Undo or Redo can go back to, and where its sky was at the clock time `left_at`.
data Version { garden: Garden, drift: Drift, left_at: Int }

live saved = storage.slot(
  "garden",
  Saved { garden: samples.first_light(), drift: Drift() },
  on.outside_change: follow_other_tab(),
)

// This leaves the gesture out, so each cloud has the position that `set_pace` knows it by.
pub live settled = @saved.value.garden

// How far the wind has blown. Each cloud has gone its own share of that.
pub var drift = @saved.value.drift

var history = undo.History<Version>.new(max_steps: most_undo_steps)

pub var gesture: Gesture? = none

// This is what's seen and heard, so it includes the gesture that's being made.
pub live shown = if @gesture is some(gesture) {
  gesture.applied_to(@settled, @drift)
} else {
  @settled
}

pub live can_undo = @history.can_undo()
pub live can_redo = @history.can_redo()

pub fn move_sky(milliseconds: Lapse) { @drift = @drift.after(@settled.wind, milliseconds) }

pub fn begin_gesture(begun: Gesture) { @gesture = begun }

pub fn drag_gesture(from: Spot, to: Spot) {
  if edit @gesture is some(gesture) { gesture.drag(from, to, @drift) }
}

pub fn finish_gesture() { make_change(:replacement, copy @shown, @drift) }

pub fn cancel_gesture() { @gesture = none }

// Its clouds start where it has them, however far this sky has moved.
pub fn open(opened: Garden) { make_change(:replacement, opened, Drift()) }

pub fn change(alter: fn(edit Garden)) {
  var next = copy @settled
  alter(edit next)
  make_change(:replacement, next, @drift)
}

pub fn set_wind(control: Control, wind: Wind) {
  make_change(:adjustment(control), Garden { ..@settled, wind }, @drift)
}

pub fn set_pace(position: Size, pace: Pace) {
  var next = copy @settled
  next.set_pace(position, pace, @drift)
  make_change(:adjustment(:pace(position)), next, @drift)
}

pub fn toggle_blend() {
  make_change(:blend, Garden { ..@settled, is_blended: not @settled.is_blended }, @drift)
}

type ChangeKind = replacement | adjustment(Control) | blend

// A replacement may take away the panels or the cloud that a gesture is on. The others can't, so a
// cloud that's being carried stays in the hand.
table drops_gesture(kind: ChangeKind) -> Bool {
  :replacement   => true
  :adjustment(_) => false
  :blend         => false
}

// Every change that can be undone is made here.
fn make_change(kind: ChangeKind, next: Garden, next_drift: Drift) {
  if drops_gesture(kind) { cancel_gesture() }
  if next == @settled and next_drift == @drift { return }
  is_new_step = match kind {
    :adjustment(control) => controls.add_change(control)
    :replacement | :blend => {
      controls.end_run()
      true
    }
  }

  if is_new_step { @history.record(present()) }
  save(next, next_drift)
}

// In the middle of a gesture, that's what is taken back.
pub fn undo_change() {
  if @gesture is not none { return cancel_gesture() }
  var version = present()
  if @history.undo(edit version) { go_back_to(version) }
}

pub fn redo_change() {
  cancel_gesture()
  var version = present()
  if @history.redo(edit version) { go_back_to(version) }
}

fn present() -> Version {
  Version { garden: @settled, drift: @drift, left_at: weather.clock }
}

// Its clouds are where its own wind and paces would have taken them by now, whatever has blown
// since.
fn go_back_to(version: Version) {
  controls.end_run()
  save(version.garden, version.drift.after(version.garden.wind, weather.clock - version.left_at))
}

fn save(next: Garden, next_drift: Drift) {
  @drift = next_drift
  @saved.set(Saved { garden: next, drift: next_drift })
}

// Another tab's work mustn't be undone from here, or be overwritten by a stale gesture or sky.
fn follow_other_tab() {
  @drift = @saved.value.drift
  @history.clear()
  controls.end_run()
  cancel_gesture()
}
