// Which changes to the wind, or to a cloud's pace, are undone together. A slider sends many, so a
// run of them is one step.

// A setting that's left alone for this long has been listened to.
const settling_time = 2s

pub type Control = vane | strength | direction | pace(cloud: Size)

// The wind is one setting, and each cloud's pace is another.
fn Control.sets_same_as(self, other: Control) -> Bool {
  self == other or (self is not :pace(_) and other is not :pace(_))
}

data Change { control: Control, at: MonotonicTime }

// A pointer that's down on a control. Until that changes something, it has no drag to keep whole.
data Hold { control: Control, is_dragging: Bool = false }

// The holds are by their pointers' ids. There's no last change once something has ended the run.
pub type ChangeRun { last_change: Change?, holds: Map<Int, Hold> }

pub fn ChangeRun.new() -> ChangeRun {
  claim result.last_change is none and result.holds.size == 0

  ChangeRun { last_change: none, holds: Map() }
}

pub fn ChangeRun.press(edit self, pointer: Int, control: Control) {
  claim @holds.get(pointer) == Hold { control, is_dragging: false }
  claim every other: Int {
    other == pointer or @holds.get(other) == old @holds.get(other)
  }

  claim @last_change == old @last_change

  @holds[pointer] = Hold { control }
}

pub fn ChangeRun.release(edit self, pointer: Int) {
  claim not @holds.has(pointer)
  claim every other: Int {
    other == pointer or @holds.get(other) == old @holds.get(other)
  }

  claim @last_change == old @last_change

  _ = @holds.swap_remove(pointer)
}

pub fn ChangeRun.control_under(self, pointer: Int) -> Control? { @holds.get(pointer)?.control }

// A slider that goes with its cloud, in the middle of a drag, never tells of its release.
pub fn ChangeRun.release_missing_clouds(edit self, count: Size) {
  claim every pointer, hold in @holds { old @holds.get(pointer) == hold }
  claim every pointer, hold in old @holds {
    @holds.has(pointer) == not (hold.control is :pace(cloud) and cloud >= count)
  }

  claim @last_change == old @last_change

  @holds.retain((_, hold) => not (hold.control is :pace(cloud) and cloud >= count))
}

// Returns true if this change begins a new step.
pub fn ChangeRun.add_change(edit self, control: Control, now: MonotonicTime) -> Bool {
  spec is_let_go = every _, hold in old @holds {
    not (hold.is_dragging and hold.control.sets_same_as(control))
  }

  claim result
    == if old @last_change is some(last) and last.control.sets_same_as(control) {
      is_let_go and now - last.at >= 2s
    } else {
      true
    }

  claim @last_change == Change { control, at: now }
  claim every pointer: Int { @holds.has(pointer) == old @holds.has(pointer) }
  claim every pointer, hold in old @holds {
    @holds.get(pointer) == Hold { ..hold, is_dragging: hold.is_dragging or hold.control == control }
  }

  is_mid_drag = @holds.any((_, hold) => hold.is_dragging and hold.control.sets_same_as(control))
  joins = @last_change is some(last)
    and last.control.sets_same_as(control)
    and (is_mid_drag or now - last.at < settling_time)
  @last_change = Change { control, at: now }
  for _, edit hold in @holds {
    if hold.control == control { hold.is_dragging = true }
  }

  not joins
}

pub fn ChangeRun.end(edit self) {
  claim @last_change is none and identical(@holds, old @holds)

  @last_change = none
}

// A change that's made by a mouse, a pen or a finger.
data PointerChange { pointer: Int, control: Control, at: MonotonicTime }

fn is_split_after_release(before: ChangeRun, first: PointerChange, next: PointerChange) -> Bool {
  var run = before
  _ = run.add_change(first.control, first.at)
  run.release(first.pointer)
  run.press(next.pointer, next.control)
  run.add_change(next.control, next.at)
}

// Whatever came before, and whatever is pressed next, Undo can come back to that wind or pace.
pub proof fn a_setting_that_is_let_go_and_left_is_kept(
  before: ChangeRun,
  first: PointerChange,
  next: PointerChange,
) {
  require every pointer, _ in before.holds { pointer == first.pointer }
  require next.at - first.at >= 2s
  claim is_split_after_release(before, first, next)
}

fn is_split_in_drag(
  before: ChangeRun,
  drag: PointerChange,
  tap: PointerChange,
  later: MonotonicTime,
) -> Bool {
  var run = before
  run.press(drag.pointer, drag.control)
  _ = run.add_change(drag.control, drag.at)
  run.press(tap.pointer, tap.control)
  is_split_by_tap = run.add_change(tap.control, tap.at)
  run.release(tap.pointer)
  is_split_later = run.add_change(drag.control, later)
  is_split_by_tap or is_split_later
}

// A drag stays whole however long it's held still, and even if another finger comes and goes on
// the same setting.
pub proof fn a_drag_is_never_split(
  before: ChangeRun,
  drag: PointerChange,
  tap: PointerChange,
  later: MonotonicTime,
) {
  require tap.pointer != drag.pointer
  require tap.control == drag.control
    or (tap.control is not :pace(_) and drag.control is not :pace(_))
  claim if is_split_in_drag(before, drag, tap, later) returns is_split { not is_split }
}

fn is_split_between(before: ChangeRun, first: Change, next: Change) -> Bool {
  var run = before
  _ = run.add_change(first.control, first.at)
  run.add_change(next.control, next.at)
}

// However soon it comes, and whatever is being dragged.
pub proof fn a_pace_shares_a_step_with_nothing_else(
  before: ChangeRun,
  first: Change,
  next: Change,
) {
  require first.control != next.control and (first.control is :pace(_) or next.control is :pace(_))
  claim if is_split_between(before, first, next) returns is_split { is_split }
}
