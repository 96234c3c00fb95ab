// Which changes of wind are undone together. A slider sends many, so a run of them is one step.

// A wind that's left alone for this long has been listened to.
const settling_time = 2s

pub type Control = vane | strength | direction

// A pointer that's down on a control. Until that changes the wind, it has no drag to keep whole.
data Grip { control: Control, is_dragging: Bool = false }

// The grips are by their pointers' ids. There's no last change once something has ended the run.
pub type WindRun { last_change: MonotonicTime?, grips: Map<Int, Grip> }

pub fn WindRun.new() -> WindRun { WindRun { last_change: none, grips: Map() } }

pub fn WindRun.press(edit self, pointer: Int, control: Control) {
  @grips[pointer] = Grip { control }
}

pub fn WindRun.release(edit self, pointer: Int) { _ = @grips.swap_remove(pointer) }

// Returns true if this change begins a new step.
pub fn WindRun.add_change(edit self, control: Control, now: MonotonicTime) -> Bool {
  is_mid_drag = @grips.any((_, grip) => grip.is_dragging)
  joins = @last_change is some(last) and (is_mid_drag or now - last < settling_time)
  @last_change = now
  for _, edit grip in @grips {
    if grip.control == control { grip.is_dragging = true }
  }

  not joins
}

pub fn WindRun.end(edit self) { @last_change = none }
