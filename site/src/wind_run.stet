// Which changes of wind are undone together. A slider sends many, so a run of them is one step.

// A wind that's left alone for this long has been listened to.
const settling_time = 2s

// There's no last change once something else has ended the run.
pub type WindRun { last_change: MonotonicTime? }

pub fn WindRun.new() -> WindRun { WindRun { last_change: none } }

// Returns true if this change begins a new step.
pub fn WindRun.add_change(edit self, now: MonotonicTime) -> Bool {
  joins = @last_change is some(last) and now - last < settling_time
  @last_change = now
  not joins
}

pub fn WindRun.end(edit self) { @last_change = none }
