// The controls for the wind and the paces: which pointers hold them, and the run of changes that
// they're making. Each is drawn in a `ControlCard`, and each slider is a `ControlSlider`.
import ./change_run { ChangeRun, Control }
import ./slider { Slider }
import ./studio

var change_run = ChangeRun()

// Returns true if this change begins a new step of Undo.
pub fn add_change(control: Control) -> Bool {
  // The weather's clock won't do here, since it stops for a pause and jumps for a skip.
  @change_run.add_change(control, Clock.monotonic())
}

pub fn end_run() { @change_run.end() }

pub fn hold(pointer: Int, control: Control) { @change_run.press(pointer, control) }

pub fn let_go(pointer: Int) { @change_run.release(pointer) }

pub fn is_holding(pointer: Int, control: Control) -> Bool {
  @change_run.control_under(pointer) == control
}

task let_go_of_missing_clouds {
  restart on studio.settled.clouds.size

  @change_run.release_missing_clouds(studio.settled.clouds.size)
}

// This hears the release for every control that's in it. A lost capture counts too, since that's
// how a slider's lost release is noticed.
pub view ControlCard(children: view(), ...section) {
  <section
    class="bed"
    on.pointerup={let_go(event.id)}
    on.pointercancel={let_go(event.id)}
    on.lostpointercapture={let_go(event.id)}
    ...
  >
    children()
  </section>
}

pub view ControlSlider(control: Control, setting: Int, on.set: Int, ...input) {
  <Slider
    setting={setting}
    on.set={on.set(value)}
    on.pointerdown={if event.button == 0 { hold(event.id, control) }}
    ...
  />
}
