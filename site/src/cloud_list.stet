// Each cloud's pace, and whether the clouds blend.
import ./cloud { Kind }
import ./controls { ControlCard, ControlSlider }
import ./studio
import ./wind { Pace }

const pace_step = 5

// The rows that the pointer is on, and that have the focus.
var pointed: Size? = none
var focused: Size? = none

pub fn is_marked(position: Size) -> Bool { @pointed == position or @focused == position }

// A row that's removed isn't told that the pointer or the focus has left it.
task forget_missing_rows {
  restart on studio.settled.clouds.size

  if @pointed is some(position) and position >= studio.settled.clouds.size { @pointed = none }
  if @focused is some(position) and position >= studio.settled.clouds.size { @focused = none }
}

pub view CloudList() {
  <ControlCard class="clouds" aria-label="Clouds">
    <header>
      <h2>"Clouds"</h2>
      <p class="summary">"Pace, as a share of the wind"</p>
      <BlendSwitch/>
    </header>
    if studio.settled.clouds.is_empty() {
      <p class="nothing">
        "The sky is clear. Choose Haze, Cumulus or Storm, and draw on the field."
      </p>
    }
    <ul tabindex="-1">
      for i, cloud in studio.settled.clouds key i {
        <CloudRow position={i} kind={cloud.kind} pace={cloud.pace}/>
      }
    </ul>
  </ControlCard>
}

view BlendSwitch() {
  var is_press_taken = false

  // A click would take the focus from the field, which abandons a gesture, and a second finger
  // makes no click at all. So in the middle of a gesture, the press itself turns the switch.
  fn press(event: PointerEvent) {
    @is_press_taken = event.button == 0 and studio.gesture is not none
    if not @is_press_taken { return }
    event.prevent_default()
    studio.toggle_blend()
  }

  // A click that comes from the keys has a count of 0, and belongs to no press.
  <div
    class="blend"
    class.mid-gesture={studio.gesture is not none}
    role="presentation"
    on.pointerdown={press(event)}
    on.click={if @is_press_taken and event.click_count > 0 { event.prevent_default() }}
  >
    <label>
      "Blend"
      <input
        type="checkbox"
        role="switch"
        checked={studio.shown.is_blended}
        on.change={studio.toggle_blend()}
      />
    </label>
  </div>
}

view CloudRow(position: Size, kind: Kind, pace: Int) {
  live name = "{kind.label} {position + 1}"

  <li
    class.marked={is_marked(position)}
    on.pointerenter={@pointed = position}
    on.pointerleave={if @pointed == position { @pointed = none }}
    on.focusin={@focused = position}
    on.focusout={@focused = none}
  >
    <label>
      <span class="name">{@name}</span>
      <ControlSlider
        control={:pace(position)}
        min="0"
        max={wind.fastest_pace}
        step={pace_step}
        aria-label="Pace of {@name}"
        aria-valuetext="{pace}%"
        setting={pace}
        on.set={studio.set_pace(position, Pace.of(value) else return)}
      />
      <span class="pace">"{pace}%"</span>
    </label>
  </li>
}
