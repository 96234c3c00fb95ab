// A slider that a finger can scroll the page from.
//
// The browser moves its thumb as soon as it's touched, and may go on doing so while the page
// scrolls. So a finger's changes wait until it has gone sideways, or turns out to be a tap.
import browser
import ./pointer

// Once a finger has gone this many pixels further one way than the other, the browser has chosen
// whether to scroll.
const clear_lead = 16.0

// `asked` is what the browser would have set the slider to.
type Finger = undecided(x: F64, y: F64, asked: Int?) | sliding | swiping

pub view Slider(setting: Int, on.set: Int, ...input) {
  var finger: Finger? = none

  fn press(event: PointerEvent) {
    @finger = if event.touch or event.pen {
      Finger.undecided(event.client_x, event.client_y, none)
    } else {
      none
    }
  }

  fn follow(event: PointerEvent) {
    if not pointer.is_down(event) { return }
    some(:undecided(x, y, _)) = @finger else return
    lead = (event.client_x - x).abs() - (event.client_y - y).abs()
    if lead > clear_lead { slide() } else if lead < -clear_lead { @finger = :swiping }
  }

  fn slide() {
    some(:undecided(_, _, asked)) = @finger else return
    @finger = :sliding
    on.set(asked else return)
  }

  fn ask(asked: Int) {
    match @finger {
      none | some(:sliding) => on.set(asked)
      some(:undecided(x, y, _)) => @finger = :undecided(x, y, asked)
      some(:swiping) => {}
    }
  }

  fn lift(handle: EventHandle) {
    touch = browser.event_of(handle)?.as<TouchEvent>() else panic("it's a touch's event")
    if touch.target_touches.is_empty() { @finger = none }
  }

  // Once the page scrolls, a finger sends only touch events, even one that comes down later.
  <input
    type="range"
    value={setting}
    on.input={ask(value)}
    on.pointerdown={press(event)}
    on.pointermove={follow(event)}
    on.pointerup={slide()}
    on.pointercancel={@finger = :swiping}
    on.touchstart={if @finger is none { @finger = :swiping }}
    on.touchend={lift(event.handle)}
    on.touchcancel={lift(event.handle)}
    on.keydown={@finger = none}
    ...
  />
}
