// How a drag ends if its release is lost, as when a menu takes it.
//
// The field and the vane are each a `DragSurface`, which asks every move whether the button is
// still down. The browser drags a slider itself, so its `ControlCard` goes by the lost capture.
import browser

// A finger or a pen that's on the screen counts. The event's `pressure` won't do, since it can be 0
// in the middle of a drag.
pub fn is_down(event: PointerEvent) -> Bool {
  native = browser.event_of(event.handle)?.as<MouseEvent>() else panic("it's a pointer's event")
  native.buttons & 1 == 1
}

// `on.move` hears only a pointer whose button is down. `on.release` is given the id of any whose
// button is seen to be up, even one that's merely hovering.
pub view DragSurface(
  on.press: PointerEvent,
  on.move: PointerEvent,
  on.release: Int,
  children: view(),
  ...svg,
) {
  fn follow(event: PointerEvent) {
    if is_down(event) { on.move(event) } else { on.release(event.id) }
  }

  // Leaving counts as a move. A press that never moved has no capture to bring its next move back
  // here, so if that's outside, the leaving is all that tells of a lost release.
  <svg
    on.pointerdown={on.press(event)}
    on.pointermove={follow(event)}
    on.pointerleave={follow(event)}
    on.pointerup={on.release(event.id)}
    ...
  >
    children()
  </svg>
}
