// A release can be lost, as when a menu takes it. So whatever follows a drag asks each move whether
// the button is still down.
import browser

// A finger or a pen that's on the screen counts. The event's `pressure` won't do, since it can be 0
// in the middle of a drag.
pub fn is_down(event: PointerEvent) -> Bool {
  native = browser.event_of(event.handle)?.as<MouseEvent>() else panic("it's a pointer's event")
  native.buttons & 1 == 1
}
