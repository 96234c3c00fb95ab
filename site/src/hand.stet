// Turns the pointer and the keys into gestures with the chosen tool.
import ./arrow { Arrow }
import ./field { Plot, Spot }
import ./gesture { Gesture, Refusal, Tool }
import ./studio

// Only what began a gesture can go on with it, so a second finger does no harm.
type Holder = pointer(id: Int) | keyboard
data Grip { holder: Holder, spot: Spot }

pub var tool = Tool.wire
var grip: Grip? = none
var refusal: Refusal? = none

// Where the keys are.
pub var cursor = Plot { column: 0, row: 0 }.center()

// Why the hand isn't doing what was asked of it.
pub live objection: Text? = if @refusal is some(refusal) {
  Text(refusal.message)
} else {
  studio.gesture?.limit()
}

pub fn choose(chosen: Tool) {
  @tool = chosen
  @refusal = none
}

pub fn pointer_down(event: PointerEvent) {
  // If this pointer still has a grip, its release was lost.
  release(:pointer(event.id))
  if event.button == 0 { press(:pointer(event.id), spot_of(event)) }
}

pub fn pointer_move(event: PointerEvent) { drag(:pointer(event.id), spot_of(event)) }

pub fn pointer_up(id: Int) { release(:pointer(id)) }

pub fn pointer_cancel(event: PointerEvent) {
  if @grip?.holder == Holder.pointer(event.id) { cancel() }
}

// Space and Enter stand in for the pointer's button, so holding one makes the arrows drag.
pub fn key_down(event: KeyEvent) {
  if event.ctrl or event.alt or event.meta { return }
  match event.key {
    "ArrowLeft" => move_cursor(:left, event.shift)
    "ArrowRight" => move_cursor(:right, event.shift)
    "ArrowUp" => move_cursor(:up, event.shift)
    "ArrowDown" => move_cursor(:down, event.shift)
    " " | "Enter" => if not event.repeat { press(:keyboard, @cursor.spot()) }
    else => return
  }

  event.prevent_default()
}

pub fn key_up(event: KeyEvent) {
  if event.key is " " | "Enter" { release(:keyboard) }
}

pub fn cancel() {
  @grip = none
  studio.cancel_gesture()
}

fn move_cursor(arrow: Arrow, is_nudge: Bool) {
  @cursor = arrow.moved(@cursor, is_nudge)
  drag(:keyboard, @cursor.spot())
}

fn press(holder: Holder, spot: Spot) {
  if studio.gesture is not none { return }
  @refusal = none
  begun = Gesture(@tool, studio.shown, spot.nearest_point(), studio.drift) catch refused {
    @refusal = refused
    return
  }

  studio.begin_gesture(begun)
  @grip = Grip { holder, spot }
}

fn drag(holder: Holder, spot: Spot) {
  last = @grip else return
  if last.holder != holder { return }
  studio.drag_gesture(last.spot, spot)
  @grip = Grip { holder, spot }
}

fn release(holder: Holder) {
  if @grip?.holder != holder { return }
  @grip = none
  studio.finish_gesture()
}

fn spot_of(event: PointerEvent) -> Spot {
  scale = F64(field.width) / event.width
  Spot {
    x: (event.x * scale).round().to_int_clamped(),
    y: (event.y * scale).round().to_int_clamped(),
  }
}
