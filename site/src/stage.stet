// The scene, in layers, and the surface that the tools work on.
import ./farm_picture { FarmPicture, Sheen }
import ./field { Point }
import ./hand
import ./meadow { Meadow }
import ./pointer { DragSurface }
import ./sky_picture { CloudMarks, CloudParts, CloudsAbove, CloudsBelow }
import ./studio

pub view Stage() {
  <div class="stage">
    <Meadow/>
    <CloudsBelow/>
    <DragSurface
      id="field"
      viewBox="0 0 {field.width} {field.height}"
      role="application"
      aria-label="The field. The arrows move, a little with Shift. Space uses the tool, and holding Space drags."
      tabindex="0"
      on.press={hand.pointer_down(value)}
      on.move={hand.pointer_move(value)}
      on.release={hand.pointer_up(value)}
      on.pointercancel={hand.pointer_cancel(event)}
      on.keydown={hand.key_down(event)}
      on.keyup={hand.key_up(event)}
      on.keydown.escape={hand.cancel()}
      on.blur={hand.cancel()}
    >
      <defs><Sheen/><CloudParts/></defs>
      <FarmPicture/>
      <g class="cursor" transform="translate({hand.cursor.x} {hand.cursor.y})">
        if hand.cursor == hand.cursor.nearest_plot().center() {
          <rect x="-52" y="-52" width="104" height="104" rx="18"/>
        } else {
          <path d="M-18 0h36M0 -18v36"/>
        }
      </g>
    </DragSurface>
    <CloudsAbove/>
    <CloudMarks/>
    <p class="sr-only" aria-live="polite">{describe(hand.cursor)}</p>
  </div>
}

fn describe(point: Point) -> Text {
  plot = point.plot() else return "The meadow"
  place = "Row {plot.row + 1}, column {plot.column + 1}"
  panel = studio.shown.farm.panel_at(plot) else return "{place}: empty"
  owner = if panel.chain is some(flower) { flower.label } else { "loose" }
  "{place}: {owner} panel{if panel.has_bypass { " with a bypass" } else { "" }}"
}
