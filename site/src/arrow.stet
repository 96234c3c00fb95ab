// Where the arrow keys take the cursor.
import ./field { Plot, Point }

// How far an arrow goes with Shift.
const small_step: Int = field.plot_size / 10

pub table Arrow | dx: Int | dy: Int {
  left          | -1      | 0
  right         | 1       | 0
  up            | 0       | -1
  down          | 0       | 1
}

// Whether `to` is further the arrow's way than `from` is.
spec fn is_ahead(arrow: Arrow, from: Point, to: Point) -> Bool {
  match arrow {
    :left => to.x < from.x
    :right => to.x > from.x
    :up => to.y < from.y
    :down => to.y > from.y
  }
}

pub fn Arrow.moved(self, cursor: Point, is_nudge: Bool) -> Point {
  // The cursor never goes the opposite way, or just sideways.
  claim result == cursor or is_ahead(self, cursor, result)

  // Without Shift, it goes to a plot, and stays only if no plot lies that way.
  claim if not is_nudge {
    if result == cursor {
      every plot: Plot { not is_ahead(self, cursor, plot.center()) }
    } else {
      result == result.nearest_plot().center()
    }
  }

  step = if is_nudge { small_step } else { field.plot_size }
  moved = Point {
    x: (cursor.x + @dx * step).clamp(0, field.width - 1),
    y: (cursor.y + @dy * step).clamp(0, field.height - 1),
  }

  if is_nudge { return moved }
  goal = moved.nearest_plot().center()
  if (goal.x - cursor.x) * @dx + (goal.y - cursor.y) * @dy > 0 { goal } else { cursor }
}
