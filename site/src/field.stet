// The lie of the land. The scene is a meadow seen from above, with a grid of plots in its middle.
import bytes { Bytes }
import json { Json }

pub const width = 1400
pub const height = 700

pub const columns = 10
pub const rows = 5
pub const plot_size = 110
pub const left: Int = (width - columns * plot_size) / 2
pub const top: Int = (height - rows * plot_size) / 2

pub type X = Int where 0 <= it < width
pub type Y = Int where 0 <= it < height
pub data Point { x: X, y: Y }
pub Point is Json
pub Point is Bytes

// Where the hand is, in the scene's units. In a drag, that may be outside the scene.
pub data Spot { x: Int, y: Int }

pub fn Point.spot(self) -> Spot { Spot { x: @x, y: @y } }

pub fn Spot.nearest_point(self) -> Point {
  Point { x: @x.clamp(0, width - 1), y: @y.clamp(0, height - 1) }
}

pub type Column = Int where 0 <= it < columns
pub type Row = Int where 0 <= it < rows

// A place for one panel.
pub data Plot { column: Column, row: Row }
pub Plot is Json
pub Plot is Bytes

fn plot_at(column: Int, row: Int) -> Plot? {
  Plot { column: try Column.of(column), row: try Row.of(row) }
}

pub fn Plot.center(self) -> Point {
  Point { x: left + @column * plot_size + plot_size / 2, y: top + @row * plot_size + plot_size / 2 }
}

// Whether its middle is less than a plot's width from the line that joins the other two, as that of
// every plot is that a hand crosses when it follows that line.
pub fn Plot.is_between(self, from: Plot, to: Plot) -> Bool {
  (across, down) = (to.column - from.column, to.row - from.row)
  area = across * (@row - from.row) - down * (@column - from.column)
  min(from.column, to.column) <= @column <= max(from.column, to.column)
    and min(from.row, to.row) <= @row <= max(from.row, to.row)
    and area * area < across * across + down * down
}

// The plot that this point is in, if it isn't out in the meadow.
pub fn Point.plot(self) -> Plot? {
  plot_at((@x - left).floor_div(plot_size), (@y - top).floor_div(plot_size))
}

pub fn Point.nearest_plot(self) -> Plot {
  Plot {
    column: (@x - left).floor_div(plot_size).clamp(0, columns - 1),
    row: (@y - top).floor_div(plot_size).clamp(0, rows - 1),
  }
}

// Whether this point is on the panel that a plot would have, as farm_picture.stet draws it.
pub fn Point.is_on_panel_at(self, plot: Plot) -> Bool {
  (@x - plot.center().x).abs() <= 39 and (@y - plot.center().y).abs() <= 29
}

pub fn Point.is_near(self, other: Point, distance: Int) -> Bool {
  (@x - other.x).pow(2) + (@y - other.y).pow(2) <= distance * distance
}

// Points a few units apart, of which the last is `to`.
pub fn Point.line_to(self, to: Point) -> List<Point> {
  steps = max((to.x - @x).abs(), (to.y - @y).abs()) / 4 + 1
  List.filled_by(steps, step => Point {
    x: @x + (to.x - @x) * (step + 1) / steps,
    y: @y + (to.y - @y) * (step + 1) / steps,
  })
}

test "a line ends at its goal" (from: Point, to: Point) { expect from.line_to(to).last() == to }

test "a point belongs to the plot around it" (plot: Plot) { expect plot.center().plot() == plot }

expect Point { x: left - 1, y: top }.plot() is none
expect Point { x: left, y: height - top }.plot() is none
