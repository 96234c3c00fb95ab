import test_tabs { BrowserTab, css }

// The middle of a plot, worked out by hand.
pub fn point_at_plot(tab: BrowserTab, column: Int, row: Int) {
  tab.point_at(css("#field"), F64(205 + 110 * column), F64(130 + 110 * row))
}

// Presses on the first plot and drags to the others, without letting go.
pub fn hold_over(tab: BrowserTab, plots: [(Int, Int)]) {
  for i, (column, row) in plots {
    point_at_plot(tab, column, row)
    if i == 0 { tab.pointer_down() }
  }
}

pub fn drag_over(tab: BrowserTab, plots: [(Int, Int)]) {
  hold_over(tab, plots)
  tab.pointer_up()
}

// The points that a chain's wire is drawn through.
pub fn wire_of(tab: BrowserTab, flower: Str) -> Text {
  wire = css(".wire[data-chain={flower}] .core")
  if tab.count(wire) == 0 { return "" }
  tab.attribute(wire, "points") else panic("a wire has no points")
}
