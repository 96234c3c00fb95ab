import test_tabs { css, open_tab }

with test_tabs

test "the vane follows a drag, but not a hover" {
  tab = open_tab("/")
  tab.point_at(css(".vane"), 0.0, -30.0)
  tab.pointer_down()
  tab.point_at(css(".vane"), -30.0, 30.0)
  tab.pointer_up()
  tab.point_at(css(".vane"), 30.0, 0.0)
  expect tab.value("Direction") == "225" and tab.is_visible("Blowing southwest")
}

test "a right click doesn't turn the vane" {
  tab = open_tab("/")
  tab.point_at(css(".vane"), 0.0, -30.0)
  tab.right_click(css(".vane"))
  expect tab.value("Direction") == "100"
}
