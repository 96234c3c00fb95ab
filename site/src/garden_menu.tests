import test_tabs { css, wait }
import ./helpers { open_garden, panel_count, storm_at }

with test_tabs

test "a sample starts from its beginning, and Undo brings back one's own garden" {
  set_time_limit(120s)
  tab = open_garden(storm_at(100))
  wait(20s)
  tab.click("Gardens")
  tab.click("Hole, step, fade")
  tab.click("Open it")
  expect tab.texts(css(".chains .state"))[0] == "600 W · full sun" and tab.value("Strength") == "5"
  tab.click("Undo")
  expect panel_count(tab) == 9 and tab.value("Strength") == "1"
}

test "choosing a sample and leaving the page doesn't lose one's own garden" {
  tab = open_garden(storm_at(100))
  tab.click("Gardens")
  tab.click("Bare field")
  tab.reload()
  expect panel_count(tab) == 9
}

test "clearing the sky leaves the panels in full sun" {
  tab = open_garden(storm_at(535))
  expect tab.texts(css(".now .power")) == ["500 W of 900"]
  tab.click("Gardens")
  tab.click("Clear the sky")
  expect tab.texts(css(".now .power")) == ["900 W of 900"]
}
