import test_tabs { css, open_blank_tab, open_tab }

with test_tabs

test "the first garden's panels and wires are drawn" {
  tab = open_tab("/")
  expect tab.count(css(".panel")) == 26 and tab.count(css(".bypass")) == 17
  wire = tab.attribute(css(".wire[data-chain=cornflower] .core"), "points")
  expect wire == "1085,130 1195,130 1195,240"
}

test "the page fits a phone, and the field and the forecast both fit a laptop" {
  tab = open_tab("/")
  forecast = tab.bounding_box(css(".forecast"))
  expect forecast.y + forecast.height <= 800.0
  tab.resize(360, 740)
  expect not tab.overflows_horizontally(css("html"))
}

test "the clouds wait for someone who has asked for less motion" {
  tab = open_blank_tab()
  tab.set_reduced_motion(true)
  tab.visit("/")
  expect tab.is_visible("Resume")
}

test "a right click changes nothing on any surface that follows the pointer" {
  set_time_limit(120s)
  tab = open_tab("/")
  tab.click("Pause")
  tab.click("Storm")
  playing = tab.texts(css(".chains .about"))
  for surface in ["#field", ".forecast .window", ".vane"] {
    tab.right_click(css(surface))
    expect tab.stored(:local, "garden") is none and tab.texts(css(".chains .about")) == playing
  }
}

test "random use doesn't break the page" {
  set_time_limit(180s)
  open_tab("/").run_random_steps(40)
}
