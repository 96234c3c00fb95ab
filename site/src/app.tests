import test_tabs { css, open_blank_tab, open_tab, wait }
import ./cloud { Cloud }
import ./field { Point }
import ./garden { Garden }
import ./helpers { drag_over, middle, open_garden, panel_count, playing }
import ./samples { Sample }
import ./toolbar

with test_tabs

test "the first garden's panels and wires are drawn" {
  tab = open_tab("/")
  expect panel_count(tab) == 26 and tab.count(css(".bypass")) == 17
  wire = tab.attribute(css(".wire[data-chain=cornflower] .core"), "points")
  expect wire == "1085,130 1195,130 1195,240"
}

test "the README's first piece plays as it says" {
  set_time_limit(120s)
  tab = open_tab("/")
  for control in ["Listen", "Gardens", "Bare field", "Pause"] { tab.click(control) }
  row = [middle(3, 2), middle(6, 2)]
  tab.click("Wire")
  drag_over(tab, row)
  expect playing(tab) == "C4, 400 W" and tab.texts(css(".chains .name")) == ["Poppy C4"]
  tab.click("Storm")
  drag_over(tab, [middle(4, 2)])
  expect tab.texts(css(".now .chord, .now .power b")) == ["Silence", "0 W"]
  tab.click("Bypass")
  drag_over(tab, row)
  expect playing(tab) == "G3, 300 W"
  tab.click("Resume")
  wait(15s)
  expect playing(tab) == "C4, 400 W"
}

test "the page fits a phone, and the field and the forecast both fit a laptop" {
  tab = open_tab("/")
  forecast = tab.bounding_box(css(".forecast"))
  expect forecast.y + forecast.height <= 800.0
  tab.resize(360, 740)
  expect not tab.overflows_horizontally(css("html"))
}

test "the field fills its column on a laptop and on an upright phone" {
  (width, height, filled) =
    each((1280, 800, 876.0), (1366, 650, 614.0), (390, 844, 374.0), (320, 568, 304.0))
  tab = open_tab("/")
  tab.resize(width, height)
  box = tab.bounding_box(css("#field"))
  expect (box.width, box.height) == (filled, filled / 2.0)
}

fn eight_chains_and_clouds() -> Garden {
  clouds = List.filled_by(8, i => Cloud {
    ..Cloud(:cumulus, Point { x: 170 * i, y: 80 * i }),
    pace: 25 * i,
  })

  Garden { ..Sample.slow_tide.garden(), clouds }
}

test "with eight chains and eight clouds, the field and the forecast stay as they are on a laptop" {
  set_time_limit(120s)
  (width, height) = each((1280, 800), (1366, 650), (1024, 768))
  full = open_garden(eight_chains_and_clouds())
  bare = open_garden(Sample.bare_field.garden(), browser: "bare")
  for tab in [full, bare] { tab.resize(width, height) }
  for control in ["Pace of Cumulus 8", "Unwire Daisy"] { full.focus(control) }
  for part in ["#field", ".forecast"] {
    expect full.bounding_box(css(part)) == bare.bounding_box(css(part))
  }

  for control in ["Blend", "Pace of Cumulus 8", "Unwire Daisy"] {
    box = full.bounding_box(control)
    expect box.y + box.height <= F64(height)
  }
}

test "with eight chains and eight clouds, every tool and row can be reached on a phone" {
  set_time_limit(120s)
  tab = open_garden(eight_chains_and_clouds())
  tab.resize(320, 640)
  expect not tab.overflows_horizontally(css("html"))
  for tool in toolbar.tools {
    tab.tap(toolbar.label(tool))
    expect tab.texts(css(".tools [aria-pressed=true]")) == [toolbar.label(tool)]
    expect not tab.overflows_horizontally(toolbar.label(tool))
  }

  tab.tap("Blend")
  expect tab.is_checked("Blend")
  for number in 1..=8 { tab.tap("Pace of Cumulus {number}") }
  expect tab.texts(css(".clouds .pace")) == List.filled(8, "100%")

  // Scrolling puts this where Blend was, and a tap there at once would be dropped as a double one.
  wait(600ms)
  tab.tap("Unwire Daisy")
  expect tab.count(css(".chains li")) == 7
}

test "the clouds wait for someone who has asked for less motion" {
  tab = open_blank_tab()
  tab.set_reduced_motion(true)
  tab.visit("/")
  expect tab.is_visible("Resume")
}

test "a right click changes nothing on any surface that follows the pointer" {
  set_time_limit(120s)
  tab = open_tab("/")
  tab.click("Pause")
  tab.click("Storm")
  playing = tab.texts(css(".chains .about"))
  for surface in ["#field", ".forecast .window", ".vane"] {
    tab.right_click(css(surface))
    expect tab.stored(:local, "garden") is none and tab.texts(css(".chains .about")) == playing
  }
}

test "random use doesn't break the page" {
  set_time_limit(180s)
  open_tab("/").run_random_steps(40)
}
