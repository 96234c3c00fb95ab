import test_tabs { BrowserTab, css, wait }
import ./farm { Farm }
import ./garden { Garden }
import ./helpers { open_garden, storm_at, three_chains }
import ./wind { Wind }

with test_tabs

// At 60 units a second, this storm starts to shade the first panels at 6.9 seconds, and has passed
// the last of Marigold's by 13 seconds and of Poppy's by 15. It comes round again every 23⅓.
fn open_before_storm() -> BrowserTab {
  tab = open_garden(Garden { ..storm_at(60), wind: Wind { heading: 90, strength: 10 } })
  tab.click("Pause")
  tab
}

fn readout(tab: BrowserTab) -> List<Text> { tab.texts(css(".forecast .summary")) }

fn notes_playing(tab: BrowserTab) -> Text { tab.texts(css(".now .notes")).join("") }

fn outlines(tab: BrowserTab, selector: Str) -> Text {
  tab.attribute(css(selector), "points") else panic("a polygon has no points")
}

test "the readout counts down to the next chord, which then comes" {
  set_time_limit(120s)
  tab = open_before_storm()
  expect readout(tab) == ["In 7 s: G·A·C G3 A3 C4"] and notes_playing(tab) == "A3 C4"
  tab.click("Resume")
  wait(5100ms)
  expect readout(tab) == ["In 2 s: G·A·C G3 A3 C4"]
  wait(2s)
  expect notes_playing(tab) == "G3 A3 C4"
}

test "skipping from chord to chord plays the chords that the chart lists" {
  tab = open_before_storm()
  listed = tab.texts(css(".forecast li"))
  expect listed[..3] == ["A·C", "G·A·C", "G·A"]
  for name in listed {
    expect tab.texts(css(".now .chord")) == [name]
    tab.click("Next chord")
  }
}

test "the pointer reads a moment of the chart, and a click goes there" {
  tab = open_before_storm()
  width = tab.bounding_box(css(".forecast .window")).width
  tab.point_at(css(".forecast .window"), width * 7.9 / 45.0, 60.0)
  expect readout(tab) == ["In 8 s: G·A G3 A3 Click to skip there."]
  tab.pointer_down()
  tab.pointer_up()
  expect notes_playing(tab) == "G3 A3"
}

test "the keys read a moment of the chart, and Enter goes there" {
  tab = open_before_storm()
  tab.press_in("Next chord", "tab")
  expect tab.is_focused(css(".forecast .window"))
  for _ in 0..2 { tab.press("pageup") }
  for _ in 0..8 { tab.press("left") }
  expect readout(tab) == ["In 8 s: G·A G3 A3 Enter skips there."] and notes_playing(tab) == "A3 C4"
  tab.press("enter")
  expect notes_playing(tab) == "G3 A3" and tab.count(css(".forecast .needle")) == 1
  tab.press("tab")
  expect tab.count(css(".forecast .needle")) == 0
}

test "the keys can read every chord that the chart lists, without skipping to it" {
  set_time_limit(120s)
  tab = open_before_storm()
  listed = tab.texts(css(".forecast li"))
  tab.press_in("Next chord", "tab")
  var names = List<Text>()
  for _ in 0..step_count {
    tab.press("right")
    names += tab.texts(css(".forecast .summary b"))
  }

  names.dedup()
  expect names == listed and tab.texts(css(".forecast li")) == listed
}

// The scale runs from 2 semitones above C4 to 2 below C3, so each is 6¼ units. Poppy's G3 is 6.98
// semitones from the top.
test "a ribbon is drawn at its pitch, and is as thick as its power" {
  tab = open_garden(Garden { ..storm_at(535), wind: Wind { strength: 0 } })
  expect tab.texts(css(".legend span")) == ["C3", "C4", "W"]
  expect outlines(tab, ".ribbons[data-chain=poppy] polygon")
    == "0,42.13 192,42.13 192,45.13 0,45.13"
  expect tab.count(css(".ribbons[data-chain=marigold] polygon")) == 0
  expect outlines(tab, ".total") == "0,20 0,8.89 192,8.89 192,20"
  expect readout(tab) == ["No new chord in the next 45 s"] and tab.is_disabled("Next chord")
}

// C4 is 12½ units down, and has Poppy's 400 W and Marigold's 300.
test "chains on one note are stacked" {
  tab = open_garden(Garden { farm: three_chains() })
  expect outlines(tab, ".ribbons[data-chain=poppy] polygon") == "0,9 192,9 192,13 0,13"
  expect outlines(tab, ".ribbons[data-chain=marigold] polygon") == "0,13 192,13 192,16 0,16"
}

test "a hole in a ribbon is drawn where the time axis says" {
  tab = open_before_storm()
  window = tab.bounding_box(css(".forecast .window"))
  tab.click("Next chord")
  ribbon = tab.bounding_boxes(css(".ribbons[data-chain=marigold] polygon"))[0]

  // Marigold blacks out at 7.33 s, which is seen at the step after, half a second from now.
  seconds = (ribbon.x + ribbon.width - window.x) / window.width * 45.0
  expect seconds.is_near(0.5, 0.15)
}

// Marigold is first seen dark at 7.5 s, and lit again at 8.75 s. The present is a line 2 pixels
// wide.
test "a chord's name is drawn over the time that it lasts" {
  tab = open_before_storm()
  tab.click("Next chord")
  window = tab.bounding_box(css(".forecast .window"))
  second = (window.width - 2.0) / 45.0
  label = tab.bounding_boxes(css(".forecast li"))[1]
  expect tab.texts(css(".forecast li"))[1] == "G·A"
  expect (label.x - window.x - 2.0).is_near(0.5 * second, 0.5)
  expect label.width.is_near(1.25 * second, 0.5)
}

test "a step has an upright line, and a hole has none" {
  tab = open_before_storm()
  steps = tab.attribute(css(".ribbons[data-chain=poppy] path"), "d") else ""
  expect steps.starts_with("M28 ")
  expect tab.attribute(css(".ribbons[data-chain=marigold] path"), "d") == ""
}

test "the forecast follows a change of wiring or of wind" {
  tab = open_before_storm()
  tab.click("Bypasses on all of Poppy")
  expect readout(tab) == ["In 8 s: A A3"]
  tab.type("Strength", "5")
  expect readout(tab) == ["In 15 s: A A3"]
}

test "an empty field is forecast to be silent" {
  tab = open_garden(Garden { farm: Farm() })
  expect tab.texts(css(".forecast li")) == ["Silence"]
}
