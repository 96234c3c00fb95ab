import test_tabs { BrowserTab, css, open_tab, wait }
import ./helpers {
  drag_over, middle, open_garden, open_paused, place_on, places, playing, point_at, rows,
  share_with_friend, two_storms,
}

with test_tabs

fn set_pace(tab: BrowserTab, storm: Int, pace: Int) { tab.type("Pace of Storm {storm}", "{pace}") }

fn xs(tab: BrowserTab) -> List<Int> { places(tab).map(it => it.0) }

test "the clouds are listed in the order that they were drawn, and a new one has full pace" {
  tab = open_paused()
  tab.press_in("Pace of Storm 2", "left")
  tab.click("Storm")
  drag_over(tab, [middle(3, 1)])
  expect rows(tab) == ["Cumulus 1 100%", "Storm 2 95%", "Haze 3 100%", "Storm 4 100%"]
  tab.click("Gardens")
  tab.click("Clear the sky")
  expect rows(tab).is_empty() and tab.has_text(css(".clouds"), "The sky is clear.")
}

test "pointing at a row, or focusing it, marks its cloud wherever that has got to" {
  set_time_limit(120s)
  tab = open_garden(two_storms())
  expect tab.count(css(".sky .mark")) == 0
  tab.hover(css(".clouds .name", text: "Storm 2"))
  expect place_on(tab, ".sky .mark") == (125, 350)
  set_pace(tab, 1, 50)
  tab.focus("Pace of Storm 1")
  tab.hover(css("#field"))
  wait(2s)
  expect place_on(tab, ".sky .mark") == (155, 130)
  tab.focus(css("#field"))
  expect tab.count(css(".sky .mark")) == 0
}

test "a row that's removed leaves no mark for the next cloud" {
  tab = open_paused()
  tab.click("Storm")
  drag_over(tab, [middle(3, 1)])
  tab.hover("Pace of Storm 4")
  tab.focus("Pace of Storm 4")
  expect tab.count(css(".sky .mark")) == 1
  tab.press("ctrl+z")
  drag_over(tab, [middle(3, 1)])
  expect tab.count(css(".veil")) == 4 and tab.count(css(".sky .mark")) == 0
}

test "a storm at half pace falls behind" {
  set_time_limit(180s)
  tab = open_garden(two_storms())
  set_pace(tab, 1, 50)
  wait(20s)
  expect xs(tab) == [425, 725] and playing(tab) == "G3, 300 W"
  wait(10s)
  expect xs(tab) == [575, 1025] and playing(tab) == "C3 F4, 600 W"
}

test "the forecast shows those chords, and skipping to either gives the same as waiting" {
  (seconds, shown, placed, heard) = each(
    (20, "In 20 s: G G3", [425, 725], "G3, 300 W"),
    (30, "In 30 s: F fifth C3 F4", [575, 1025], "C3 F4, 600 W"),
  )

  tab = open_garden(two_storms())
  set_pace(tab, 1, 50)
  for _ in 0..seconds / 5 { tab.press_in("Seconds ahead", "pageup") }
  expect tab.texts(css(".forecast .summary")) == ["{shown} Enter skips there."]
  tab.press("enter")
  expect xs(tab) == placed and playing(tab) == heard
}

test "a change of pace moves nothing, and Undo and Redo put each cloud where it would have been" {
  set_time_limit(180s)
  tab = open_garden(two_storms())
  wait(10s)
  set_pace(tab, 1, 0)
  set_pace(tab, 2, 200)
  expect xs(tab) == [425, 425]
  wait(20s)
  expect xs(tab) == [425, 225] and playing(tab) == "G3 F4, 700 W"
  tab.click("Undo")
  expect xs(tab) == [425, 1025] and rows(tab) == ["Storm 1 0%", "Storm 2 100%"]
  tab.click("Undo")
  expect xs(tab) == [1025, 1025] and rows(tab) == ["Storm 1 100%", "Storm 2 100%"]
  for _ in 0..2 { tab.click("Redo") }
  expect xs(tab) == [425, 225]
}

test "quick changes to a pace are one step, which the wind doesn't share" {
  set_time_limit(120s)
  tab = open_garden(two_storms())
  for pace in [95, 90, 85] {
    set_pace(tab, 1, pace)
    wait(1500ms)
  }

  wait(1500ms)
  set_pace(tab, 1, 20)
  tab.type("Strength", "2")
  for pace in ["20", "85", "100"] {
    tab.click("Undo")
    expect tab.value("Strength") == "5" and tab.value("Pace of Storm 1") == pace
  }

  expect tab.is_disabled("Undo")
}

test "a drag of a pace is one step, and ends when it's let go away from the slider" {
  set_time_limit(120s)
  tab = open_paused()
  slider = "Pace of Storm 2"
  tab.point_at(slider, tab.bounding_box(slider).width - 2.0, 8.0)
  tab.pointer_down()
  expect tab.value(slider) == "200"
  wait(5s)
  tab.point_at(slider, -400.0, 100.0)
  tab.pointer_up()
  wait(2s)
  tab.press_in(slider, "right")
  for pace in ["0", "100"] {
    tab.click("Undo")
    expect tab.value(slider) == pace
  }

  expect tab.is_disabled("Undo")
}

test "a drag ends if its cloud goes from under it" {
  set_time_limit(120s)
  tab = open_paused()
  tab.click("Storm")
  drag_over(tab, [middle(3, 1)])
  tab.point_at("Pace of Storm 4", 2.0, 8.0)
  tab.pointer_down()
  for _ in 0..2 { tab.press("ctrl+z") }
  point_at(tab, middle(0, 0))
  tab.pointer_up()
  tab.press("ctrl+shift+z")
  set_pace(tab, 4, 50)
  wait(2s)
  set_pace(tab, 4, 60)
  tab.press("ctrl+z")
  expect tab.value("Pace of Storm 4") == "50"
}

test "a link keeps each pace and place, and erasing one cloud leaves the other" {
  set_time_limit(120s)
  tab = open_garden(two_storms())
  set_pace(tab, 1, 50)
  wait(10s)
  tab.click("Pause")
  friend = share_with_friend(tab)
  expect xs(friend) == [275, 425] and rows(friend) == ["Storm 1 50%", "Storm 2 100%"]
  friend.click("Erase")
  drag_over(friend, [(275, 130)])
  expect places(friend) == [(425, 350)] and rows(friend) == ["Storm 1 100%"]
}

test "another tab and a reload have each pace, and each place as of the last change" {
  set_time_limit(120s)
  tab = open_garden(two_storms())
  other = open_tab("/")
  other.click("Pause")
  set_pace(tab, 1, 50)
  wait(2s)
  set_pace(tab, 2, 0)
  wait(1s)
  tab.reload()
  for it in [tab, other] {
    expect xs(it) == [155, 185] and rows(it) == ["Storm 1 50%", "Storm 2 0%"]
  }
}
