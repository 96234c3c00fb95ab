import test_tabs { BrowserTab, css, open_tab, wait }
import ./cloud { Cloud }
import ./farm { Farm }
import ./field { Point }
import ./garden { Garden }
import ./helpers { as_it_stands, open_garden, open_paused, storm_at }
import ./wind { Wind }

test "two seconds is enough for a new step, and a millisecond less isn't" {
  var run = ChangeRun()
  start = Clock.monotonic()
  expect run.add_change(:vane, start)
  expect not run.add_change(:vane, start + 1999ms)
  expect run.add_change(:vane, start + 3999ms)
}

test "a drag that's held on one setting joins nothing together on another" {
  var run = ChangeRun()
  start = Clock.monotonic()
  run.press(1, :pace(0))
  expect run.add_change(:pace(0), start)
  for other in [Control.strength, :pace(1)] {
    expect run.add_change(other, start) and run.add_change(other, start + 2s)
  }
}

fn wind_of(tab: BrowserTab) -> Text { "{tab.value("Strength")} at {tab.value("Direction")}" }

// Presses Undo or Redo until it's disabled, and lists the wind after each press.
fn winds_by(tab: BrowserTab, button: Str) -> List<Text> {
  var winds = List<Text>()
  while tab.is_enabled(button) {
    tab.click(button)
    winds.push(wind_of(tab))
  }

  winds
}

test "Undo and Redo reach each wind that was listened to" with test_tabs {
  set_time_limit(180s)
  tab = open_tab("/")
  tab.type("Strength", "2")
  wait(20s)
  tab.type("Direction", "180")
  wait(20s)
  tab.type("Strength", "9")
  expect winds_by(tab, "Undo") == ["2 at 180", "2 at 100", "4 at 100"]
  expect winds_by(tab, "Redo") == ["2 at 100", "2 at 180", "9 at 180"]
}

test "quick changes are one step, however long they go on and on whichever slider" with test_tabs {
  set_time_limit(120s)
  tab = open_tab("/")
  for _ in 0..3 {
    tab.press_in("Strength", "right")
    wait(1500ms)
  }

  tab.press_in("Direction", "right")
  expect wind_of(tab) == "7 at 105"
  expect winds_by(tab, "Undo") == ["4 at 100"]
}

test "the listener's seconds pass while the wind is paused" with test_tabs {
  tab = open_paused()
  tab.type("Strength", "6")
  wait(3s)
  tab.type("Strength", "7")
  expect winds_by(tab, "Undo") == ["6 at 100", "4 at 100"]
}

test "skipping ahead in the forecast adds none of the listener's seconds" with test_tabs {
  tab = open_tab("/")
  tab.type("Strength", "6")
  for _ in 0..6 { tab.press_in("Seconds ahead", "pageup") }
  expect tab.attribute("Seconds ahead", "aria-valuenow") == "30"
  tab.press("enter")
  tab.type("Strength", "7")
  expect winds_by(tab, "Undo") == ["4 at 100"]
}

test "another change, an Undo or a Redo ends the run at once" with test_tabs {
  tab = open_tab("/")
  tab.type("Strength", "5")
  tab.press_in(css("#field"), "down")
  tab.press("space")
  tab.type("Strength", "6")
  tab.click("Undo")
  tab.click("Redo")
  tab.type("Strength", "7")
  expect winds_by(tab, "Undo") == ["6 at 100", "5 at 100", "5 at 100", "4 at 100"]
}

test "the volume ends no run, and is neither undone nor saved" with test_tabs {
  tab = open_paused()
  tab.press_in("Strength", "right")
  tab.point_at("Volume", 2.0, 8.0)
  tab.pointer_down()
  tab.pointer_up()
  tab.press_in("Strength", "right")
  expect wind_of(tab) == "6 at 100"
  expect winds_by(tab, "Undo") == ["4 at 100"] and tab.value("Volume") == "0"
  tab.reload()
  expect tab.value("Volume") == "80"
}

test "Undo puts a cloud back where an earlier wind left it becalmed" with test_tabs {
  set_time_limit(120s)
  calm = Wind { heading: 90, strength: 0 }
  tab = open_garden(Garden {
    farm: Farm(),
    clouds: [Cloud(:storm, Point { x: 200, y: 300 })],
    wind: calm,
  })

  for strength in ["10", "0", "3"] {
    tab.type("Strength", strength)
    wait(5s)
  }

  tab.click("Undo")
  expect as_it_stands(tab)
    == Garden { farm: Farm(), clouds: [Cloud(:storm, Point { x: 500, y: 300 })], wind: calm }
}

test "Undo and Redo between winds leave the clouds where each would have taken them"
    with test_tabs {
  set_time_limit(120s)
  tab = open_garden(storm_at(535))
  stayed = open_garden(storm_at(535), browser: "stayed")
  went_on = open_garden(storm_at(535), browser: "went on")
  for listener in [tab, stayed, went_on] { listener.type("Direction", "180") }
  wait(2s)
  for listener in [tab, went_on] { listener.type("Strength", "9") }
  wait(1s)
  tab.click("Undo")
  expect as_it_stands(tab) == as_it_stands(stayed)
  wait(1s)
  tab.click("Redo")
  expect as_it_stands(tab) == as_it_stands(went_on)
}

test "Undo goes back through the last 200 winds" with test_tabs {
  set_time_limit(180s)
  tab = open_garden(Garden { farm: Farm() })
  tab.click("Pause")
  for step in 1..=201 {
    tab.type("Direction", "{step * 5 % 360}")
    wait(2s)
  }

  expect winds_by(tab, "Undo") == List.filled_by(200, undone => "4 at {(200 - undone) * 5 % 360}")
}

// In the vane's own units, where it points to the south and to the west.
fn point_south(tab: BrowserTab) { tab.point_at(css(".vane"), 0.0, 30.0) }
fn point_west(tab: BrowserTab) { tab.point_at(css(".vane"), -30.0, 0.0) }

test "a drag of the vane is one step, even if it's held still" with test_tabs {
  set_time_limit(120s)
  tab = open_tab("/")
  tab.point_at(css(".vane"), 30.0, 30.0)
  tab.pointer_down()
  point_south(tab)
  expect wind_of(tab) == "4 at 180"
  wait(5s)
  point_west(tab)
  tab.pointer_up()
  expect wind_of(tab) == "4 at 270"
  expect winds_by(tab, "Undo") == ["4 at 100"]
}

test "a drag of a slider is one step, and ends when it's let go away from the slider"
    with test_tabs {
  set_time_limit(120s)
  (slider, lowest, highest, raised) = each(
    ("Strength", "0 at 100", "10 at 100", "1 at 100"),
    ("Direction", "4 at 0", "4 at 355", "4 at 5"),
  )

  tab = open_paused()
  tab.point_at(slider, tab.bounding_box(slider).width - 2.0, 8.0)
  tab.pointer_down()
  expect wind_of(tab) == highest
  wait(5s)
  tab.point_at(slider, -400.0, 100.0)
  tab.pointer_up()
  wait(2s)
  tab.press_in(slider, "right")
  expect wind_of(tab) == raised
  expect winds_by(tab, "Undo") == [lowest, "4 at 100"]
}

test "a press doesn't join a drag to the wind before it, unless the drag comes soon"
    with test_tabs {
  set_time_limit(120s)
  tab = open_paused()
  point_south(tab)
  tab.pointer_down()
  tab.pointer_up()
  wait(1s)
  tab.pointer_down()
  wait(1s)
  point_west(tab)
  tab.pointer_up()
  wait(1s)
  point_south(tab)
  tab.pointer_down()
  tab.pointer_up()
  expect winds_by(tab, "Undo") == ["4 at 180", "4 at 100"]
}

test "a drag outlasts another finger's tap, and ends when the touch is interrupted" with test_tabs {
  set_time_limit(120s)
  tab = open_paused()
  tab.finger_down(css(".vane"), 0.0, 30.0)
  tab.finger_down("Strength", 2.0, 8.0, finger: 2)
  tab.finger_up(finger: 2)
  wait(3s)
  tab.finger_move(css(".vane"), -30.0, 0.0)
  dragged_to = wind_of(tab)
  tab.cancel_touch()
  wait(2s)
  tab.type("Strength", "9")
  expect dragged_to.ends_with(" at 270")
  expect winds_by(tab, "Undo") == [dragged_to, "4 at 100"]
}

test "a slider that's dragged by a finger is one step" with test_tabs {
  set_time_limit(120s)
  tab = open_paused()
  width = tab.bounding_box("Strength").width
  tab.finger_down("Strength", width * 0.4, 8.0)
  tab.finger_move("Strength", width, 8.0)
  expect wind_of(tab) == "10 at 100"
  wait(3s)
  tab.finger_move("Strength", 0.0, 8.0)
  tab.finger_up()
  wait(2s)
  tab.type("Strength", "9")
  expect winds_by(tab, "Undo") == ["0 at 100", "4 at 100"]
}

test "after an Undo in the middle of a drag, the rest of the drag is one step" with test_tabs {
  set_time_limit(120s)
  tab = open_paused()
  point_south(tab)
  tab.pointer_down()
  tab.press("ctrl+z")
  expect wind_of(tab) == "4 at 100"
  point_west(tab)
  wait(3s)
  point_south(tab)
  tab.pointer_up()
  expect winds_by(tab, "Undo") == ["4 at 100"]
}
