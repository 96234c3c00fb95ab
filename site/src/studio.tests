import test_tabs { BrowserTab, css, open_tab, wait }
import ./garden { Garden }
import ./helpers {
  as_it_stands, drag_over, hold_over, middle, open_garden, open_paused, open_save, panel_count,
  point_at, storm_at, wire_of,
}
import ./wind { Wind }

with test_tabs

test "a garden is still there after a reload" {
  tab = open_tab("/")
  drag_over(tab, [middle(1, 1), middle(2, 1)])
  tab.type("Strength", "9")
  tab.reload()
  expect wire_of(tab, "primrose") == "315,240 425,240" and tab.value("Strength") == "9"
}

test "a becalmed cloud stays put through a reload, and through a visit to a sample" {
  set_time_limit(120s)
  tab = open_garden(storm_at(460))
  wait(10s)
  tab.type("Strength", "0")
  tab.reload()
  expect tab.texts(css(".now .power")) == ["500 W of 900"]
  tab.click("Gardens")
  tab.click("Staircase")
  tab.click("Open it")
  tab.click("Undo")
  expect tab.texts(css(".now .power")) == ["500 W of 900"]
}

test "Undo brings a becalmed cloud back from where a sample's wind has blown the sky" {
  set_time_limit(120s)
  tab = open_garden(storm_at(535))
  tab.type("Strength", "0")
  tab.click("Gardens")
  tab.click("Staircase")
  tab.click("Open it")
  wait(1500ms)
  tab.click("Undo")
  expect tab.texts(css(".now .power")) == ["500 W of 900"]
}

test "a cloud that's becalmed in one tab isn't moved by a change of root in another" {
  tab = open_garden(storm_at(475))
  other = open_tab("/")
  other.click("Pause")
  tab.type("Strength", "10")
  wait(1s)
  tab.type("Strength", "0")
  other.type("Root of Poppy", "G2")
  tab.reload()
  expect tab.texts(css(".now .power")) == ["500 W of 900"]
}

test "a whole drag is one step to undo, and a click that changes nothing is none" {
  tab = open_tab("/")
  drag_over(tab, [middle(1, 1), middle(4, 1)])
  drag_over(tab, [middle(2, 0)])
  tab.click("Undo")
  expect panel_count(tab) == 26 and tab.is_disabled("Undo")
  tab.click("Redo")
  expect panel_count(tab) == 30 and tab.is_disabled("Redo")
}

test "a run of changes to the wind is one step, and a change after an undo is another" {
  tab = open_tab("/")
  tab.type("Strength", "6")
  tab.type("Strength", "7")
  tab.click("Undo")
  expect tab.value("Strength") == "4" and tab.is_disabled("Undo")
  tab.type("Strength", "2")
  expect tab.is_enabled("Undo") and tab.is_disabled("Redo")
}

// A finger wires three plots, and after the second a key is pressed on a control.
fn press_in_mid_drag(tab: BrowserTab, control: Str, key: Str) {
  tab.focus(control)
  tab.finger_down(css("#field"), 315.0, 240.0)
  tab.finger_move(css("#field"), 425.0, 240.0)
  tab.press(key)
  tab.finger_move(css("#field"), 535.0, 240.0)
  tab.finger_up()
}

test "a drag goes on through a change of wind or pace, and is a step of its own" {
  set_time_limit(120s)
  (slider, raised) = each(("Strength", "5"), ("Pace of Storm 2", "105"))
  tab = open_paused()
  press_in_mid_drag(tab, slider, "right")
  expect tab.value(slider) == raised and panel_count(tab) == 29
  tab.click("Undo")
  expect tab.value(slider) == raised and panel_count(tab) == 26
}

test "a chain's control drops a drag" {
  set_time_limit(120s)
  tab = open_paused()
  press_in_mid_drag(tab, "Unwire Mint", "space")
  expect panel_count(tab) == 26 and wire_of(tab, "mint") == "" and tab.count(css(".loose")) == 2
  tab.click("Undo")
  expect wire_of(tab, "mint") == "205,350 205,460" and tab.is_disabled("Undo")
}

test "Redo drops a drag" {
  set_time_limit(120s)
  tab = open_paused()
  drag_over(tab, [(315, 460)])
  tab.click("Undo")
  hold_over(tab, [(315, 240), (535, 240)])
  expect panel_count(tab) == 29
  tab.press("ctrl+shift+z")
  point_at(tab, (645, 240))
  tab.pointer_up()
  expect panel_count(tab) == 27 and wire_of(tab, "primrose") == "315,460"
  expect tab.is_disabled("Redo")
}

test "another tab's change shows here, and can't be undone or overwritten from here" {
  set_time_limit(120s)
  tab = open_tab("/")
  other = open_tab("/")
  drag_over(tab, [middle(1, 1)])
  hold_over(tab, [middle(3, 1), middle(4, 1)])
  other.type("Strength", "9")
  tab.pointer_up()
  expect tab.value("Strength") == "9" and tab.is_disabled("Undo")
  expect panel_count(tab) == 27 and panel_count(other) == 27
}

test "another tab can clear the sky while the eraser is held on a cloud" {
  set_time_limit(120s)
  tab = open_garden(storm_at(975))
  other = open_tab("/")
  tab.click("Erase")
  hold_over(tab, [middle(7, 1)])
  expect tab.count(css(".veil")) == 0 and other.count(css(".veil")) == 1
  other.click("Gardens")
  other.click("Clear the sky")
  tab.pointer_up()
  expect tab.count(css(".veil")) == 0 and panel_count(tab) == 9 and tab.is_disabled("Undo")
}

test "a damaged save gives way to the first garden" {
  off_the_field = `{"panels":[{"plot":{"column":99,"row":0}}],"roots":[]}`
  tab = open_save(`{"drift":{"x":0,"y":0},"garden":{"farm":` + off_the_field + "}}")
  expect panel_count(tab) == 26
}

test "the garden can be changed even if it can't be saved" {
  tab = open_tab("/")
  tab.set_storage_full(true)
  drag_over(tab, [middle(1, 1)])
  drag_over(tab, [middle(3, 1)])
  expect panel_count(tab) == 28
}

type Move = open_sample | turn_wind | becalm | change_pace | use_tool | undo | redo

// The wind has time to move the clouds afterward.
fn make_move(tab: BrowserTab, move: Move) {
  match move {
    :open_sample => {
      tab.click("Gardens")
      tab.click("Staircase")
      if tab.is_visible("Open it") { tab.click("Open it") }
    }
    :turn_wind => tab.type("Direction", if tab.value("Direction") == "90" { "0" } else { "90" })
    :becalm => tab.type("Strength", if tab.value("Strength") == "0" { "10" } else { "0" })
    :change_pace => tab.press_in("Pace of Storm 1", "pagedown")
    :use_tool => tab.press_in(css("#field"), "space")
    :undo => tab.press("ctrl+z")
    :redo => tab.press("ctrl+shift+z")
  }

  wait(80ms)
}

fn gale() -> Garden {
  Garden { ..storm_at(535), wind: Wind { heading: 90, strength: 10 } }
}

test "once any two moves are undone, the garden is just like one that nobody touched" {
  set_time_limit(120s)
  first = each(Move.all)
  tab = open_garden(gale())
  untouched = open_garden(gale(), browser: "untouched")
  for second in Move.all {
    make_move(tab, first)
    make_move(tab, second)
    while tab.is_enabled("Undo") { tab.click("Undo") }
    expect as_it_stands(tab) == as_it_stands(untouched)
  }
}

test "after any change in one of two tabs, both have the same garden and sky" {
  set_time_limit(120s)
  tab = open_garden(gale())
  for move in [Move.turn_wind, :open_sample, :undo] { make_move(tab, move) }

  // This starts from the last change, so its sky is behind.
  other = open_tab("/")
  make_move(tab, each(Move.all))
  expect as_it_stands(other) == as_it_stands(tab)
}
