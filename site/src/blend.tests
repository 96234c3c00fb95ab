import test_tabs { BrowserTab, css, open_tab, role, wait }
import ./cloud { Cloud, Kind }
import ./field { Point }
import ./garden { Garden }
import ./helpers {
  drag_over, hold_over, open_garden, over_poppy, panel_count, places, playing, rows,
  share_with_friend,
}

with test_tabs

// As in "Poppy C4 80 W · dimmed".
fn about(tab: BrowserTab, flower: Str) -> Text {
  tab.texts(css(".chains [data-chain={flower}] .about")).join("")
}

fn poppy_watts(tab: BrowserTab) -> Int? {
  tab.texts(css(".chains [data-chain=poppy] .state"))[0].cut(' ').0.to_int()
}

fn two_cumulus() -> Garden { over_poppy([:cumulus, :cumulus]) }

test "clouds of one kind blend, and different kinds still stack" {
  (kinds, off, on) = each<(List<Kind>, Str, Str)>(
    ([:cumulus, :cumulus], "C4 16 W · dimmed", "C4 80 W · dimmed"),
    ([:cumulus, :cumulus, :cumulus], "0 W · blacked out", "C4 80 W · dimmed"),
    ([:haze, :haze], "C4 144 W · dimmed", "C4 240 W · dimmed"),
    ([:haze, :haze, :cumulus], "C4 28 W · dimmed", "C4 48 W · dimmed"),
    ([:haze, :haze, :cumulus, :storm], "0 W · blacked out", "0 W · blacked out"),
  )

  tab = open_garden(over_poppy(kinds))
  expect about(tab, "poppy") == "Poppy {off}"
  tab.click(role(:switch, "Blend"))
  expect about(tab, "poppy") == "Poppy {on}"
}

// How bright Marigold's first panel is, and how many petals its flower has on the field.
fn marigold_picture(tab: BrowserTab) -> (Text?, Text) {
  sheen = tab.attribute(css("[data-plot='2,3'] .sheen"), "opacity")
  (sheen, tab.texts(css("#field .blossom text"))[1])
}

test "a chain keeps a panel that it had bypassed, and the picture and the figures follow" {
  haze = Cloud { ..Cloud(:haze, Point { x: 425, y: 460 }), pace: 0 }
  tab = open_garden(Garden { ..over_poppy([]), clouds: [haze, haze] })
  expect about(tab, "marigold") == "Marigold F2 100 W · 1 bypassed"
  expect playing(tab) == "F2 C4, 500 W"
  expect marigold_picture(tab) == ("0.36", "1") and tab.count(css(".bypassed")) == 1
  tab.press_in("Blend", "space")
  expect about(tab, "marigold") == "Marigold F3 120 W · dimmed"
  expect playing(tab) == "F3 C4, 520 W"
  expect marigold_picture(tab) == ("0.6", "2") and tab.count(css(".bypassed")) == 0
}

test "a cumulus that overtakes another changes nothing, in the forecast or when it's played" {
  set_time_limit(240s)
  var garden = two_cumulus()
  garden.clouds[0] = Cloud(:cumulus, Point { x: 235, y: 130 })
  stacked = open_garden(garden, browser: "stacked")
  expect poppy_watts(stacked) == 80
  wait(10s)
  expect poppy_watts(stacked) == 16
  stacked.close()

  // With Marigold's 200 W, that's 280 of 600 from end to end of a strip that's 20 high.
  tab = open_garden(garden)
  tab.click("Blend")
  expect tab.attribute(css(".total"), "points") == "0,20 0,10.67 192,10.67 192,20"
  for _ in 0..180 {
    wait(250ms)
    expect poppy_watts(tab) == 80
  }
}

test "each press is one step of Undo, and moves no cloud" {
  set_time_limit(120s)
  tab = open_garden(two_cumulus())
  for (control, watts) in [
    ("Blend", 80), ("Blend", 16), ("Blend", 80), ("Undo", 16), ("Undo", 80), ("Undo", 16),
  ] {
    tab.click(control)
    expect poppy_watts(tab) == watts and tab.is_checked("Blend") == (watts == 80)
    expect places(tab) == [(535, 130), (535, 130)]
    wait(300ms)
  }

  expect tab.is_disabled("Undo")
  tab.click("Redo")
  expect tab.is_checked("Blend") and places(tab) == [(535, 130), (535, 130)]
}

test "a press ends a run of changes to a pace, and leaves a drifting cloud on its way" {
  set_time_limit(120s)
  tab = open_garden(two_cumulus())
  tab.type("Pace of Cumulus 1", "100")
  wait(1s)
  tab.press_in("Blend", "space")
  expect places(tab) == [(565, 130), (535, 130)]
  tab.type("Pace of Cumulus 1", "200")
  wait(1s)
  tab.press_in("Blend", "ctrl+z")
  expect tab.is_checked("Blend") and places(tab) == [(595, 130), (535, 130)]
  tab.press("ctrl+z")
  expect not tab.is_checked("Blend") and places(tab) == [(595, 130), (535, 130)]
}

fn expect_two_blended_cumulus(tab: BrowserTab) {
  expect tab.is_checked("Blend") and rows(tab) == ["Cumulus 1 0%", "Cumulus 2 0%"]
  expect poppy_watts(tab) == 80
}

test "another tab, a reload and a link keep Blend" {
  tab = open_garden(two_cumulus())
  other = open_tab("/")
  tab.click("Blend")
  tab.reload()
  friend = share_with_friend(tab)
  for it in [tab, other, open_tab("/"), friend] { expect_two_blended_cumulus(it) }
  other.click("Blend")
  expect not tab.is_checked("Blend") and poppy_watts(tab) == 16
}

test "a sample turns Blend off, Undo turns it on again, and clearing the sky leaves it" {
  tab = open_garden(two_cumulus())
  tab.click("Blend")
  for control in ["Gardens", "First light", "Open it"] { tab.click(control) }
  expect not tab.is_checked("Blend") and panel_count(tab) == 26
  tab.click("Undo")
  expect_two_blended_cumulus(tab)
  for control in ["Gardens", "Clear the sky"] { tab.click(control) }
  expect tab.is_checked("Blend") and rows(tab).is_empty()
}

test "a cloud blends while it's drawn or carried, and is still carried and erased by itself" {
  set_time_limit(120s)
  tab = open_garden(over_poppy([:cumulus], is_blended: true))
  tab.click("Pause")
  forecast = tab.attribute(css(".total"), "points")
  for (tool, from, to, placed) in [
    ("Cumulus", 535, 535, [(535, 130), (535, 130)]),
    ("Carry", 535, 616, [(535, 130), (616, 130)]),
  ] {
    tab.click(tool)
    hold_over(tab, [(from, 130), (to, 130)])
    expect places(tab) == placed and poppy_watts(tab) == 80
    expect tab.attribute(css(".total"), "points") == forecast
    tab.pointer_up()
  }

  tab.click("Erase")
  drag_over(tab, [(590, 130)])
  expect places(tab) == [(535, 130)] and rows(tab) == ["Cumulus 1 0%"] and tab.is_checked("Blend")
}

type Way = keys_and_switch | keys_and_word | mouse_and_finger | two_fingers | finger_and_keys

// Drags from the first plot to Poppy's second panel, and presses Blend without letting go.
fn press_in_mid_drag(tab: BrowserTab, way: Way) {
  field = css("#field")
  match way {
    :keys_and_switch | :keys_and_word => {
      tab.focus(field)
      tab.key_down("space")
      for _ in 0..3 { tab.press("right") }
    }
    :mouse_and_finger => hold_over(tab, [(205, 130), (535, 130)])
    :two_fingers | :finger_and_keys => {
      tab.focus("Blend")
      tab.finger_down(field, 205.0, 130.0)
      tab.finger_move(field, 535.0, 130.0)
    }
  }

  match way {
    :keys_and_switch => tab.click("Blend")
    :keys_and_word => {
      tab.point_at(css(".blend"), 8.0, 14.0)
      tab.pointer_down()
      tab.pointer_up()
    }
    :mouse_and_finger | :two_fingers => {
      tab.finger_down("Blend", 8.0, 8.0, finger: 2)
      tab.finger_up(finger: 2)
    }
    :finger_and_keys => tab.press("space")
  }
}

fn let_go(tab: BrowserTab, way: Way) {
  match way {
    :keys_and_switch | :keys_and_word => tab.key_up("space")
    :mouse_and_finger => tab.pointer_up()
    :two_fingers | :finger_and_keys => tab.finger_up()
  }
}

test "a press in the middle of a carry leaves the cloud in the hand" {
  set_time_limit(120s)
  way = each(Way.all)
  var garden = two_cumulus()
  garden.clouds[1] = Cloud { ..Cloud(:cumulus, Point { x: 205, y: 130 }), pace: 0 }
  tab = open_garden(garden)
  tab.click("Carry")
  press_in_mid_drag(tab, way)
  expect places(tab) == [(535, 130), (535, 130)]
  expect tab.is_checked("Blend") and poppy_watts(tab) == 80
  let_go(tab, way)
  tab.click("Undo")
  expect tab.is_checked("Blend") and places(tab) == [(535, 130), (205, 130)]
  tab.click("Undo")
  expect not tab.is_checked("Blend") and tab.is_disabled("Undo")
}

test "a press in the middle of a stroke keeps the stroke, and the switch works as usual afterward" {
  set_time_limit(120s)
  way = each(Way.keys_and_switch, Way.two_fingers)
  tab = open_garden(over_poppy([:storm]))
  tab.click("Pause")
  tab.click("Haze")
  press_in_mid_drag(tab, way)
  let_go(tab, way)
  expect tab.is_checked("Blend") and rows(tab) == ["Storm 1 0%", "Haze 2 100%"]
  tab.press_in("Blend", "space")
  expect not tab.is_checked("Blend")
  tab.click("Blend")
  expect tab.is_checked("Blend")
}
