import test_tabs { BrowserTab, css, open_tab, wait }
import ./helpers { drag_over, hold_over, open_garden, places, playing, point_at, rows, two_storms }

with test_tabs

fn open_to_carry() -> BrowserTab {
  tab = open_garden(two_storms())
  tab.press("8")
  tab
}

// Storm 1 is held over Poppy for 10 seconds, while Storm 2 comes up to Marigold.
fn hold_over_poppy() -> BrowserTab {
  tab = open_to_carry()
  hold_over(tab, [(125, 130), (645, 130)])
  for _ in 0..10 {
    expect tab.texts(css(".chains [data-chain=poppy] .name")) == ["Poppy G3"]
    wait(1s)
  }

  expect places(tab) == [(645, 130), (425, 350)] and playing(tab) == "G3, 300 W"
  tab
}

test "a held cloud stays while the others drift, and goes on when it's let go" {
  set_time_limit(180s)
  tab = hold_over_poppy()
  tab.pointer_up()
  wait(5s)
  expect places(tab) == [(795, 130), (575, 350)]
  tab.click("Undo")
  expect places(tab) == [(575, 130), (575, 350)] and tab.is_disabled("Undo")
  wait(1s)
  tab.click("Redo")
  expect places(tab) == [(825, 130), (605, 350)]
}

test "Escape puts the cloud where it would have been, and makes no step" {
  set_time_limit(180s)
  tab = hold_over_poppy()
  tab.press("escape")
  point_at(tab, (700, 130))
  tab.pointer_up()
  expect places(tab) == [(425, 130), (425, 350)] and tab.is_disabled("Undo")
}

// Some 40 units on, the storm is over two of Poppy's panels. That's under 2 seconds from letting
// go.
test "the forecast shows what would come if the cloud were let go now" {
  set_time_limit(120s)
  tab = open_to_carry()
  hold_over(tab, [(125, 130), (645, 130)])
  wait(4s)
  tab.press("p")
  held = (tab.texts(css(".forecast li")), tab.attribute(css(".total"), "points"))
  expect tab.texts(css(".forecast .summary")) == ["In 2 s: F fifth C3 F4"]
  tab.pointer_up()
  expect (tab.texts(css(".forecast li")), tab.attribute(css(".total"), "points")) == held
  tab.click("Next chord")
  expect playing(tab).starts_with("C3 F4,")
}

test "Carry takes the last drawn cloud, by the pointer or the keys, and a click is no step" {
  set_time_limit(120s)
  tab = open_to_carry()
  tab.click("Pause")
  drag_over(tab, [(125, 130), (125, 130)])
  expect tab.count(css(".objection")) == 0
  drag_over(tab, [(975, 570), (975, 570)])
  expect tab.texts(css(".objection"))
    == ["There's only clear sky there. Press on a cloud to carry it."]
  expect tab.is_disabled("Undo")

  drag_over(tab, [(125, 130), (125, 350)])
  drag_over(tab, [(125, 350), (425, 350)])
  expect places(tab) == [(125, 350), (425, 350)]
  expect tab.texts(css(".chains .state")) == ["400 W · full sun", "0 W · blacked out"]

  for key in ["right", "right", "down", "down"] { tab.press_in(css("#field"), key) }
  tab.key_down("space")
  for _ in 0..2 { tab.press("up") }
  tab.key_up("space")
  expect places(tab) == [(125, 350), (425, 130)] and playing(tab) == "G3 F4, 700 W"
}

test "a cloud goes as far as the hand, round the edges, and keeps its pace through a reload" {
  set_time_limit(120s)
  tab = open_to_carry()
  tab.type("Pace of Storm 1", "35")
  wait(2s)
  tab.click("Pause")
  drag_over(tab, [(200, 160), (-22, -20)])
  tab.reload()
  expect places(tab) == [(1324, 650), (185, 350)] and rows(tab) == ["Storm 1 35%", "Storm 2 100%"]
}

test "one finger can hold a cloud while another changes its pace" {
  set_time_limit(120s)
  tab = open_to_carry()
  tab.finger_down(css("#field"), 125.0, 130.0)
  tab.finger_move(css("#field"), 645.0, 130.0)
  tab.finger_down("Pace of Storm 1", 80.0, 8.0, finger: 2)
  tab.finger_move("Pace of Storm 1", 200.0, 8.0, finger: 2)
  wait(1s)
  expect places(tab) == [(645, 130), (155, 350)] and rows(tab)[0] == "Storm 1 200%"
  tab.finger_up()
  wait(1s)
  expect places(tab) == [(705, 130), (185, 350)]
  tab.press("ctrl+z")
  expect places(tab) == [(245, 130), (185, 350)]
}

test "another tab can clear the sky while a cloud is held" {
  set_time_limit(120s)
  tab = open_to_carry()
  other = open_tab("/")
  hold_over(tab, [(125, 350), (645, 350)])
  other.click("Gardens")
  other.click("Clear the sky")
  wait(80ms)
  tab.pointer_up()
  expect places(tab).is_empty() and playing(tab) == "C4 F4, 800 W" and tab.is_disabled("Undo")
}
