import test_tabs { BrowserTab, css, open_tab, wait }
import ./cloud { Cloud }
import ./farm { Farm }
import ./field { Plot, Point }
import ./garden { Garden }
import ./helpers {
  as_it_stands, drag_over, hold_over, middle, open_garden, open_paused, panel_count, places,
  playing, point_at, rows, storm_at, wire_of,
}

with test_tabs

// The first garden has 26 panels, 17 bypasses and three clouds. Its second row is empty up to the
// last plot, and the next spare flower is Primrose.

test "a drag wires a chain, which shows before the button is let go" {
  tab = open_paused()
  hold_over(tab, [middle(1, 1), middle(3, 1)])
  expect wire_of(tab, "primrose") == "315,240 425,240 535,240"
  tab.pointer_up()
  point_at(tab, middle(5, 1))
  expect wire_of(tab, "primrose") == "315,240 425,240 535,240"
}

test "Escape abandons a drag, and gives back the panel that it took" {
  tab = open_paused()
  poppy = wire_of(tab, "poppy")
  hold_over(tab, [middle(2, 1), middle(2, 0)])
  expect wire_of(tab, "poppy") != poppy
  tab.press("escape")
  point_at(tab, middle(3, 0))
  tab.pointer_up()
  expect wire_of(tab, "poppy") == poppy and panel_count(tab) == 26
}

fn is_loose(tab: BrowserTab, plot: Str) -> Bool {
  tab.count(css(".loose[data-plot='{plot}']")) == 1
}

test "a drag back over a gap in the wire shortens the chain, and a drag forward fills the gap" {
  set_time_limit(120s)
  tab = open_paused()
  tab.click("Erase")
  drag_over(tab, [middle(4, 0)])
  tab.click("Wire")
  drag_over(tab, [middle(5, 0), middle(2, 0)])
  expect wire_of(tab, "poppy") == "205,130 315,130 425,130"
  expect is_loose(tab, "3,0") and is_loose(tab, "5,0") and panel_count(tab) == 25
  tab.click("Undo")
  drag_over(tab, [middle(5, 0), middle(3, 0)])
  expect wire_of(tab, "poppy") == "205,130 315,130 425,130 535,130"
  tab.click("Undo")
  drag_over(tab, [middle(3, 0), middle(5, 0)])
  expect wire_of(tab, "poppy") == "205,130 315,130 425,130 535,130 645,130 755,130"
}

test "a drag that's let go in a gap makes the chain longer, unless it has come back out" {
  set_time_limit(120s)
  tab = open_paused()
  tab.click("Erase")
  drag_over(tab, [(645, 130)])
  tab.click("Wire")
  drag_over(tab, [(755, 130), (645, 130)])
  expect wire_of(tab, "poppy") == "205,130 315,130 425,130 535,130 755,130 645,130"
  expect panel_count(tab) == 26
  tab.click("Undo")
  drag_over(tab, [(755, 130), (645, 130), (755, 130)])
  expect wire_of(tab, "poppy") == "205,130 315,130 425,130 535,130 755,130"
  expect panel_count(tab) == 25
}

test "a drag back along a wire that crosses another chain leaves that chain alone" {
  tab = open_paused()
  tab.click("Panel")
  drag_over(tab, [middle(5, 0), middle(5, 3)])
  tab.click("Wire")
  drag_over(tab, [middle(5, 3), middle(4, 0)])
  expect wire_of(tab, "poppy") == "205,130 315,130 425,130 535,130 645,130"
  expect wire_of(tab, "marigold") == "425,350 535,350 645,350 755,350 865,350"
  expect is_loose(tab, "5,3") and panel_count(tab) == 26
}

test "a second finger is ignored, and an interrupted touch leaves nothing" {
  tab = open_paused()
  tab.finger_down(css("#field"), 315.0, 240.0)
  tab.finger_down(css("#field"), 315.0, 460.0, finger: 2)
  tab.finger_move(css("#field"), 535.0, 460.0, finger: 2)
  tab.finger_up(finger: 2)
  tab.finger_move(css("#field"), 425.0, 240.0)
  expect wire_of(tab, "primrose") == "315,240 425,240" and panel_count(tab) == 28
  tab.cancel_touch()
  expect panel_count(tab) == 26
}

test "each of the other tools does what its hint says" {
  set_time_limit(120s)
  tab = open_paused()
  tab.click("Bypass")
  drag_over(tab, [middle(8, 0), middle(9, 0)])
  expect tab.count(css(".bypass")) == 19
  tab.click("Panel")
  drag_over(tab, [middle(9, 1), middle(7, 1)])
  drag_over(tab, [middle(4, 1)])
  expect wire_of(tab, "cornflower") == "1085,130 1195,130 975,240" and tab.count(css(".loose")) == 1
  tab.click("Storm")
  drag_over(tab, [middle(3, 1), middle(5, 1)])
  expect tab.count(css(".veil.storm")) == 2
  tab.click("Erase")
  drag_over(tab, [middle(4, 1)])
  drag_over(tab, [middle(4, 1)])
  expect tab.count(css(".loose")) == 0 and tab.count(css(".veil.storm")) == 1
}

test "a haze can trip a bypass, and its hint says so" {
  tab = open_paused()
  tab.click("Haze")
  drag_over(tab, [middle(4, 2)])
  expect tab.count(css("[data-chain=marigold] .bypassed")) == 1
  expect tab.has_text(css(".hint"), "trip a bypass")
}

test "a cloud lands under the pointer, however far the sky has moved" {
  set_time_limit(120s)
  tab = open_tab("/")
  tab.type("Strength", "10")
  wait(4s)
  tab.click("Pause")
  sheen = css(`[data-plot="0,3"] .sheen`)
  expect tab.attribute(sheen, "opacity") == "1"
  tab.click("Cumulus")
  drag_over(tab, [middle(0, 3)])
  expect tab.attribute(sheen, "opacity") == "0.2"

  // Its outline is lumpy, so its middle may be a few pixels off.
  panel = tab.bounding_box(sheen)
  for layer in [".body:last-child use", ".veil:last-child circle"] {
    expect tab.bounding_boxes(css(layer)).any(puff => {
      (puff.x + puff.width / 2.0).is_near(panel.x + panel.width / 2.0, 8.0)
        and (puff.y + puff.height / 2.0).is_near(panel.y + panel.height / 2.0, 8.0)
    })
  }
}

test "a press that can't work says why, until the next one" {
  tab = open_paused()
  drag_over(tab, [(60, 350)])
  expect tab.texts(css(".objection")) == ["Panels go on the mown plots. Start on one of those."]
  hold_over(tab, [middle(5, 0), middle(7, 0), middle(7, 1), middle(0, 1)])
  expect tab.texts(css(".objection")) == ["That's as long as a chain gets: 12 panels."]
  tab.pointer_up()
  expect tab.count(css(".objection")) == 0
}

test "the hint says why a bypass can't be fitted, and why a cloud has stopped growing" {
  set_time_limit(120s)
  tab = open_paused()
  tab.click("Bypass")
  drag_over(tab, [(315, 240)])
  expect tab.texts(css(".hint")) == ["A bypass goes on a panel. Press on one."]
  expect tab.is_disabled("Undo")
  tab.click("Haze")
  hold_over(tab, [(20, 240), (1380, 240)])
  expect tab.texts(css(".hint")) == ["That's as long as a cloud gets. Let go, and draw another."]
  tab.pointer_up()
  expect rows(tab)[3] == "Haze 4 100%" and as_it_stands(tab).clouds[3].puffs.size == 30
}

test "the keys can wire a chain, and say where they are" {
  tab = open_paused()
  tab.press_in(css("#field"), "down")
  expect tab.texts(css(".stage .sr-only")) == ["Row 2, column 1: empty"]
  tab.key_down("space")
  tab.press("right")
  tab.key_up("space")
  tab.press("up")
  expect wire_of(tab, "primrose") == "205,240 315,240"
  expect tab.texts(css(".stage .sr-only")) == ["Row 1, column 2: Poppy panel with a bypass"]
}

test "the keys can erase a cloud from between two rows of panels" {
  tab = open_garden(storm_at(535))
  tab.click("Erase")
  for key in ["down", "right", "right", "right", "shift+down", "shift+down", "shift+down"] {
    tab.press_in(css("#field"), key)
  }

  tab.press("space")
  expect tab.count(css(".veil")) == 0 and panel_count(tab) == 9
}

// The keys start at (205, 130), and each arrow with Shift goes 11 units.
fn nudge(tab: BrowserTab, count: Int, back: Str, forward: Str) {
  for _ in 0..count.abs() { tab.press("shift+{if count < 0 { back } else { forward }}") }
}

test "each tool does the same by the keys as by the pointer, on grass and out in the meadow" {
  set_time_limit(120s)
  (across, down) = each((-18, -11), (-9, 3), (2, 2), (4, 4), (15, 7))
  by_keys = open_tab("/", browser: "keys")
  by_pointer = open_paused()
  by_keys.click("Pause")
  by_keys.focus(css("#field"))
  nudge(by_keys, across, "left", "right")
  nudge(by_keys, down, "up", "down")
  point_at(by_pointer, (205 + 11 * across, 130 + 11 * down))
  for digit in 1..=8 {
    for tab in [by_keys, by_pointer] { tab.press("{digit}") }
    by_keys.press("space")
    by_pointer.pointer_down()
    by_pointer.pointer_up()
    expect by_keys.stored(:local, "garden") == by_pointer.stored(:local, "garden")
  }
}

test "each arrow moves its own way, and stops at the edge" {
  tab = open_paused()
  for key in ["left", "up", "down", "right", "right", "left"] { tab.press_in(css("#field"), key) }
  expect tab.texts(css(".stage .sr-only")) == ["Row 2, column 2: empty"]
}

fn cursor_of(tab: BrowserTab) -> Text? { tab.attribute(css(".cursor"), "transform") }

test "out in the meadow, an arrow with no plot its way moves neither the cursor nor its cloud" {
  set_time_limit(120s)
  var farm = Farm()
  for column in 0..4 { farm.wire(Plot { column, row: 0 }, :poppy) }
  storm = Cloud { ..Cloud(:storm, Point { x: 95, y: 130 }), pace: 0 }
  tab = open_garden(Garden { farm, clouds: [storm] })
  tab.click("Pause")
  tab.click("Carry")
  tab.focus(css("#field"))
  nudge(tab, -10, "left", "right")
  tab.key_down("space")
  for key in ["left", "up"] { tab.press(key) }
  tab.key_up("space")
  expect cursor_of(tab) == "translate(95 130)" and places(tab) == [(95, 130)]
  expect playing(tab) == "C4, 400 W"
  tab.press("right")
  expect cursor_of(tab) == "translate(205 130)"

  for _ in 0..9 { tab.press("right") }
  for _ in 0..4 { tab.press("down") }
  nudge(tab, 10, "left", "right")
  for key in ["right", "down"] { tab.press(key) }
  expect cursor_of(tab) == "translate(1305 570)"
  tab.press("left")
  expect cursor_of(tab) == "translate(1195 570)"
}

test "out in the meadow, an arrow goes at a slant if that takes it further its own way" {
  tab = open_paused()
  tab.press_in(css("#field"), "down")
  nudge(tab, -10, "left", "right")
  expect cursor_of(tab) == "translate(95 240)"
  tab.press("up")
  expect cursor_of(tab) == "translate(205 130)"
}

test "leaving the field with Space held abandons the drag" {
  tab = open_paused()
  tab.press_in(css("#field"), "down")
  tab.key_down("space")
  expect panel_count(tab) == 27
  tab.press("tab")
  expect panel_count(tab) == 26
}
