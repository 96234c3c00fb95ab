import test_tabs { css, open_tab }
import ./helpers { panel_count }

with test_tabs

test "the digits choose tools, and the letters work the sound and the clock" {
  tab = open_tab("/")
  tab.press("6")
  expect tab.texts(css(".tools [aria-pressed=true]")) == ["Storm"]
  tab.press("p")
  tab.press("m")
  expect tab.is_visible("Resume") and tab.is_visible("Mute")
}

test "a held key doesn't flick the clock on and off" {
  tab = open_tab("/")
  tab.key_down("p")
  tab.key_repeat("p")
  expect tab.is_visible("Resume")
}

test "Undo in the middle of a drag takes back just that drag" {
  tab = open_tab("/")
  tab.press_in(css("#field"), "down")
  tab.press("space")
  tab.press("right")
  tab.key_down("space")
  expect panel_count(tab) == 28
  tab.press("ctrl+z")
  tab.press("right")
  tab.key_up("space")
  expect panel_count(tab) == 27
  tab.press("ctrl+z")
  expect panel_count(tab) == 26
  tab.press("ctrl+shift+z")
  expect panel_count(tab) == 27
}
