import test_tabs { BrowserTab, open_tab, wait }
import ./helpers { open_garden, places, playing, slide_of, two_storms }

with test_tabs

// How many of the scene's units the first cloud is drawn to the right of where it began, and below.
fn slide(tab: BrowserTab) -> (Int, Int) { slide_of(tab, ".veil:first-child") }

// Opens the page, and restarts the clock with a wind of 30 units a second.
fn open_with_heading(heading: Str) -> BrowserTab {
  tab = open_tab("/")
  tab.click("Pause")
  tab.type("Strength", "5")
  tab.type("Direction", heading)
  tab.click("Resume")
  tab
}

fn moves_by(tab: BrowserTab, time: Duration, across: Int, down: Int) -> Bool {
  before = slide(tab)
  wait(time)
  after = slide(tab)
  (after.0 - before.0 - across).abs() <= 2 and (after.1 - before.1 - down).abs() <= 2
}

test "the clouds go where the wind blows" {
  set_time_limit(120s)
  tab = open_with_heading("180")
  expect tab.is_visible("Blowing south") and moves_by(tab, 4s, 0, 120)
  tab.type("Direction", "90")
  expect tab.is_visible("Blowing east") and moves_by(tab, 2s, 60, 0)
}

test "the clouds stand still in a calm or a pause, and a change of wind doesn't make them jump" {
  set_time_limit(120s)
  tab = open_with_heading("90")
  wait(3s)
  tab.click("Pause")
  paused_at = slide(tab)
  wait(2s)
  tab.type("Direction", "200")
  tab.type("Strength", "0")
  tab.click("Resume")
  wait(2s)
  expect tab.is_visible("Calm") and slide(tab) == paused_at
}

test "each cloud is seen and heard where its own pace takes it" {
  set_time_limit(120s)
  var garden = two_storms()
  garden.clouds[0].pace = 200
  garden.clouds[1].pace = 0
  tab = open_garden(garden)
  wait(5s)
  expect places(tab) == [(425, 130), (125, 350)] and playing(tab) == "G3 F4, 700 W"
}

test "the wind goes on in a hidden tab" {
  set_time_limit(120s)
  tab = open_with_heading("90")
  tab.hide()
  expect moves_by(tab, 3s, 90, 0)
}
