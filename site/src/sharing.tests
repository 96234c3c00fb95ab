import test_tabs { css, open_tab, wait }
import ./helpers { open_garden, open_save, panel_count, places, share_with_friend, storm_at }
import ./samples { Sample }

with test_tabs

fn staircase_address() -> Text { "/#{link.encode(Sample.staircase.garden())}" }

test "a friend hears the garden from the moment when it was shared" {
  set_time_limit(120s)
  tab = open_garden(storm_at(460))
  wait(10s)
  friend = share_with_friend(tab)
  expect tab.is_visible("Copied a link to this garden.")
  expect friend.texts(css(".now .power")) == ["500 W of 900"] and friend.address() == "/"
  friend.reload()
  expect panel_count(friend) == 9
}

const handwritten_save = `{"garden":{"farm":{"panels":[`
  + `{"plot":{"column":0,"row":0},"chain":"poppy"},{"plot":{"column":1,"row":0},"chain":"poppy"},`
  + `{"plot":{"column":2,"row":0},"chain":"poppy"},{"plot":{"column":3,"row":0},"chain":"poppy"}],`
  + `"roots":[]},`
  + `"clouds":[{"kind":"storm","puffs":[{"center":{"x":95,"y":130},"radius":84}],"pace":37}],`
  + `"wind":{"heading":90,"strength":10}},"drift":{"x":0,"y":0}}`

// In 10 seconds, 37% of 60 units a second is 222 units.
test "a handwritten pace between the slider's steps is played, and is kept by a link" {
  set_time_limit(120s)
  tab = open_save(handwritten_save)
  tab.click("Pause")
  expect tab.texts(css(".clouds .pace")) == ["37%"]
  for _ in 0..2 { tab.press_in("Seconds ahead", "pageup") }
  tab.press("enter")
  friend = share_with_friend(tab)
  expect friend.texts(css(".clouds .pace")) == ["37%"] and places(friend) == [(317, 130)]
  expect friend.texts(css(".chains .about")) == ["Poppy 0 W · blacked out"]
}

test "a link asks before it replaces one's own garden" {
  tab = open_garden(storm_at(460))
  tab.visit(staircase_address())
  tab.click("Keep mine")
  expect panel_count(tab) == 9 and tab.address() == "/"
  tab.visit(staircase_address())
  tab.click("Open it")
  expect panel_count(tab) == 14
  tab.click("Undo")
  expect panel_count(tab) == 9
}

test "a broken link says so, and changes nothing" {
  tab = open_tab(staircase_address().first_bytes(60))
  expect tab.is_visible("That link's garden can't be read. It may have been cut short.")
  expect panel_count(tab) == 26
}
