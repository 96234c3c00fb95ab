import test_tabs { css, open_tab, wait }
import ./helpers { open_garden, panel_count, share_with_friend, storm_at }
import ./samples { Sample }

with test_tabs

fn staircase_address() -> Text { "/#{link.encode(Sample.staircase.garden())}" }

test "a friend hears the garden from the moment when it was shared" {
  set_time_limit(120s)
  tab = open_garden(storm_at(460))
  wait(10s)
  friend = share_with_friend(tab)
  expect tab.is_visible("Copied a link to this garden.")
  expect friend.texts(css(".now .power")) == ["500 W of 900"] and friend.address() == "/"
  friend.reload()
  expect panel_count(friend) == 9
}

test "a link asks before it replaces one's own garden" {
  tab = open_garden(storm_at(460))
  tab.visit(staircase_address())
  tab.click("Keep mine")
  expect panel_count(tab) == 9 and tab.address() == "/"
  tab.visit(staircase_address())
  tab.click("Open it")
  expect panel_count(tab) == 14
  tab.click("Undo")
  expect panel_count(tab) == 9
}

test "a broken link says so, and changes nothing" {
  tab = open_tab(staircase_address().first_bytes(60))
  expect tab.is_visible("That link's garden can't be read. It may have been cut short.")
  expect panel_count(tab) == 26
}
