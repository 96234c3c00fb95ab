import test_tabs { css, open_tab, role }

test "the help compares the three wirings, and Escape closes it" with test_tabs {
  tab = open_tab("/")
  tab.click("How it works")
  lessons = tab.texts(css(".lesson h3"))
  expect lessons == ["A hole 0 W of 400", "A step 300 W of 400", "A fade 200 W of 400"]
  tab.press("escape")
  expect tab.count(role(:dialog)) == 0
}

test "the help explains pace, Blend and Carry, and gives Carry's key" with test_tabs {
  tab = open_tab("/")
  tab.click("How it works")
  expect tab.has_text(role(:dialog), "at 0 it's anchored")
    and tab.has_text(role(:dialog), "With Blend on, clouds of one kind")
    and tab.has_text(role(:dialog), "With Carry, drag a cloud")
  expect tab.has_text(css(".keys"), "Carry") and tab.has_text(css(".keys"), "8")
}
