import test_tabs { css, open_tab }

with test_tabs

test "the first garden's panels and wires are drawn" {
  tab = open_tab("/")
  expect tab.count(css(".panel")) == 26 and tab.count(css(".bypass")) == 17
  wire = tab.attribute(css(".wire[data-chain=cornflower] .core"), "points")
  expect wire == "1085,130 1195,130 1195,240"
}
