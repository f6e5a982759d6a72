import test_tabs { css, open_tab }

with test_tabs

test "the herd sets out from the first waterhole" {
  tab = open_tab("/")
  expect tab.attribute(css(".herd"), "style") == "transform: translate(118px, 457px);"
}
