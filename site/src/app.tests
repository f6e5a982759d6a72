import test_tabs { css, open_tab }

with test_tabs

test "the herd sets out from the first waterhole" {
  tab = open_tab("/")
  expect tab.attribute(css(".herd"), "style") == "transform: translate(118px, 457px);"
}

test "near waterholes show their subjects, and distant ones only samples" {
  tab = open_tab("/")
  expect tab.texts(css(".pool .title")) == ["Trees", "Luggage", "Dogs", "Rivers"]
  expect tab.texts(css("#pool-4 .sample")) == ["galleon", "ferry", "canoe"]
  expect tab.attribute(css("#pool-4"), "aria-label") == "galleon, ferry, canoe: 6 days left"
  expect not tab.screen().contains("Ships")
}

test "the map gives each pool's water and each trail's length" {
  tab = open_tab("/")
  expect tab.texts(css(".pool .left"))[..3] == ["2 days left", "3 days left", "1 day left"]
  expect tab.texts(css("#pool-8 .left")) == ["never dries"]
  expect tab.texts(css(".trail .days")).join(" ") == "1 1 2 2 2 2 1 2 3 3 1 2 2"
}

test "a click picks a waterhole, and the herd walks to its bank" {
  set_time_limit(2m)
  tab = open_tab("/")
  tab.click(css("#pool-2"))
  tab.type("A word that belongs to both", "bark")
  tab.click("Walk")
  expect tab.attribute(css(".herd"), "style") == "transform: translate(364px, 561px);"
}
