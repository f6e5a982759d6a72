import test_tabs { css, open_blank_tab, open_tab, wait }
import ./test_helpers/page { walk, walk_quickest_route }
import ./test_helpers/places { army, luggage, river, trees }

with test_tabs

test "the herd sets out from the first waterhole" {
  tab = open_tab("/")
  expect tab.attribute(css(".herd"), "style") == "transform: translate(118px, 457px);"
}

test "near waterholes show their subjects, and distant ones only samples" {
  tab = open_tab("/")
  expect tab.texts(css(".pool .title")) == ["Trees", "Luggage", "Dogs", "Rivers"]
  expect tab.texts(css("#pool-4 .sample")) == ["galleon", "ferry", "canoe"]
  expect tab.attribute(css("#pool-4"), "aria-label") == "galleon, ferry, canoe: 6 days left"
  expect not tab.screen().contains("Ships")
}

test "the map gives each pool's water and each trail's length" {
  tab = open_tab("/")
  expect tab.texts(css(".pool .left"))[..3] == ["2 days left", "3 days left", "1 day left"]
  expect tab.texts(css("#pool-8 .left")) == ["never dries"]
  expect tab.texts(css(".trail .days")).join(" ") == "1 1 2 2 2 2 1 2 3 3 1 2 2"
}

test "a click picks a waterhole, and the herd walks to its bank" {
  set_time_limit(2m)
  tab = open_tab("/")
  tab.click(css("#pool-2"))
  tab.type("A word that belongs to both", "bark")
  tab.click("Walk")
  expect tab.attribute(css(".herd"), "style") == "transform: translate(364px, 561px);"
}

test "the water that's drawn shrinks to nothing as a pool dries" {
  set_time_limit(2m)
  tab = open_tab("/")
  water = css("#pool-{trees} .water")
  expect tab.attribute(water, "style") == "transform: scale(0.7);"
  walk(tab, luggage, "trunk")
  expect tab.attribute(water, "style") == "transform: scale(0.64);"
  walk(tab, army, "kit")
  expect tab.attribute(water, "style") == "transform: scale(0);"
}

test "the page fits a phone, where the map keeps the herd in view" {
  set_time_limit(2m)
  tab = open_blank_tab()
  tab.resize(360, 740)
  tab.visit("/")
  walk_quickest_route(tab)
  wait(3s)
  expect not tab.overflows_horizontally(css("html"))
  pool = tab.bounding_box(css("#pool-{river}"))
  expect 0.0 <= pool.x and pool.x + pool.width <= 360.0 and pool.width > 60.0
}

test "random clicks, typing and reloads never break the page" {
  set_time_limit(2m)
  open_tab("/").run_random_steps(60)
}
