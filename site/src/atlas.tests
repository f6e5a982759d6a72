import test_tabs { css, open_tab }
import ./player { guess, luggage, ships, text_of, walk, walk_quickest_route }

with test_tabs

test "another land starts afresh" {
  tab = open_tab("/")
  walk(tab, luggage, "trunk")
  tab.click(css("#atlas"))
  expect text_of(tab, ".seasons small") == "8 pools | 11 pools | 15 pools"
  expect tab.is_visible("Going to another land gives up the journey that you’re on.")
  tab.click(css("#season-drought"))
  tab.type(css("#land-number"), "500")
  tab.click("Set out")
  expect text_of(tab, "#atlas") == "The great drought, land 500"
  expect tab.count(css(".pool:not(.river)")) == 15 and text_of(tab, "#day") == "Day 0"
}

test "a player who has only guessed so far is warned before leaving too" {
  tab = open_tab("/")
  guess(tab, ships, "ships")
  tab.click(css("#atlas"))
  expect text_of(tab, "dialog p") == "Going to another land gives up the journey that you’re on."
}

test "a bad number, Cancel and the same land all leave the journey alone" {
  tab = open_tab("/")
  walk(tab, luggage, "trunk")
  tab.click(css("#atlas"))
  for number in ["", "0", "501", "ten"] {
    tab.type(css("#land-number"), number)
    expect tab.is_disabled("Set out")
  }

  tab.click("Cancel")
  tab.click(css("#atlas"))
  tab.click("Set out")
  expect text_of(tab, "#day") == "Day 1" and tab.count(css("dialog")) == 0
}

test "the river leads on to the next land, or to a harder season" {
  (button, land) =
    each(("Next land", "After the rains, land 2"), ("Harder", "The dry months, land 1"))
  tab = open_tab("/")
  walk_quickest_route(tab)
  tab.click(button)
  expect text_of(tab, "#atlas") == land and text_of(tab, "#day") == "Day 0"
}
