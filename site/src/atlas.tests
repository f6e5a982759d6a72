import test_tabs { css, open_tab }
import ./player { go_to, guess, luggage, ships, text_of, walk, walk_quickest_route }

with test_tabs

test "a new land starts afresh" {
  tab = open_tab("/")
  walk(tab, luggage, "trunk")
  tab.click(css("#atlas"))
  expect text_of(tab, ".seasons small") == "8 pools | 11 pools | 15 pools"
  expect not tab.has_text(css("dialog"), "gives up")
  tab.click(css("#season-drought"))
  tab.type(css("#land-number"), "500")
  tab.click("Set out")
  expect text_of(tab, "#atlas") == "The great drought, land 500"
  expect tab.count(css(".pool:not(.river)")) == 15 and text_of(tab, "#day") == "Day 0"
}

test "a player who has only guessed so far finds the place named on coming back" {
  tab = open_tab("/")
  guess(tab, ships, "ships")
  go_to(tab, 2)
  go_to(tab, 1)
  expect text_of(tab, "#pool-{ships} .title") == "Ships"
}

test "a bad number, Cancel and the same land all leave the journey alone" {
  tab = open_tab("/")
  walk(tab, luggage, "trunk")
  tab.click(css("#atlas"))
  for number in ["", "0", "501", "ten"] {
    tab.type(css("#land-number"), number)
    expect tab.is_disabled("Set out")
  }

  tab.click("Cancel")
  tab.click(css("#atlas"))
  tab.click("Set out")
  expect text_of(tab, "#day") == "Day 1" and tab.count(css("dialog")) == 0
}

test "the river leads on to the next land, or to a harder season" {
  (button, land) =
    each(("Next land", "After the rains, land 2"), ("Harder", "The dry months, land 1"))
  tab = open_tab("/")
  walk_quickest_route(tab)
  tab.click(button)
  expect text_of(tab, "#atlas") == land and text_of(tab, "#day") == "Day 0"
}
