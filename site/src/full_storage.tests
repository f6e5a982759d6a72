// Moves that the browser won't save. What becomes of their words is in memory.tests.
import test_tabs { css, open_tab }
import ./test_helpers/page { go_to, save_warnings, text_of, walk }
import ./test_helpers/places { army, luggage, luggage_in_land_2 }

with test_tabs

test "the page says when it can't save, and saves every land that's waiting once it can" {
  tab = open_tab("/")
  tab.set_storage_full(true)
  walk(tab, luggage, "trunk")
  go_to(tab, 2)
  expect save_warnings(tab) == 1

  tab.set_storage_full(false)
  walk(tab, luggage_in_land_2, "kit")
  expect save_warnings(tab) == 0
  tab.reload()
  go_to(tab, 1)
  expect text_of(tab, ".journal h3") == "TRUNK"
}

test "the warning outlasts another tab's saves until they've stored all that was waiting" {
  (first, second) = (open_tab("/"), open_tab("/"))
  first.set_storage_full(true)
  for _ in 0..2 { first.click(css("#hint")) }
  first.set_storage_full(false)

  // The first tab follows this journey, but still has the only note that BOX was given.
  second.click(css("#hint"))
  expect save_warnings(first) == 1
  second.click(css("#hint"))
  expect save_warnings(first) == 0
}

test "a move that couldn't be saved isn't undone by a look at another tab" {
  tab = open_tab("/")
  walk(tab, luggage, "trunk")
  tab.set_storage_full(true)
  walk(tab, army, "kit")
  tab.hide()
  tab.show()
  expect text_of(tab, ".journal h3") == "TRUNK | KIT"
}
