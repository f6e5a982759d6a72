// Moves that the browser won't save. What becomes of their words is in memory.tests.
import test_tabs { css, open_tab }
import ./test_helpers/page { ask, go_to, guess, pick, save_warnings, text_of, walk }
import ./test_helpers/places { army, dogs, farms, houses, luggage, luggage_in_land_2, ships }

with test_tabs

test "the page says when it can't save, and saves every land that's waiting once it can" {
  tab = open_tab("/")
  tab.set_storage_full(true)
  walk(tab, luggage, "trunk")
  go_to(tab, 2)
  expect save_warnings(tab) == 1

  tab.set_storage_full(false)
  walk(tab, luggage_in_land_2, "kit")
  expect save_warnings(tab) == 0
  tab.reload()
  go_to(tab, 1)
  expect text_of(tab, ".journal h3") == "TRUNK"
}

test "the warning outlasts another tab's saves until they've stored all that was waiting" {
  (first, second) = (open_tab("/"), open_tab("/"))
  first.set_storage_full(true)
  for _ in 0..2 { first.click(css("#hint")) }
  first.set_storage_full(false)

  // The first tab follows this journey, but still has the only note that BOX was given.
  second.click(css("#hint"))
  expect save_warnings(first) == 1
  second.click(css("#hint"))
  expect save_warnings(first) == 0
}

test "a move that couldn't be saved isn't undone by a look at another tab" {
  tab = open_tab("/")
  walk(tab, luggage, "trunk")
  tab.set_storage_full(true)
  walk(tab, army, "kit")
  tab.hide()
  tab.show()
  expect text_of(tab, ".journal h3") == "TRUNK | KIT"
}

test "a wrong word, a wrong guess and a closed trail don't try again, but a right guess does" {
  tab = open_tab("/")
  tab.set_storage_full(true)
  walk(tab, dogs, "bark")
  tab.set_storage_full(false)
  walk(tab, ships, "oak")
  expect save_warnings(tab) == 1
  guess(tab, farms, "cars")
  expect save_warnings(tab) == 1
  pick(tab, houses)
  expect ask(tab, "which way?")
    == "I know no way to the river in time by “attic, chimney, hallway”."
  expect save_warnings(tab) == 1

  guess(tab, farms, "farm")
  expect save_warnings(tab) == 0
  tab.reload()
  expect text_of(tab, ".journal h3") == "BARK"
}

test "a land that was refused is written with the next move, even if its warning has gone" {
  tab = open_tab("/")
  walk(tab, luggage, "trunk")
  tab.set_storage_full(true)
  go_to(tab, 2)
  go_to(tab, 1)
  expect save_warnings(tab) == 1

  // Nothing was done in land 2, so a reload would lose nothing.
  tab.hide()
  tab.show()
  expect save_warnings(tab) == 0 and tab.stored(:local, "journey/early/2") is none
  tab.set_storage_full(false)
  walk(tab, army, "kit")
  expect tab.stored(:local, "journey/early/2") is not none
}
