import test_tabs { css, open_tab }
import ./player { army, farms, guess, luggage, river, ships, text_of, trees, walk }

with test_tabs

test "a reload keeps the day, the spent words, the guesses, the hint's cost and the land" {
  tab = open_tab("/")
  tab.click(css("#hint"))
  tab.reload()
  walk(tab, luggage, "trunk")
  tab.reload()
  guess(tab, ships, "boats")
  tab.reload()
  expect text_of(tab, "#day") == "Day 1" and text_of(tab, "#pool-{ships} .title") == "Ships"
  walk(tab, trees, "trunk")
  expect text_of(tab, "#word-mistake") == "TRUNK is spent. Each word works once."

  for (place, word) in [(army, "kit"), (farms, "field"), (river, "fork")] { walk(tab, place, word) }
  expect text_of(tab, ".earned") == "Reached the river | By the quickest route"
  tab.click("Next land")
  tab.reload()
  expect text_of(tab, "#atlas") == "After the rains, land 2"
}

test "a save that's damaged or breaks the rules starts afresh" {
  tab = open_tab("/")
  tab.store(
    :local,
    "journey",
    each(
      "nonsense",
      `{"land":{"number":0}}`,
      `{"crossings":[{"to":1,"word":"trunk"},{"to":0,"word":"trunk"}]}`,
      `{"crossings":[{"to":99,"word":"trunk"}]}`,
      `{"named":[-1,99]}`,
    ),
  )
  tab.reload()
  expect text_of(tab, "#day") == "Day 0"
  expect text_of(tab, ".pool .title") == "Trees | Luggage | Dogs | Rivers"
}
