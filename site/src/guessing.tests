import test_tabs { css, open_tab }
import ./player { guess, luggage, ships, text_of, walk }

with test_tabs

test "a distant waterhole shows samples until its own subject is guessed" {
  tab = open_tab("/")
  guess(tab, ships, "farms")
  expect text_of(tab, "#guess-mistake") == "“farms” stirs no memory. Try another name."
  expect text_of(tab, ".pool .title") == "Trees | Luggage | Dogs | Rivers"

  guess(tab, ships, "Boats")
  expect text_of(tab, ".pool .title") == "Trees | Luggage | Dogs | Ships | Rivers"
  expect text_of(tab, "#remark") == "Ships, of course! It all comes back to me."
  expect text_of(tab, "#day") == "Day 0" and tab.is_focused("All trails")
}

test "naming a neighbor shows how its words begin" {
  tab = open_tab("/")
  walk(tab, luggage, "trunk")
  guess(tab, ships, "ship")
  expect text_of(tab, ".footprints li") == "C _ _ _ _ | C _ _ _ _ _ _ | H _ _ _ | H _ _ _"
  expect tab.is_focused("A word that belongs to both")
}
