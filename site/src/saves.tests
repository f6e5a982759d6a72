// What one tab finds again after a reload or a visit to another land, even if a save is damaged.
import test_tabs { css, open_blank_tab, open_tab }
import ./seasons { Season }
import ./test_helpers/page {
  go_to, guess, text_of, tile, total, walk, walk_along, walk_quickest_route, walk_slow_route,
  walk_to_dry_pool,
}
import ./test_helpers/places {
  army, dogs, farms, houses, luggage, luggage_in_land_2, river, ships, trees,
}

with test_tabs

test "a land that's put aside keeps its crossings, names, hint and help, and its words to itself" {
  tab = open_tab("/")
  walk(tab, luggage, "trunk")
  guess(tab, houses, "house")
  tab.click(css("#hint"))
  go_to(tab, 2)
  walk(tab, luggage_in_land_2, "kit")
  tab.reload()
  expect text_of(tab, "#atlas") == "After the rains, land 2" and text_of(tab, "#day") == "Day 1"
  tab.click(css("#atlas"))
  expect [tile(tab, 1), tile(tab, 2), tile(tab, 3)] == ["0 under way", "0 under way", "0"]
  expect total(tab) == "0 of 500 lands, 0 stars"

  tab.click(css("#tile-1"))
  expect text_of(tab, "#day") == "Day 1" and text_of(tab, "#pool-{houses} .title") == "Houses"
  expect text_of(tab, "#remark").starts_with("Head for “platoon, sergeant, grenade”.")
  walk_along(tab, [(army, "kit"), (farms, "field"), (river, "fork")])
  expect tab.is_visible("The river, in 7 days") and tab.count(css(".earned")) == 2
}

test "a herd is still stranded, or at the river, when you come back" {
  tab = open_tab("/")
  walk_to_dry_pool(tab)

  go_to(tab, 1, season: :dry)
  go_to(tab, 1)
  expect tab.is_visible("The herd is stranded") and text_of(tab, "#day") == "Day 4"

  tab.click("Start over")
  walk_quickest_route(tab)
  tab.click(each("Next land", "Harder"))
  go_to(tab, 1)
  expect tab.is_visible("The river, in 7 days") and tab.count(css(".earned")) == 3
}

test "a damaged journey restarts only its own land, whose best stays" {
  tab = open_tab("/")
  walk_quickest_route(tab)
  go_to(tab, 2)
  walk(tab, luggage_in_land_2, "kit")
  text = tab.stored(:local, "journey/early/1") else panic("not saved")
  damaged = each(text.replace("trunk", "oak"), Text(text[..30]), text.replace(`"to":1`, `"to":"x"`))
  tab.store(:local, "journey/early/1", damaged, is_heard: false)
  tab.reload()
  expect text_of(tab, "#atlas") == "After the rains, land 2"
  expect text_of(tab, ".journal h3") == "KIT"
  tab.click(css("#atlas"))
  expect tile(tab, 1) == "3" and tile(tab, 2) == "0 under way"
  tab.click(css("#tile-1"))
  expect text_of(tab, "#day") == "Day 0"
  walk_slow_route(tab)
  expect text_of(tab, "#best") == "Your best here: 3 stars, in 7 days."
}

test "a word stays given when the journey or the best beside it is damaged" {
  tab = open_tab("/")
  for _ in 0..2 { tab.click(css("#hint")) }
  walk(tab, dogs, "bark")
  tab.click("Start over")
  tab.store(:local, each("journey/early/1", "best/early/1"), "nonsense", is_heard: false)
  tab.reload()
  walk_quickest_route(tab, first_word: "box")
  expect tab.count(css(".earned")) == 2
}

test "a best that can't be read doesn't stand in the way of a real one" {
  tab = open_blank_tab()
  tab.store(:local, "best/early/1", each("nonsense", `{"stars":4,"days":7}`, `{"stars":3}`))
  tab.visit("/")
  walk_slow_route(tab)
  expect text_of(tab, ".best > *") == "A new best! | Your best here: 2 stars, in 8 days."
}

test "a reload keeps the day, the spent words, the guesses, the hint's cost and the land" {
  tab = open_tab("/")
  tab.click(css("#hint"))
  tab.reload()
  walk(tab, luggage, "trunk")
  tab.reload()
  guess(tab, ships, "boats")
  tab.reload()
  expect text_of(tab, "#day") == "Day 1" and text_of(tab, "#pool-{ships} .title") == "Ships"
  walk(tab, trees, "trunk")
  expect text_of(tab, "#word-mistake") == "TRUNK is spent. Each word works once."

  walk_along(tab, [(army, "kit"), (farms, "field"), (river, "fork")])
  expect text_of(tab, ".earned") == "Reached the river | By the quickest route"
  tab.click("Next land")
  tab.reload()
  expect text_of(tab, "#atlas") == "After the rains, land 2"
}

test "a saved hint keeps to its trail, and is dropped if there's no such trail" {
  tab = open_blank_tab()
  to = each(dogs, trees, army, -1, 99)
  tab.store(:local, "journey/early/1", `{"was_helped":true,"hint":"answer","hint_to":` + "{to}}")
  tab.visit("/")
  expect (text_of(tab, "#remark") == "Ah, I have it. The word is BARK.") == (to == dogs)
  expect tab.count(css(".trail.hinted")) == if to == dogs { 1 } else { 0 }
  walk_quickest_route(tab)
  expect text_of(tab, ".earned") == "Reached the river | By the quickest route"
}

// This tries the key of an old save, "journey", as well.
test "a journey goes on if its save is erased or damaged meanwhile" {
  tab = open_tab("/")
  walk(tab, luggage, "trunk")
  tab.store(:local, each("journey/early/1", "land", "journey"), each(none, some("nonsense")))
  walk(tab, army, "kit")
  tab.reload()
  expect text_of(tab, ".journal h3") == "TRUNK | KIT"
}

// This tries the key of an old save, "journey", as well.
test "a save that's damaged or breaks the rules starts afresh" {
  tab = open_tab("/")
  tab.store(
    :local,
    each("journey/early/1", "journey"),
    each(
      "nonsense",
      `{"land":{"number":0}}`,
      `{"crossings":[{"to":1,"word":"trunk"},{"to":0,"word":"trunk"}]}`,
      `{"crossings":[{"to":99,"word":"trunk"}]}`,
      `{"named":[-1,99]}`,
      `{"hint":"answer","was_helped":false}`,
    ),
  )
  tab.reload()
  expect text_of(tab, "#day") == "Day 0" and tab.is_visible("Hint: which way?")
  expect text_of(tab, ".pool .title") == "Trees | Luggage | Dogs | Rivers"
}

test "if the current land can't be read, the page opens in land 1 and loses no journey" {
  tab = open_tab("/")
  walk_quickest_route(tab)
  go_to(tab, 2)
  walk(tab, luggage_in_land_2, "kit")
  tab.store(:local, "land", "nonsense", is_heard: false)
  tab.reload()
  expect text_of(tab, "#atlas") == "After the rains, land 1"
  expect tab.is_visible("The river, in 7 days")
  go_to(tab, 2)
  expect text_of(tab, ".journal h3") == "KIT"
}

test "a key that names no land is neither counted nor erased" {
  keys = ["best/early/0", "best/early/501", "best/wet/1", "best/early/2/x"]
  best = `{"stars":3,"days":7}`
  tab = open_tab("/")
  for key in keys { tab.store(:local, key, best) }
  tab.reload()
  walk(tab, luggage, "trunk")
  tab.click(css("#atlas"))
  for season in Season.all {
    expect total(tab, season: season) == "0 of 500 lands, 0 stars"
  }

  for key in keys { expect tab.stored(:local, key) == best }
}

test "a journey belongs to the land in its key, whichever land its text names" {
  tab = open_tab("/")
  tab.store(
    :local,
    "journey/early/2",
    `{"land":{"season":"dry","number":9},"crossings":[{"to":1,"word":"kit"}]}`,
  )
  tab.reload()
  go_to(tab, 2)
  expect text_of(tab, "#day") == "Day 1" and text_of(tab, ".journal h3") == "KIT"
  go_to(tab, 9, season: :dry)
  expect text_of(tab, "#day") == "Day 0"
}
