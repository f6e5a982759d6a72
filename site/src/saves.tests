import test_tabs { css, open_blank_tab, open_tab, role }
import ./test_helpers/page {
  army, dogs, farms, go_to, guess, houses, luggage, money, pick, river, text_of, tile, total, walk,
  walk_quickest_route, walk_slow_route,
}

with test_tabs

// In land 2, KIT leads from the start to here.
const luggage_in_land_2 = 1

test "a land that's put aside keeps its crossings, names, hint and help, and its words to itself" {
  tab = open_tab("/")
  walk(tab, luggage, "trunk")
  guess(tab, houses, "house")
  tab.click(css("#hint"))
  go_to(tab, 2)
  walk(tab, luggage_in_land_2, "kit")
  tab.reload()
  expect text_of(tab, "#atlas") == "After the rains, land 2" and text_of(tab, "#day") == "Day 1"
  tab.click(css("#atlas"))
  expect [tile(tab, 1), tile(tab, 2), tile(tab, 3)] == ["0 under way", "0 under way", "0"]
  expect total(tab) == "0 of 500 lands, 0 stars"

  tab.click(css("#tile-1"))
  expect text_of(tab, "#day") == "Day 1" and text_of(tab, "#pool-{houses} .title") == "Houses"
  expect text_of(tab, "#remark").starts_with("Head for “platoon, sergeant, grenade”.")
  for (place, word) in [(army, "kit"), (farms, "field"), (river, "fork")] { walk(tab, place, word) }
  expect tab.is_visible("The river, in 7 days") and tab.count(css(".earned")) == 2
}

test "a herd is still stranded, or at the river, when you come back" {
  tab = open_tab("/")
  for (place, word) in [(dogs, "bark"), (houses, "shed"), (money, "pool")] {
    walk(tab, place, word)
  }

  go_to(tab, 1, season: :dry)
  go_to(tab, 1)
  expect tab.is_visible("The herd is stranded") and text_of(tab, "#day") == "Day 4"

  tab.click("Start over")
  walk_quickest_route(tab)
  tab.click(each("Next land", "Harder"))
  go_to(tab, 1)
  expect tab.is_visible("The river, in 7 days") and tab.count(css(".earned")) == 3
}

test "a damaged journey restarts only its own land, whose best stays" {
  tab = open_tab("/")
  walk_quickest_route(tab)
  go_to(tab, 2)
  walk(tab, luggage_in_land_2, "kit")
  text = tab.stored(:local, "journey/early/1") else panic("not saved")
  damaged = each(text.replace("trunk", "oak"), Text(text[..30]), text.replace(`"to":1`, `"to":"x"`))
  tab.store(:local, "journey/early/1", damaged, is_heard: false)
  tab.reload()
  expect text_of(tab, "#atlas") == "After the rains, land 2"
  expect text_of(tab, ".journal h3") == "KIT"
  tab.click(css("#atlas"))
  expect tile(tab, 1) == "3" and tile(tab, 2) == "0 under way"
  tab.click(css("#tile-1"))
  expect text_of(tab, "#day") == "Day 0"
  walk_slow_route(tab)
  expect text_of(tab, "#best") == "Your best here: 3 stars, in 7 days."
}

test "an old save becomes its land's journey, and doesn't come back to undo later moves" {
  tab = open_blank_tab()
  tab.store(:local, "journey", `{"crossings":[{"to":1,"word":"trunk"}]}`)
  tab.store(:local, "memory", `{"words":["trunk"]}`)
  tab.visit("/")
  tab.reload()
  walk(tab, army, "kit")
  go_to(tab, 2)
  tab.reload()
  expect text_of(tab, "#atlas") == "After the rains, land 2"
  go_to(tab, 1)
  expect text_of(tab, ".journal h3") == "TRUNK | KIT"
  tab.click("Her memory")
  expect text_of(tab, "dialog h3") == "KIT | TRUNK"
}

test "an old save at the river is its land's best" {
  tab = open_blank_tab()
  tab.store(
    :local,
    "journey",
    `{"land":{"season":"early","number":1},"crossings":[{"to":1,"word":"trunk"},{"to":3,"word":"kit"},{"to":6,"word":"field"},{"to":8,"word":"fork"}],"named":[1,2,8,0,3,6],"was_helped":false}`,
  )
  tab.visit("/")
  expect tab.is_visible("The river, in 7 days")
  expect text_of(tab, ".best > *") == "Your best here: 3 stars, in 7 days."
  tab.click("Start over")
  tab.reload()
  walk_slow_route(tab)
  expect text_of(tab, "#best") == "Your best here: 3 stars, in 7 days."
}

test "the word of a saved hint counts as given, in an old save too" {
  tab = open_blank_tab()
  tab.store(
    :local,
    each("journey", "journey/early/1"),
    `{"land":{"season":"early","number":1},"crossings":[],"named":[1,2,8,0],"was_helped":true,"hint":"riddle"}`,
  )
  tab.visit("/")
  walk(tab, dogs, "bark")
  tab.click("Start over")
  tab.reload()
  walk_quickest_route(tab, first_word: "box")
  expect tab.count(css(".earned")) == 2 and text_of(tab, "#given") == "She gave you BOX."
}

test "a word stays given when the journey or the best beside it is damaged" {
  tab = open_tab("/")
  for _ in 0..2 { tab.click(css("#hint")) }
  walk(tab, dogs, "bark")
  tab.click("Start over")
  tab.store(:local, each("journey/early/1", "best/early/1"), "nonsense", is_heard: false)
  tab.reload()
  walk_quickest_route(tab, first_word: "box")
  expect tab.count(css(".earned")) == 2
}

test "a word that was given in another tab costs the star, even if this tab missed it" {
  tab = open_tab("/")
  tab.store(:local, "given/early/1", `["box"]`, is_heard: false)
  walk_quickest_route(tab, first_word: "box")
  expect tab.count(css(".earned")) == 2
  expect text_of(tab, "#best") == "Your best here: 2 stars, in 7 days."
}

test "a tab that has missed a best doesn't save a worse one over it" {
  tab = open_tab("/")
  tab.store(:local, "best/early/1", `{"stars":3,"days":7}`, is_heard: false)
  walk_slow_route(tab)
  expect text_of(tab, ".best > *") == "Your best here: 3 stars, in 7 days."
  tab.reload()
  expect text_of(tab, "#best") == "Your best here: 3 stars, in 7 days."
}

test "a best that can't be read doesn't stand in the way of a real one" {
  tab = open_blank_tab()
  tab.store(:local, "best/early/1", each("nonsense", `{"stars":4,"days":7}`, `{"stars":3}`))
  tab.visit("/")
  walk_slow_route(tab)
  expect text_of(tab, ".best > *") == "A new best! | Your best here: 2 stars, in 8 days."
}

test "an old save isn't erased while there's no room to move it" {
  tab = open_blank_tab()
  tab.store(:local, "journey", `{"crossings":[{"to":1,"word":"trunk"}]}`)
  tab.set_storage_full(true)
  tab.visit("/")
  tab.reload()
  expect text_of(tab, ".journal h3") == "TRUNK"
}

test "the page says when it can't save, and saves every land that's waiting once it can" {
  warning = "Your changes couldn’t be saved on this device."
  tab = open_tab("/")
  tab.set_storage_full(true)
  walk(tab, luggage, "trunk")
  go_to(tab, 2)
  expect tab.count(role(:alert), showing: warning) == 1

  tab.set_storage_full(false)
  walk(tab, luggage_in_land_2, "kit")
  expect tab.count(role(:alert), showing: warning) == 0
  tab.reload()
  go_to(tab, 1)
  expect text_of(tab, ".journal h3") == "TRUNK"
}

test "the warning outlasts another tab's saves until they've stored all that was waiting" {
  (first, second) = (open_tab("/"), open_tab("/"))
  first.set_storage_full(true)
  for _ in 0..2 { first.click(css("#hint")) }
  first.set_storage_full(false)

  // The first tab follows this journey, but still has the only note that BOX was given.
  second.click(css("#hint"))
  expect first.count(css(".alert.danger")) == 1
  second.click(css("#hint"))
  expect first.count(css(".alert.danger")) == 0
}

test "a tab that has missed a save still finds that land as it was left" {
  tab = open_tab("/")
  tab.store(:local, "journey/early/2", `{"crossings":[{"to":1,"word":"kit"}]}`, is_heard: false)
  go_to(tab, 2)
  expect text_of(tab, ".journal h3") == "KIT"
}

test "a tab that slept wakes in the land that the other went on to, and they share the record" {
  (first, second) = (open_tab("/"), open_tab("/"))
  second.hide()
  walk_quickest_route(first)
  go_to(first, 2)
  walk(first, luggage_in_land_2, "kit")
  second.show()
  expect text_of(second, "#atlas") == "After the rains, land 2"
  expect text_of(second, "#day") == "Day 1"

  for (place, word) in [(3, "chest"), (6, "file"), (river, "stream")] { walk(second, place, word) }
  for tab in [first, second] {
    expect tab.is_visible("The river, in 6 days")
    tab.click(css("#atlas"))
    expect total(tab) == "2 of 500 lands, 6 stars"
  }
}

test "a tab that was frozen, and heard nothing, wakes to the whole record" {
  (played, frozen) = (open_tab("/"), open_tab("/", browser: "other"))
  walk_quickest_route(played)
  go_to(played, 2)
  walk(played, luggage_in_land_2, "kit")
  frozen.hide()
  for key in played.stored_keys(:local) {
    frozen.store(:local, key, played.stored(:local, key), is_heard: false)
  }

  frozen.show()
  expect text_of(frozen, "#atlas") == "After the rains, land 2"
  expect text_of(frozen, ".journal h3") == "KIT"
  frozen.click(css("#atlas"))
  expect total(frozen) == "1 of 500 lands, 3 stars"
}

test "a look at another tab leaves a half-typed word alone" {
  tab = open_tab("/")
  walk(tab, luggage, "trunk")
  pick(tab, army)
  tab.type(css("#word"), "ki")
  tab.hide()
  tab.show()
  expect tab.value(css("#word")) == "ki"
}
