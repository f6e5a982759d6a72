// Tabs that play one game, and catch up after sleeping or missing a save.
import test_tabs { css, open_tab }
import ./test_helpers/page {
  go_to, pick, text_of, total, walk, walk_along, walk_quickest_route, walk_slow_route,
}
import ./test_helpers/places { army, farms, luggage, luggage_in_land_2, river }

with test_tabs

test "two tabs play one journey, and a hint in either costs the star" {
  (first, second) = (open_tab("/"), open_tab("/"))
  walk(first, luggage, "trunk")
  walk(second, army, "kit")
  second.click(css("#hint"))
  walk(first, farms, "field")
  walk(first, river, "fork")
  for tab in [first, second, open_tab("/")] {
    expect text_of(tab, ".journal h3") == "TRUNK | KIT | FIELD | FORK"
    expect text_of(tab, ".earned") == "Reached the river | By the quickest route"
  }
}

test "a tab that was left open doesn't wipe out the journey that went on in another" {
  (forgotten, played) = (open_tab("/"), open_tab("/"))
  walk_quickest_route(played)
  played.click("Harder")
  played.close()
  forgotten.click(css("#hint"))
  forgotten.reload()
  expect text_of(forgotten, "#atlas") == "The dry months, land 1"
}

// This tries the key of an old save, "journey", as well.
test "a tab that slept through another's moves catches up when it's shown" {
  tab = open_tab("/")
  tab.hide()
  key = each("journey/early/1", "journey")
  tab.store(:local, key, `{"crossings":[{"to":1,"word":"trunk"}]}`, is_heard: false)
  tab.show()
  expect text_of(tab, ".journal h3") == "TRUNK"
}

test "a tab that slept wakes in the land that the other went on to, and they share the record" {
  (first, second) = (open_tab("/"), open_tab("/"))
  second.hide()
  walk_quickest_route(first)
  go_to(first, 2)
  walk(first, luggage_in_land_2, "kit")
  second.show()
  expect text_of(second, "#atlas") == "After the rains, land 2"
  expect text_of(second, "#day") == "Day 1"

  walk_along(second, [(3, "chest"), (6, "file"), (river, "stream")])
  for tab in [first, second] {
    expect tab.is_visible("The river, in 6 days")
    tab.click(css("#atlas"))
    expect total(tab) == "2 of 500 lands, 6 stars"
  }
}

test "a tab that was frozen, and heard nothing, wakes to the whole record" {
  (played, frozen) = (open_tab("/"), open_tab("/", browser: "other"))
  walk_quickest_route(played)
  go_to(played, 2)
  walk(played, luggage_in_land_2, "kit")
  frozen.hide()
  for key in played.stored_keys(:local) {
    frozen.store(:local, key, played.stored(:local, key), is_heard: false)
  }

  frozen.show()
  expect text_of(frozen, "#atlas") == "After the rains, land 2"
  expect text_of(frozen, ".journal h3") == "KIT"
  frozen.click(css("#atlas"))
  expect total(frozen) == "1 of 500 lands, 3 stars"
}

test "a tab that has missed a save still finds that land as it was left" {
  tab = open_tab("/")
  tab.store(:local, "journey/early/2", `{"crossings":[{"to":1,"word":"kit"}]}`, is_heard: false)
  go_to(tab, 2)
  expect text_of(tab, ".journal h3") == "KIT"
}

test "a tab that has missed a best doesn't save a worse one over it" {
  tab = open_tab("/")
  tab.store(:local, "best/early/1", `{"stars":3,"days":7}`, is_heard: false)
  walk_slow_route(tab)
  expect text_of(tab, ".best > *") == "Your best here: 3 stars, in 7 days."
  tab.reload()
  expect text_of(tab, "#best") == "Your best here: 3 stars, in 7 days."
}

test "a word that was given in another tab costs the star, even if this tab missed it" {
  tab = open_tab("/")
  tab.store(:local, "given/early/1", `["box"]`, is_heard: false)
  walk_quickest_route(tab, first_word: "box")
  expect tab.count(css(".earned")) == 2
  expect text_of(tab, "#best") == "Your best here: 2 stars, in 7 days."
}

test "a look at another tab leaves a half-typed word alone" {
  tab = open_tab("/")
  walk(tab, luggage, "trunk")
  pick(tab, army)
  tab.type(css("#word"), "ki")
  tab.hide()
  tab.show()
  expect tab.value(css("#word")) == "ki"
}
