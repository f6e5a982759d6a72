// What older pages saved: a single journey under the key "journey", and hints with no trail.
import json
import test_tabs { css, open_blank_tab, open_tab }
import ./bookmark { Bookmark }
import ./test_helpers/drawn { DrawnGame, wander }
import ./test_helpers/page {
  expect_saved, go_to, text_of, walk, walk_along, walk_quickest_route, walk_slow_route,
}
import ./test_helpers/places { army, dogs }

with test_tabs

test "a save that's already in someone's browser still loads" {
  tab = open_tab("/")
  tab.store(
    :local,
    "journey",
    `{"land":{"season":"drought","number":321},"crossings":[{"to":2,"word":"basket"},{"to":4,"word":"bark"}],"named":[1,2,15,0,4,9],"was_helped":true}`,
  )
  tab.reload()
  expect text_of(tab, "#atlas") == "The great drought, land 321"
  expect text_of(tab, ".pool .title") == "Sports | Computers | Dogs | Trees | Mail | Rivers"
  walk_along(tab, [(7, "cone"), (10, "diamond"), (13, "contract"), (15, "bar")])

  expect tab.is_visible("The river, in 8 days")
  expect text_of(tab, ".earned") == "Reached the river | By the quickest route"
}

test "an old save becomes its land's journey, and doesn't come back to undo later moves" {
  tab = open_blank_tab()
  tab.store(:local, "journey", `{"crossings":[{"to":1,"word":"trunk"}]}`)
  tab.store(:local, "memory", `{"words":["trunk"]}`)
  tab.visit("/")
  tab.reload()
  walk(tab, army, "kit")
  go_to(tab, 2)
  tab.reload()
  expect text_of(tab, "#atlas") == "After the rains, land 2"
  go_to(tab, 1)
  expect text_of(tab, ".journal h3") == "TRUNK | KIT"
  tab.click("Her memory")
  expect text_of(tab, "dialog h3") == "KIT | TRUNK"
}

test "an old save at the river is its land's best" {
  tab = open_blank_tab()
  tab.store(
    :local,
    "journey",
    `{"land":{"season":"early","number":1},"crossings":[{"to":1,"word":"trunk"},{"to":3,"word":"kit"},{"to":6,"word":"field"},{"to":8,"word":"fork"}],"named":[1,2,8,0,3,6],"was_helped":false}`,
  )
  tab.visit("/")
  expect tab.is_visible("The river, in 7 days")
  expect text_of(tab, ".best > *") == "Your best here: 3 stars, in 7 days."
  tab.click("Start over")
  tab.reload()
  walk_slow_route(tab)
  expect text_of(tab, "#best") == "Your best here: 3 stars, in 7 days."
}

test "an old save isn't erased while there's no room to move it" {
  tab = open_blank_tab()
  tab.store(:local, "journey", `{"crossings":[{"to":1,"word":"trunk"}]}`)
  tab.set_storage_full(true)
  tab.visit("/")
  tab.reload()
  expect text_of(tab, ".journal h3") == "TRUNK"
}

test "the word of a saved hint counts as given, in an old save too" {
  tab = open_blank_tab()
  tab.store(
    :local,
    each("journey", "journey/early/1"),
    `{"land":{"season":"early","number":1},"crossings":[],"named":[1,2,8,0],"was_helped":true,"hint":"riddle"}`,
  )
  tab.visit("/")
  walk(tab, dogs, "bark")
  tab.click("Start over")
  tab.reload()
  walk_quickest_route(tab, first_word: "box")
  expect tab.count(css(".earned")) == 2 and text_of(tab, "#given") == "She gave you BOX."
}

test "a riddle that was saved with no trail opens as it was left, and goes on" {
  tab = open_blank_tab()
  tab.store(
    :local,
    each("journey/early/1", "journey"),
    `{"land":{"season":"early","number":1},"crossings":[],"named":[1,2,8,0],"was_helped":true,"hint":"riddle"}`,
  )
  tab.visit("/")
  expect text_of(tab, "#remark")
    == "Here: an evergreen for hedges There: what a hat is carried in B _ _"
  tab.click("Hint: the word")
  expect text_of(tab, "#remark") == "Ah, I have it. The word is BOX."
}

test "an old save in any land takes every tab there, whether it's heard or found on loading" {
  set_time_limit(2m)
  DrawnGame { id, game, .. } = wander(each(0..6), 12)
  is_heard = each(true, false)
  tabs = [open_tab("/"), open_tab("/")]
  tabs[0].store(:local, "journey", json.encode(Bookmark(id, game)), is_heard: is_heard)
  if not is_heard { tabs[0].reload() }

  for tab in tabs {
    expect text_of(tab, "#atlas") == "{id.season.title}, land {id.number}"
    expect text_of(tab, ".journal h3") == game.journey.spent.join(" | ").upper_ascii()
  }

  expect_saved(tabs[0], id, game)
  expect tabs[0].stored(:local, "journey") is none
}
