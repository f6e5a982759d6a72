import random
import test_tabs { css, open_blank_tab, open_tab }
import ./test_helpers/drawn { draw_land, draw_move, make_move }
import ./test_helpers/page {
  army, dogs, farms, guess, luggage, river, ships, text_of, trees, walk, walk_quickest_route,
}

test "after any move in any land, a game comes back from its saved text as it was left" (
  seed: u32,
) {
  var rng = random.new(seed)
  id = draw_land(edit rng)
  var game = Game(generate(id))
  for _ in 0..rng.below(16) { make_move(edit game, draw_move(game, edit rng)) }

  back = json.decode<Bookmark>(json.encode(Bookmark(id, game))).resume()
  expect back == game
}

test "a save that's already in someone's browser still loads" with test_tabs {
  tab = open_tab("/")
  tab.store(
    :local,
    "journey",
    `{"land":{"season":"drought","number":321},"crossings":[{"to":2,"word":"basket"},{"to":4,"word":"bark"}],"named":[1,2,15,0,4,9],"was_helped":true}`,
  )
  tab.reload()
  expect text_of(tab, "#atlas") == "The great drought, land 321"
  expect text_of(tab, ".pool .title") == "Sports | Computers | Dogs | Trees | Mail | Rivers"
  for (place, word) in [(7, "cone"), (10, "diamond"), (13, "contract"), (15, "bar")] {
    walk(tab, place, word)
  }

  expect tab.is_visible("The river, in 8 days")
  expect text_of(tab, ".earned") == "Reached the river | By the quickest route"
}

test "a saved hint with no trail is the first crossing of the quickest route, as it used to be" (
  seed: u32,
) {
  var rng = random.new(seed)
  id = draw_land(edit rng)
  var game = Game(generate(id))
  for _ in 0..rng.below(8) { make_move(edit game, draw_move(game, edit rng)) }

  old_save = Bookmark { ..Bookmark(id, game), was_helped: true, hint: :answer, hint_to: none }
  way_on = if game.journey.stage() == :walking { game.journey.way_on() } else { none }
  expect old_save.resume().hint?.plan == way_on
}

test "a riddle that was saved with no trail opens as it was left, and goes on" with test_tabs {
  tab = open_blank_tab()
  tab.store(
    :local,
    each("journey/early/1", "journey"),
    `{"land":{"season":"early","number":1},"crossings":[],"named":[1,2,8,0],"was_helped":true,"hint":"riddle"}`,
  )
  tab.visit("/")
  expect text_of(tab, "#remark")
    == "Here: an evergreen for hedges There: what a hat is carried in B _ _"
  tab.click("Hint: the word")
  expect text_of(tab, "#remark") == "Ah, I have it. The word is BOX."
}

test "a saved hint keeps to its trail, and is dropped if there's no such trail" with test_tabs {
  tab = open_blank_tab()
  to = each(dogs, trees, army, -1, 99)
  tab.store(:local, "journey/early/1", `{"was_helped":true,"hint":"answer","hint_to":` + "{to}}")
  tab.visit("/")
  expect (text_of(tab, "#remark") == "Ah, I have it. The word is BARK.") == (to == dogs)
  expect tab.count(css(".trail.hinted")) == if to == dogs { 1 } else { 0 }
  walk_quickest_route(tab)
  expect text_of(tab, ".earned") == "Reached the river | By the quickest route"
}

test "two tabs play one journey, and a hint in either costs the star" with test_tabs {
  (first, second) = (open_tab("/"), open_tab("/"))
  walk(first, luggage, "trunk")
  walk(second, army, "kit")
  second.click(css("#hint"))
  walk(first, farms, "field")
  walk(first, river, "fork")
  for tab in [first, second, open_tab("/")] {
    expect text_of(tab, ".journal h3") == "TRUNK | KIT | FIELD | FORK"
    expect text_of(tab, ".earned") == "Reached the river | By the quickest route"
  }
}

test "a journey goes on if its save is erased or damaged meanwhile" with test_tabs {
  tab = open_tab("/")
  walk(tab, luggage, "trunk")
  tab.store(:local, each("journey/early/1", "land", "journey"), each(none, some("nonsense")))
  walk(tab, army, "kit")
  tab.reload()
  expect text_of(tab, ".journal h3") == "TRUNK | KIT"
}

test "a tab that was left open doesn't wipe out the journey that went on in another"
    with test_tabs {
  (forgotten, played) = (open_tab("/"), open_tab("/"))
  walk_quickest_route(played)
  played.click("Harder")
  played.close()
  forgotten.click(css("#hint"))
  forgotten.reload()
  expect text_of(forgotten, "#atlas") == "The dry months, land 1"
}

test "a tab that slept through another's moves catches up when it's shown" with test_tabs {
  tab = open_tab("/")
  tab.hide()
  key = each("journey/early/1", "journey")
  tab.store(:local, key, `{"crossings":[{"to":1,"word":"trunk"}]}`, is_heard: false)
  tab.show()
  expect text_of(tab, ".journal h3") == "TRUNK"
}

test "a move that couldn't be saved isn't undone by a look at another tab" with test_tabs {
  tab = open_tab("/")
  walk(tab, luggage, "trunk")
  tab.set_storage_full(true)
  walk(tab, army, "kit")
  tab.hide()
  tab.show()
  expect text_of(tab, ".journal h3") == "TRUNK | KIT"
}

test "a reload keeps the day, the spent words, the guesses, the hint's cost and the land"
    with test_tabs {
  tab = open_tab("/")
  tab.click(css("#hint"))
  tab.reload()
  walk(tab, luggage, "trunk")
  tab.reload()
  guess(tab, ships, "boats")
  tab.reload()
  expect text_of(tab, "#day") == "Day 1" and text_of(tab, "#pool-{ships} .title") == "Ships"
  walk(tab, trees, "trunk")
  expect text_of(tab, "#word-mistake") == "TRUNK is spent. Each word works once."

  for (place, word) in [(army, "kit"), (farms, "field"), (river, "fork")] { walk(tab, place, word) }
  expect text_of(tab, ".earned") == "Reached the river | By the quickest route"
  tab.click("Next land")
  tab.reload()
  expect text_of(tab, "#atlas") == "After the rains, land 2"
}

test "a save that's damaged or breaks the rules starts afresh" with test_tabs {
  tab = open_tab("/")
  tab.store(
    :local,
    each("journey/early/1", "journey"),
    each(
      "nonsense",
      `{"land":{"number":0}}`,
      `{"crossings":[{"to":1,"word":"trunk"},{"to":0,"word":"trunk"}]}`,
      `{"crossings":[{"to":99,"word":"trunk"}]}`,
      `{"named":[-1,99]}`,
      `{"hint":"answer","was_helped":false}`,
    ),
  )
  tab.reload()
  expect text_of(tab, "#day") == "Day 0" and tab.is_visible("Hint: which way?")
  expect text_of(tab, ".pool .title") == "Trees | Luggage | Dogs | Rivers"
}
