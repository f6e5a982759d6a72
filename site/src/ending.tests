import test_tabs { css, open_tab }
import ./test_helpers/page {
  go_to, pick, text_of, walk, walk_along, walk_quickest_route, walk_slow_route, walk_to_dry_pool,
}
import ./test_helpers/places { army, dogs, farms, luggage, money, river, ships }

with test_tabs

test "the quickest route with no hint earns three stars" {
  tab = open_tab("/")
  walk_quickest_route(tab)
  expect tab.is_focused(css("h2", text: "The river, in 7 days"))
  expect tab.count(css(".earned")) == 3
  expect text_of(tab, ".journal h3") == "TRUNK | KIT | FIELD | FORK"
  expect tab.texts(css(".journal p"))[2..4]
    == ["Luggage: a pouch for shaving things", "The army: a recruit's equipment"]
  pick(tab, farms)
  expect tab.count(css("#word")) == 0 and tab.count(css("#hint")) == 0
}

test "a slower route loses a star" {
  tab = open_tab("/")
  walk_along(tab, [(dogs, "bark"), (ships, "dock"), (farms, "steer"), (river, "run")])

  expect tab.is_visible("The river, in 8 days") and tab.is_visible("It can be done in 7 days.")
  expect text_of(tab, ".earned") == "Reached the river | Without a hint"
}

test "a hint loses a star, which can be won back by starting over" {
  tab = open_tab("/")
  tab.click(css("#hint"))
  walk_quickest_route(tab)
  expect text_of(tab, ".earned") == "Reached the river | By the quickest route"
  tab.click("Start over")
  walk_quickest_route(tab)
  expect tab.count(css(".earned")) == 3
}

test "a herd is warned of a dry pool, is stranded there, and starts over with what it learned" {
  tab = open_tab("/")
  walk(tab, luggage, "trunk")
  walk(tab, ships, "hold")
  pick(tab, money)
  expect text_of(tab, ".alert") == "That pool will be dry. The herd would be stranded."
  tab.type("A word that belongs to both", "float")
  tab.click("Walk anyway")
  expect tab.is_visible("The herd is stranded") and tab.count(css(".earned")) == 0

  tab.click("Start over")
  expect text_of(tab, "#day") == "Day 0" and tab.count(css(".pool.dry, .journal li, .walked")) == 0
  expect text_of(tab, ".pool .title") == "Trees | Luggage | Dogs | Ships | Money | Rivers"
  walk(tab, luggage, "trunk")
  expect text_of(tab, "#day") == "Day 1"
}

test "a best is replaced by more stars or fewer days, and stars never add up" {
  tab = open_tab("/")
  walk_slow_route(tab)
  expect text_of(tab, ".best > *") == "A new best! | Your best here: 2 stars, in 8 days."
  tab.click("Start over")
  tab.click(css("#hint"))
  walk_quickest_route(tab)
  expect text_of(tab, ".best > *") == "A new best! | Your best here: 2 stars, in 7 days."
  tab.click("Start over")
  walk_slow_route(tab)
  expect text_of(tab, ".best > *") == "Your best here: 2 stars, in 7 days."
  tab.click("Start over")
  walk_quickest_route(tab)
  expect text_of(tab, ".best > *") == "A new best! | Your best here: 3 stars, in 7 days."
}

test "neither a tie nor a later visit is a new best" {
  tab = open_tab("/")
  for expected in ["A new best! | ", ""] {
    tab.click(css("#hint"))
    walk_slow_route(tab)
    expect text_of(tab, ".best > *") == "{expected}Your best here: 1 star, in 8 days."
    go_to(tab, 2)
    go_to(tab, 1)
    expect text_of(tab, ".best > *") == "Your best here: 1 star, in 8 days."
    tab.click("Start over")
  }
}

test "a word from a riddle or given outright earns no third star, even after starting over" {
  tab = open_tab("/")
  for _ in 0..each(2, 3) { tab.click(css("#hint")) }
  walk(tab, dogs, "bark")
  tab.click("Start over")
  go_to(tab, 2)
  tab.reload()
  go_to(tab, 1)
  walk_quickest_route(tab, first_word: "box")
  expect text_of(tab, ".earned") == "Reached the river | By the quickest route"
  expect text_of(tab, "#given") == "She gave you BOX."
  expect text_of(tab, "#best") == "Your best here: 2 stars, in 7 days."

  tab.click("Start over")
  walk_quickest_route(tab)
  expect tab.count(css(".earned")) == 3 and tab.count(css("#given")) == 0
}

test "a hint that only shows the way gives no word" {
  tab = open_tab("/")
  tab.click(css("#hint"))
  walk(tab, dogs, "bark")
  tab.click("Start over")
  walk_quickest_route(tab, first_word: "box")
  expect tab.count(css(".earned")) == 3 and tab.count(css("#given")) == 0
}

test "her words are listed in the order walked, and not the order given" {
  tab = open_tab("/")
  walk(tab, luggage, "trunk")
  for _ in 0..3 { tab.click(css("#hint")) }
  expect text_of(tab, "#remark") == "Ah, I have it. The word is CARRIER."
  tab.click("Start over")
  for _ in 0..2 { tab.click(css("#hint")) }
  walk_along(tab, [(luggage, "box"), (army, "carrier"), (farms, "field"), (river, "fork")])

  expect text_of(tab, "#given") == "She gave you BOX, CARRIER."
}

test "a word that she gave in another land costs nothing here" {
  tab = open_tab("/")
  tab.store(:local, "given/early/2", `["kit"]`)
  tab.store(:local, "given/dry/1", `["trunk"]`)
  walk_quickest_route(tab)
  expect tab.count(css(".earned")) == 3
}

test "Start over isn't offered on day 0, even after a hint" {
  tab = open_tab("/")
  expect not tab.is_visible("Start over")
  tab.click(css("#hint"))
  expect not tab.is_visible("Start over")
  walk(tab, luggage, "trunk")
  expect tab.is_visible("Start over")
}

test "the panel says how far the river is, and she greets it" {
  tab = open_tab("/")
  walk_along(tab, [(luggage, "trunk"), (army, "kit"), (farms, "field")])
  pick(tab, river)
  expect text_of(tab, "#outlook") == "2 days to the river"
  walk(tab, river, "fork")
  expect text_of(tab, "#remark") == "FORK! Smell that, little ones? It is the river."
}

test "a stranded herd can't guess or ask, and her memory has the word that stranded it" {
  tab = open_tab("/")
  walk_to_dry_pool(tab)
  expect text_of(tab, "#remark") == "POOL was a good word, but there is only dust here."
  pick(tab, farms)
  expect tab.is_visible("The herd is stranded") and tab.count(css("#guess, #hint")) == 0
  tab.click("Her memory")
  expect text_of(tab, "dialog h3") == "BARK | POOL | SHED"
  expect text_of(tab, "#tally") == "You’ve found 3 of her 532 words."
}
