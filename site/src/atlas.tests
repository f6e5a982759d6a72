import json
import test_tabs { css, open_tab }
import ./bookmark { Bookmark }
import ./generator { generate }
import ./test_helpers/page {
  go_to, guess, open_tab_in, text_of, walk, walk_along, walk_quickest_route,
}
import ./test_helpers/places { luggage, ships }

with test_tabs

test "a new land starts afresh" {
  tab = open_tab("/")
  walk(tab, luggage, "trunk")
  tab.click(css("#atlas"))
  expect text_of(tab, ".seasons small") == "8 pools | 11 pools | 15 pools"
  expect not tab.has_text(css("dialog"), "gives up")
  tab.click(css("#season-drought"))
  tab.type(css("#land-number"), "500")
  tab.click("Set out")
  expect text_of(tab, "#atlas") == "The great drought, land 500"
  expect tab.count(css(".pool:not(.river)")) == 15 and text_of(tab, "#day") == "Day 0"
}

test "a player who has only guessed so far finds the place named on coming back" {
  tab = open_tab("/")
  guess(tab, ships, "ships")
  go_to(tab, 2)
  go_to(tab, 1)
  expect text_of(tab, "#pool-{ships} .title") == "Ships"
}

test "a bad number, Cancel and the same land all leave the journey alone" {
  tab = open_tab("/")
  walk(tab, luggage, "trunk")
  tab.click(css("#atlas"))
  for number in ["", "0", "501", "ten"] {
    tab.type(css("#land-number"), number)
    expect tab.is_disabled("Set out")
  }

  tab.click("Cancel")
  tab.click(css("#atlas"))
  tab.click("Set out")
  expect text_of(tab, "#day") == "Day 1" and tab.count(css("dialog")) == 0
}

test "the river leads on to the next land, or to a harder season" {
  (button, land) =
    each(("Next land", "After the rains, land 2"), ("Harder", "The dry months, land 1"))
  tab = open_tab("/")
  walk_quickest_route(tab)
  tab.click(button)
  expect text_of(tab, "#atlas") == land and text_of(tab, "#day") == "Day 0"
  expect tab.is_focused(css("h2", text: "Where next?"))
}

test "Next land passes over the lands that have a best, and opens one where it was left" {
  tab = open_tab("/")
  go_to(tab, 3)
  tab.click(css("#hint"))
  hint = text_of(tab, "#remark")
  for number in [1, 2, 500] {
    go_to(tab, number)
    for next in generate(LandId { number }).best.route { walk(tab, next.to, next.word) }
  }

  go_to(tab, each(1, 500))
  tab.click("Next land")
  expect text_of(tab, "#atlas") == "After the rains, land 3" and text_of(tab, "#remark") == hint
  expect tab.is_focused(css("#word"))
}

test "the focus goes into the next land, however that land was left" {
  (button, land) = each(("Next land", "early/2"), ("Harder", "dry/1"))
  id = if button == "Harder" { LandId { season: :dry } } else { LandId { number: 2 } }
  route = generate(id).best.route
  steps = each(1, route.size)
  tab = open_tab("/")
  tab.store(:local, "journey/{land}", json.encode(Bookmark { land: id, crossings: route[..steps] }))
  walk_quickest_route(tab)
  tab.press_in(button, "enter")
  expect tab.count(css(".journal li")) == steps and tab.is_focused(css("aside h2"))
}

test "the hardest season leads on to its next land, and to nothing harder" {
  tab = open_tab_in(LandId { season: :drought, number: 321 })
  walk_along(tab, [
    (2, "basket"), (4, "bark"), (7, "cone"), (10, "diamond"), (13, "contract"), (15, "bar"),
  ])
  expect tab.is_visible("The river, in 8 days") and tab.count(css(".earned")) == 3
  expect tab.is_visible("Start over") and not tab.is_visible("Harder")
  tab.click("Next land")
  expect text_of(tab, "#atlas") == "The great drought, land 322"
}
