import test_tabs { BrowserTab, css, open_blank_tab, open_tab }
import ./test_helpers/page {
  go_to, text_of, tile, total, walk, walk_quickest_route, walk_slow_route, walk_to_dry_pool,
}
import ./test_helpers/places { dogs }

with test_tabs

fn numbers_shown(tab: BrowserTab) -> Text {
  numbers = tab.texts(css(".tile b"))
  "{numbers.size}: {numbers[0]} to {numbers[numbers.size - 1]}"
}

test "a tile shows its best's stars, beside the mark of a later journey" {
  tab = open_tab("/")
  walk_slow_route(tab)
  tab.click("Start over")
  walk_to_dry_pool(tab)

  expect tab.is_visible("The herd is stranded") and text_of(tab, "#day") == "Day 4"
  tab.click(css("#atlas"))
  expect tile(tab, 1) == "2 under way" and total(tab) == "1 of 500 lands, 2 stars"
  expect tab.name_of(css("#tile-1")) == "Land 1, 2 stars, under way"
  tab.click("Cancel")

  tab.click("Start over")
  walk_quickest_route(tab)
  tab.click(css("#atlas"))
  expect tile(tab, 1) == "3" and total(tab) == "1 of 500 lands, 3 stars"
}

test "each season has its own tiles and total" {
  tab = open_tab("/")
  for (land, stars) in [("dry/1", 2), ("dry/500", 3), ("drought/2", 1)] {
    tab.store(:local, "best/{land}", `{"stars":N,"days":9}`.replace("N", "{stars}"))
  }

  tab.click(css("#atlas"))
  expect text_of(tab, ".total")
    == "0 of 500 lands, 0 stars | 2 of 500 lands, 5 stars | 1 of 500 lands, 1 star"
  expect tile(tab, 1) == "0"
  tab.click(css("#season-dry"))
  expect tile(tab, 1) == "2" and tile(tab, 2) == "0"
  tab.click(css("#tile-2"))
  expect text_of(tab, "#atlas") == "The dry months, land 2" and tab.count(css("dialog")) == 0
}

test "neither a visit nor a given word alone puts a land under way" {
  tab = open_tab("/")
  for _ in 0..2 { tab.click(css("#hint")) }
  walk(tab, dogs, "bark")
  tab.click("Start over")
  go_to(tab, 2)
  go_to(tab, 3)
  tab.click(css("#atlas"))
  expect [tile(tab, 1), tile(tab, 2), tile(tab, 3)] == ["0", "0", "0"]
}

test "the tiles open at the current land's number, in whichever season is chosen" {
  (number, shown) = each((20, "20: 1 to 20"), (21, "20: 21 to 40"), (500, "20: 481 to 500"))
  tab = open_tab("/")
  go_to(tab, number)
  tab.click(css("#atlas"))
  expect numbers_shown(tab) == shown
  expect text_of(tab, ".tile[aria-current='true'] b") == "{number}"
  tab.click("Later lands")
  tab.click(css("#season-drought"))
  expect numbers_shown(tab) == shown and tab.count(css(".tile[aria-current='true']")) == 0
}

test "the keyboard goes round the groups, and picks a tile" {
  tab = open_tab("/")
  tab.press_in(css("#atlas"), "enter")
  tab.press_in("Earlier lands", "enter")
  expect numbers_shown(tab) == "20: 481 to 500"
  expect text_of(tab, "#lands-shown") == "After the rains: Lands 481 to 500"
  tab.press_in("Later lands", "enter")
  expect numbers_shown(tab) == "20: 1 to 20" and tab.is_focused("Later lands")
  tab.type("Lands shown", "Lands 241 to 260")
  tab.focus("Later lands")
  for key in ["tab", "tab", "enter"] { tab.press(key) }
  expect text_of(tab, "#atlas") == "After the rains, land 242"
}

test "Enter in the number field goes to that number, and not to a tile" {
  tab = open_tab("/")
  tab.click(css("#atlas"))
  tab.type(css("#land-number"), "77")
  tab.press("enter")
  expect text_of(tab, "#atlas") == "After the rains, land 77"
}

test "the record fits a small phone, with tiles that a finger can press" {
  set_time_limit(2m)
  tab = open_blank_tab()
  width = each(320, 360)
  tab.resize(width, 640)
  for number in [1, 2] {
    tab.store(:local, "journey/early/{number}", `{"was_helped":true}`)
  }

  tab.visit("/")
  tab.click(css("#atlas"))
  expect not tab.overflows_horizontally(css("dialog"))
  for box in tab.bounding_boxes(css(".tile")) {
    expect 0.0 <= box.x and box.x + box.width <= F64(width)
    expect box.width >= 44.0 and box.height >= 44.0
  }

  marks = tab.bounding_boxes(css(".tile small"))
  expect marks[0].x + marks[0].width <= marks[1].x
}
