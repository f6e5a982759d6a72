import random
import test_tabs { BrowserTab, css, open_blank_tab, open_tab }
import ./bookmark { Bookmark }
import ./game { Game }
import ./generator { generate }
import ./seasons { LandId }
import ./terrain { Crossing }
import ./test_helpers/drawn { draw_move, make_move }
import ./test_helpers/page {
  go_to, guess, make_move_on_page, save_warnings, text_of, walk, walk_along,
}
import ./test_helpers/places { dogs, farms, luggage, river, ships }

with test_tabs

fn expect_memory(tab: BrowserTab, words: [Text]) {
  tab.click("Her memory")
  expect tab.texts(css("dialog h3")) == words.map(word => word.upper_ascii()).sorted()
  expect text_of(tab, "#tally") == "You’ve found {words.size} of her 532 words."
  tab.click("Close")
}

fn cross_with_storage_full(tab: BrowserTab) {
  tab.set_storage_full(true)
  walk(tab, luggage, "trunk")
  tab.set_storage_full(false)
}

test "her memory begins empty, and counts only the words that can be crossed on" {
  tab = open_tab("/")
  tab.click("Her memory")
  expect text_of(tab, "#tally") == "You’ve found 0 of her 532 words."
}

test "a refused word isn't remembered" {
  tab = open_tab("/")
  walk(tab, luggage, "bark")
  tab.click("Her memory")
  expect text_of(tab, "#tally") == "You’ve found 0 of her 532 words."
}

test "words from two tabs are all kept, once each, with every meaning" {
  (first, second) = (open_tab("/"), open_tab("/"))
  walk(first, luggage, "trunk")
  second.click("Start over")
  walk(second, dogs, "bark")
  first.click("Start over")
  walk(first, luggage, "TRUNK")
  first.reload()
  first.click("Her memory")
  expect text_of(first, "#tally") == "You’ve found 2 of her 532 words."
  expect text_of(first, "dialog h3") == "BARK | TRUNK"
  expect text_of(first, "article:first-of-type p")
    == "Trees: a rough outer coat | Dogs: a sharp, loud cry | Ships: a craft with three masts"
}

test "a word that couldn't be saved is added to another tab's, once there's room" {
  (first, second) = (open_tab("/"), open_tab("/"))
  cross_with_storage_full(first)
  walk(second, dogs, "bark")
  walk_along(first, [(ships, "dock"), (farms, "yard"), (river, "fork")])

  for tab in [first, second] {
    expect_memory(tab, ["bark", "dock", "fork", "trunk", "yard"])
    expect save_warnings(tab) == 0
    tab.reload()
    expect_memory(tab, ["bark", "dock", "fork", "trunk", "yard"])
  }
}

test "a word that couldn't be saved is saved with the next move, of any kind" {
  tab = open_tab("/")
  cross_with_storage_full(tab)
  match each("hint", "guess", "start over", "land") {
    "hint" => tab.click(css("#hint"))
    "guess" => guess(tab, farms, "farm")
    "start over" => tab.click("Start over")
    else => go_to(tab, 2)
  }

  expect save_warnings(tab) == 0
  tab.reload()
  expect_memory(tab, ["trunk"])
}

test "there's one warning for as long as a word is unsaved, whichever tab then saves it" {
  (first, second) = (open_tab("/"), open_tab("/"))
  cross_with_storage_full(first)
  expect save_warnings(first) == 1
  walk(second, dogs, "bark")
  second.click("Start over")
  expect save_warnings(first) == 1 and save_warnings(second) == 0
  walk(second, luggage, "trunk")
  expect save_warnings(first) == 0
}

test "a memory that an older page saved opens, and is added to in the same form" {
  tab = open_blank_tab()
  tab.store(:local, "memory", `{"words":["seal","monarch","bark"]}`)
  tab.visit("/")
  expect_memory(tab, ["bark", "seal"])
  walk(tab, luggage, "trunk")
  expect tab.stored(:local, "memory") == `{"words":["seal","monarch","bark","trunk"]}`
}

test "a tab that has missed a saved word doesn't save over it" {
  tab = open_tab("/")
  cross_with_storage_full(tab)
  tab.store(:local, "memory", `{"words":["seal"]}`, is_heard: false)
  tab.click(css("#hint"))
  tab.reload()
  expect_memory(tab, ["seal", "trunk"])
}

test "a damaged memory starts again from nothing, unless a tab that knows its words saves first" {
  tab = open_tab("/")
  walk(tab, luggage, "trunk")
  tab.store(:local, "memory", each(some(`{"words":["tru`), some(`{"words":7}`), none))
  saves_first = each(false, true)
  if saves_first { tab.click(css("#hint")) }
  tab.reload()
  expect_memory(tab, if saves_first { ["trunk"] } else { [] })
  expect save_warnings(tab) == 0
}

// Tabs that can't save drift apart, so each move is drawn for the game that its own tab shows.
fn shown_game(tab: BrowserTab) -> Game {
  number = text_of(tab, "#atlas").trim_prefix("After the rains, land ").to_int()
  land = generate(LandId { number: number else panic("no land is named") })
  titles = land.terrain.waterholes.map(hole => hole.subject.title)
  stops =
    tab.texts(css(".journal p:last-child b")).filter_map(it => titles.find(it.trim_suffix(":")))
  words = tab.texts(css(".journal h3"))
  Bookmark {
    crossings: List.filled_by(words.size, i => Crossing {
      to: stops[i],
      word: words[i].lower_ascii(),
    }),
    named: tab.texts(css(".pool .title")).filter_map(title => titles.find(title)),
  }.resume_in(land)
}

test "a saved move saves every word of its tab and loses no other's, however storage has failed" {
  set_time_limit(5m)
  var rng = random.new(each(0..4))
  tabs = [open_tab("/"), open_tab("/")]
  var saved = List<Text>(), crossed = List.filled(tabs.size, List<Text>())

  for _ in 0..30 {
    at = rng.below(tabs.size)
    tab = tabs[at]
    has_room = rng.chance(0.6)
    tab.set_storage_full(not has_room)
    var has_moved = false
    match rng.below(10) {
      0 => {
        tab.reload()
        crossed[at] = []
      }
      1 => {
        go_to(tab, if text_of(tab, "#atlas").ends_with("land 1") { 2 } else { 1 })
        has_moved = true
      }
      else => {
        before = shown_game(tab)
        move = draw_move(before, edit rng)
        var after = copy before
        make_move(edit after, move)
        make_move_on_page(tab, move)
        has_moved = after != before
        if has_moved and move is :cross(_, typed) { crossed[at].push(typed.trim().lower_ascii()) }
      }
    }

    if has_moved and has_room {
      saved.extend(crossed[at])
      expect save_warnings(tab) == 0
    }

    for i, shown in tabs {
      expect_memory(shown, Set.of(saved + crossed[i]).keys())
      if crossed[i].any(word => not saved.has(word)) { expect save_warnings(shown) == 1 }
    }
  }

  expect_memory(open_tab("/"), Set.of(saved).keys())
}
