import test_tabs { BrowserTab, css, open_tab, role }
import ./player { dogs, farms, go_to, guess, luggage, river, ships, text_of, walk }

with test_tabs

fn warnings(tab: BrowserTab) -> Int { tab.count(role(:alert), showing: "be saved") }

fn expect_memory(tab: BrowserTab, words: [Text]) {
  tab.click("Her memory")
  expect tab.texts(css("dialog h3")) == words.map(word => word.upper_ascii()).sorted()
  expect text_of(tab, "#tally") == "You’ve found {words.size} of her 532 words."
  tab.click("Close")
}

fn cross_with_storage_full(tab: BrowserTab) {
  tab.set_storage_full(true)
  walk(tab, luggage, "trunk")
  tab.set_storage_full(false)
}

test "her memory begins empty, and counts only the words that can be crossed on" {
  tab = open_tab("/")
  tab.click("Her memory")
  expect text_of(tab, "#tally") == "You’ve found 0 of her 532 words."
}

test "a refused word isn't remembered" {
  tab = open_tab("/")
  walk(tab, luggage, "bark")
  tab.click("Her memory")
  expect text_of(tab, "#tally") == "You’ve found 0 of her 532 words."
}

test "words from two tabs are all kept, once each, with every meaning" {
  (first, second) = (open_tab("/"), open_tab("/"))
  walk(first, luggage, "trunk")
  second.click("Start over")
  walk(second, dogs, "bark")
  first.click("Start over")
  walk(first, luggage, "TRUNK")
  first.reload()
  first.click("Her memory")
  expect text_of(first, "#tally") == "You’ve found 2 of her 532 words."
  expect text_of(first, "dialog h3") == "BARK | TRUNK"
  expect text_of(first, "article:first-of-type p")
    == "Trees: a rough outer coat | Dogs: a sharp, loud cry | Ships: a craft with three masts"
}

test "a word that couldn't be saved is added to another tab's, once there's room" {
  (first, second) = (open_tab("/"), open_tab("/"))
  cross_with_storage_full(first)
  walk(second, dogs, "bark")
  for (place, word) in [(ships, "dock"), (farms, "yard"), (river, "fork")] {
    walk(first, place, word)
  }

  for tab in [first, second] {
    expect_memory(tab, ["bark", "dock", "fork", "trunk", "yard"])
    expect warnings(tab) == 0
    tab.reload()
    expect_memory(tab, ["bark", "dock", "fork", "trunk", "yard"])
  }
}

test "a word that couldn't be saved is saved with the next move, of any kind" {
  tab = open_tab("/")
  cross_with_storage_full(tab)
  match each("hint", "guess", "start over", "land") {
    "hint" => tab.click(css("#hint"))
    "guess" => guess(tab, farms, "farm")
    "start over" => tab.click("Start over")
    else => go_to(tab, 2)
  }

  expect warnings(tab) == 0
  tab.reload()
  expect_memory(tab, ["trunk"])
}

test "there's one warning for as long as a word is unsaved, whichever tab then saves it" {
  (first, second) = (open_tab("/"), open_tab("/"))
  cross_with_storage_full(first)
  expect warnings(first) == 1
  walk(second, dogs, "bark")
  second.click("Start over")
  expect warnings(first) == 1 and warnings(second) == 0
  walk(second, luggage, "trunk")
  expect warnings(first) == 0
}
