import test_tabs { open_tab }
import ./player { dogs, luggage, text_of, walk }

with test_tabs

test "her memory begins empty, and counts only the words that can be crossed on" {
  tab = open_tab("/")
  tab.click("Her memory")
  expect text_of(tab, "#tally") == "You’ve found 0 of her 532 words."
}

test "a refused word isn't remembered" {
  tab = open_tab("/")
  walk(tab, luggage, "bark")
  tab.click("Her memory")
  expect text_of(tab, "#tally") == "You’ve found 0 of her 532 words."
}

test "words from two tabs are all kept, once each, with every meaning" {
  (first, second) = (open_tab("/"), open_tab("/"))
  walk(first, luggage, "trunk")
  second.click("Start over")
  walk(second, dogs, "bark")
  first.click("Start over")
  walk(first, luggage, "TRUNK")
  first.reload()
  first.click("Her memory")
  expect text_of(first, "#tally") == "You’ve found 2 of her 532 words."
  expect text_of(first, "dialog h3") == "BARK | TRUNK"
  expect text_of(first, "article:first-of-type p")
    == "Trees: a rough outer coat | Dogs: a sharp, loud cry | Ships: a craft with three masts"
}
