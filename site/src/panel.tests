import test_tabs { css, open_tab }
import ./player { dogs, guess, houses, ships, text_of, walk }

with test_tabs

test "hints give the way, then a riddle, then a word that works" {
  tab = open_tab("/")
  tab.click("Hint: which way?")
  expect text_of(tab, "#remark") == "Head for “Luggage”. That way we can reach the river on day 7."
  expect tab.attribute(css(".trail.hinted"), "aria-label") == "Trees to Luggage: 1 day"
  tab.click("Hint: a riddle")
  expect text_of(tab, "#remark")
    == "Here: an evergreen for hedges There: what a hat is carried in B _ _"
  tab.click("Hint: the word")
  expect text_of(tab, "#remark") == "Ah, I have it. The word is BOX."

  tab.type("A word that belongs to both", "box")
  tab.press("enter")
  expect text_of(tab, "#day") == "Day 1"
  expect tab.count(css(".trail.hinted")) == 0 and tab.is_visible("Hint: which way?")
}

test "a hint passes over a dead end, and there's none to give from one" {
  tab = open_tab("/")
  walk(tab, dogs, "bark")
  tab.click(css("#hint"))
  expect text_of(tab, "#remark")
    == "Head for “galleon, ferry, canoe”. That way we can reach the river on day 8."
  walk(tab, houses, "coat")
  expect text_of(tab, "#remark")
    == "COAT brought us to water, but I know no way from here to the river in time."
  expect tab.count(css("#hint")) == 0
}

test "a hint is still there after a reload, and the next one goes further" {
  tab = open_tab("/")
  tab.click("Hint: which way?")
  tab.click("Hint: a riddle")
  riddle = text_of(tab, "#remark")
  tab.reload()
  expect text_of(tab, "#remark") == riddle
  expect tab.attribute(css(".trail.hinted"), "aria-label") == "Trees to Luggage: 1 day"
  tab.click("Hint: the word")
  expect text_of(tab, "#remark") == "Ah, I have it. The word is BOX."
}

test "a riddle is still there after a right guess" {
  tab = open_tab("/")
  walk(tab, dogs, "bark")
  tab.click("Hint: which way?")
  tab.click("Hint: a riddle")
  riddle = text_of(tab, "#remark")
  guess(tab, ships, "ships")
  expect text_of(tab, "#remark") == "Ships, of course! It all comes back to me. {riddle}"
}

test "reading a riddle back doesn't uncover the waterhole that it leads to" {
  tab = open_tab("/")
  tab.store(:local, "journey", `{"land":{"number":23},"crossings":[{"to":1,"word":"cell"}]}`)
  tab.click("Hint: which way?")
  tab.click("Hint: a riddle")
  guess(tab, 3, text_of(tab, "#remark"))
  expect text_of(tab, "#pool-3 .title") == "" and tab.count(css("#pool-3 .sample")) == 3
}
