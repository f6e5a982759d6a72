// The hint button, and what she says to it.
import test_tabs { BrowserTab, css, open_tab }
import ./test_helpers/page {
  ask, go_to, guess, pick, text_of, walk, walk_along, walk_quickest_route, walk_slow_route,
}
import ./test_helpers/places { army, dogs, farms, houses, luggage, money, river, ships }

with test_tabs

const head_for_luggage = "Head for “Luggage”. That way we can reach the river on day 7."
const head_for_dogs = "Head for “Dogs”. That way we can reach the river on day 8."
const bark_riddle = "Here: a rough outer coat There: a sharp, loud cry B _ _ _"

fn ask_for_riddle(tab: BrowserTab, place: Int) {
  pick(tab, place)
  tab.click("Hint: which way?")
  tab.click("Hint: a riddle")
}

fn hinted_trail(tab: BrowserTab) -> Text? { tab.attribute(css(".trail.hinted"), "aria-label") }

test "hints give the way, then a riddle, then a word that works" {
  tab = open_tab("/")
  tab.click("Hint: which way?")
  expect text_of(tab, "#remark") == "Head for “Luggage”. That way we can reach the river on day 7."
  expect tab.attribute(css(".trail.hinted"), "aria-label") == "Trees to Luggage: 1 day"
  tab.click("Hint: a riddle")
  expect text_of(tab, "#remark")
    == "Here: an evergreen for hedges There: what a hat is carried in B _ _"
  tab.click("Hint: the word")
  expect text_of(tab, "#remark") == "Ah, I have it. The word is BOX."

  tab.type("A word that belongs to both", "box")
  tab.press("enter")
  expect text_of(tab, "#day") == "Day 1"
  expect tab.count(css(".trail.hinted")) == 0 and tab.is_visible("Hint: which way?")
}

test "a hint passes over a dead end, and there's none to give from one" {
  tab = open_tab("/")
  walk(tab, dogs, "bark")
  tab.click(css("#hint"))
  expect text_of(tab, "#remark")
    == "Head for “galleon, ferry, canoe”. That way we can reach the river on day 8."
  walk(tab, houses, "coat")
  expect text_of(tab, "#remark")
    == "COAT brought us to water, but I know no way from here to the river in time."
  expect tab.count(css("#hint")) == 0
}

test "a hint is still there after a reload, and the next one goes further" {
  tab = open_tab("/")
  tab.click("Hint: which way?")
  tab.click("Hint: a riddle")
  riddle = text_of(tab, "#remark")
  tab.reload()
  expect text_of(tab, "#remark") == riddle
  expect tab.attribute(css(".trail.hinted"), "aria-label") == "Trees to Luggage: 1 day"
  tab.click("Hint: the word")
  expect text_of(tab, "#remark") == "Ah, I have it. The word is BOX."
}

test "a riddle is still there after a right guess" {
  tab = open_tab("/")
  walk(tab, dogs, "bark")
  tab.click("Hint: which way?")
  tab.click("Hint: a riddle")
  riddle = text_of(tab, "#remark")
  guess(tab, ships, "ships")
  expect text_of(tab, "#remark") == "Ships, of course! It all comes back to me. {riddle}"
}

test "reading a riddle back doesn't uncover the waterhole that it leads to" {
  tab = open_tab("/")
  go_to(tab, 23)
  walk(tab, 1, "cell")
  tab.click("Hint: which way?")
  tab.click("Hint: a riddle")
  guess(tab, 3, text_of(tab, "#remark"))
  expect text_of(tab, "#pool-3 .title") == "" and tab.count(css("#pool-3 .sample")) == 3
}

test "the hints are about the picked trail, even if another is quicker" {
  tab = open_tab("/")
  pick(tab, dogs)
  tab.type(css("#word"), "ba")
  expect ask(tab, "which way?") == head_for_dogs
  expect ask(tab, "a riddle") == bark_riddle
  for _ in 0..2 {
    expect ask(tab, "the word") == "Ah, I have it. The word is BARK."
  }

  expect text_of(tab, ".pool.chosen .title") == "Dogs" and tab.value(css("#word")) == "ba"
  expect hinted_trail(tab) == "Trees to Dogs: 1 day" and text_of(tab, "#day") == "Day 0"
}

test "with a distant waterhole picked, she points along the quickest route or goes on" {
  tab = open_tab("/")
  pick(tab, army)
  expect ask(tab, "which way?") == head_for_luggage
  pick(tab, dogs)
  expect ask(tab, "which way?") == head_for_dogs
  pick(tab, army)
  expect ask(tab, "a riddle") == bark_riddle
  expect text_of(tab, ".pool.chosen .title") == "Dogs"
}

test "a hint about a picked waterhole leaves its subject hidden" {
  tab = open_tab("/")
  walk(tab, luggage, "trunk")
  pick(tab, ships)
  expect ask(tab, "which way?")
    == "Head for “galleon, ferry, canoe”. That way we can reach the river on day 8."
  expect ask(tab, "a riddle")
    == "Here: the size that flies with you There: a passenger's quarters C _ _ _ _"
  expect text_of(tab, "#pool-{ships} .title") == "" and not tab.screen().contains("Ships")
}

test "asking about another trail replaces the hint, whose word stays given" {
  tab = open_tab("/")
  ask_for_riddle(tab, dogs)
  pick(tab, luggage)
  expect text_of(tab, "#remark") == bark_riddle and hinted_trail(tab) == "Trees to Dogs: 1 day"
  expect ask(tab, "which way?") == head_for_luggage
  expect hinted_trail(tab) == "Trees to Luggage: 1 day"

  walk(tab, luggage, "trunk")
  tab.click("Start over")
  walk_slow_route(tab)
  expect text_of(tab, ".earned") == "Reached the river"
  expect text_of(tab, "#given") == "She gave you BARK."
}

test "a trail's hint goes on after a look at another, but begins again after a hint about it" {
  tab = open_tab("/")
  ask_for_riddle(tab, dogs)
  pick(tab, luggage)
  pick(tab, dogs)
  expect text_of(tab, "#hint") == "Hint: the word"
  pick(tab, luggage)
  tab.click("Hint: which way?")
  pick(tab, dogs)
  expect ask(tab, "which way?") == head_for_dogs
}

test "a picked trail's hint is the same after a reload, another land and in another tab" {
  tab = open_tab("/")
  ask_for_riddle(tab, dogs)
  tab.reload()
  go_to(tab, 2)
  go_to(tab, 1)
  tabs = [tab, open_tab("/")]
  for shown in tabs { expect text_of(shown, "#remark") == bark_riddle }

  asker = tabs[each(0, 1)]
  asker.click("All trails")
  asker.click("Hint: the word")
  for shown in tabs {
    expect text_of(shown, "#remark") == "Ah, I have it. The word is BARK."
  }

  // She never gave the quickest route's word along the way.
  walk(tab, dogs, "bark")
  tab.click("Start over")
  walk_quickest_route(tab, first_word: "box")
  expect tab.count(css(".earned")) == 3
}

test "of two trails that are as quick, each has its own hint" {
  tab = open_tab("/")
  go_to(tab, 2)
  walk(tab, 1, "kit")
  for (samples, word) in [
    ("referee, umpire, hockey", "BAG"),
    ("crowbar, wrench, chisel", "CHEST"),
  ] {
    tab.press_in(css(".pool[aria-label^='{samples}']"), "enter")
    expect ask(tab, "which way?")
      == "Head for “{samples}”. That way we can reach the river on day 6."
    tab.click("Hint: a riddle")
    expect ask(tab, "the word") == "Ah, I have it. The word is {word}."
  }
}

test "asking about a dead end gets a plain answer, which costs no star" {
  tab = open_tab("/")
  walk(tab, dogs, "bark")
  pick(tab, houses)
  samples = tab.texts(css("#pool-{houses} .sample")).join(", ")
  for _ in 0..2 {
    expect ask(tab, "which way?") == "I know no way to the river in time by “{samples}”."
  }

  expect tab.count(css("#pool-{houses}.chosen")) == 1 and tab.count(css(".trail.hinted")) == 0
  walk_along(tab, [(ships, "dock"), (farms, "yard"), (river, "fork")])

  expect text_of(tab, ".earned") == "Reached the river | Without a hint"
}

test "asking about a pool that will be dry leaves the showing hint as it was" {
  tab = open_tab("/")
  walk(tab, luggage, "trunk")
  walk(tab, ships, "hold")
  ask_for_riddle(tab, farms)
  (riddle, trail) = (text_of(tab, "#remark"), hinted_trail(tab))
  guess(tab, money, "money")
  expect ask(tab, "which way?")
    == "I know no way to the river in time by “Money”. My hint for the other trail still stands: {riddle}"
  expect hinted_trail(tab) == trail
  tab.reload()
  expect text_of(tab, "#remark") == riddle and text_of(tab, "#hint") == "Hint: the word"
}
