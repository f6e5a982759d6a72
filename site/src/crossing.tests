import test_tabs { css, open_tab }
import ./test_helpers/page { pick, text_of, walk }
import ./test_helpers/places { army, dogs, farms, luggage, ships, trees }

with test_tabs

test "a word of both subjects moves the herd, and the pools dry as it walks" {
  tab = open_tab("/")
  tab.click(css("#trail-to-{luggage}"))
  expect tab.is_focused("A word that belongs to both")
  expect text_of(tab, ".overlap p") == "Trees | Luggage"
  expect text_of(tab, ".footprints li") == "B _ _ | C _ _ _ | K _ _ | T _ _ _ _"
  tab.type("A word that belongs to both", " Trunk ")
  tab.click("Walk")

  expect text_of(tab, "#day") == "Day 1"
  expect text_of(tab, "#remark") == "TRUNK! Yes, that is the way. I remember this place: Luggage."
  expect tab.attribute(css(".trail.walked"), "aria-label") == "Trees to Luggage: 1 day"
  expect tab.texts(css(".pool .left"))[..3] == ["1 day left", "2 days left", "last day"]

  walk(tab, army, "kit")
  expect text_of(tab, "#day") == "Day 3"
  expect text_of(tab, ".pool.dry .title") == "Trees | Dogs"
  expect text_of(tab, "#pool-{army} .title") == "The army"
  expect text_of(tab, ".map .word") == "TRUNK | KIT"
  expect text_of(tab, ".choice b") == "Luggage | galleon, ferry, canoe | silo, harvest, tractor"
  expect tab.texts(css(".choice small")) == [
    "2 days away, dry when we arrive",
    "1 day away, water when we arrive",
    "2 days away, water when we arrive",
  ]
}

test "a wrong word is explained, and costs no time" {
  tab = open_tab("/")
  for (word, reply) in [
    ("  ", ""),
    ("bark", "She knows BARK under trees, but not under luggage."),
    ("tag", "She knows TAG under luggage, but not under trees."),
    ("seal", "SEAL isn’t one of her double meanings for either place."),
    ("CAFÉ", "CAFÉ isn’t one of her double meanings for either place."),
    ("trunks", "Nearly! Try it without the S."),
  ] {
    walk(tab, luggage, word)
    expect text_of(tab, "#word-mistake") == reply
    expect text_of(tab, "#day") == "Day 0"
  }
}

test "a plural gets a nudge however it's spelled, unless its word is spent" {
  tab = open_tab("/")
  walk(tab, luggage, "boxes")
  expect text_of(tab, "#word-mistake") == "Nearly! Try it in the singular."
  walk(tab, luggage, "trunk")
  walk(tab, trees, "trunks")
  expect text_of(tab, "#word-mistake") == "TRUNK is spent. Each word works once."
}

test "punctuation spoils a crossing's word, unlike a guess" {
  tab = open_tab("/")
  walk(tab, luggage, "trunk!")
  expect text_of(tab, "#word-mistake")
    == "TRUNK! isn’t one of her double meanings for either place."
  expect text_of(tab, "#day") == "Day 0"
  walk(tab, luggage, "trunk")
  expect text_of(tab, "#day") == "Day 1"
}

test "a good word that's pasted with many spaces before it is accepted" {
  tab = open_tab("/")
  pick(tab, luggage)
  tab.paste(css("#word"), "{" ".repeat(22)}trunk")
  tab.press("enter")
  expect text_of(tab, "#word-mistake") == "" and text_of(tab, "#day") == "Day 1"
}

test "a crossing is judged on all that's in the field, however long it is" {
  gap = " ".repeat(each(1, 10, 100, 1000, 10000))
  tab = open_tab("/")
  pick(tab, luggage)
  for (typed, day) in [("trunk{gap}x", 0), ("x{gap}trunk", 0), ("{gap}trunk{gap}", 1)] {
    tab.paste(css("#word"), typed)
    tab.press("enter")
    expect text_of(tab, "#day") == "Day {day}"
  }
}

test "a spent word is crossed out, and refused" {
  tab = open_tab("/")
  walk(tab, luggage, "trunk")
  walk(tab, trees, "TRUNK")
  expect text_of(tab, "#word-mistake") == "TRUNK is spent. Each word works once."
  expect tab.attribute(css(".trail.chosen"), "aria-label") == "Trees to Luggage: 1 day"
  expect text_of(tab, ".footprints del") == "TRUNK"
  expect text_of(tab, "#day") == "Day 1"
}

test "a wrong word doesn't give away a hidden subject" {
  tab = open_tab("/")
  walk(tab, luggage, "trunk")
  walk(tab, ships, "anchor")
  expect text_of(tab, "#word-mistake")
    == "She knows ANCHOR under the far waterhole, but not under luggage."
  expect tab.count(css(".footprints")) == 0 and not tab.screen().lower_ascii().contains("ships")
}

test "a half-typed word and its mistake don't follow the player to another trail" {
  tab = open_tab("/")
  walk(tab, luggage, "bark")
  tab.type("A word that belongs to both", "tru")
  pick(tab, dogs)
  expect tab.value("A word that belongs to both") == "" and text_of(tab, "#word-mistake") == ""
  tab.press("escape")
  expect tab.is_visible("Where next?")
}

test "a waterhole with no trail from here takes no word" {
  tab = open_tab("/")
  tab.press_in(css("#pool-{farms}"), "enter")
  expect text_of(tab, "#outlook") == "No trail from here" and tab.count(css("#word")) == 0
}

test "Space picks a pool, and picking the herd's own goes back to all the trails" {
  tab = open_tab("/")
  tab.press_in(css("#pool-{dogs}"), "space")
  expect text_of(tab, ".overlap p") == "Trees | Dogs"
  pick(tab, trees)
  expect tab.is_visible("Where next?") and tab.count(css(".pool.chosen")) == 0
}
