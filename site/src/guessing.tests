import test_tabs { BrowserTab, css, open_tab }
import ./seasons { Season }
import ./test_helpers/page { go_to, guess, pick, text_of, walk }
import ./test_helpers/places { farms, houses, luggage, money, ships, trees }

with test_tabs

test "a distant waterhole shows samples until its own subject is guessed" {
  tab = open_tab("/")
  guess(tab, ships, "farms")
  expect text_of(tab, "#guess-mistake") == "“farms” stirs no memory. Try another name."
  expect text_of(tab, ".pool .title") == "Trees | Luggage | Dogs | Rivers"

  guess(tab, ships, "Boats")
  expect text_of(tab, ".pool .title") == "Trees | Luggage | Dogs | Ships | Rivers"
  expect text_of(tab, "#remark") == "Ships, of course! It all comes back to me."
  expect text_of(tab, "#day") == "Day 0" and tab.is_focused("All trails")
}

test "naming a neighbor shows how its words begin" {
  tab = open_tab("/")
  walk(tab, luggage, "trunk")
  guess(tab, ships, "ship")
  expect text_of(tab, ".footprints li") == "C _ _ _ _ | C _ _ _ _ _ _ | H _ _ _ | H _ _ _"
  expect tab.is_focused("A word that belongs to both")
}

test "a right guess keeps her warning that there's no way on, and adds none if there is a way" {
  cheer = "Farms, of course! It all comes back to me."
  warning = "BOX brought us to water, but I know no way from here to the river in time."
  is_cut_off = each(true, false)
  tab = open_tab("/")
  walk(tab, luggage, "trunk")
  if is_cut_off { walk(tab, trees, "box") }
  guess(tab, farms, "farm")
  expect text_of(tab, "#remark") == if is_cut_off { "{cheer} {warning}" } else { cheer }
}

test "a right guess names its own waterhole alone, however it's phrased, and takes no days" {
  (place, typed, title) = each(
    (houses, "parts of a house", "Houses"),
    (ships, "boats?", "Ships"),
    (ships, "ship, boat, vessel or sailing", "Ships"),
    (farms, "things on a farm", "Farms"),
    (farms, "farm buildings", "Farms"),
    (money, "Money.", "Money"),
    (money, "cars, dogs or money", "Money"),
  )
  tab = open_tab("/")
  guess(tab, place, typed)
  expect text_of(tab, ".pool .title") == "Trees | Luggage | Dogs | {title} | Rivers"
  expect tab.count(css(".pool .sample")) == 4 * 3 and text_of(tab, "#day") == "Day 0"
}

test "a subject whose title has two words can be named in a phrase" {
  (season, number, samples, typed, title) = each(
    (Season.drought, 7, "ankle | thigh | chin", "Parts of the body.", "The body"),
    (Season.early, 3, "lobster | walrus | cod", "sea-life", "Sea life"),
    (Season.early, 3, "lobster | walrus | cod", "things that live in the sea", "Sea life"),
  )
  tab = open_tab("/")
  go_to(tab, number, season: season)
  expect text_of(tab, "#pool-3 .sample") == samples
  guess(tab, 3, typed)
  expect text_of(tab, "#pool-3 .title") == title
}

test "another subject, a longer word or no word at all stirs no memory" {
  tab = open_tab("/")
  for typed in ["parts of a ship", "warehouse", "?!"] {
    guess(tab, houses, typed)
    expect text_of(tab, "#guess-mistake") == "“{typed}” stirs no memory. Try another name."
    expect text_of(tab, ".pool .title") == "Trees | Luggage | Dogs | Rivers"
  }
}

test "four subjects uncover nothing, and get one reply whether or not the right one is among them" {
  tab = open_tab("/")
  guess(tab, money, each("cars/dogs/law/money", "cars dogs law trees"))
  expect text_of(tab, "#guess-mistake") == "One subject at a time, please."
  expect text_of(tab, ".pool .title") == "Trees | Luggage | Dogs | Rivers"
  expect not tab.screen().lower_ascii().contains("money") and text_of(tab, "#day") == "Day 0"
}

test "three wrong subjects only stir no memory, however many names they go by" {
  tab = open_tab("/")
  guess(tab, money, "cars, dogs, hounds or law")
  expect text_of(tab, "#guess-mistake")
    == "“cars, dogs, hounds or law” stirs no memory. Try another name."
}

test "a sentence that ends with the subject's name is right" {
  tab = open_tab("/")
  guess(tab, farms, "things that you would find on a farm")
  expect text_of(tab, "#guess-mistake") == ""
  expect text_of(tab, "#pool-{farms} .title") == "Farms"
}

test "the first and last words of a guess both count, however many come between" (between: u8) {
  tab = open_tab("/")
  filler = "or ".repeat(between)
  paste_guess(tab, money, "money cars dogs {filler}law")
  expect text_of(tab, "#guess-mistake") == "One subject at a time, please."
  paste_guess(tab, money, "cars dogs {filler}money")
  expect text_of(tab, "#pool-{money} .title") == "Money"
}

// Typing goes a key at a time, which is too slow for a long guess.
fn paste_guess(tab: BrowserTab, place: Int, text: Str) {
  pick(tab, place)
  tab.paste(css("#guess"), text)
  tab.press("enter")
}
