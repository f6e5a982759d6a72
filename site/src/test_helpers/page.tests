// Steps for the page tests, and questions about what the page shows. The routes are in land 1.
import json
import test_tabs { BrowserTab, css, open_tab, role }
import ../bookmark { Bookmark }
import ../game { Game }
import ../generator { generate }
import ../seasons { LandId, Season }
import ./drawn { Move }
import ./places { army, dogs, farms, houses, luggage, money, river, ships }

// This uses the keyboard, since a click on the map needs Chromium, which is much slower.
pub fn pick(tab: BrowserTab, place: Int) { tab.press_in(css("#pool-{place}"), "enter") }

pub fn walk(tab: BrowserTab, place: Int, word: Str) {
  pick(tab, place)
  tab.type("A word that belongs to both", word)
  tab.press("enter")
}

pub fn walk_along(tab: BrowserTab, route: [(Int, Str)]) {
  for (place, word) in route { walk(tab, place, word) }
}

pub fn walk_quickest_route(tab: BrowserTab, first_word: Str = "trunk") {
  walk_along(tab, [(luggage, first_word), (army, "kit"), (farms, "field"), (river, "fork")])
}

// This takes 8 days.
pub fn walk_slow_route(tab: BrowserTab) {
  walk_along(tab, [(dogs, "bark"), (ships, "dock"), (farms, "yard"), (river, "fork")])
}

// This strands the herd on day 4.
pub fn walk_to_dry_pool(tab: BrowserTab) {
  walk_along(tab, [(dogs, "bark"), (houses, "shed"), (money, "pool")])
}

pub fn guess(tab: BrowserTab, place: Int, subject: Str) {
  pick(tab, place)
  tab.type("What is this waterhole’s subject?", subject)
  tab.press("enter")
}

// Presses the hint button, whose label has to name this step, and returns what she then says.
pub fn ask(tab: BrowserTab, step: Str) -> Text {
  tab.click("Hint: {step}")
  text_of(tab, "#remark")
}

pub fn make_move_on_page(tab: BrowserTab, move: Move) {
  match move {
    :cross(to, typed) => walk(tab, to, typed)
    :guess(place, typed) => guess(tab, place, typed)
    :ask(picked) => {
      if picked is some(place) {
        pick(tab, place)
      } else if tab.count(css("#all-trails")) == 1 {
        tab.click("All trails")
      }

      tab.click(css("#hint"))
    }
    :start_over => tab.click("Start over")
  }
}

pub fn go_to(tab: BrowserTab, number: Int, season: Season = :early) {
  tab.click(css("#atlas"))
  tab.click(css("#season-{season.name}"))
  tab.type(css("#land-number"), "{number}")
  tab.click("Set out")
}

pub fn open_tab_in(id: LandId) -> BrowserTab {
  tab = open_tab("/")
  go_to(tab, id.number, season: id.season)
  tab
}

// These two read "Choose a land", which has to be open. A tile gives the stars that are drawn on
// it and then its mark, as in "2 under way".
pub fn tile(tab: BrowserTab, number: Int) -> Text {
  stars = tab.count(css("#tile-{number} .won"))
  "{stars} {text_of(tab, "#tile-{number} small")}".trim()
}

pub fn total(tab: BrowserTab, season: Season = :early) -> Text {
  text_of(tab, "#season-{season.name} .total")
}

// Counts every alert about saving, each of which has to be the panel's own.
pub fn save_warnings(tab: BrowserTab) -> Int {
  count = tab.count(role(:alert), showing: "be saved")
  warning = "Your changes couldn’t be saved on this device."
  expect tab.count(css("aside > .alert.danger"), showing: warning) == count
  count
}

pub fn expect_saved(tab: BrowserTab, id: LandId, game: Game) {
  text = tab.stored(:local, "journey/{id.season.name}/{id.number}") else ""
  saved = json.decode<Bookmark>(text)
  expect saved.land == id and saved.resume_in(generate(id)) == game
}

pub fn text_of(tab: BrowserTab, selector: Str) -> Text { tab.texts(css(selector)).join(" | ") }
