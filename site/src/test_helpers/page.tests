// Steps for the page tests, which play the first land. Its quickest route takes 7 days, by luggage,
// army and farms. Houses is a dead end, and money is dry before anyone can get there.
import test_tabs { BrowserTab, css }
import ./drawn { Move }
import ../seasons { Season }

pub const trees = 0
pub const luggage = 1
pub const dogs = 2
pub const army = 3
pub const ships = 4
pub const houses = 5
pub const farms = 6
pub const money = 7
pub const river = 8

// In land 2, KIT leads from the start to here.
pub const luggage_in_land_2 = 1

// This uses the keyboard, since a click on the map needs Chromium, which is much slower.
pub fn pick(tab: BrowserTab, place: Int) { tab.press_in(css("#pool-{place}"), "enter") }

pub fn walk(tab: BrowserTab, place: Int, word: Str) {
  pick(tab, place)
  tab.type("A word that belongs to both", word)
  tab.press("enter")
}

pub fn walk_quickest_route(tab: BrowserTab, first_word: Str = "trunk") {
  walk(tab, luggage, first_word)
  walk(tab, army, "kit")
  walk(tab, farms, "field")
  walk(tab, river, "fork")
}

// This takes 8 days.
pub fn walk_slow_route(tab: BrowserTab) {
  walk(tab, dogs, "bark")
  walk(tab, ships, "dock")
  walk(tab, farms, "yard")
  walk(tab, river, "fork")
}

pub fn guess(tab: BrowserTab, place: Int, subject: Str) {
  pick(tab, place)
  tab.type("What is this waterhole’s subject?", subject)
  tab.press("enter")
}

pub fn make_move_on_page(tab: BrowserTab, move: Move) {
  match move {
    :cross(to, typed) => walk(tab, to, typed)
    :guess(place, typed) => guess(tab, place, typed)
    :ask(picked) => {
      if picked is some(place) {
        pick(tab, place)
      } else if tab.count(css("#all-trails")) == 1 {
        tab.click("All trails")
      }

      tab.click(css("#hint"))
    }
    :start_over => tab.click("Start over")
  }
}

pub fn go_to(tab: BrowserTab, number: Int, season: Season = :early) {
  tab.click(css("#atlas"))
  tab.click(css("#season-{season.name}"))
  tab.type(css("#land-number"), "{number}")
  tab.click("Set out")
}

// These two read "Choose a land", which has to be open. A tile gives the stars that are drawn on
// it and then its mark, as in "2 under way".
pub fn tile(tab: BrowserTab, number: Int) -> Text {
  stars = tab.count(css("#tile-{number} .won"))
  "{stars} {text_of(tab, "#tile-{number} small")}".trim()
}

pub fn total(tab: BrowserTab, season: Season = :early) -> Text {
  text_of(tab, "#season-{season.name} .total")
}

pub fn text_of(tab: BrowserTab, selector: Str) -> Text { tab.texts(css(selector)).join(" | ") }
