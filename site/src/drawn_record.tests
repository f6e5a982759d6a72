// Plays drawn moves across a few lands and two tabs, beside a plain model of the record. The model
// keeps a live Game for each land, and every arrival, and uses nothing from record.stet.
import json
import random { Rng }
import test_tabs { BrowserTab, css, open_blank_tab, open_tab }
import ./bookmark { Bookmark }
import ./game { Game }
import ./generator { generate }
import ./seasons { LandId, Season, land_count }
import ./test_helpers/drawn { Move, draw_move, make_move, note_given }
import ./test_helpers/page { go_to, make_move_on_page, text_of, tile, total, walk_quickest_route }

with test_tabs

data Arrival { stars: Int, days: Int }
data History { id: LandId, game: Game, given: List<Text> = [], arrivals: List<Arrival> = [] }

fn History.best(self) -> Arrival? { @arrivals.min_by(arrival => (-arrival.stars, arrival.days)) }

fn History.her_words(self) -> List<Text> { @game.journey.spent.filter(word => @given.has(word)) }

fn History.stars(self) -> Int {
  journey = @game.journey
  if journey.stage() != :arrived { return 0 }
  [
    true,
    journey.day == journey.land.best.arrival,
    not @game.was_helped and @her_words().is_empty(),
  ].count(is_earned => is_earned)
}

fn History.play(edit self, move: Move) {
  make_move(edit @game, move)
  note_given(edit @given, @game)
  if @stars() > 0 {
    @arrivals.push(Arrival { stars: @stars(), days: @game.journey.day })
  }
}

// This player gets to the river often, and on the words that a hint would give.
fn draw_keen_move(game: Game, edit rng: Rng) -> Move {
  match game.journey.way_on()?.route.first() {
    some(next) if rng.chance(0.6) => :cross(next.to, next.word)
    else => draw_move(game, edit rng)
  }
}

test "every land keeps its own journey, given words and best, through tabs and reloads" {
  set_time_limit(5m)
  var rng = random.new(each(0..6))
  ids = [LandId {}, LandId { number: rng.between(2, land_count) }, LandId { season: :dry }]
  var histories = ids.map(id => History { id, game: Game(generate(id)) }), at = 0
  tabs = [open_tab("/"), open_tab("/")]

  for _ in 0..60 {
    tab = tabs[rng.below(tabs.size)]
    best_before = histories[at].best()
    var is_new_best = false
    match rng.below(10) {
      0 => tab.reload()
      1 => {
        at = (at + rng.between(1, 2)) % ids.size
        go_to(tab, ids[at].number, season: ids[at].season)
      }
      else => {
        move = draw_keen_move(histories[at].game, edit rng)
        histories[at].play(move)
        make_move_on_page(tab, move)
        is_new_best = histories[at].best() != best_before
      }
    }

    expect tab.is_visible("A new best!") == is_new_best
    for shown in tabs { expect_land(shown, histories[at]) }
  }

  tabs[0].reload()
  for history in histories {
    go_to(tabs[0], history.id.number, season: history.id.season)
    expect_land(tabs[0], history)
    tabs[0].click(css("#atlas"))
    stars = histories
      .filter(other => other.id.season == history.id.season)
      .filter_map(other => other.best()?.stars)
    expect total(tabs[0], season: history.id.season)
      == "{stars.size} of 500 lands, {stars.sum().with_noun("star", "stars")}"
    expect tile(tabs[0], history.id.number).starts_with("{history.best()?.stars else 0}")
    tabs[0].click("Cancel")
  }
}

fn expect_land(tab: BrowserTab, history: History) {
  game = history.game
  expect text_of(tab, "#atlas") == "{history.id.season.title}, land {history.id.number}"
  expect text_of(tab, ".journal h3") == game.journey.spent.join(" | ").upper_ascii()
  expect tab.count(css(".pool .title")) == game.named.size
  expect tab.count(css(".trail.hinted")) == if game.hint is none { 0 } else { 1 }
  if game.journey.stage() != :arrived { return }

  best = history.best() else panic("the herd has arrived")
  expect tab.count(css(".earned")) == history.stars()
  expect text_of(tab, "#best")
    == "Your best here: {best.stars.with_noun("star", "stars")}, in {best.days} days."
  listed = history.her_words().join(", ").upper_ascii()
  expect text_of(tab, "#given") == if listed.is_empty() { "" } else { "She gave you {listed}." }
}

test "the page opens and plays on with all 1,500 lands in the record" {
  set_time_limit(5m)
  tab = open_blank_tab()
  for season in Season.all {
    for number in 1..=land_count {
      land = "{season.name}/{number}"
      journey = Bookmark { land: LandId { season, number }, was_helped: true }
      tab.store(:local, "journey/{land}", json.encode(journey))
      tab.store(:local, "given/{land}", `["box"]`)
      tab.store(:local, "best/{land}", `{"stars":2,"days":9}`)
    }
  }

  tab.visit("/")
  walk_quickest_route(tab)
  expect text_of(tab, "#best") == "Your best here: 2 stars, in 7 days."
  tab.click(css("#atlas"))
  for season in Season.all {
    expect total(tab, season: season) == "500 of 500 lands, 1,000 stars"
  }

  expect tab.count(css(".tile small")) == 19
}
