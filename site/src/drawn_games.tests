// Plays drawn moves in drawn lands, both on the page and on a Game, whose rules are proved. What
// the page should then show is worked out here, without the help of wording.stet.
import test_tabs { BrowserTab, css, open_tab }
import unicode
import ./game { Game }
import ./lexicon { normalize, shared_words }
import ./test_helpers/drawn { DrawnGame, Move, hidden_places }
import ./test_helpers/page { expect_saved, make_move_on_page, open_tab_in, text_of }

with test_tabs

const question_mark = ".emblem path[d*='M9.09 9a3 3 0 0 1 5.83 1']"

// A game takes a few seconds on the page, so the seeds are counted out and not generated.
test "the page shows a drawn game as it is, and no hidden subject, even after a reload" {
  set_time_limit(2m)
  var drawn = DrawnGame(each(0..24))
  tab = open_tab_in(drawn.id)

  for _ in 0..14 {
    day_before = drawn.game.journey.day
    move = drawn.step()
    DrawnGame { id, game, moves, given, .. } = copy drawn
    closed = closed_trail(game, move)
    chosen = match move {
      :cross(place, _) | :guess(place, _) if game.journey.day == day_before => some(place)
      :ask(_) => if closed is none { game.hint?.next_crossing().to } else { closed }
      else => none
    }

    make_move_on_page(tab, move)
    expect_map(tab, game)
    expect_panel(tab, game, given)
    expect_trails(tab, game, chosen)
    expect_no_hidden_subject(tab, game, moves)
    if move is :ask(_) {
      expect text_of(tab, "#remark") == reply_to_asking(game, closed)
    }

    expect_hint_button(tab, game, chosen)
    expect_saved(tab, id, game)

    if drawn.rng.chance(0.15) {
      tab.reload()
      expect text_of(tab, "#atlas") == "{id.season.title}, land {id.number}"
      expect_map(tab, game)
      expect_panel(tab, game, given)
    }
  }
}

test "no move is lost, whichever tab it's made in" {
  set_time_limit(2m)
  var drawn = DrawnGame(each(100..104))
  tabs = [open_tab_in(drawn.id), open_tab("/")]

  for _ in 0..14 {
    move = drawn.step()
    make_move_on_page(tabs[drawn.rng.below(tabs.size)], move)
    expect_saved(tabs[0], drawn.id, drawn.game)
    for tab in tabs {
      expect_map(tab, drawn.game)
      expect_panel(tab, drawn.game, drawn.given)
    }
  }
}

test "a tile is under way exactly when its game is unfinished and isn't as it began" {
  set_time_limit(2m)
  var drawn = DrawnGame(each(200..206))
  named_at_first = drawn.game.named.size
  tab = open_tab_in(drawn.id)

  for _ in 0..14 {
    game = drawn.game
    tab.click(css("#atlas"))
    has_more = game.journey.stops.size > 1 or game.named.size > named_at_first or game.was_helped
    expect tab.has_text(css("#tile-{drawn.id.number}"), "under way")
      == (has_more and game.journey.stage() != :arrived)
    tab.click("Cancel")
    make_move_on_page(tab, drawn.step())
  }
}

fn shown_name(game: Game, place: Int) -> Text {
  hole = game.journey.land.terrain.waterholes[place]
  if game.named.has(place) { hole.subject.title } else { hole.samples.join(", ") }
}

fn expect_map(tab: BrowserTab, game: Game) {
  terrain = game.journey.land.terrain
  var inscriptions = List<Text>(), dry = 0
  for place, hole in terrain.waterholes {
    left = hole.last_day - game.journey.day
    water: Text = match left {
      _ if place == terrain.river() => "never dries"
      0 => "last day"
      1 => "1 day left"
      _ if left > 1 => "{left} days left"
      else => "dry"
    }

    inscriptions.push("{shown_name(game, place).replace(", ", " | ")} | {water}")
    if water == "dry" { dry += 1 }
  }

  expect text_of(tab, ".pool text") == inscriptions.join(" | ")
  expect tab.count(css(".pool.dry")) == dry
  expect text_of(tab, ".trail .days") == terrain.trails.map(trail => "{trail.days}").join(" | ")
}

fn expect_panel(tab: BrowserTab, game: Game, given: [Text]) {
  journey = game.journey
  expect text_of(tab, "#day") == "Day {journey.day}"
  expect text_of(tab, ".journal h3") == journey.spent.join(" | ").upper_ascii()
  expect text_of(tab, ".earned") == game.earned_stars(given).map(star => star.title).join(" | ")
  expect (tab.count(css("#hint")) == 1)
    == (journey.stage() == :walking and journey.way_on() is not none)
  expect_warning(tab, game)
  expect tab.count(css(".trail.hinted")) == if game.hint is none { 0 } else { 1 }
  if game.hint is some(hint) { expect_hint(tab, game, hint.next_crossing().to) }
}

// For just as long as a walking herd has no way on, she says so, whatever else the player does.
fn expect_warning(tab: BrowserTab, game: Game) {
  journey = game.journey
  word = journey.spent.last() else ""
  warning =
    "{word.upper_ascii()} brought us to water, but I know no way from here to the river in time."
  expect text_of(tab, "#remark").ends_with(warning)
    == (journey.stage() == :walking and journey.way_on() is none)
}

// The panel lists every trail from here, or else the two ends of the chosen one.
fn expect_trails(tab: BrowserTab, game: Game, chosen: Int?) {
  journey = game.journey
  terrain = journey.land.terrain
  neighbors = terrain.neighbors(journey.at)
  var listed = List<Int>(), footprints = 0
  if chosen is some(to) and neighbors.has(to) {
    listed = [journey.at, to]
    if game.named.has(to) {
      footprints = shared_words(terrain.subject(journey.at), terrain.subject(to)).size
    }
  } else if chosen is none and journey.stage() == :walking {
    listed = neighbors
  }

  expect text_of(tab, ".choice b, .overlap p")
    == listed.map(place => shown_name(game, place)).join(" | ")
  expect tab.count(css(question_mark)) == listed.count(place => not game.named.has(place))
  expect tab.count(css(".footprints li")) == footprints
  expect tab.count(css(".choice.dry, .alert.danger"))
    == listed.count(place => place != journey.at and not journey.would_find_water(place))
}

// Returns the waterhole that was asked about, if it's next to the herd and there's no way by it.
fn closed_trail(game: Game, move: Move) -> Int? {
  :ask(some(place)) = move else return none
  journey = game.journey
  is_near = journey.land.terrain.neighbors(journey.at).has(place)
  if is_near and journey.way(:trail_to(place)) is none { place } else { none }
}

fn reply_to_asking(game: Game, closed: Int?) -> Text {
  place = closed else return hint_sentence(game)
  reply = "I know no way to the river in time by “{shown_name(game, place)}”."
  if game.hint is none { return reply }
  "{reply} My hint for the other trail still stands: {hint_sentence(game)}"
}

fn expect_hint_button(tab: BrowserTab, game: Game, chosen: Int?) {
  journey = game.journey
  if journey.stage() != :walking or journey.way_on() is none { return }
  is_other_trail = chosen is some(place)
    and journey.land.terrain.neighbors(journey.at).has(place)
    and game.hint?.next_crossing().to != place
  expect text_of(tab, "#hint") == match (game.hint?.depth, is_other_trail) {
    (none, _) | (_, true) => "Hint: which way?"
    (some(:direction), _) => "Hint: a riddle"
    else => "Hint: the word"
  }
}

fn hint_sentence(game: Game) -> Text {
  hint = game.hint else panic("a hint was offered, but not given")
  next = hint.next_crossing()
  terrain = game.journey.land.terrain
  here = lexicon.meaning(next.word, terrain.subject(game.journey.at)) else panic("not listed")
  there = lexicon.meaning(next.word, terrain.subject(next.to)) else panic("not listed")
  word = next.word.upper_ascii()
  match hint.depth {
    :direction => "Head for “{shown_name(game, next.to)}”. That way we can reach the river on day {hint.plan.arrival}."
    :riddle => "Here: {here} There: {there} {word[..1]}{" _".repeat(word.size - 1)}"
    :answer => "Ah, I have it. The word is {word}."
  }
}

// A hint stays in sight until the herd walks or starts over, whatever else the player does.
fn expect_hint(tab: BrowserTab, game: Game, to: Int) {
  expect text_of(tab, "#remark").ends_with(hint_sentence(game))
  ends = [min(game.journey.at, to), max(game.journey.at, to)]
  label = tab.attribute(css(".trail.hinted"), "aria-label") else ""
  expect label.starts_with("{ends.map(place => shown_name(game, place)).join(" to ")}: ")
}

fn expect_no_hidden_subject(tab: BrowserTab, game: Game, moves: [Move]) {
  terrain = game.journey.land.terrain
  var screen = tab.screen()
  for quoted in quotations(game, moves) { screen = screen.replace(quoted, "") }
  words = unicode.split_where(screen.lower_ascii(), c => not unicode.is_letter(c)).join(" ")
  titles = terrain.waterholes.map(hole => hole.subject.title)
  seen = titles.filter(title => screen.contains(title) or words.contains(" {title.lower_ascii()} "))
  expect seen == game.named.keys().sorted().map(place => titles[place])

  // Nor is it in a tooltip, or given away by its picture on the map. A test can't read an SVG
  // tooltip, so a hidden pool mustn't have one.
  var telltales = List<Text>()
  for place in hidden_places(game) {
    title = terrain.subject(place).title
    for name in ["aria-label", "aria-description", "title", "placeholder"] {
      telltales.push("[{name}*='{title}' i]")
    }

    for tag in ["svg", "title", "desc"] { telltales.push("#pool-{place} {tag}") }
  }

  if not telltales.is_empty() { expect tab.count(css(telltales.join(", "))) == 0 }
}

// What the player typed, and the table's words and meanings, may have a title in them by chance.
fn quotations(game: Game, moves: [Move]) -> List<Text> {
  var words = copy game.journey.spent, quoted = List<Text>()
  if game.hint is some(hint) { words.push(hint.next_crossing().word) }
  for move in moves {
    if move is :cross(_, typed) { quoted.push(normalize(typed).upper_ascii()) }
    if move is :guess(_, typed) { quoted.push("“{typed}” stirs no memory") }
  }

  for word in words {
    quoted.extend(lexicon.senses(word).map(sense => sense.meaning))
    quoted.push(word.upper_ascii())
  }

  quoted
}
