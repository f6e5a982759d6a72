// Asks for hints in small windows, where the hint button and her reply don't fit together. A click
// scrolls to its button, as a player would.
import test_tabs { BrowserTab, css, open_blank_tab }
import ./test_helpers/drawn { DrawnGame }
import ./test_helpers/page { ask, go_to, make_move_on_page, pick, text_of, walk, walk_along }
import ./test_helpers/places { army, dogs, farms, houses, luggage, money, river, ships }

with test_tabs

fn open_window(width: Int, height: Int) -> BrowserTab {
  tab = open_blank_tab()
  tab.resize(width, height)
  tab.visit("/")
  tab
}

// All of her reply shows if there's room for it. If there isn't, its beginning fills the room.
// `should_fit` says which to expect, and is none if either will do.
fn expect_reply_in_view(tab: BrowserTab, height: Int, should_fit: Bool? = true) {
  reply = tab.bounding_box(css("#remark"))
  (top, bottom) = (max(tab.bounding_box(css("aside")).y, 0.0), F64(height))
  expect reply.y >= top and tab.is_focused(css("#word"))
  fits = reply.height <= bottom - top
  expect if fits { reply.y + reply.height <= bottom } else { reply.y < top + 1.0 }
  expect should_fit is none or should_fit == fits
}

test "on a phone on its side, each hint is in view, and the word can be typed straight away" {
  set_time_limit(2m)
  tab = open_window(844, 340)
  pick(tab, dogs)
  expect ask(tab, "which way?") == "Head for “Dogs”. That way we can reach the river on day 8."
  expect_reply_in_view(tab, 340)
  expect ask(tab, "a riddle").ends_with("B _ _ _")
  expect_reply_in_view(tab, 340)
  expect ask(tab, "the word") == "Ah, I have it. The word is BARK."
  expect_reply_in_view(tab, 340)
  for key in ["b", "a", "r", "k", "enter"] { tab.press(key) }
  expect text_of(tab, "#day") == "Day 1" and text_of(tab, "#remark").ends_with("this place: Dogs.")
}

test "each hint about a hidden waterhole is in view in a short window" {
  set_time_limit(2m)
  (width, height) = each((1093, 500), (1280, 560), (667, 320), (320, 320))
  tab = open_window(width, height)
  walk(tab, luggage, "trunk")
  pick(tab, army)
  expect ask(tab, "which way?").starts_with("Head for “platoon, sergeant, grenade”.")
  expect_reply_in_view(tab, height)
  expect ask(tab, "a riddle").ends_with("C _ _ _ _ _ _")
  expect_reply_in_view(tab, height)
  expect ask(tab, "the word") == "Ah, I have it. The word is CARRIER."
  expect_reply_in_view(tab, height)
}

test "her answer that there's no way is in view too, and costs no star" {
  set_time_limit(2m)
  tab = open_window(844, 340)
  walk(tab, dogs, "bark")
  pick(tab, houses)
  for _ in 0..2 {
    expect ask(tab, "which way?")
      == "I know no way to the river in time by “attic, chimney, hallway”."
    expect_reply_in_view(tab, 340)
  }

  walk_along(tab, [(ships, "dock"), (farms, "yard"), (river, "fork")])

  expect text_of(tab, ".earned") == "Reached the river | Without a hint"
}

// The panel scrolls by itself from a width of 821, and with the page below that. The last two
// windows are too short for this reply in any font.
test "her longest kind of reply shows from its beginning, whether or not it fits" {
  set_time_limit(2m)
  (width, height, fits) =
    each((320, 320, true), (821, 340, true), (320, 150, false), (821, 200, false))
  tab = open_window(width, height)
  walk(tab, luggage, "trunk")
  walk(tab, ships, "hold")
  pick(tab, farms)
  for _ in 0..2 { tab.click(css("#hint")) }
  pick(tab, money)
  for _ in 0..2 {
    tab.click(css("#hint"))
    expect_reply_in_view(tab, height, should_fit: fits)
  }
}

test "every reply to the hint button is in view, in a drawn game in drawn windows" {
  set_time_limit(5m)
  var drawn = DrawnGame(each(0..6))
  tab = open_window(1280, 800)
  go_to(tab, drawn.id.number, season: drawn.id.season)

  for _ in 0..30 {
    move = drawn.step()
    height = drawn.rng.between(320, if drawn.rng.chance(0.7) { 400 } else { 900 })
    tab.resize(drawn.rng.between(320, 1400), height)
    make_move_on_page(tab, move)
    if move is :ask(_) { expect_reply_in_view(tab, height, should_fit: none) }
  }
}
