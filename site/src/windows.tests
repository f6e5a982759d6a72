// Asks for hints in small windows, where the hint button and her reply don't fit together. A click
// scrolls to its button, as a player would.
import test_tabs { BrowserTab, css, open_blank_tab }
import ./player { army, dogs, farms, houses, luggage, pick, river, ships, text_of, walk }

with test_tabs

fn open_window(width: Int, height: Int) -> BrowserTab {
  tab = open_blank_tab()
  tab.resize(width, height)
  tab.visit("/")
  tab
}

// Presses the hint button, and returns what she then says, all of which has to be in view.
fn ask(tab: BrowserTab, height: Int) -> Text {
  tab.click(css("#hint"))
  (reply, panel) = (tab.bounding_box(css("#remark")), tab.bounding_box(css("aside")))
  expect reply.y >= max(panel.y, 0.0)
  expect reply.y + reply.height <= F64(height)
  text_of(tab, "#remark")
}

test "on a phone on its side, each hint is in view, and the word can be typed straight away" {
  set_time_limit(2m)
  tab = open_window(844, 340)
  pick(tab, dogs)
  expect ask(tab, 340) == "Head for “Dogs”. That way we can reach the river on day 8."
  expect ask(tab, 340).ends_with("B _ _ _")
  expect ask(tab, 340) == "Ah, I have it. The word is BARK."
  for key in ["b", "a", "r", "k", "enter"] { tab.press(key) }
  expect text_of(tab, "#day") == "Day 1" and text_of(tab, "#remark").ends_with("this place: Dogs.")
}

test "each hint about a hidden waterhole is in view in a short window" {
  set_time_limit(2m)
  (width, height) = each((1093, 500), (1280, 560), (667, 320), (320, 320))
  tab = open_window(width, height)
  walk(tab, luggage, "trunk")
  pick(tab, army)
  expect ask(tab, height).starts_with("Head for “platoon, sergeant, grenade”.")
  expect ask(tab, height).ends_with("C _ _ _ _ _ _")
  expect ask(tab, height) == "Ah, I have it. The word is CARRIER."
}

test "her answer that there's no way is in view too, and costs no star" {
  set_time_limit(2m)
  tab = open_window(844, 340)
  walk(tab, dogs, "bark")
  pick(tab, houses)
  for _ in 0..2 {
    expect ask(tab, 340) == "I know no way to the river in time by “attic, chimney, hallway”."
  }

  for (place, word) in [(ships, "dock"), (farms, "yard"), (river, "fork")] {
    walk(tab, place, word)
  }

  expect text_of(tab, ".earned") == "Reached the river | Without a hint"
}
