import ./generator { generate }
import ./test_helpers/drawn { DrawnGame, wander }

test "after any move in any land, a game comes back from its saved text as it was left" (
  seed: u32,
) {
  DrawnGame { id, game, .. } = wander(seed, 16)
  saved = json.decode<Bookmark>(json.encode(Bookmark(id, game)))
  expect saved.land == id and saved.resume_in(generate(id)) == game
}

test "a saved hint with no trail is the first crossing of the quickest route, as it used to be" (
  seed: u32,
) {
  DrawnGame { id, game, .. } = wander(seed, 8)
  old_save = Bookmark { ..Bookmark(id, game), was_helped: true, hint: :answer, hint_to: none }
  way_on = if game.journey.stage() == :walking { game.journey.way_on() } else { none }
  expect old_save.resume_in(generate(id)).hint?.plan == way_on
}
