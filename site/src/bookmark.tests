import random
import ./test_helpers/drawn { draw_land, draw_move, make_move }

test "after any move in any land, a game comes back from its saved text as it was left" (
  seed: u32,
) {
  var rng = random.new(seed)
  id = draw_land(edit rng)
  var game = Game(generate(id))
  for _ in 0..rng.below(16) { make_move(edit game, draw_move(game, edit rng)) }

  back = json.decode<Bookmark>(json.encode(Bookmark(id, game))).resume()
  expect back == game
}

test "a saved hint with no trail is the first crossing of the quickest route, as it used to be" (
  seed: u32,
) {
  var rng = random.new(seed)
  id = draw_land(edit rng)
  var game = Game(generate(id))
  for _ in 0..rng.below(8) { make_move(edit game, draw_move(game, edit rng)) }

  old_save = Bookmark { ..Bookmark(id, game), was_helped: true, hint: :answer, hint_to: none }
  way_on = if game.journey.stage() == :walking { game.journey.way_on() } else { none }
  expect old_save.resume().hint?.plan == way_on
}
