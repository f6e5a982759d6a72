import ./generator { generate }
import ./lexicon { shared_words }
import ./seasons { LandId }

test "after any wandering, hints lead to the river on the day they promise" (
  id: LandId,
  turns: List<u8>,
) {
  var game = Game(generate(id))
  terrain = copy game.journey.land.terrain
  for turn in turns[..min(turns.size, 3)] {
    neighbors = terrain.neighbors(game.journey.at)
    to = neighbors[turn % neighbors.size]
    words = shared_words(terrain.subject(game.journey.at), terrain.subject(to))
    game.cross(to, words[turn % words.size]) catch _ { break }
  }

  _ = game.ask_for_hint(none)
  promised = game.hint?.plan.arrival else return
  while game.hint?.next_crossing() is some(next) {
    game.cross(next.to, next.word)
    _ = game.ask_for_hint(none)
  }

  expect game.journey.stage() == :arrived and game.journey.day == promised
}
