import ./generator { generate }
import ./lexicon { shared_words }
import ./seasons { LandId }
import ./test_helpers/drawn { wander }

test "after any wandering, hints lead to the river on the day they promise" (
  id: LandId,
  turns: List<u8>,
) {
  var game = Game(generate(id))
  terrain = copy game.journey.land.terrain
  for turn in turns[..min(turns.size, 3)] {
    neighbors = terrain.neighbors(game.journey.at)
    to = neighbors[turn % neighbors.size]
    words = shared_words(terrain.subject(game.journey.at), terrain.subject(to))
    game.cross(to, words[turn % words.size]) catch _ { break }
  }

  _ = game.ask_for_hint(none)
  promised = game.hint?.plan.arrival else return
  while game.hint?.next_crossing() is some(next) {
    game.cross(next.to, next.word)
    _ = game.ask_for_hint(none)
  }

  expect game.journey.stage() == :arrived and game.journey.day == promised
}

// Walks the trail on each of its words in turn, and returns the soonest arrival and its word.
fn try_every_word(game: Game, to: Int) -> (Int, Text)? {
  terrain = game.journey.land.terrain
  var outcomes = List<(Int, Text)>()
  for word in shared_words(terrain.subject(game.journey.at), terrain.subject(to)) {
    var tried = copy game
    tried.cross(to, word) catch _ { continue }
    if tried.journey.way_on() is some(plan) { outcomes.push((plan.arrival, word)) }
  }

  outcomes.min()
}

test "each trail's hint has the day and the word that trying all of its words finds" (seed: u32) {
  set_time_limit(2m)
  var game = wander(seed, 8).game

  for to in game.journey.land.terrain.neighbors(game.journey.at) {
    expected = try_every_word(game, to)
    expect game.ask_for_hint(to) == (expected is not none)
    if expected is some((arrival, word)) {
      expect game.hint?.plan.arrival == arrival
      expect game.hint?.next_crossing() == Crossing { to, word }
    }
  }
}
