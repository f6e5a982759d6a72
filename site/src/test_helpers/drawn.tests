// Draws the moves of a player who wanders, guesses, blunders and asks for hints, in any land.
import random { Rng }
import ../game { Game }
import ../generator { generate }
import ../lexicon { entries, is_listed, shared_words }
import ../seasons { LandId, Season, land_count }
import ../subjects { Subject }

pub type Move =
  | cross(to: Int, typed: Text)
  | guess(place: Int, typed: Text)
  | ask(picked: Int?)
  | start_over

// A game in a drawn land. `given` has each word that a hint has given along the way.
pub data DrawnGame {
  rng: Rng,
  id: LandId,
  game: Game,
  moves: List<Move> = [],
  given: List<Text> = [],
}

pub fn DrawnGame.new(seed: Int) -> DrawnGame {
  var rng = random.new(seed)
  id = LandId { season: one_of(edit rng, Season.all), number: rng.between(1, land_count) }
  DrawnGame { rng, id, game: Game(generate(id)) }
}

// Draws a move, makes it, and returns it.
pub fn DrawnGame.step(edit self) -> Move {
  move = draw_move(@game, edit @rng)
  make_move(edit @game, move)
  note_given(edit @given, @game)
  @moves.push(move)
  move
}

// Returns a drawn game that has had fewer moves than `limit`.
pub fn wander(seed: Int, limit: Int) -> DrawnGame {
  var drawn = DrawnGame(seed)
  for _ in 0..drawn.rng.below(limit) { _ = drawn.step() }
  drawn
}

// The move is one that the page offers, though the rules may refuse it.
pub fn draw_move(game: Game, edit rng: Rng) -> Move {
  journey = game.journey
  if journey.stage() != :walking { return :start_over }
  if game.hint is some(hint) and hint.depth != :answer and rng.chance(0.5) {
    return :ask(if rng.chance(0.5) { hint.next_crossing().to } else { none })
  }

  terrain = journey.land.terrain
  to = one_of(edit rng, terrain.neighbors(journey.at))
  (here, there) = (terrain.subject(journey.at), terrain.subject(to))
  anything = one_of(edit rng, Subject.all)
  hidden = hidden_places(game)
  way_on = journey.way_on()?.route.first()

  match (rng.below(12), way_on) {
    (0..=3, some(next)) => :cross(next.to, next.word)
    (4, some(_)) => :ask(rng.choice(hidden))
    (5 | 10, some(_)) => :ask(to)
    (6, _) if journey.day > 0 => :start_over
    (7 | 8, _) if not hidden.is_empty() => {
      place = one_of(edit rng, hidden)
      :guess(place, one_of(edit rng, [terrain.subject(place), anything]).title)
    }
    (9, _) => {
      subject = one_of(edit rng, [here, there, anything])
      words = entries.map(entry => entry.word).filter(word => is_listed(word, subject))
      :cross(to, one_of(edit rng, words))
    }
    else => :cross(to, " {one_of(edit rng, shared_words(here, there)).upper_ascii()}")
  }
}

fn one_of<T: Copy>(edit rng: Rng, items: [T]) -> T {
  rng.choice(items) else panic("nothing to choose")
}

pub fn hidden_places(game: Game) -> List<Int> {
  places = List.filled_by(game.journey.land.terrain.waterholes.size, place => place)
  places.filter(place => not game.named.has(place))
}

pub fn make_move(edit game: Game, move: Move) {
  match move {
    :cross(to, typed) => game.cross(to, typed) catch _ {}
    :guess(place, typed) => _ = game.guess(place, typed)
    :ask(picked) => _ = game.ask_for_hint(picked)
    :start_over => game = game.restarted()
  }
}

pub fn note_given(edit given: List<Text>, game: Game) {
  if game.hint is some(hint) and hint.depth is :riddle | :answer {
    given.push(hint.next_crossing().word)
  }
}
