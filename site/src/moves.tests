// Draws the moves of a player who wanders, guesses, blunders and asks for hints, in any land.
import sim
import ./game { Game }
import ./lexicon { entries, is_listed, shared_words }
import ./seasons { LandId, Season, land_count }
import ./subjects { Subject }

pub type Move = cross(to: Int, typed: Text) | guess(place: Int, typed: Text) | ask | start_over

// A generated LandId would keep to the first few numbers and the last.
pub fn draw_land() -> LandId {
  LandId { season: sim.one_of(Season.all), number: 1 + Sim.below(land_count) }
}

// The move is one that the page offers, though the rules may refuse it.
pub fn draw_move(game: Game) -> Move {
  journey = game.journey
  if journey.stage() != :walking { return :start_over }
  terrain = journey.land.terrain
  to = sim.one_of(terrain.neighbors(journey.at))
  (here, there) = (terrain.subject(journey.at), terrain.subject(to))
  hidden = hidden_places(game)
  way_on = journey.way_on()?.route.first()

  match (Sim.below(12), way_on) {
    (0..=3, some(next)) => :cross(next.to, next.word)
    (4 | 5, some(_)) => :ask
    (6, _) if journey.day > 0 => :start_over
    (7 | 8, _) if not hidden.is_empty() => {
      place = sim.one_of(hidden)
      :guess(place, sim.one_of([terrain.subject(place), sim.one_of(Subject.all)]).title)
    }
    (9, _) => :cross(to, draw_word_under(sim.one_of([here, there, sim.one_of(Subject.all)])))
    else => :cross(to, " {sim.one_of(shared_words(here, there)).upper_ascii()}")
  }
}

fn draw_word_under(subject: Subject) -> Text {
  sim.one_of(entries.map(entry => entry.word).filter(word => is_listed(word, subject)))
}

pub fn hidden_places(game: Game) -> List<Int> {
  places = List.filled_by(game.journey.land.terrain.waterholes.size, place => place)
  places.filter(place => not game.named.has(place))
}

pub fn make_move(edit game: Game, move: Move) {
  match move {
    :cross(to, typed) => game.cross(to, typed) catch _ {}
    :guess(place, typed) => _ = game.guess(place, typed)
    :ask => game.ask_for_hint()
    :start_over => game = game.restarted()
  }
}
