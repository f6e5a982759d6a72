// The page's sentences about a game. None of them may give away a subject that's still hidden.
import ./game { Game }

pub fn days(count: Int) -> Text { count.with_noun("day", "days") }

// A hidden place goes by its sample words.
pub fn place_name(game: Game, place: Int) -> Text {
  hole = game.journey.land.terrain.waterholes[place]
  if game.named.has(place) { hole.subject.title } else { hole.samples.join(", ") }
}

pub fn water_left(game: Game, place: Int) -> Text {
  terrain = game.journey.land.terrain
  if place == terrain.river() { return "never dries" }
  left = terrain.waterholes[place].last_day - game.journey.day
  if left < 0 { "dry" } else if left == 0 { "last day" } else { "{days(left)} left" }
}
