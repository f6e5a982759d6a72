// What's saved of a game. Its crossings are made again on loading, so a save can't break the rules.
import json { Json }
import ./game { Game }
import ./generator { generate }
import ./journey { Journey }
import ./seasons { LandId }
import ./terrain { Crossing }

pub data Bookmark {
  land: LandId = LandId {},
  crossings: List<Crossing> = [],
  named: List<Int> = [],
  was_helped: Bool = false,
}

Bookmark is Json

pub fn Bookmark.new(land: LandId, game: Game) -> Bookmark {
  journey = game.journey
  crossings = List.filled_by(journey.spent.size, i => Crossing {
    to: journey.stops[i + 1],
    word: journey.spent[i],
  })

  Bookmark { land, crossings, named: game.named.keys(), was_helped: game.was_helped }
}

// If the rules refuse a saved crossing, the land starts afresh.
pub fn Bookmark.resume(self) -> Game {
  var journey = Journey(generate(@land))
  journey.follow(@crossings) catch _ { return Game(journey.land) }
  Game.resumed(journey, @named, @was_helped)
}
