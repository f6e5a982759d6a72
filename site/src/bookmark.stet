// What's saved of a game. Its crossings are made again on loading, so a save can't break the rules.
import json { Json }
import ./game { Game, HintDepth, HintRequest }
import ./journey { Journey, goes_on }
import ./land { Land }
import ./seasons { LandId }
import ./terrain { Crossing }

// `land` is read only from an old save, whose key names no land. It's still written with every
// journey, so that what's stored keeps one form.
pub data Bookmark {
  land: LandId = LandId {},
  crossings: List<Crossing> = [],
  named: List<Int> = [],
  was_helped: Bool = false,
  hint: HintDepth? = none,
  hint_to: Int? = none,
}

Bookmark is Json { is_saved = true }

spec fn Bookmark.describes(self, game: Game) -> Bool {
  goes_on(Journey(game.journey.land), @crossings, game.journey)
    and @was_helped == game.was_helped
    and @hint == game.hint?.depth
    and @hint_to == game.hint?.next_crossing().to
    and every place: Int { @named.has(place) == game.named.has(place) }
}

pub fn Bookmark.new(land: LandId, game: Game) -> Bookmark {
  claim result.land == land and result.describes(game)

  journey = game.journey
  crossings = List.filled_by(journey.spent.size, i => Crossing {
    to: journey.stops[i + 1],
    word: journey.spent[i],
  })

  Bookmark {
    land,
    crossings,
    named: game.named.keys(),
    was_helped: game.was_helped,
    hint: game.hint?.depth,
    hint_to: game.hint?.next_crossing().to,
  }
}

fn Bookmark.hint_request(self) -> HintRequest? {
  depth = try @hint

  // An older page saved no trail, since its hints were all along the quickest route.
  HintRequest { heading: if @hint_to is some(to) { :trail_to(to) } else { :any_trail }, depth }
}

// If the rules refuse a saved crossing, the land starts afresh.
pub fn Bookmark.resume_in(self, take land: Land) -> Game {
  claim identical(result.journey.land, land)
  claim every left: Game {
    if identical(left.journey.land, land) and @describes(left) { is_as_left(result, left) }
  }

  var journey = Journey(land)
  journey.follow(@crossings) catch _ { return Game(journey.land) }
  Game.resumed(journey, @named, @was_helped, @hint_request())
}

// Only the order in which the places were named may differ.
pub spec fn is_as_left(back: Game, left: Game) -> Bool {
  identical(back.journey, left.journey)
    and identical(back.hint, left.hint)
    and back.was_helped == left.was_helped
    and every place: Int { back.named.has(place) == left.named.has(place) }
}

// Any game, in any land, comes back as it was left.
pub proof fn comes_back_as_left(id: LandId, game: Game) {
  claim if Bookmark(id, game).resume_in(game.journey.land) returns back { is_as_left(back, game) }
}
