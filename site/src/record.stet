// What the player has done in every land.
import json { Json }
import ./bookmark { Bookmark, is_as_left }
import ./game { Game }
import ./generator { generate }
import ./seasons { LandId, Season, land_count }

pub const most_stars = 3

// What one journey to the river earned.
pub data Score { stars: Int, days: Int } where 1 <= stars <= most_stars and days >= 0
Score is Json { is_saved = true }

fn Score.beats(self, best: Score?) -> Bool {
  other = best else return true
  @stars > other.stars or (@stars == other.stars and @days < other.days)
}

// What one land keeps. `given` has the words that she has given there, by a riddle or outright.
pub data Chapter { bookmark: Bookmark? = none, best: Score? = none, given: List<Text> = [] }

pub type Record { chapters: Map<LandId, Chapter> = Map() }
  // A land's best never gets worse.
  claim every method {
    every id: LandId { is_no_worse(old @chapter(id).best, @chapter(id).best) }
  }
  // A word stays given for good.
  claim every method {
    every id: LandId {
      every word in old @chapter(id).given { @chapter(id).given.has(word) }
    }
  }

spec fn is_no_worse(before: Score?, after: Score?) -> Bool {
  was = before else return true
  now = after else return false
  now.stars >= was.stars and (now.stars > was.stars or now.days <= was.days)
}

pub fn Record.new() -> Record { Record {} }

pub fn Record.chapter(self, id: LandId) -> Chapter { @chapters.get(id) else Chapter {} }

spec fn differ_only_in(a: Record, b: Record, id: LandId) -> Bool {
  every other: LandId { other == id or identical(a.chapter(other), b.chapter(other)) }
}

// Notes where a game in this land has got to, and returns whether that's a new best.
pub fn Record.keep(edit self, id: LandId, game: Game) -> Bool {
  spec was = old @chapter(id).best
  spec stars = game.earned_stars(old @chapter(id).given).size
  spec days = game.journey.day
  claim differ_only_in(old self, self, id)
  claim @chapter(id).bookmark == Bookmark(id, game)

  // Only a journey that reached the river sets a best, and then both its stars and its days.
  claim result
    == (game.journey.stage() == :arrived
      and (if was is some(best) {
        stars > best.stars or (stars == best.stars and days < best.days)
      }))

  claim if result {
    @chapter(id).best is some(best) and best.stars == stars and best.days == days
  } else {
    @chapter(id).best == was
  }

  // The word that a hint is showing becomes given, and no other does.
  claim every word: Text {
    @chapter(id).given.has(word)
      == (old @chapter(id).given.has(word) or game.hint?.word_given() == word)
  }

  // However a journey on one of her words went, it's never put down as three stars.
  claim if result and any word in game.journey.spent { @chapter(id).given.has(word) } {
    @chapter(id).best is some(best) and best.stars < 3
  }

  known = @chapter(id)
  earned = game.earned_stars(known.given)
  var news = Chapter { bookmark: Bookmark(id, game) }
  if not earned.is_empty() {
    news.best = Score { stars: earned.size, days: game.journey.day }
  }

  if game.hint?.word_given() is some(word) { news.given.push(word) }
  @merge(id, news)
  @chapter(id).best != known.best
}

// Takes in news of a land. What the news leaves out stays as it was.
pub fn Record.merge(edit self, id: LandId, news: Chapter) {
  claim differ_only_in(old self, self, id)

  // Two scores never add up to a third.
  claim @chapter(id).best == old @chapter(id).best or @chapter(id).best == news.best
  claim is_no_worse(news.best, @chapter(id).best)
  claim every word: Text {
    @chapter(id).given.has(word) == (old @chapter(id).given.has(word) or news.given.has(word))
  }

  known = @chapter(id)
  @chapters[id] = Chapter {
    bookmark: news.bookmark else known.bookmark,
    best: if news.best is some(score) and score.beats(known.best) { score } else { known.best },
    given: known.given + news.given.filter(word => not known.given.has(word)),
  }
}

// The land is the one that the bookmark is kept under. Its own `land` could only disagree through
// damage, which mustn't reach another land.
pub fn Record.resume(self, id: LandId) -> Game {
  (@chapter(id).bookmark else Bookmark {}).resume_in(generate(id))
}

// A game that was kept in its own land comes back as it was left.
pub proof fn resumes_as_left(record: Record, id: LandId, game: Game) {
  require record.chapter(id).bookmark == Bookmark(id, game)
  claim if generate(id) returns land
      and identical(land, game.journey.land)
      and record.resume(id) returns back {
    is_as_left(back, game)
  }
}

// Only a saved journey that still fits its land counts, so this has to make the land.
pub fn Record.is_under_way(self, id: LandId) -> Bool {
  if @chapter(id).bookmark is none { return false }
  game = @resume(id)
  game.journey.stage() != :arrived and game != Game(game.journey.land)
}

// A land with no best has 0.
pub fn Record.star_count(self, id: LandId) -> Int { @chapter(id).best?.stars else 0 }

pub data Total { lands: Int, stars: Int }

pub fn Record.total(self, season: Season) -> Total {
  stars = List.filled_by(land_count, i => @star_count(LandId { season, number: i + 1 }))
  Total { lands: stars.count(count => count > 0), stars: stars.sum() }
}

// Where "Next land" leads.
pub fn Record.next_land(self, from: LandId) -> LandId {
  claim result.season == from.season and result != from

  // A land with no best comes before one that lacks a star, and of two alike the nearer is taken.
  claim every other: LandId {
    if other.season == from.season and other != from {
      urgency(@chapter(result).best) >= urgency(@chapter(other).best)
        and (if urgency(@chapter(result).best) == urgency(@chapter(other).best) {
          distance(from, result) <= distance(from, other)
        })
    }
  }

  @first_after(from, 1) else @first_after(from, most_stars) else from.next()
}

// Returns the first of the season's other lands that has fewer stars than this.
fn Record.first_after(self, from: LandId, stars: Int) -> LandId? {
  claim if result is some(id) {
    id.season == from.season and id != from and @star_count(id) < stars
  }

  claim every other: LandId {
    if other.season == from.season and other != from and @star_count(other) < stars {
      result is some(id) and distance(from, id) <= distance(from, other)
    }
  }

  for step in 1..land_count {
    id = from.next(steps: step)
    if @star_count(id) < stars { return id }
  }

  none
}

spec fn urgency(best: Score?) -> Int {
  score = best else return 2
  if score.stars < 3 { 1 } else { 0 }
}

// How many numbers lie ahead of `from` up to `to`, going round from 500 to 1.
spec fn distance(from: LandId, to: LandId) -> Int {
  if to.number > from.number { to.number - from.number } else { to.number + 500 - from.number }
}
