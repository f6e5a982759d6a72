// What the player has done in every land.
import ./bookmark { Bookmark }
import ./game { Game }
import ./generator { generate }
import ./seasons { LandId }

// What one land keeps.
pub data Chapter { bookmark: Bookmark? = none }

pub type Record { chapters: Map<LandId, Chapter> = Map() }

pub fn Record.new() -> Record { Record {} }

pub fn Record.chapter(self, id: LandId) -> Chapter { @chapters.get(id) else Chapter {} }

spec fn differ_only_in(a: Record, b: Record, id: LandId) -> Bool {
  every other: LandId { other == id or identical(a.chapter(other), b.chapter(other)) }
}

// Notes where a game in this land has got to.
pub fn Record.keep(edit self, id: LandId, game: Game) {
  claim differ_only_in(old self, self, id)
  claim @chapter(id).bookmark == Bookmark(id, game)

  @merge(id, Chapter { bookmark: Bookmark(id, game) })
}

// Takes in news of a land. What the news leaves out stays as it was.
pub fn Record.merge(edit self, id: LandId, news: Chapter) {
  claim differ_only_in(old self, self, id)

  known = @chapter(id)
  @chapters[id] = Chapter { bookmark: news.bookmark else known.bookmark }
}

pub fn Record.resume(self, id: LandId) -> Game {
  (@chapter(id).bookmark else Bookmark {}).resume_in(generate(id))
}
