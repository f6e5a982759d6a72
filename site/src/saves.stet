// This tab's copy of all that's saved, which it keeps in step with the other tabs' through storage.
import ./backlog { Backlog }
import ./bookmark { Bookmark }
import ./game { Game }
import ./generator { generate }
import ./memory { Memory }
import ./record { Record }
import ./seasons { LandId }
import ./shelf { Shelf, is_current_stored, is_land_stored }

pub type Saves {
  pub readonly record: Record = Record(),
  pub readonly memory: Memory = Memory(),
  pub readonly current: LandId = LandId {},
  pub readonly backlog: Backlog = Backlog(),
  shelf: Shelf = Shelf(),
}
  // Whatever happens to what's stored, a tab never forgets a word.
  claim every method {
    every word: Text {
      if old @memory.words.has(word) { @memory.words.has(word) }
    }
  }

pub fn Saves.open(old_save: Bookmark?) -> Saves {
  var saves = Saves {}
  if old_save is some(bookmark) { saves.adopt(bookmark) } else { saves.refresh() }
  saves
}

// Moves an old save into the record. Only its own text says which land it's in.
pub fn Saves.adopt(edit self, old_save: Bookmark) {
  @shelf.note_old_save()
  _ = @keep(old_save.land, old_save.resume_in(generate(old_save.land)))
}

// The word is stored by the next `keep` that has room.
pub fn Saves.remember(edit self, word: Str) {
  claim every other: Text {
    @memory.words.has(other) == (old @memory.words.has(other) or other == word)
  }

  @memory.add(word)
}

// Returns the land's game as it was last left, in any tab.
pub fn Saves.latest_game(edit self, id: LandId) -> Game {
  @refresh()
  @record.resume(id)
}

// Makes this the game that every tab is playing, and returns whether it's a new best.
pub fn Saves.keep(edit self, id: LandId, game: Game) -> Bool {
  @refresh()
  is_new_best = @record.keep(id, game)
  @current = id
  @backlog.save(id, item => match item {
    :memory => @memory.store()
    :land(waiting) => @shelf.store_land(waiting, @record.chapter(waiting))
    :current_land => @shelf.store_current(@current)
  })

  if not @backlog.needs_warning { @shelf.erase_old_save() }
  is_new_best
}

// Takes in what other tabs have stored, and returns whether there was any news of a land.
pub fn Saves.catch_up(edit self) -> Bool {
  has_news = @read_news()
  @backlog.recheck(item => match item {
    :memory => @memory.is_stored()
    :land(waiting) => is_land_stored(waiting, @record)
    :current_land => is_current_stored(@current)
  })

  has_news
}

// This tab may have missed another's saves, which it mustn't overlook or write over. The caller is
// about to say which game is played, so it doesn't matter whether there were any.
fn Saves.refresh(edit self) { _ = @read_news() }

// If something was erased or can't be read, this tab has the only copy, so that's kept.
fn Saves.read_news(edit self) -> Bool {
  @memory.add_stored_words()
  var has_news = @shelf.read_lands(edit @record)
  if @shelf.read_current() is some(id) {
    @current = id
    has_news = true
  }

  // A hint is worked out afresh, so after a change to the table it may give a new word.
  if has_news { _ = @record.keep(@current, @record.resume(@current)) }
  has_news
}
