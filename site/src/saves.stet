// The record and her memory, as the browser stores them for every tab. Each part of each land has a
// key of its own, such as "journey/dry/12", so damage to one costs no other and a move rewrites
// only its own land.
import json { Json }
import ./bookmark { Bookmark }
import ./game { Game }
import ./record { Chapter, Record, Score }
import ./seasons { LandId, LandNumber, Season }

const current_key = "land"
const memory_key = "memory"

// The page once saved a single journey, under this key.
pub const old_key = "journey"

// They're written in this order, so a journey is never stored ahead of the words that were given.
type Part = given | best | journey

data Memory { words: List<Text> = [] }
Memory is Json { is_saved = true }

// `remembered` has the words of her memory, saved or not. `seen` has the text that this tab last
// read or wrote under each key, and `unsaved` has the lands that the browser wouldn't store.
pub type Saves {
  pub readonly record: Record = Record(),
  pub readonly remembered: Set<Text> = Set(),
  pub readonly current: LandId = LandId {},
  pub readonly has_failed: Bool = false,
  seen: Map<Text, Text> = Map(),
  unsaved: Set<LandId> = Set(),
  has_old_save: Bool = false,
}
  // Whatever happens to what's stored, a tab never forgets a word.
  claim every method {
    every word: Text {
      if old @remembered.has(word) { @remembered.has(word) }
    }
  }

pub fn Saves.open(old_save: Bookmark?) -> Saves {
  var saves = Saves {}
  _ = saves.catch_up()
  if old_save is some(bookmark) { saves.adopt(bookmark) }
  saves
}

// Moves an old save into the record.
pub fn Saves.adopt(edit self, old_save: Bookmark) {
  @has_old_save = true
  _ = @keep(old_save.land, old_save.resume())
}

// The word is stored by the next `keep` that has room.
pub fn Saves.remember(edit self, word: Str) {
  claim every other: Text {
    @remembered.has(other) == (old @remembered.has(other) or other == word)
  }

  @remembered.add(word)
}

// Takes in what's been stored elsewhere, and returns whether there was any news of a land. If
// something was erased or can't be read, this tab has the only copy, so that's kept.
pub fn Saves.catch_up(edit self) -> Bool {
  for word in stored_words() { @remembered.add(word) }

  var has_news = false
  for key in Storage.keys(:local) {
    (part, id) = parse_key(key) else continue
    text = @read_if_changed(key) else continue
    @record.merge(id, decode(part, text) else continue)
    has_news = true
  }

  if @read_if_changed(current_key) is some(text) and json.try_decode<LandId>(text) is some(id) {
    @current = id
    has_news = true
  }

  // A hint is worked out afresh, so after a change to the table it may give a new word.
  if has_news { _ = @record.keep(@current, @record.resume(@current)) }
  has_news
}

// Makes this the game that every tab is playing, and returns whether it's a new best.
pub fn Saves.keep(edit self, id: LandId, game: Game) -> Bool {
  is_new_best = @record.keep(id, game)
  @current = id
  @unsaved.add(id)
  @has_failed = not @write_unsaved()
  is_new_best
}

// Another tab may have stored all that this one couldn't.
pub fn Saves.recheck_failure(edit self) {
  if not @has_failed { return }
  @has_failed = not @unsaved_words().is_empty()
    or Storage.get(:local, current_key) != json.encode(@current)
    or not @unsaved.keys().all(id => @is_stored(id))
}

// Says whether a reload would find this land as it is now.
fn Saves.is_stored(self, id: LandId) -> Bool {
  var stored = Record()
  for part in Part.all {
    text = Storage.get(:local, key_for(part, id)) else continue
    stored.merge(id, decode(part, text) else continue)
  }

  (ours, theirs) = (@record.chapter(id), stored.chapter(id))
  ours.best == theirs.best
    and ours.given.all(word => theirs.given.has(word))
    and @record.resume(id) == stored.resume(id)
}

fn Saves.unsaved_words(self) -> List<Text> {
  stored = Set.of(stored_words())
  @remembered.keys().filter(word => not stored.has(word))
}

// Returns false as soon as the browser refuses something. Her memory goes first, so that no move is
// stored without the words that came before it.
fn Saves.write_unsaved(edit self) -> Bool {
  words = @unsaved_words()
  if not words.is_empty() {
    if not @write(memory_key, json.encode(Memory { words: stored_words() + words })) {
      return false
    }
  }

  for id in @unsaved.keys() {
    for part in Part.all {
      text = encode(part, @record.chapter(id)) else continue
      if not @write(key_for(part, id), text) { return false }
    }

    _ = @unsaved.swap_remove(id)
  }

  if not @write(current_key, json.encode(@current)) { return false }

  // An old save is in the record by now, and would undo later moves if it were read again.
  if @has_old_save { @has_old_save = not Storage.set(:local, old_key, none) }
  true
}

fn Saves.write(edit self, key: Str, text: Str) -> Bool {
  if Storage.get(:local, key) != text and not Storage.set(:local, key, text) { return false }
  @seen[key] = text
  true
}

fn Saves.read_if_changed(edit self, key: Str) -> Text? {
  text = try Storage.get(:local, key)
  if @seen.get(key) == text { return none }
  @seen[key] = text
  text
}

// A memory that can't be read has no words.
fn stored_words() -> List<Text> {
  text = Storage.get(:local, memory_key) else return []
  json.try_decode<Memory>(text)?.words else []
}

fn key_for(part: Part, id: LandId) -> Text { "{part.name}/{id.season.name}/{id.number}" }

fn parse_key(key: Str) -> (Part, LandId)? {
  [part, season, number] = key.split('/').list() else return none
  id = LandId {
    season: try Season.from_name(season),
    number: try LandNumber.of(try number.to_int()),
  }

  (try Part.from_name(part), id)
}

fn encode(part: Part, chapter: Chapter) -> Text? {
  match part {
    :given => if chapter.given.is_empty() { none } else { json.encode(chapter.given) }
    :best => json.encode(try chapter.best)
    :journey => json.encode(try chapter.bookmark)
  }
}

fn decode(part: Part, text: Str) -> Chapter? {
  match part {
    :given => Chapter { given: try json.try_decode<List<Text>>(text) }
    :best => Chapter { best: try json.try_decode<Score>(text) }
    :journey => Chapter { bookmark: try json.try_decode<Bookmark>(text) }
  }
}
