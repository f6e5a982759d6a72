// The record, as the browser stores it for every tab. Each part of each land has a key of its own,
// such as "journey/dry/12", so damage to one costs no other and a move rewrites only its own land.
import json
import ./bookmark { Bookmark }
import ./game { Game }
import ./record { Chapter, Record, Score }
import ./seasons { LandId, LandNumber, Season }

const current_key = "land"

// The page once saved a single journey, under this key.
pub const old_key = "journey"

// They're written in this order, so a journey is never stored ahead of the words that were given.
type Part = given | best | journey

// `seen` has the text that this tab last read or wrote under each key, and `unsaved` has the lands
// that the browser wouldn't store.
pub type Saves {
  pub readonly record: Record = Record(),
  pub readonly current: LandId = LandId {},
  pub readonly has_failed: Bool = false,
  seen: Map<Text, Text> = Map(),
  unsaved: Set<LandId> = Set(),
  has_old_save: Bool = false,
}

pub fn Saves.open(old_save: Bookmark?) -> Saves {
  var saves = Saves {}
  _ = saves.catch_up()
  if old_save is some(bookmark) { saves.adopt(bookmark) }
  saves
}

// Moves an old save into the record.
pub fn Saves.adopt(edit self, old_save: Bookmark) {
  @has_old_save = true
  _ = @keep(old_save.land, old_save.resume())
}

// Takes in what's been stored elsewhere, and returns whether there was any. If something was erased
// or can't be read, this tab has the only copy, so that's kept.
pub fn Saves.catch_up(edit self) -> Bool {
  var has_news = false
  for key in Storage.keys(:local) {
    (part, id) = parse_key(key) else continue
    text = @read_if_changed(key) else continue
    @record.merge(id, decode(part, text) else continue)
    has_news = true
  }

  if @read_if_changed(current_key) is some(text) and json.try_decode<LandId>(text) is some(id) {
    @current = id
    has_news = true
  }

  // A hint is worked out afresh, so after a change to the table it may give a new word.
  if has_news { _ = @record.keep(@current, @record.resume(@current)) }
  has_news
}

// Makes this the game that every tab is playing, and returns whether it's a new best.
pub fn Saves.keep(edit self, id: LandId, game: Game) -> Bool {
  is_new_best = @record.keep(id, game)
  @current = id
  @unsaved.add(id)
  @has_failed = not @write_unsaved()
  is_new_best
}

// Returns false as soon as the browser refuses something.
fn Saves.write_unsaved(edit self) -> Bool {
  for id in @unsaved.keys() {
    for part in Part.all {
      text = encode(part, @record.chapter(id)) else continue
      if not @write(key_for(part, id), text) { return false }
    }

    _ = @unsaved.swap_remove(id)
  }

  if not @write(current_key, json.encode(@current)) { return false }

  // An old save is in the record by now, and would undo later moves if it were read again.
  if @has_old_save { @has_old_save = not Storage.set(:local, old_key, none) }
  true
}

fn Saves.write(edit self, key: Str, text: Str) -> Bool {
  if Storage.get(:local, key) != text and not Storage.set(:local, key, text) { return false }
  @seen[key] = text
  true
}

fn Saves.read_if_changed(edit self, key: Str) -> Text? {
  text = try Storage.get(:local, key)
  if @seen.get(key) == text { return none }
  @seen[key] = text
  text
}

fn key_for(part: Part, id: LandId) -> Text { "{part.name}/{id.season.name}/{id.number}" }

fn parse_key(key: Str) -> (Part, LandId)? {
  [part, season, number] = key.split('/').list() else return none
  id = LandId {
    season: try Season.from_name(season),
    number: try LandNumber.of(try number.to_int()),
  }

  (try Part.from_name(part), id)
}

fn encode(part: Part, chapter: Chapter) -> Text? {
  match part {
    :given => if chapter.given.is_empty() { none } else { json.encode(chapter.given) }
    :best => json.encode(try chapter.best)
    :journey => json.encode(try chapter.bookmark)
  }
}

fn decode(part: Part, text: Str) -> Chapter? {
  match part {
    :given => Chapter { given: try json.try_decode<List<Text>>(text) }
    :best => Chapter { best: try json.try_decode<Score>(text) }
    :journey => Chapter { bookmark: try json.try_decode<Bookmark>(text) }
  }
}
