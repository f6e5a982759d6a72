// How the record lies in the browser's storage. Each part of each land has a key of its own, such
// as "journey/dry/12", so damage to one costs no other and a move rewrites only its own land.
import json { Json }
import ./bookmark { Bookmark }
import ./record { Chapter, Record, Score }
import ./seasons { LandId, LandNumber, Season }

const current_key = "land"

// The page once saved a single journey, under this key.
pub const old_key = "journey"

// They're written in this order, so a journey is never stored ahead of the words that were given.
type Part = given | best | journey

// `seen` has the text that this tab last read or wrote under each key.
pub type Shelf { seen: Map<Text, Text> = Map(), has_old_save: Bool = false }

pub fn Shelf.new() -> Shelf { Shelf {} }

// Merges in each part that has changed and can be read, and returns whether there was any.
pub fn Shelf.read_lands(edit self, edit record: Record) -> Bool {
  var has_news = false
  for key in Storage.keys(:local) {
    (part, id) = parse_key(key) else continue
    text = @read_if_changed(key) else continue
    record.merge(id, decode(part, text) else continue)
    has_news = true
  }

  has_news
}

// Returns none unless the land that's being played has changed, and can be read.
pub fn Shelf.read_current(edit self) -> LandId? {
  json.try_decode<LandId>(try @read_if_changed(current_key))
}

// Each `store` returns false as soon as the browser refuses something.
pub fn Shelf.store_land(edit self, id: LandId, chapter: Chapter) -> Bool {
  for part in Part.all {
    text = encode(part, chapter) else continue
    if not @write(key_for(part, id), text) { return false }
  }

  true
}

pub fn Shelf.store_current(edit self, id: LandId) -> Bool { @write(current_key, json.encode(id)) }

// Says whether a reload would find this land as `record` has it. Another tab may have written it
// differently, so this doesn't go by the text.
pub fn is_land_stored(id: LandId, record: Record) -> Bool {
  var stored = Record()
  for part in Part.all {
    text = Storage.get(:local, key_for(part, id)) else continue
    stored.merge(id, decode(part, text) else continue)
  }

  (ours, theirs) = (record.chapter(id), stored.chapter(id))
  ours.best == theirs.best
    and ours.given.all(word => theirs.given.has(word))
    and record.resume(id) == stored.resume(id)
}

pub fn is_current_stored(id: LandId) -> Bool { Storage.get(:local, current_key) == json.encode(id) }

pub fn Shelf.note_old_save(edit self) { @has_old_save = true }

// Once an old save is in the stored record, it would undo later moves if it were read again.
pub fn Shelf.erase_old_save(edit self) {
  if @has_old_save { @has_old_save = not Storage.set(:local, old_key, none) }
}

fn Shelf.write(edit self, key: Str, text: Str) -> Bool {
  if Storage.get(:local, key) != text and not Storage.set(:local, key, text) { return false }
  @seen[key] = text
  true
}

fn Shelf.read_if_changed(edit self, key: Str) -> Text? {
  text = try Storage.get(:local, key)
  if @seen.get(key) == text { return none }
  @seen[key] = text
  text
}

fn key_for(part: Part, id: LandId) -> Text { "{part.name}/{id.season.name}/{id.number}" }

fn parse_key(key: Str) -> (Part, LandId)? {
  [part, season, number] = key.split('/').list() else return none
  id = LandId {
    season: try Season.from_name(season),
    number: try LandNumber.of(try number.to_int()),
  }

  (try Part.from_name(part), id)
}

fn encode(part: Part, chapter: Chapter) -> Text? {
  match part {
    :given => if chapter.given.is_empty() { none } else { json.encode(chapter.given) }
    :best => json.encode(try chapter.best)
    :journey => json.encode(try chapter.bookmark)
  }
}

fn decode(part: Part, text: Str) -> Chapter? {
  match part {
    :given => Chapter { given: try json.try_decode<List<Text>>(text) }
    :best => Chapter { best: try json.try_decode<Score>(text) }
    :journey => Chapter { bookmark: try json.try_decode<Bookmark>(text) }
  }
}
