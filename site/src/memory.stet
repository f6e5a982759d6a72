// The Matriarch's memory: every word that has ever carried this player's herd.
import json { Json }

const memory_key = "memory"

data StoredMemory { words: List<Text> = [] }
StoredMemory is Json { is_saved = true }

// The words that this tab has crossed on or read, whether or not they're stored.
pub type Memory { pub readonly words: Set<Text> = Set() }

pub fn Memory.new() -> Memory { Memory {} }

pub fn Memory.add(edit self, word: Str) { @words.add(word) }

pub fn Memory.add_stored_words(edit self) {
  for word in stored_words() { @words.add(word) }
}

// Adds this tab's words to those that are stored, and returns false if the browser refuses.
pub fn Memory.store(self) -> Bool {
  stored = stored_words()
  missing = @missing_from(stored)
  missing.is_empty()
    or Storage.set(:local, memory_key, json.encode(StoredMemory { words: stored + missing }))
}

pub fn Memory.is_stored(self) -> Bool { @missing_from(stored_words()).is_empty() }

fn Memory.missing_from(self, stored: [Text]) -> List<Text> {
  known = Set.of(stored)
  @words.keys().filter(word => not known.has(word))
}

// A memory that can't be read has no words.
fn stored_words() -> List<Text> {
  text = Storage.get(:local, memory_key) else return []
  json.try_decode<StoredMemory>(text)?.words else []
}
