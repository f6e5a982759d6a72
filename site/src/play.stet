// The game that's being played.
import storage
import ./bookmark { Bookmark }
import ./game { Game }
import ./generator { generate }
import ./lexicon { normalize }
import ./memory
import ./seasons { LandId }
import ./wording

// Each tab plays its own game, and the one that moved last is the one that's kept.
live saved = storage.slot("journey", Bookmark {})

pub var land_id = @saved.value.land
pub var game = @saved.value.resume()

// The waterhole that the player is looking at.
pub var chosen: Int? = none

// What the Matriarch said last.
pub var remark: Text = wording.situation(@game)

pub live journey = @game.journey
pub live terrain = @journey.land.terrain
pub live is_cut_off = @journey.way_on() is none

pub fn choose(place: Int?) {
  if @journey.stage() != :walking { return }
  @chosen = if place == @journey.at { none } else { place }
}

pub fn cross(to: Int, typed: Str) {
  @game.cross(to, typed)
  memory.remember(normalize(typed))
  settle()
}

// Returns whether the guess was right.
pub fn guess(place: Int, typed: Str) -> Bool {
  if not @game.guess(place, typed) { return false }
  @remark = "{wording.place_name(@game, place)}, of course! It all comes back to me."
  save()
  true
}

pub fn ask_for_hint() {
  @game.ask_for_hint()
  hint = @game.hint else return
  @chosen = hint.next_crossing().to
  @remark = wording.advice(@game, hint)
  save()
}

pub fn start_over() {
  @game = @game.restarted()
  settle()
}

pub fn set_out(id: LandId) {
  @land_id = id
  @game = Game(generate(id))
  settle()
}

fn settle() {
  @chosen = none
  @remark = wording.situation(@game)
  save()
}

fn save() { @saved.set(Bookmark(@land_id, @game)) }
