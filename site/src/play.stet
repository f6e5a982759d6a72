// The game that's being played.
import storage
import ./bookmark { Bookmark }
import ./game { Game }
import ./generator { generate }
import ./lexicon { normalize }
import ./memory
import ./seasons { LandId }
import ./wording

// There's only one save, so every tab plays the same game.
live saved = storage.slot("journey", Bookmark {}, on.outside_change: catch_up())

pub var land_id = @saved.value.land
pub var game = @saved.value.resume()

// The waterhole that the player is looking at.
pub var chosen: Int? = hinted_place(@game)

// What the Matriarch said last.
pub var remark: Text = wording.remark(@game)

pub live journey = @game.journey
pub live terrain = @journey.land.terrain
pub live is_cut_off = @journey.way_on() is none
pub live is_under_way = @game != Game(@journey.land) and @journey.stage() != :arrived

// A tab that the browser has frozen doesn't hear of another's saves.
task watch_for_waking {
  loop {
    await Window.wait_for(["visibilitychange", "pageshow"])
    @saved.read_again()
  }
}

pub fn choose(place: Int?) {
  if @journey.stage() != :walking { return }
  @chosen = if place == @journey.at { none } else { place }
}

pub fn cross(to: Int, typed: Str) {
  @game.cross(to, typed)
  memory.remember(normalize(typed))
  settle()
}

// Returns whether the guess was right.
pub fn guess(place: Int, typed: Str) -> Bool {
  if not @game.guess(place, typed) { return false }
  @remark = wording.right_guess(@game, place)
  save()
  true
}

pub fn ask_for_hint() {
  @game.ask_for_hint()
  settle()
}

pub fn start_over() {
  @game = @game.restarted()
  settle()
}

pub fn set_out(id: LandId) {
  @land_id = id
  @game = Game(generate(id))
  settle()
}

// If the save was erased or can't be read, this tab's game is the only copy, so it's kept.
fn catch_up() {
  bookmark = @saved.found else return
  @land_id = bookmark.land
  @game = bookmark.resume()
  reset_panel()
}

fn settle() {
  reset_panel()
  save()
}

fn reset_panel() {
  @chosen = hinted_place(@game)
  @remark = wording.remark(@game)
}

fn hinted_place(game: Game) -> Int? { game.hint?.next_crossing().to }

fn save() { @saved.set(Bookmark(@land_id, @game)) }
