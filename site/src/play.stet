// The game that's being played.
import storage
import ./bookmark { Bookmark }
import ./game { Game }
import ./lexicon { normalize }
import ./saves { Saves, old_key }
import ./seasons { LandId }
import ./wording

// A tab that still runs the old page may save here at any time.
live old_save = storage.slot(old_key, Bookmark {}, on.outside_change: adopt_old_save())

var saves = Saves.open(@old_save.found)

// The saves say which land is being played, so every tab plays the same game.
live other_tabs = storage.watch("", on.outside_change: catch_up())

pub var land_id = @saves.current
pub var game = @saves.record.resume(@land_id)

// The waterhole that the player is looking at.
pub var chosen: Int? = hinted_place(@game)

// What the Matriarch said last.
pub var remark: Text = wording.remark(@game)

// Whether the move that was just made in this tab set the land's best.
pub var is_new_best = false

pub live record = @saves.record
pub live remembered = @saves.remembered
pub live chapter = @record.chapter(@land_id)
pub live journey = @game.journey
pub live terrain = @journey.land.terrain
pub live is_cut_off = @journey.way_on() is none
pub live has_failed_to_save = @saves.has_failed

// A tab that the browser has frozen doesn't hear of another's saves.
task watch_for_waking {
  loop {
    await Window.wait_for(["visibilitychange", "pageshow"])
    catch_up()
    @old_save.read_again()
  }
}

pub fn choose(place: Int?) {
  if @journey.stage() != :walking { return }
  @chosen = if place == @journey.at { none } else { place }
}

pub fn cross(to: Int, typed: Str) {
  // Every word that's accepted is remembered.
  claim after Game.cross(_, _, _) returned _ { Saves.remember(word: normalize(typed)) called }

  @game.cross(to, typed)
  @saves.remember(normalize(typed))
  settle()
}

// Returns whether the guess was right.
pub fn guess(place: Int, typed: Str) -> Bool {
  if not @game.guess(place, typed) { return false }
  @remark = wording.right_guess(@game, place)
  save()
  true
}

pub fn ask_for_hint() {
  if @game.ask_for_hint(@chosen) {
    settle()
  } else if @chosen is some(place) {
    @remark = wording.no_way_by(@game, place)
  }
}

pub fn start_over() {
  @game = @game.restarted()
  settle()
}

pub fn set_out(id: LandId) {
  _ = @saves.catch_up()
  @land_id = id
  @game = @saves.record.resume(id)
  settle()
}

fn catch_up() {
  if @saves.catch_up() { follow_saves() }
  @saves.recheck_failure()
}

fn adopt_old_save() {
  bookmark = @old_save.found else return
  _ = @saves.catch_up()
  @saves.adopt(bookmark)
  follow_saves()
}

fn follow_saves() {
  @land_id = @saves.current
  @game = @saves.record.resume(@land_id)
  reset_panel()
}

fn settle() {
  reset_panel()
  save()
}

fn reset_panel() {
  @is_new_best = false
  @chosen = hinted_place(@game)
  @remark = wording.remark(@game)
}

fn hinted_place(game: Game) -> Int? { game.hint?.next_crossing().to }

// This tab may have missed another's saves, which it mustn't write over unread.
fn save() {
  _ = @saves.catch_up()
  @is_new_best = @saves.keep(@land_id, @game)
}
