// The game that's being played.
import storage
import ./bookmark { Bookmark }
import ./game { Game }
import ./lexicon { normalize }
import ./saves { Saves }
import ./seasons { LandId }
import ./shelf { old_key }
import ./wording

// A tab that still runs the old page may save here at any time.
live old_save = storage.slot(old_key, Bookmark {}, on.outside_change: adopt_old_save())

var saves = Saves.open(@old_save.found)

// The saves say which land is being played, so every tab plays the same game.
live other_tabs = storage.watch("", on.outside_change: follow_other_tabs())

pub var land_id = @saves.current
pub var game = @saves.record.resume(@land_id)

// The waterhole that the player is looking at.
pub var chosen: Int? = hinted_place(@game)

// What the Matriarch said last.
pub var remark: Text = wording.remark(@game)

// Whether the move that was just made in this tab set the land's best.
pub var is_new_best = false

pub live record = @saves.record
pub live remembered = @saves.memory.words
pub live chapter = @record.chapter(@land_id)
pub live journey = @game.journey
pub live terrain = @journey.land.terrain
pub live is_cut_off = @journey.is_cut_off()
pub live needs_save_warning = @saves.backlog.needs_warning

// A tab that the browser has frozen doesn't hear of another's saves.
task watch_for_waking {
  loop {
    await Window.wait_for(["visibilitychange", "pageshow"])
    follow_other_tabs()
    @old_save.read_again()
  }
}

pub fn choose(place: Int?) {
  if @journey.stage() != :walking { return }
  @chosen = if place == @journey.at { none } else { place }
}

pub fn cross(to: Int, typed: Str) {
  // Every word that's accepted is remembered.
  claim after Game.cross(_, _, _) returned _ { Saves.remember(word: normalize(typed)) called }

  @game.cross(to, typed)
  @saves.remember(normalize(typed))
  reset_panel_and_save()
}

// Returns whether the guess was right.
pub fn guess(place: Int, typed: Str) -> Bool {
  if not @game.guess(place, typed) { return false }
  @remark = wording.right_guess(@game, place)
  save()
  true
}

pub fn ask_for_hint() {
  if @game.ask_for_hint(@chosen) {
    reset_panel_and_save()
  } else if @chosen is some(place) {
    @remark = wording.no_way_by(@game, place)
  }
}

pub fn start_over() {
  @game = @game.restarted()
  reset_panel_and_save()
}

pub fn set_out(id: LandId) {
  @land_id = id
  @game = @saves.latest_game(id)
  reset_panel_and_save()
}

fn follow_other_tabs() {
  if @saves.catch_up() { load_current_game() }
}

fn adopt_old_save() {
  @saves.adopt(@old_save.found else return)
  load_current_game()
}

fn load_current_game() {
  @land_id = @saves.current
  @game = @saves.record.resume(@land_id)
  reset_panel()
}

fn reset_panel_and_save() {
  reset_panel()
  save()
}

fn reset_panel() {
  @is_new_best = false
  @chosen = hinted_place(@game)
  @remark = wording.remark(@game)
}

fn hinted_place(game: Game) -> Int? { game.hint?.next_crossing().to }

fn save() { @is_new_best = @saves.keep(@land_id, @game) }
